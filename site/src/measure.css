.measure { white-space: nowrap; word-spacing: -0.2em }
.fraction { font-size: 0.76em; vertical-align: 0.14em; word-spacing: 0 }
