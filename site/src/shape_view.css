.shape { display: block; flex: auto; color: var(--carbon); font: 400 0.8rem/1rem var(--typed) }
