/* The shadows are the pink and white copies under the top one. */
.pad {
  display: flex;
  flex-direction: column;
  min-height: 0;
  margin-bottom: 7px;
  border-radius: 6px 6px 2px 2px;
  background: var(--canary);
  box-shadow: 2px 4px 0 var(--pink), 4px 7px 0 #f4f1e8, 6px 12px 22px #0009;
}

/* The binding, with its two staples. */
.pad::before {
  content: "";
  flex: none;
  height: 1.2rem;
  border-radius: 5px 5px 0 0;
  background:
    linear-gradient(#f2f2f2, #8d9296) 18% 50% / 2.4rem 3px no-repeat,
    linear-gradient(#f2f2f2, #8d9296) 82% 50% / 2.4rem 3px no-repeat,
    linear-gradient(#8e2a1e, #6f1f16);
}

header {
  display: flex;
  align-items: center;
  justify-content: space-between;
  margin-top: 0.3rem;
  padding: 0.45rem 1rem 0.35rem;
  border-top: 2px dotted #00000030;
}

button { flex: none; border: 1px solid var(--red); background: none; color: var(--red) }
button:hover { background: #ffffff66 }
p { margin: -0.2rem 1rem 0.45rem; color: var(--red); font-size: 0.85rem }
b { color: var(--carbon); font-family: var(--typed); line-height: 1 }

h1 {
  margin: 0;
  color: var(--red);
  font: 700 clamp(1.1rem, 5.4vw, 1.55rem)/1.1 var(--font-heading);
  letter-spacing: 0.04em;
  text-transform: uppercase;
}

@media print {
  .pad { display: none }
}
