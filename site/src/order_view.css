.sheet { padding: 1.1rem clamp(0.6rem, 2.5vw, 1.75rem); background: var(--pink); color: var(--carbon) }

header {
  display: flex;
  align-items: baseline;
  justify-content: space-between;
  padding-bottom: 0.3rem;
  border-bottom: 3px double var(--red);
}

h2 { margin: 0; font: 700 1.55rem var(--font-heading) }
.printed, dt { margin: 0; font: var(--printed) }
h2, .printed, dt { color: var(--red); letter-spacing: 0.05em; text-transform: uppercase }

dl { display: grid; grid-template-columns: repeat(3, minmax(0, 1fr)); gap: 0 1rem; margin: 0 }
dl > div { padding-block: 0.45rem 0.2rem; border-bottom: 1px solid var(--rule) }
.long + .long { grid-column: span 2 }
dd { margin: 0; font: 700 1rem var(--typed); overflow-wrap: anywhere }

.note { margin-block: 0.75rem; font-size: 0.95rem; font-weight: 700 }
.caution { margin: 0; padding: 0.5rem 1rem; background: var(--canary); color: #5a4700; overflow-wrap: anywhere }

.cut-list { border: 0; border-radius: 0; background: none; --row-background: transparent }
.sheet :global(th) { height: auto; padding: 0.3rem 0.75rem; background: var(--red); color: #fff; font: var(--printed); letter-spacing: 0.06em; text-transform: uppercase }
.sheet :global(td) { height: auto; padding: 0.28rem 0.75rem; border-color: var(--rule); color: inherit; font: 0.9rem var(--typed) }
.sheet :global(:is(th, td):first-child) { width: 3.5rem }
.sheet :global(:is(th, td):nth-child(2)) { width: 22%; text-align: left }
b { font-size: 1.1rem }

.plan { margin-top: 1.5rem }
figure { margin: 0.75rem 0 0 }
figcaption { color: var(--red); font: 700 1rem var(--typed); break-inside: avoid; break-after: avoid }
figcaption span { color: var(--carbon) }

@media screen and (width < 34rem) {
  .long, .long + .long { grid-column: 1 / -1 }
  .sheet :global(:is(th, td):nth-child(4)) { display: none }
}

@media print {
  .sheet { padding: 0; background: none; --carbon: #000; --red: #000; --rule: #999 }
  .sheet :global(th) { background: none; color: #000 }
  .plan { break-before: page }
}
