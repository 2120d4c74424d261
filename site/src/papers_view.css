@media screen {
  .papers { display: flex; flex-direction: column; gap: 0.6rem; min-height: 0 }
  .bar { display: flex; flex-wrap: wrap; align-items: center; justify-content: space-between; gap: 0.4rem 1rem }
  .bar :global([role=tablist]) { margin: 0; border: 0; box-shadow: none }
  .bar :global([role=tab]) { color: #c3d0cf; font: 700 1.05rem var(--font-heading); letter-spacing: 0.04em }
  .bar :global([role=tab][aria-selected=true]) { --foreground: #f2cf3a; color: #fff }
  .bar :global(:focus-visible) { outline-color: #f2cf3a }
  .pile { margin: 0; padding: 0 }
  .sketches { display: grid; grid-template-columns: minmax(0, 1fr) }
  .underneath { display: none }
}

@media screen and (width >= 56rem) {
  .pile { overflow-y: auto; scrollbar-color: #7b8d8e transparent }
}

@media print {
  .bar, .sketches { display: none }
}
