.toolbar { display: flex; flex-wrap: wrap; gap: 0.3rem }

button { gap: 0.3rem; padding-inline: 0.6rem; border: 1px solid #5f7274; background: #222e30; color: #eef3f2 }
button:hover:enabled { background: #45595b }

@media (width < 34rem) {
  .toolbar, button { flex: auto }
  button :global(svg) { display: none }
}
