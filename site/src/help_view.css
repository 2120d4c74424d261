.help { width: min(58rem, 100vw - 1.5rem); max-width: none; background: #fffdf0 }

header { display: flex; align-items: center; justify-content: space-between }
h2 { margin: 0; color: var(--red); font: 700 1.55rem var(--font-heading); letter-spacing: 0.04em; text-transform: uppercase }

.both { display: flex; flex-wrap: wrap; align-items: start; gap: 1.25rem 2.5rem }
.keys { flex: 1 1 17rem }
.keys p { margin-top: 1rem }

.examples { flex: 2 1 28rem; display: grid; grid-template-columns: auto 1fr; gap: 0; margin: 0 }
.examples > * { margin: 0; padding-block: 0.35rem; font-size: 0.9rem; line-height: 1.25rem; border-top: 1px solid var(--rule) }
.examples dt { padding-right: 1rem; color: var(--carbon); font-family: var(--typed); font-weight: 700; white-space: nowrap }

@media print {
  .help { display: none }
}
