.lines {
  flex: 1;
  min-height: 4.5rem;
  overflow-y: auto;
  outline: none;
  scrollbar-width: thin;
  scrollbar-color: var(--rule) transparent;
  display: flex;
  flex-direction: column;
}

/* The rest of the sheet is ruled too. */
.lines::after {
  content: "";
  flex: 1;
  background:
    linear-gradient(var(--rule), var(--rule)) 5.75rem 0 / 1px 100% no-repeat,
    linear-gradient(var(--rule), var(--rule)) right calc(3.75rem - 1px) top / 1px 100% no-repeat,
    repeating-linear-gradient(transparent 0 calc(2rem - 1px), var(--rule) 0 2rem);
}

.ruled {
  flex: none;
  display: grid;
  grid-template-columns: 5.75rem minmax(0, 1fr) 3.75rem;
  align-items: stretch;
  gap: 0;
  width: 100%;
  height: auto;
  padding: 0;
  border-bottom: 1px solid var(--rule);
  border-radius: 0;
  color: var(--carbon);
  font: 700 1.05rem/1.45rem var(--typed);
  text-align: left;
}

.ruled > span { padding: 0.25rem 0.75rem }
.ruled > span + span { border-left: 1px solid var(--rule) }
.ruled > :first-child { padding-inline: 1rem 0; font-size: 0.8rem }
.ruled > :last-child { padding-inline: 0 1rem; text-align: right }
.ruled small { display: block; color: inherit; font: 400 0.75rem/1rem var(--typed) }

.titles, .letter { font: var(--printed); letter-spacing: 0.06em; text-transform: uppercase }
.titles { background: var(--red); color: var(--canary) }
.letter { color: var(--red); line-height: 1.45rem }
.heading { background: #a8322412 }
.name { overflow-wrap: anywhere }

button.ruled:hover { background: #ffffff66 }
.waiting { font-weight: 400 }
#current-row { background: #fffdf0; box-shadow: inset 4px 0 var(--carbon) }

@media (width < 56rem) {
  .lines { flex: none; height: 11rem }
}
