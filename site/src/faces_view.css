article {
  margin-bottom: 0.9rem;
  border-left: 6px solid #c9cfcb;
  border-radius: 2px;
  background: #fcfcf7;
  box-shadow: 0 4px 12px #0007;
}

#current-face { border-color: #f2cf3a }

header {
  display: flex;
  flex-wrap: wrap;
  align-items: baseline;
  justify-content: space-between;
  gap: 0.2rem 1rem;
  padding: 0.55rem 1rem 0.4rem;
}

h2 { margin: 0; color: var(--carbon); font: 700 1.05rem var(--typed); overflow-wrap: anywhere }
h2 b { padding: 0.1rem 0.45rem; border-radius: 3px; background: var(--carbon); color: #fff }
header p { flex: none; margin: 0; color: #55625f; font-size: 0.85rem }

.picture {
  background:
    linear-gradient(#4a90b81c 1px, transparent 0) 0 0 / 14px 14px,
    linear-gradient(90deg, #4a90b81c 1px, transparent 0) 0 0 / 14px 14px;
}

.to-go { margin: 0; padding: 0.5rem 1rem; color: var(--carbon); font: 700 0.9rem var(--typed) }

/* On a phone, the face that's being called comes first, to be near the entry. */
@media (width < 56rem) {
  #current-face { order: -1 }
}
