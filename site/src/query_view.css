.query {
  display: flex;
  align-items: center;
  gap: 0.6rem;
  margin: 0;
  padding: 0.5rem 1rem;
  background: #ffe9e4;
  color: #7d1507;
  font-size: 0.9rem;
}

kbd { border: 1px solid #d9a298; background: #fff; color: var(--carbon); font: 700 0.85rem var(--typed); white-space: nowrap }

@media print {
  .advice { display: none }
}
