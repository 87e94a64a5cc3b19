.pickers { display: grid; grid-template-columns: 1fr 1fr auto auto; align-items: end; gap: 0.75rem 1rem }
.verdict { margin-block: 1.75rem }
.verdict > p { font: 1.5rem / 1.3 var(--font-heading) }
.verdict > small { display: flex; align-items: center; gap: 0.4rem; margin-top: 0.4rem }
.findings { display: grid; grid-template-columns: minmax(0, 3fr) minmax(0, 2fr); align-items: start; gap: 2rem }
.findings > section { --gap: 0.75rem }
.findings h2 {
  color: var(--muted-foreground);
  font: 600 0.8125rem var(--font-sans);
  letter-spacing: 0.05em;
  text-transform: uppercase;
}
.steps { display: grid; gap: 0.5rem; padding-inline-start: 1.25rem; list-style: decimal }

@media (width < 56rem) {
  .findings { grid-template-columns: minmax(0, 1fr) }
  .pickers { grid-template-columns: 1fr auto }
  .pickers > label:has(select) { grid-column: 1 / -1 }
  .verdict > p { font-size: 1.25rem }
}

@media print {
  .pickers { display: none }
}
