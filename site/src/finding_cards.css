.finding { --gap: 0.6rem; break-inside: avoid }
.finding > * { margin: 0 }
.binds { border-inline-start: 3px solid var(--success) }
.heading { align-items: baseline }
h3 { font: 600 1.125rem / 1.3 var(--font-heading); overflow-wrap: anywhere }
h3 a { color: inherit; text-decoration: none }
h3 a:hover { text-decoration: underline }
.words { font: 1.0625rem / 1.55 var(--font-heading) }
.dates { color: var(--muted-foreground); font-size: 0.875rem }
p.instead { font-size: 0.875rem }
.instead, .dates { overflow-wrap: anywhere }
.reason { color: var(--primary-text); font-weight: 600 }
.sides { display: grid; grid-template-columns: minmax(0, 1fr) 13.5rem; align-items: center; gap: 0.3rem 1rem; font-size: 0.875rem }
.sides dt { color: var(--muted-foreground); font-weight: 400 }
.sides dd { margin: 0 }
