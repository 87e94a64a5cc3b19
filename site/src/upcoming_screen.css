.days { display: grid; gap: 1.5rem; max-width: 52rem; padding: 0; list-style: none }
.days > li { display: grid; grid-template-columns: 12rem minmax(0, 1fr); gap: 0.5rem 1.5rem }
.days > li > :first-child { padding-top: 1rem }
.days .stack { --gap: 0.6rem }
h2 { font: 600 1.125rem var(--font-heading) }
.turn { display: grid; gap: 0.25rem; padding-block: 1rem }
.replaces { overflow-wrap: anywhere }
.turn p, h2 { margin: 0 }
.success, .danger { font-weight: 600 }

@media (width < 40rem) {
  .days > li { grid-template-columns: minmax(0, 1fr) }
  .days > li > :first-child { padding-top: 0 }
}
