@import "stet/look";

/* Blue-black ink on warm paper. */
@palette { color: #24507a; gray: warm }

:root {
  --font-heading: "Iowan Old Style", "Palatino Linotype", Palatino, Charter, Georgia, serif;
}

.brand { font-family: var(--font-heading) }
.me { display: flex; align-items: center; gap: 0.5rem; color: inherit; text-decoration: none }
.me .wide-only { max-width: 12rem; overflow: hidden; white-space: nowrap; text-overflow: ellipsis }
td.person-name { min-width: 10rem; overflow-wrap: anywhere }
h1 { overflow-wrap: anywhere }
.short-form { max-width: 32rem }

/* Signing in */
.welcome {
  display: grid;
  grid-template-columns: repeat(auto-fit, minmax(min(20rem, 100%), 1fr));
  place-content: center;
  align-items: center;
  gap: 3rem;
  max-width: 58rem;
  min-height: 100dvh;
  margin-inline: auto;
  padding: 1.5rem;
}
.welcome h1 { font-size: 2.5rem; line-height: 1.1 }
.welcome h1 + p { font-size: 1.125rem }
.emblem { width: 3.5rem; height: 3.5rem; color: var(--primary-text) }
.sign-in { width: 100%; max-width: 24rem; margin-inline: auto }
.signed-out { visibility: hidden }
.sign-in-again { width: 26rem; border: 0; background: none; box-shadow: none }
.sign-in-again[open] { display: grid; gap: 1rem }
.sign-in-again > .row { order: -1 }
.sign-in-again::backdrop { background: var(--background) }

/* A term's own words */
.term-link { font-weight: 600; color: inherit; overflow-wrap: anywhere }
.byline { display: block; color: var(--muted-foreground) }
.clause {
  max-width: 46rem;
  padding-inline-start: 1.25rem;
  border-inline-start: 3px solid var(--primary);
  color: inherit;
  font: 1.1875rem / 1.6 var(--font-heading);
  overflow-wrap: anywhere;
}
.clause.small { max-height: 11rem; overflow: auto; font-size: 1rem }
.clause.earlier { border-color: var(--border); font-size: 1rem }
.redline { max-width: 46rem; font: 1rem / 1.6 var(--font-heading); overflow-wrap: anywhere }
.note { display: block; font: italic 1rem var(--font-heading); overflow-wrap: anywhere }
textarea.wording { min-height: 8rem }

/* Where a term stands */
.tally { display: inline-flex; vertical-align: top; align-items: center; gap: 0.6rem; white-space: nowrap }
.meter { width: 3.5rem; height: 0.45rem; border-radius: 1rem; background: var(--border); overflow: hidden }
.meter > span { display: block; height: 100%; background: var(--primary) }
.meter.met > span { background: var(--success) }

/* One term. Its panels are at the side, or on a narrow screen just under its wording. */
.with-panels { display: grid; grid-template-columns: minmax(0, 1fr); align-items: start; gap: 2.25rem 2.5rem }
.with-panels > * { margin: 0 }
.wordings { --gap: 2.25rem }
.with-panels section { --gap: 0.75rem }
.with-panels .card h2 { font-size: 1.0625rem }
#versions a { overflow-wrap: anywhere }
#versions [aria-current] { color: inherit; font-weight: 600; text-decoration: none }
@media (width >= 60rem) {
  .with-panels { grid-template: auto auto 1fr / minmax(0, 1fr) 20rem }
  .with-panels > * { grid-column: 1 }
  .with-panels > aside { grid-area: 1 / 2 / -1 }
}

/* Where a library stands */
.standing { display: inline-flex; vertical-align: top; align-items: start; gap: 0.4rem }
.standing svg { flex: none; width: 1.1em; height: 1lh; color: var(--muted-foreground) }
.standing.in svg { color: var(--success) }
.standing.leaving svg { color: var(--warning) }
.standing.coming svg { color: var(--primary-text) }

/* A library's history, and a term's record */
#history, #record { overflow-wrap: anywhere }

/* The grid of pairs */
.pairs { max-height: 75dvh }
/* Twelve columns fit in a window 1280 pixels wide. The data table's own least width is inline. */
.pairs table { min-width: calc(200px + var(--libraries) * 76px) !important }
.pairs th, .pairs th * { white-space: normal; vertical-align: bottom }
.pairs th:not(:first-child) { padding-inline: 0.125rem; font-size: 0.75rem; text-align: center; hyphens: auto; overflow-wrap: anywhere }
.pairs th { padding-block: 0.4rem }
.pairs td.pair-cell { padding: 0.25rem }
.library-name { display: flex; align-items: center; gap: 0.25rem; white-space: normal }
.library-name > div { flex: 1 }
.library-name .byline { overflow-wrap: anywhere }
.pair {
  display: grid;
  place-items: center;
  min-height: 2.75rem;
  border-radius: var(--radius);
  background: color-mix(in srgb, var(--primary-text) var(--depth), var(--card));
  color: var(--foreground);
  font-weight: 600;
  text-decoration: none;
}
.pair:hover { outline: 2px solid var(--primary-text) }
