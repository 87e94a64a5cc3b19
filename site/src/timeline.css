.lane { display: grid; grid-template-columns: 14rem minmax(0, 1fr); align-items: center; column-gap: 1rem }
.lane:not(.scale) { border-top: 1px solid var(--border) }
.lane > :first-child { padding-block: 0.45rem }
.name { display: block; font-weight: 500; overflow-wrap: anywhere }
.lane small { display: block; color: var(--muted-foreground) }

.track { position: relative; align-self: stretch; min-height: 1.75rem; overflow: hidden }
.lane:not(.scale) .track::after {
  content: "";
  position: absolute;
  inset-block: 0;
  left: var(--today);
  border-left: 2px solid var(--foreground);
  pointer-events: none;
}
.tick {
  position: absolute;
  bottom: 0;
  padding: 0 0 0.25rem 0.3rem;
  border-left: 1px solid var(--border);
  color: var(--muted-foreground);
  font-size: 0.75rem;
  white-space: nowrap;
}

.bar { position: absolute; top: calc(50% - 0.4rem); height: 0.8rem; border-radius: 2px }
/* A mask would hide the focus ring. */
.bar.open:not(:focus-visible) { mask: linear-gradient(to left, transparent, black 1.5rem) }
.bar.ratified.open:not(:focus-visible):has(+ .bound.open) { mask-image: linear-gradient(to left, transparent 1.5rem, black 1.5rem) }
.in-force { background: var(--success) }
.ratified { background: color-mix(in srgb, var(--primary-text) 32%, var(--background)) }
.bound { background: var(--primary-text) }
.bar, .legend i { print-color-adjust: exact }

.legend { --gap: 0.25rem 1.25rem; max-width: none; padding-top: 0.6rem; border-top: 1px solid var(--border); color: var(--muted-foreground); font-size: 0.8125rem }
.legend i { display: inline-block; width: 1.1rem; height: 0.65rem; margin-inline-end: 0.4rem; border-radius: 2px }
.legend .now { width: 2px; height: 0.85rem; vertical-align: -2px; background: var(--foreground) }

@media (width < 40rem) {
  .lane { grid-template-columns: minmax(0, 1fr) }
  .scale > :first-child, .tick:nth-child(even) { display: none }
}
