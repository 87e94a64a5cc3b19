.typed { white-space: pre-wrap; overflow-wrap: anywhere }
.line { width: fit-content; min-height: 1lh }

/* Columns that can't all fit scroll here, and don't widen the page. */
.tabbed { contain: inline-size; overflow-x: auto }
table { width: auto; border: 0; border-collapse: collapse; font: inherit }
tr, tr:hover { border: 0; background: none }
td { height: 1lh; padding: 0; border: 0; vertical-align: top; white-space: inherit; overflow-wrap: normal }
td:not(:last-child) { padding-inline-end: 1.25em }
td.splittable { min-width: 6em; overflow-wrap: anywhere }

/* Paper can't be scrolled. */
@media print {
  td { overflow-wrap: anywhere }
}
