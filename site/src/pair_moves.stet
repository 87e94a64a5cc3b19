// What a change to one version's ledger would do to the pairs of libraries.
import locale
import ../../share/ledger { Ledger }
import ../../share/versions { Shift, Version }
import ../../src/libraries { Library }
import ../../src/terms { Detail }

// Longer lists are summed up.
const most_lines = 6
const most_pairs = 6

pub view PairMoves(detail: Detail, changed: Ledger, all_libraries: List<Library>) {
  if detail.other_ledgers.is_empty() { return }

  shifts = versions.shifts(
    versions_with(detail, detail.ledger),
    versions_with(detail, changed),
    detail.today,
  )

  <div class="moves stack" role="status">
    if shifts.is_empty() {
      <p class="muted">"This moves no pair from one version to another."</p>
    }
    for i, line in lines(shifts, all_libraries) key i { <p class="alert">{line}</p> }
  </div>
}

fn lines(shifts: Map<Shift, List<(Text, Text)>>, all_libraries: [Library]) -> List<Text> {
  var shown = List<Text>(), left_out = Set<(Text, Text)>()
  for shift, pairs in shifts {
    if shown.size < most_lines {
      shown.push(sentence(shift, pairs, all_libraries))
    } else {
      left_out.extend(pairs)
    }
  }

  if shifts.keys().get(most_lines) is some(next) {
    shown.push(
      "There would be more moves from {locale.date(next.date)} on, for {left_out.size.with_noun("pair", "pairs")}."
    )
  }

  shown
}

fn sentence(shift: Shift, pairs: [(Text, Text)], all_libraries: [Library]) -> Text {
  Shift { date, from, to, is_switch } = shift
  change: Text = if not is_switch {
    "would then have term {to} and not term {from} from {locale.date(date)}"
  } else if to < from {
    "would go back from term {from} to term {to} on {locale.date(date)}"
  } else {
    "would move from term {from} to term {to} on {locale.date(date)}"
  }

  named = pairs[..min(pairs.size, most_pairs)]
    .map(((first, second)) => versions.pair_name(first, second, id => name_of(all_libraries, id)))
    .join("; ")
  if pairs.size == 1 { return "{named} {change}." }
  rest: Text = if pairs.size > most_pairs { "; and {pairs.size - most_pairs} more" } else { "" }
  "{pairs.size.with_commas()} pairs {change}: {named}{rest}."
}

// `changed` is the ledger as it would be if something started today. Returns none if it may.
pub fn why_not_today(detail: Detail, changed: Ledger, all_libraries: [Library]) -> Text? {
  moves = versions.moves_on(
    versions_with(detail, detail.ledger),
    versions_with(detail, changed),
    detail.today,
  )
  versions.why_not_today(moves, id => name_of(all_libraries, id))
}

fn versions_with(detail: Detail, ledger: Ledger) -> List<Version> {
  detail.other_ledgers + [Version { number: detail.summary.term.number, ledger }]
}

// The libraries come from another query, which may not have a new one yet.
fn name_of(all_libraries: [Library], id: Str) -> Text {
  all_libraries.first_where(it => it.id == id)?.name else "a new library"
}
