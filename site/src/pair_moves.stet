// What a change to one version's ledger would do to the pairs of libraries.
import ../../share/ledger { Ledger }
import ../../share/versions { Version }
import ../../src/libraries { Library }
import ../../src/terms { Detail }

// `changed` is the ledger as it would be if something started today. Returns none if it may.
pub fn why_not_today(detail: Detail, changed: Ledger, all_libraries: [Library]) -> Text? {
  moves = versions.moves_on(
    versions_with(detail, detail.ledger),
    versions_with(detail, changed),
    detail.today,
  )
  versions.why_not_today(moves, id => name_of(all_libraries, id))
}

fn versions_with(detail: Detail, ledger: Ledger) -> List<Version> {
  detail.other_ledgers + [Version { number: detail.summary.term.number, ledger }]
}

// The libraries come from another query, which may not have a new one yet.
fn name_of(all_libraries: [Library], id: Str) -> Text {
  all_libraries.first_where(it => it.id == id)?.name else "a new library"
}
