// Everything that has been entered about a term, with who entered it and when.
import time { Date }
import server/backend { User }
import ../share/acts { Act }
import ../share/ledger { Required }
import ../share/schedule { Schedule, Step }
import ./state { Signature, State }
import ./terms

pub type Event =
  | proposed(library: Text)
  | numbered(required: Int, starts: Date, canceled: List<Step<Required>>)
  | decided(library: Text, act: Act, starts: Date)

// `entered_on` is by the consortium's calendar, so that it can be compared with the event's date.
// `director_number` is none for the secretary, and in an entry from before directors were numbered.
pub data Entry {
  event: Event,
  note: Text,
  entered_by: Text,
  director_number: Int?,
  entered_at: Moment,
  entered_on: Date,
}

// Gives the newest first.
export query of_term(_user: User, db: State, number: Int) -> List<Entry> {
  term = terms.saved(db, number)
  var entries: List<Entry> = [
    entry(db, :proposed(db.name_of_library(term.library_id)), term.proposed, term.director_number),
  ]

  // What a requirement canceled isn't saved, since it follows from the rows before it.
  var earlier = Schedule<Required> {}
  for row in db.requirements.all().under(number).values() {
    canceled = earlier.canceled_by(row.starts, db.date_at(row.signed.at))
    entries.push(entry(db, :numbered(row.required, row.starts, canceled), row.signed, none))
    earlier.set_from(row.starts, row.required)
  }

  for row in db.decisions.all().under(number).values() {
    library = db.name_of_library(row.library_id)
    entries.push(
      entry(
        db,
        :decided(library, row.act, row.starts),
        row.signed,
        row.director_number,
        note: row.note,
      )
    )
  }

  entries.sorted_by(it => it.entered_at).reversed()
}

fn entry(
  db: State,
  take event: Event,
  signed: Signature,
  director_number: Int?,
  note: Str = "",
) -> Entry {
  Entry {
    event,
    note,
    entered_by: db.signer_name(signed),
    director_number,
    entered_at: signed.at,
    entered_on: db.date_at(signed.at),
  }
}
