// A term's record, in sentences.
import locale
import ../../share/legible { set_apart }
import ../../src/record { Entry, Event }
import ./term_parts { scheduled_requirements }

pub view RecordList(entries: List<Entry>) {
  <ol class="list" id="record">
    for i, entry in entries key i {
      <li>
        <div>
          <p>{sentence(entry.event)}</p>
          if not entry.note.is_blank() { <q class="note">{entry.note}</q> }
          <small>"Entered by {signer(entry)} on {locale.date(entry.entered_on)}"</small>
        </div>
      </li>
    }
  </ol>
}

// Two accounts can have the same name, but not the same number.
pub fn director_title(name: Str, library: Str, director_number: Int) -> Text {
  "{set_apart(name)}, {set_apart(library)}'s director no. {director_number}"
}

fn signer(entry: Entry) -> Text {
  match (entry.event, entry.director_number) {
    (:proposed(library) | :decided(library, _, _), some(director_number)) =>
      "{director_title(entry.entered_by, library, director_number)},"
    else => set_apart(entry.entered_by)
  }
}

fn sentence(event: Event) -> Text {
  match event {
    :proposed(library) => "{set_apart(library)} proposed this term."
    :numbered(required, starts, canceled) => {
      set: Text = "The secretary set the number at {required}, from {locale.date(starts)}."
      if canceled.is_empty() {
        set
      } else {
        "{set} That canceled {scheduled_requirements(canceled)}."
      }
    }
    :decided(name, act, starts) => {
      (library, date) = (set_apart(name), locale.date(starts))
      match act {
        :ratify => "{library} ratified it, starting {date}."
        :withdraw => "{library} gave notice that it withdraws on {date}."
        :cancel_ratification => "{library} took back the ratification that was to start on {date}."
        :cancel_withdrawal => "{library} took back its notice for {date}."
      }
    }
  }
}
