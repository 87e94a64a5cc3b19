// A term's record, in sentences.
import locale
import ../../src/record { Entry, Event }

pub view RecordList(entries: List<Entry>) {
  <ol class="list" id="record">
    for i, entry in entries key i {
      <li>
        <div>
          <p>{sentence(entry.event)}</p>
          if not entry.note.is_blank() { <q class="note">{entry.note}</q> }
          <small>"Entered by {entry.entered_by} on {locale.date(entry.entered_on)}"</small>
        </div>
      </li>
    }
  </ol>
}

fn sentence(event: Event) -> Text {
  match event {
    :proposed(library) => "{library} proposed this term."
    :numbered(required, starts) =>
      "The secretary set the number at {required}, from {locale.date(starts)}."
    :decided(library, act, starts) => {
      date = locale.date(starts)
      match act {
        :ratify => "{library} ratified it, starting {date}."
        :withdraw => "{library} gave notice that it withdraws on {date}."
        :cancel_ratification => "{library} took back the ratification that was to start on {date}."
        :cancel_withdrawal => "{library} took back its notice for {date}."
      }
    }
  }
}
