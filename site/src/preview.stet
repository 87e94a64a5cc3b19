// What a decision or a number would do, shown in its dialog before the person commits to it.
import locale
import time { Date }
import ../../share/acts { Act }
import ../../share/effects { Effect }
import ../../share/ledger { Ledger, Required }
import ../../share/mid_day { Delay }
import ../../share/versions { Shift, Version }
import ../../src/libraries { Library }
import ../../src/terms { Detail }
import ./term_parts { scheduled_requirements }

// What someone is about to enter on a term's record.
pub type Change = decision(library_id: Text, act: Act) | requirement(Required)

pub view Preview(detail: Detail, change: Change, starts: Date, all_libraries: List<Library>) {
  live changed = ledger_after(detail.ledger, change, starts)
  live is_taking_back = change is :decision(_, act) and act.is_taking_back()

  if change is :requirement(required) and required > all_libraries.size {
    <p class="alert warning">"That can't be met until more libraries join."</p>
  }
  <Effects found={effects.of(detail.ledger, @changed, detail.today, @is_taking_back)}/>
  if change is :requirement(_) { <Cancellations detail={detail} starts={starts}/> }
  <PairMoves detail={detail} changed={@changed} all_libraries={all_libraries}/>
}

// Returns none if the change would move no pair by starting today.
pub fn delay_for(detail: Detail, change: Change, all_libraries: [Library]) -> Delay? {
  mid_day.delay(
    versions_with(detail, detail.ledger),
    versions_with(detail, ledger_after(detail.ledger, change, detail.today)),
    detail.today,
    id => name_of(all_libraries, id),
  )
}

fn ledger_after(ledger: Ledger, change: Change, starts: Date) -> Ledger {
  var changed = copy ledger
  match change {
    :decision(library_id, act) => changed.set_ratified(library_id, starts, act.is_ratified)
    :requirement(required) => changed.set_required(starts, required)
  }

  changed
}

fn versions_with(detail: Detail, ledger: Ledger) -> List<Version> {
  detail.other_ledgers + [Version { number: detail.summary.term.number, ledger }]
}

// ## When the term is in force

view Effects(found: List<Effect>) {
  <div class="effect stack" role="status">
    for i, effect in found key i {
      is_gain = effect is :starts(_) | :calls_off_stop(_)
      <p class="alert" class.success={is_gain} class.warning={not is_gain}>{effect_text(effect)}</p>
    }
    if found.is_empty() {
      <p class="muted">"This doesn't change when the term is in force."</p>
    }
  </div>
}

fn effect_text(effect: Effect) -> Text {
  match effect {
    :starts(day) => "This puts the term in force from {locale.date(day)}."
    :calls_off_stop(day) => "The term would then stay in force, and not stop on {locale.date(day)}."
    :falls_short(day) => "This leaves the term short of its number, so it will bind no library from {locale.date(day)}."
    :calls_off_start(day) =>
      "The term would then be short of its number, and not come into force on {locale.date(day)}."
  }
}

// ## Requirements that a new one cancels

view Cancellations(detail: Detail, starts: Date) {
  live canceled = detail.ledger.required.canceled_by(starts, detail.today)

  if not @canceled.is_empty() {
    <div class="canceled" role="status">
      <p class="alert warning">"This cancels {scheduled_requirements(@canceled)}."</p>
    </div>
  }
}

// ## Pairs that move between versions

// Longer lists are summed up.
const most_lines = 6
const most_pairs = 6

view PairMoves(detail: Detail, changed: Ledger, all_libraries: List<Library>) {
  if detail.other_ledgers.is_empty() { return }

  shifts = versions.shifts(
    versions_with(detail, detail.ledger),
    versions_with(detail, changed),
    detail.today,
  )

  <div class="moves stack" role="status">
    if shifts.is_empty() {
      <p class="muted">"This moves no pair from one version to another."</p>
    }
    for i, line in lines(shifts, all_libraries) key i { <p class="alert">{line}</p> }
  </div>
}

fn lines(shifts: Map<Shift, List<(Text, Text)>>, all_libraries: [Library]) -> List<Text> {
  var shown = List<Text>(), left_out = Set<(Text, Text)>()
  for shift, pairs in shifts {
    if shown.size < most_lines {
      shown.push(sentence(shift, pairs, all_libraries))
    } else {
      left_out.extend(pairs)
    }
  }

  if shifts.keys().get(most_lines) is some(next) {
    shown.push(
      "There would be more moves from {locale.date(next.date)} on, for {left_out.size.with_noun("pair", "pairs")}."
    )
  }

  shown
}

fn sentence(shift: Shift, pairs: [(Text, Text)], all_libraries: [Library]) -> Text {
  Shift { date, from, to, is_switch } = shift
  outcome: Text = if not is_switch {
    "would then have term {to} and not term {from} from {locale.date(date)}"
  } else if to < from {
    "would go back from term {from} to term {to} on {locale.date(date)}"
  } else {
    "would move from term {from} to term {to} on {locale.date(date)}"
  }

  named = pairs[..min(pairs.size, most_pairs)]
    .map(((first, second)) => mid_day.pair_name(first, second, id => name_of(all_libraries, id)))
    .join("; ")
  if pairs.size == 1 { return "{named} {outcome}." }
  rest: Text = if pairs.size > most_pairs { "; and {pairs.size - most_pairs} more" } else { "" }
  "{pairs.size.with_commas()} pairs {outcome}: {named}{rest}."
}

// The libraries come from another query, which may not have a new one yet.
fn name_of(all_libraries: [Library], id: Str) -> Text {
  all_libraries.first_where(it => it.id == id)?.name else "a new library"
}
