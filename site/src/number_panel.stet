// Shows whether a term has the ratifications that it needs, and lets the secretary set that number.
import calls
import locale
import time { Date }
import ../../share/acts { tomorrow }
import ../../share/ledger { Ledger, Required }
import ../../share/legible { set_apart }
import ../../src/libraries { Library }
import ../../src/numbers
import ../../src/terms { Detail }
import ./layout { Field, FormButtons, FormDialog }
import ./pair_moves { PairMoves }
import ./term_parts {
  Effect, is_replaced, scheduled_numbers, status_dates, StatusBadge, TallyMeter,
}
import ./wording_text { WordingText }

pub view NumberPanel(detail: Detail, all_libraries: List<Library>, may_set: Bool) {
  live summary = detail.summary
  live has_number = not detail.ledger.required.steps.is_empty()
  var is_setting = false

  <section class="card stack" id="status" aria-label="Across the consortium">
    <h2>"Across the consortium"</h2>
    <p class="row">
      <StatusBadge status={@summary.status}/> <span>{status_dates(@summary.status)}</span>
    </p>
    <p><TallyMeter tally={@summary.tally}/></p>
    if is_replaced(@summary) {
      <p class="alert">"It binds no pair today, since a later version has replaced it for each."</p>
    } else if detail.has_later_version {
      <p class="muted">"Even in force, it doesn't bind a pair that a later version binds."</p>
    }
    for (day, required) in detail.ledger.required.changes_after(detail.today) key day {
      <p class="muted">"From {locale.date(day)}, {required} are needed."</p>
    }
    if not @has_number {
      <p class="muted">
        "It binds nobody until the secretary sets how many ratifications it needs."
      </p>
    }
    if may_set {
      <button class.primary={not @has_number} on.click={@is_setting = true}>
        if @has_number { "Change the number" } else { "Set the number" }
      </button>
    }
    if @is_setting {
      <NumberDialog detail={detail} all_libraries={all_libraries} on.close={@is_setting = false}/>
    }
  </section>
}

fn with_number(ledger: Ledger, starts: Date, required: Required) -> Ledger {
  var changed = copy ledger
  changed.set_required(starts, required)
  changed
}

view NumberDialog(detail: Detail, all_libraries: List<Library>, on.close) {
  live decision = calls.deciding_on(detail.basis)
  live wording = detail.basis.term.wording
  live current = detail.ledger.required.on(detail.today)

  // A term's first number starts out as a majority of the libraries.
  var required: Required? = @current else max(2, all_libraries.size / 2 + 1)
  live why_not_today: Text? = if @required is some(required) {
    pair_moves.why_not_today(
      detail,
      with_number(detail.ledger, detail.today, required),
      all_libraries,
    )
  } else {
    none
  }

  var starts: Date? = if @current is none and @why_not_today is none {
    detail.today
  } else {
    tomorrow(detail.today)
  }

  <FormDialog title="How many ratifications?" on.close={on.close()}>
    if detail.ledger.required.steps.is_empty() {
      <blockquote class="clause small">
        <strong>{set_apart(@wording.title)}</strong><WordingText text={@wording.text}/>
      </blockquote>
      <p>"Saving a number fixes this wording for good, whatever date the number starts on."</p>
    }
    <form
      on.submit={
        await Server.numbers.set(@decision.seen, form)
        on.close()
      }
    >
      <Field
        label="Ratifications needed"
        hint="The consortium has {all_libraries.size.with_noun("library", "libraries")}."
        name="required"
        type="number"
        value={edit @required}
        required
        autofocus
      />
      <Field
        label="Applies from"
        hint="Earlier days keep the number that they had."
        name="starts"
        type="date"
        value={edit @starts}
        required
      />
      if @why_not_today is some(why) {
        <p class="alert not-today">
          "{why} Choose {locale.date(tomorrow(detail.today))} or later."
        </p>
      }
      if @required is some(required)
          and @starts is some(starts)
          and (@why_not_today is none or detail.today < starts)
          and detail.ledger.may_require(starts, required, detail.today) {
        if required > all_libraries.size {
          <p class="alert warning">"That can't be met until more libraries join."</p>
        }
        changed = with_number(detail.ledger, starts, required)
        <Effect before={detail.ledger} after={changed} today={detail.today}/>
        canceled = detail.ledger.required.canceled_by(starts, detail.today)
        if not canceled.is_empty() {
          <div class="canceled" role="status">
            <p class="alert warning">"This cancels {scheduled_numbers(canceled)}."</p>
          </div>
        }
        <PairMoves detail={detail} changed={changed} all_libraries={all_libraries}/>
      }
      <FormButtons submit="Save" on.cancel={on.close()}/>
    </form>
  </FormDialog>
}
