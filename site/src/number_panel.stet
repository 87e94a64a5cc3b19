// Shows whether a term has the ratifications that it needs, and lets the secretary set that number.
import calls
import locale
import time { Date }
import ../../share/acts { day_after }
import ../../share/ledger { Ledger, Required }
import ../../src/numbers
import ../../src/terms { Detail }
import ./layout { Field, FormButtons, FormDialog }
import ./term_parts { Effect, status_dates, StatusBadge, TallyMeter }

pub view NumberPanel(detail: Detail, library_count: Int, may_set: Bool) {
  live summary = detail.summary
  live has_number = not detail.ledger.required.steps.is_empty()
  var is_setting = false

  <section class="card stack" id="status" aria-label="Across the consortium">
    <h2>"Across the consortium"</h2>
    <p class="row">
      <StatusBadge status={@summary.status}/> <span>{status_dates(@summary.status)}</span>
    </p>
    <p><TallyMeter tally={@summary.tally}/></p>
    for (day, required) in detail.ledger.required.changes_after(detail.today) key day {
      <p class="muted">"From {locale.date(day)}, {required} are needed."</p>
    }
    if not @has_number {
      <p class="muted">
        "It binds nobody until the secretary sets how many ratifications it needs."
      </p>
    }
    if may_set {
      <button class.primary={not @has_number} on.click={@is_setting = true}>
        if @has_number { "Change the number" } else { "Set the number" }
      </button>
    }
    if @is_setting {
      <NumberDialog detail={detail} library_count={library_count} on.close={@is_setting = false}/>
    }
  </section>
}

fn with_number(ledger: Ledger, starts: Date, required: Required) -> Ledger {
  var changed = copy ledger
  changed.set_required(starts, required)
  changed
}

view NumberDialog(detail: Detail, library_count: Int, on.close) {
  live decision = calls.deciding_on(detail.basis)
  live wording = detail.basis.term.wording
  live current = detail.ledger.required.on(detail.today)

  // A term's first number starts out as a majority of the libraries.
  var required: Required? = @current else max(2, library_count / 2 + 1)
  var starts: Date? = if @current is none { detail.today } else { day_after(detail.today) }

  <FormDialog title="How many ratifications?" on.close={on.close()}>
    if detail.ledger.required.steps.is_empty() {
      <blockquote class="clause small">
        <strong>{@wording.title}</strong>"\n{@wording.text}"
      </blockquote>
      <p>"Saving a number fixes this wording for good, whatever date the number starts on."</p>
    }
    <form
      on.submit={
        await Server.numbers.set(@decision.seen, form)
        on.close()
      }
    >
      <Field
        label="Ratifications needed"
        hint="The consortium has {library_count.with_noun("library", "libraries")}."
        name="required"
        type="number"
        value={edit @required}
        required
        autofocus
      />
      <Field
        label="Applies from"
        hint="Earlier days keep the number that they had."
        name="starts"
        type="date"
        value={edit @starts}
        required
      />
      if @required is some(required)
          and @starts is some(starts)
          and detail.ledger.may_require(starts, required, detail.today) {
        if required > library_count {
          <p class="alert warning">"That can't be met until more libraries join."</p>
        }
        <Effect before={detail.ledger} after={with_number(detail.ledger, starts, required)}/>
      }
      <FormButtons submit="Save" on.cancel={on.close()}/>
    </form>
  </FormDialog>
}
