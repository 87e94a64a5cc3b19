// Shows whether a term has the ratifications that it needs, and lets the secretary set that number.
import calls
import locale
import time { Date }
import ../../share/acts { tomorrow }
import ../../share/ledger { Required }
import ../../share/mid_day { Delay }
import ../../src/libraries { Library }
import ../../src/numbers
import ../../src/terms { Detail }
import ./layout { Field, FormButtons, FormDialog }
import ./preview { Preview }
import ./term_parts { is_replaced_for_all, status_dates, StatusBadge, TallyMeter }
import ./wording_text { QuotedWording }

pub view RequirementPanel(detail: Detail, all_libraries: List<Library>, may_set: Bool) {
  live summary = detail.summary
  live has_requirement = not detail.ledger.required.steps.is_empty()
  var is_setting = false

  <section class="card stack" id="status" aria-label="Across the consortium">
    <h2>"Across the consortium"</h2>
    <p class="row">
      <StatusBadge status={@summary.status}/> <span>{status_dates(@summary.status)}</span>
    </p>
    <p><TallyMeter tally={@summary.tally}/></p>
    if is_replaced_for_all(@summary) {
      <p class="alert">"It binds no pair today, since a later version has replaced it for each."</p>
    } else if detail.has_later_version {
      <p class="muted">"Even in force, it doesn't bind a pair that a later version binds."</p>
    }
    for (day, required) in detail.ledger.required.changes_after(detail.today) key day {
      <p class="muted">"From {locale.date(day)}, {required} are needed."</p>
    }
    if not @has_requirement {
      <p class="muted">
        "It binds nobody until the secretary sets how many ratifications it needs."
      </p>
    }
    if may_set {
      <button class.primary={not @has_requirement} on.click={@is_setting = true}>
        if @has_requirement { "Change the number" } else { "Set the number" }
      </button>
    }
    if @is_setting {
      <RequirementDialog
        detail={detail}
        all_libraries={all_libraries}
        on.close={@is_setting = false}
      />
    }
  </section>
}

view RequirementDialog(detail: Detail, all_libraries: List<Library>, on.close) {
  live decision = calls.deciding_on(detail.basis)
  live current = detail.ledger.required.on(detail.today)

  // A term's first number starts out as a majority of the libraries.
  var required: Required? = @current else max(2, all_libraries.size / 2 + 1)
  live delay: Delay? = if @required is some(required) {
    preview.delay_for(detail, :requirement(required), all_libraries)
  } else {
    none
  }

  live earliest = @delay?.until else detail.today
  var starts: Date? = if @current is none { @earliest } else { tomorrow(detail.today) }

  <FormDialog title="How many ratifications?" on.close={on.close()}>
    if detail.ledger.required.steps.is_empty() {
      <QuotedWording wording={detail.basis.term.wording}/>
      <p>"Saving a number fixes this wording for good, whatever date the number starts on."</p>
    }
    <form
      on.submit={
        await Server.numbers.set(@decision.seen, form)
        on.close()
      }
    >
      <Field
        label="Ratifications needed"
        hint="The consortium has {all_libraries.size.with_noun("library", "libraries")}."
        name="required"
        type="number"
        value={edit @required}
        required
        autofocus
      />
      <Field
        label="Applies from"
        hint="Earlier days keep the number that they had."
        name="starts"
        type="date"
        value={edit @starts}
        required
      />
      if @delay is some(delay) {
        <p class="alert not-today">"{delay.reason} Choose {locale.date(delay.until)} or later."</p>
      }
      if @required is some(required)
          and @starts is some(starts)
          and @earliest <= starts
          and detail.ledger.may_require(starts, required, detail.today) {
        <Preview
          detail={detail}
          change={:requirement(required)}
          starts={starts}
          all_libraries={all_libraries}
        />
      }
      <FormButtons submit="Save" on.cancel={on.close()}/>
    </form>
  </FormDialog>
}
