// Where the person's own library stands on a term. Its director decides here.
import calls
import locale
import time { Date }
import ../../share/acts { Act, Choices }
import ../../share/legible { set_apart }
import ../../share/mid_day { Delay }
import ../../share/outlook
import ../../share/periods { Period, Standing }
import ../../src/decisions
import ../../src/libraries { Library }
import ../../src/terms { Detail }
import ./layout { Field, FormButtons, FormDialog }
import ./preview { Change, Preview }
import ./term_parts { last_day, StandingLine }
import ./wording_text { QuotedWording }

pub view LibraryPanel(detail: Detail, library: Library, all_libraries: List<Library>) {
  live standings = standings_from(outlook.ratified_periods(detail.ledger, library.id), detail.today)

  <section class="card stack" id="own-library" aria-label="Your library">
    <h2>{set_apart(library.name)}</h2>
    for i, standing in @standings key i { <p><StandingLine standing={standing}/></p> }
    if detail.basis.library_id == library.id {
      <DirectorButtons detail={detail} library={library} all_libraries={all_libraries}/>
    } else {
      <p class="muted">"Only your director can ratify or withdraw."</p>
    }
  </section>
}

// A standing only tells of the next step, so this has one for each step that's still to come.
fn standings_from(ratified: [Period], today: Date) -> List<Standing> {
  var coming = List<Standing>()
  for period in ratified {
    if today < period.starts { coming.push(:ahead(period.starts)) }
    if period.ends is some(ends) and today < ends { coming.push(:within(period)) }
  }

  if coming.is_empty() { [periods.standing_on(ratified, today)] } else { coming }
}

view DirectorButtons(detail: Detail, library: Library, all_libraries: List<Library>) {
  live choices = acts.choices(detail.ledger, library.id, detail.today)

  // The dialog keeps the act that it was opened for, even if another screen changes what's next.
  var opened_for: Choices? = none

  <button
    class.primary={@choices.next is :ratify and @choices.taking_back is none}
    on.click={@opened_for = @choices}
  >
    if @choices.next is :withdraw {
      "Give notice of withdrawal"
    } else if outlook.ratified_periods(detail.ledger, library.id).is_empty() {
      "Ratify this term"
    } else {
      "Ratify it again"
    }
  </button>
  if @choices.taking_back is some((act, starts)) {
    // The key closes its dialog if another screen changes what would be taken back.
    <TakeBackButton
      key={(act, starts)}
      detail={detail}
      library={library}
      all_libraries={all_libraries}
      act={act}
      starts={starts}
    />
  }
  if @opened_for is some(opened) {
    <DecisionDialog
      detail={detail}
      library={library}
      all_libraries={all_libraries}
      choices={opened}
      on.close={@opened_for = none}
    />
  }
}

view TakeBackButton(
  detail: Detail,
  library: Library,
  all_libraries: List<Library>,
  act: Act,
  starts: Date,
) {
  live decision = calls.deciding_on(detail.basis)
  live question: Text = if act is :cancel_ratification {
    "Take back the ratification that starts on {locale.date(starts)}?"
  } else {
    "Take back the withdrawal that takes effect on {locale.date(starts)}?"
  }

  var is_asking = false

  <button class="ghost" on.click={@is_asking = true}>
    if act is :cancel_ratification { "Take back the ratification" } else { "Take back the notice" }
  </button>
  if @is_asking {
    <FormDialog title={@question} on.close={@is_asking = false}>
      <form
        on.submit={
          await Server.decisions.take_back(@decision.seen)
          @is_asking = false
        }
      >
        <Preview
          detail={detail}
          change={:decision(library.id, act)}
          starts={starts}
          all_libraries={all_libraries}
        />
        <p>"Both steps will stay on the record."</p>
        <FormButtons submit="Take it back" on.cancel={@is_asking = false}/>
      </form>
    </FormDialog>
  }
}

view DecisionDialog(
  detail: Detail,
  library: Library,
  all_libraries: List<Library>,
  choices: Choices,
  on.close,
) {
  live decision = calls.deciding_on(detail.basis)
  live change = Change.decision(library.id, choices.next)
  live is_ratifying = choices.next is :ratify
  live delay: Delay? = if @is_ratifying and choices.allows(detail.today) {
    preview.delay_for(detail, @change, all_libraries)
  } else {
    none
  }

  live offered = Choices { ..choices, earliest: @delay?.until else choices.earliest }
  var starts = @offered.earliest

  <FormDialog
    title={
      if @is_ratifying {
        "Ratify for {set_apart(library.name)}"
      } else {
        "Withdraw {set_apart(library.name)}"
      }
    }
    on.close={on.close()}
  >
    <QuotedWording wording={detail.basis.term.wording}/>
    <form
      on.submit={
        if @is_ratifying {
          await Server.decisions.ratify(@decision.seen, form)
        } else {
          await Server.decisions.withdraw(@decision.seen, form)
        }

        on.close()
      }
    >
      <Field
        label={if @is_ratifying { "Starting date" } else { "Withdrawal takes effect on" }}
        hint={date_hint(@offered, @starts)}
        name="starts"
        type="date"
        value={edit @starts}
        required
        autofocus
      />
      if @delay is some(delay) { <p class="alert not-today">{delay.reason}</p> }
      <Field
        label="Note (optional)"
        hint="Every library will see this."
        name="note"
        placeholder="Board meeting of May 4, minute 12"
      />
      if @starts is some(starts) and @offered.allows(starts) {
        <Preview detail={detail} change={@change} starts={starts} all_libraries={all_libraries}/>
      }
      <FormButtons
        submit={if @is_ratifying { "Ratify" } else { "Give notice" }}
        on.cancel={on.close()}
      />
    </form>
  </FormDialog>
}

fn date_hint(offered: Choices, chosen: Date?) -> Text {
  earliest = offered.earliest
    else return "No date comes after your last decision's, but you can take that back."
  if offered.next is :withdraw and chosen is some(ends) and offered.allows(ends) {
    return "The last day of your ratification will be {last_day(ends)}."
  }

  "{locale.date(earliest)} at the earliest."
}
