// The small pieces that show where a term stands, wherever it's listed.
import icons { Icon }
import locale
import time { Date }
import ../../share/ledger { Required }
import ../../share/legible { set_apart }
import ../../share/periods { Standing }
import ../../share/schedule { Step }
import ../../share/status { Status }
import ../../src/terms { Summary, Tally, Term }

fn day_before(day: Date) -> Date { day.plus_days(-1) else day }

// A period's end is the first day outside it, but people ask what the last day is.
pub fn last_day(ends: Date) -> Text { locale.date(day_before(ends)) }

// Versions often have the same title, so one is always named with its number.
pub fn citation(term_number: Int, title: Str) -> Text { "term {term_number} ({set_apart(title)})" }

pub fn cite(term: Term) -> Text { citation(term.number, term.wording.title) }

pub fn scheduled_requirements(steps: [Step<Required>]) -> Text {
  locale.list(steps.map(it => Text("the {it.value} scheduled for {locale.date(it.starts)}")))
}

pub table status_name(status: Status) -> Str {
  :in_force(_)  => "In force"
  :scheduled(_) => "Scheduled"
  :lapsed(_)    => "Lapsed"
  :gathering    => "Gathering"
  :needs_number => "Needs a number"
  :retracted    => "Retracted"
}

table tone(status: Status) -> Literal {
  :in_force(_)             => "success"
  :scheduled(_)            => "primary"
  :lapsed(_)               => "danger"
  :needs_number            => "warning"
  :gathering or :retracted => ""
}

pub view StatusBadge(status: Status) {
  <span class="badge {tone(status)}">{status_name(status)}</span>
}

// Whether it's in force today, but a later version binds every pair that it would.
pub fn is_replaced_for_all(summary: Summary) -> Bool {
  summary.status is :in_force(_) and summary.pairs == 0
}

// In a list, a term that's in force but binds no pair is marked as that.
pub view ListBadge(summary: Summary) {
  if is_replaced_for_all(summary) {
    <span class="badge">"Replaced"</span>
  } else {
    <StatusBadge status={summary.status}/>
  }
}

pub fn status_dates(status: Status) -> Text {
  match status {
    :in_force(period) => match period.ends {
      some(ends) => "Stops after {last_day(ends)}"
      none => "Since {locale.date(period.starts)}"
    }
    :scheduled(starts) => "From {locale.date(starts)}"
    :lapsed(ended) => "Stopped after {last_day(ended)}"
    else => ""
  }
}

pub view TallyMeter(tally: Tally) {
  <span class="tally">
    if tally.required is some(required) {
      <span class="meter" class.met={tally.count >= required} aria-hidden="true">
        <span style.width="{min(100, tally.count * 100 / max(required, 1))}%"></span>
      </span>
      <span>"{tally.count} ratified, {required} needed"</span>
    } else {
      <span>"{tally.count} ratified, no number yet"</span>
    }
  </span>
}

pub table standing_name(standing: Standing) -> Str {
  :within(_) or :ahead(_) => "Ratified"
  :ended(_)               => "Withdrawn"
  :no_periods             => "Not ratified"
}

// Puts into words how a day lies among the periods of one library's ratification.
pub fn standing_text(standing: Standing) -> Text {
  match standing {
    :within(period) => match period.ends {
      some(ends) => "Withdraws on {locale.date(ends)}"
      none => "Ratified since {locale.date(period.starts)}"
    }
    :ahead(starts) => "Ratified, starting {locale.date(starts)}"
    :ended(ended) => "Withdrew on {locale.date(ended)}"
    :no_periods => "Not ratified"
  }
}

fn standing_look(standing: Standing) -> (Literal, icons.Drawing) {
  match standing {
    :within(period) if period.ends is none => ("in", icons.circle_check)
    :within(_) => ("leaving", icons.circle_alert)
    :ahead(_) => ("coming", icons.clock)
    :ended(_) => ("out", icons.circle_x)
    :no_periods => ("out", icons.circle_dashed)
  }
}

pub view StandingLine(standing: Standing) {
  live look = standing_look(standing)

  <span class="standing {@look.0}"><Icon name={@look.1}/>{standing_text(standing)}</span>
}
