// Draws when a term is in force, and when each library's ratification is in effect.
import locale
import time { Date }
import ../../share/ledger { Ledger }
import ../../share/legible { set_apart }
import ../../share/outlook
import ../../share/periods { Period }
import ../../src/libraries { Library }
import ./term_parts { last_day, StandingLine }
import ./time_axis { Axis }

pub view Timeline(
  ledger: Ledger,
  all_libraries: List<Library>,
  today: Date,
  has_later_version: Bool,
) {
  live axis = time_axis.covering(days_to_show(ledger), today)

  // A later version may bind a library in this one's place, with some partners or with all.
  live met_label = if has_later_version { "Ratified with the number met" } else { "Bound" }

  // Those that have ratified come first, in the order that they did.
  live ordered = all_libraries.sorted_by(library => {
    first = outlook.ratified_periods(ledger, library.id).first()?.starts
    (first is none, first else today)
  })

  <div class="timeline" style.--today="{@axis.position(today)}%">
    <div class="lane scale" aria-hidden="true">
      <div></div>
      <div class="track">
        for tick in @axis.ticks() {
          <span class="tick" style.left="{@axis.position(tick)}%">
            "{locale.month_name(tick.month, short: true)} {tick.year}"
          </span>
        }
      </div>
    </div>
    <div class="lane whole">
      <strong>"In force"</strong>
      <div class="track">
        <Bars
          axis={@axis}
          spans={outlook.in_force_periods(ledger)}
          kind="in-force"
          label="In force"
        />
      </div>
    </div>
    for library in @ordered {
      <div class="lane">
        <div>
          <span class="name">{set_apart(library.name)}</span>
          <small><StandingLine standing={outlook.standing(ledger, library.id, today)}/></small>
        </div>
        <div class="track">
          <Bars
            axis={@axis}
            spans={outlook.ratified_periods(ledger, library.id)}
            kind="ratified"
            label="Ratified"
          />
          <Bars
            axis={@axis}
            spans={outlook.qualifying_periods(ledger, library.id, library.id)}
            kind="bound"
            label={@met_label}
          />
        </div>
      </div>
    }
    <p class="row legend" aria-hidden="true">
      <span><i class="ratified"></i>"Ratified, but the number isn't met"</span>
      <span><i class="bound"></i>{@met_label}</span>
      <span><i class="now"></i>"Today"</span>
    </p>
  </div>
}

// The dates of decisions that were taken back aren't among these.
fn days_to_show(ledger: Ledger) -> List<Date> {
  spans = ledger.ratified.keys().flat_map(id => outlook.ratified_periods(ledger, id))
    + outlook.in_force_periods(ledger)
  spans.flat_map(period => [period.starts, period.ends else period.starts])
}

view Bars(axis: Axis, spans: List<Period>, kind: Literal, label: Str) {
  for period in spans key period.starts {
    (left, width) = axis.place(period)
    description: Text = "{label} {describe(period)}"
    <span
      class="bar {kind}"
      class.open={period.ends is none}
      role="img"
      tabindex="0"
      aria-label={description}
      data-tip={description}
      style.left="{left}%"
      style.width="{width}%"
    ></span>
  }
}

fn describe(period: Period) -> Text {
  ends = period.ends else return "from {locale.date(period.starts)}"
  "from {locale.date(period.starts)} through {last_day(ends)}"
}
