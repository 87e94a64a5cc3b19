// How one term is shown between two libraries: in full if it binds them, or else with the reason.
import icons { Icon }
import locale
import ../../src/lookup { Answer, Finding }
import ../../src/terms { Term }
import ./term_parts { last_day, StandingLine, TallyMeter }

pub view BindingCard(finding: Finding) {
  <article class="card stack finding binds">
    <TermHeading term={finding.term}/>
    <p class="words">{finding.term.wording.text}</p>
    if finding.verdict is :binds(period) {
      <p class="row dates">
        <span class="standing in">
          <Icon name={icons.circle_check}/>"Binding since {locale.date(period.starts)}"
        </span>
        if period.ends is some(ends) {
          <span class="badge warning">"Stops after {last_day(ends)}"</span>
        }
      </p>
    }
  </article>
}

pub view CloseCard(finding: Finding, answer: Answer) {
  <article class="card stack finding">
    <TermHeading term={finding.term}/>
    <p class="reason">{reason(finding, answer)}</p>
    <dl class="sides">
      <dt>{answer.first.name}</dt>
      <dd><StandingLine standing={finding.first}/></dd>
      <dt>{answer.second.name}</dt>
      <dd><StandingLine standing={finding.second}/></dd>
      <dt>"All libraries"</dt>
      <dd><TallyMeter tally={finding.tally}/></dd>
    </dl>
  </article>
}

pub view OtherRow(finding: Finding, answer: Answer) {
  <li>
    <div>
      <a href="/terms/{finding.term.number}">{finding.term.wording.title}</a>
      <small>{reason(finding, answer)}</small>
    </div>
  </li>
}

view TermHeading(term: Term) {
  <div class="row heading">
    <h3><a href="/terms/{term.number}">{term.wording.title}</a></h3>
    <small class="muted end">"{term.wording.topic.title} · Term {term.number}"</small>
  </div>
}

// Why a term doesn't bind the two libraries on the date.
fn reason(finding: Finding, answer: Answer) -> Text {
  match finding.pair {
    :ahead(starts) => "Takes effect between them on {locale.date(starts)}."
    :ended(ended) => "It stopped after {last_day(ended)}. {what_is_missing(finding, answer)}"
    else => what_is_missing(finding, answer)
  }
}

fn what_is_missing(finding: Finding, answer: Answer) -> Text {
  gap = finding.gap else return "It has no number for this date."
  var absent = List<Text>()
  if gap.lacks_first { absent.push(answer.first.name) }
  if gap.lacks_second { absent.push(answer.second.name) }

  lead: Text = if gap.date == answer.date {
    "Needs"
  } else {
    "To take effect on {locale.date(gap.date)}, it needs"
  }

  needs: Text = "{lead} {gap.missing.with_noun("more ratification", "more ratifications")}"
  if absent.is_empty() { return "{needs}, from elsewhere in the consortium." }
  if absent.size == gap.missing { return "{needs}, from {locale.list(absent)}." }
  "{needs}, including from {locale.list(absent)}."
}
