// How one term is shown between two libraries: in full if it binds them, or else with the reason.
import icons { Icon }
import locale
import ../../share/legible { set_apart }
import ../../src/lookup { Answer, Finding }
import ../../src/terms { Term }
import ./term_parts { cite, last_day, StandingLine, TallyMeter }
import ./wording_text { WordingText }

pub view BindingCard(finding: Finding, answer: Answer) {
  <article class="card stack finding binds">
    <TermHeading term={finding.term}/>
    <div class="words"><WordingText text={finding.term.wording.text}/></div>
    if finding.verdict is :binds(period) {
      <p class="row dates">
        <span class="standing in">
          <Icon name={icons.circle_check}/>"Binding since {locale.date(period.starts)}"
        </span>
        if period.ends is some(ends) {
          <span class="badge warning">"Stops after {last_day(ends)}"</span>
        }
        if finding.next_version is some(term_number) {
          <span>
            "Then " <VersionLink answer={answer} term_number={term_number}/> " takes over."
          </span>
        }
      </p>
    }
  </article>
}

pub view CloseCard(finding: Finding, answer: Answer) {
  <article class="card stack finding">
    <TermHeading term={finding.term}/>
    <p class="reason">{reason(finding, answer)}</p>
    if finding.binding_version is some(term_number) {
      <p class="instead"><Instead finding={finding} answer={answer} binding={term_number}/></p>
    }
    <dl class="sides">
      <dt>{set_apart(answer.first.name)}</dt>
      <dd><StandingLine standing={finding.first}/></dd>
      <dt>{set_apart(answer.second.name)}</dt>
      <dd><StandingLine standing={finding.second}/></dd>
      <dt>"All libraries"</dt>
      <dd><TallyMeter tally={finding.tally}/></dd>
    </dl>
  </article>
}

pub view OtherRow(finding: Finding, answer: Answer) {
  live why = reason(finding, answer)

  <li>
    <div>
      <a href="/terms/{finding.term.number}">{set_apart(finding.term.wording.title)}</a>
      if not @why.is_empty() { <small>{@why}</small> }
      if finding.binding_version is some(term_number) {
        <small class="instead">
          <Instead finding={finding} answer={answer} binding={term_number}/>
        </small>
      }
    </div>
  </li>
}

// Names the version that binds the two libraries, for a term that doesn't.
view Instead(finding: Finding, answer: Answer, binding: Int) {
  if is_replaced_for_pair(finding) {
    "Replaced between them by "
  } else {
    "On this date they have "
  }
  <VersionLink answer={answer} term_number={binding}/>"."
}

// Whether a later version binds these two libraries on the date.
fn is_replaced_for_pair(finding: Finding) -> Bool {
  finding.binding_version is some(term_number) and finding.term.number < term_number
}

view VersionLink(answer: Answer, term_number: Int) {
  live found = answer.findings.first_where(it => it.term.number == term_number)

  <a href="/terms/{term_number}">{@found.map(it => cite(it.term)) else "term {term_number}"}</a>
}

view TermHeading(term: Term) {
  <div class="row heading">
    <h3><a href="/terms/{term.number}">{set_apart(term.wording.title)}</a></h3>
    <small class="muted end">"{term.wording.topic.title} · Term {term.number}"</small>
  </div>
}

// Why a term doesn't bind the two libraries on the date.
fn reason(finding: Finding, answer: Answer) -> Text {
  match finding.pair {
    :ahead(starts) => "Takes effect between them on {locale.date(starts)}."
    :ended(ended) => "It stopped after {last_day(ended)}. {what_is_missing(finding, answer)}"
    else => what_is_missing(finding, answer)
  }
}

fn what_is_missing(finding: Finding, answer: Answer) -> Text {
  // No ratification would help a term that stays replaced.
  gap = finding.gap
    else return if is_replaced_for_pair(finding) { "" } else { "It has no number for this date." }
  var absent = List<Text>()
  if gap.lacks_first { absent.push(set_apart(answer.first.name)) }
  if gap.lacks_second { absent.push(set_apart(answer.second.name)) }

  lead: Text = if gap.date == answer.date {
    "Needs"
  } else {
    "To take effect on {locale.date(gap.date)}, it needs"
  }

  needs: Text = "{lead} {gap.missing.with_noun("more ratification", "more ratifications")}"
  if absent.is_empty() { return "{needs}, from elsewhere in the consortium." }
  if absent.size == gap.missing { return "{needs}, from {locale.list(absent)}." }
  "{needs}, including from {locale.list(absent)}."
}
