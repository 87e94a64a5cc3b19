// The first screen: pick two libraries and a date, and see the terms between them.
import icons { Icon }
import locale
import time { Date }
import ../../share/legible { set_apart }
import ../../src/account
import ../../src/libraries { Library }
import ../../src/lookup { Answer, Finding }
import ./finding_cards { BindingCard, CloseCard, OtherRow }
import ./layout { Shell }

// The choices are kept in the address, so that an answer can be bookmarked or sent to someone.
view LookupScreen(
  edit first: Text? = none,
  edit second: Text? = none,
  edit date: Date? = none,
) at "/" in Shell {
  live me = await Server.account.me()
  live all_libraries = await Server.libraries.list()
  live found = await Server.lookup.between(@first, @second, @date)

  if @found is some(answer) {
    <title>"{set_apart(answer.first.name)} and {set_apart(answer.second.name)}"</title>
    <header><h1>"Which terms apply?"</h1></header>

    // The answer may be for an earlier choice, so it only fills in what the address leaves open.
    first_id = @first else answer.first.id
    second_id = if @second is some(id) and id != first_id { id } else { answer.second.id }
    <div class="card pickers">
      // Choosing the library that's on the other side swaps the two.
      <LibraryPicker
        label="Between"
        choices={@all_libraries}
        chosen={first_id}
        on.choose={
          (@first, @second) = (value, if value == second_id { first_id } else { second_id })
        }
      />
      <LibraryPicker
        label="and"
        choices={@all_libraries}
        chosen={second_id}
        on.choose={
          (@first, @second) = (if value == first_id { second_id } else { first_id }, value)
        }
      />
      <label>
        "on"
        <input
          type="date"
          value={@date else answer.today}
          on.change={(@first, @second, @date) = (first_id, second_id, value)}
        />
      </label>
      <button disabled={@date is none} on.click={@date = none}>"Today"</button>
    </div>
    <Findings answer={answer}/>
  } else {
    <GettingStarted is_secretary={@me.position.role is :secretary}/>
  }
}

view LibraryPicker(label: Str, choices: List<Library>, chosen: Text, on.choose: Text) {
  <label>
    {label}
    <select value={chosen} on.change={on.choose(value)}>
      for library in choices { <option value={library.id}>{library.name}</option> }
    </select>
  </label>
}

view Findings(answer: Answer) {
  live binding = answer.findings.filter(it => it.verdict is :binds(_))
  live close = answer.findings.filter(it => it.verdict.is_close()).sorted_by(closeness)
  live others = answer.findings.filter(it => it.verdict is :remote)

  <div class="verdict">
    <p role="status">{headline(answer, @binding.size)}</p>
    if answer.today < answer.date {
      <small class="muted">
        <Icon name={icons.clock}/>
        "This date is still to come, so a later decision could change the answer."
      </small>
    } else if answer.date < answer.today {
      <small class="muted">
        <Icon name={icons.clock}/>
        "This is how things stood when that day ended. Each term's screen has what came later."
      </small>
    }
  </div>
  <div class="findings">
    <section id="binding" class="stack">
      <h2>"Binding terms"</h2>
      if @binding.is_empty() {
        <p class="empty">"No shared term applies between them on this date."</p>
      }
      for finding in @binding key finding.term.number {
        <BindingCard finding={finding} answer={answer}/>
      }
    </section>
    <section id="close" class="stack">
      <h2>"Close to taking effect"</h2>
      if @close.is_empty() { <p class="empty">"Nothing is close."</p> }
      for finding in @close key finding.term.number {
        <CloseCard finding={finding} answer={answer}/>
      }
      if not @others.is_empty() {
        <details id="others">
          <summary>
            {@others.size.with_noun("other term doesn't apply", "other terms don't apply")}
          </summary>
          <ul class="list">
            for finding in @others key finding.term.number {
              <OtherRow finding={finding} answer={answer}/>
            }
          </ul>
        </details>
      }
    </section>
  </div>
}

// Terms that are due lack no ratification, so they come first, and go by their dates. The findings
// come in order of number, which settles ties.
fn closeness(finding: Finding) -> (Int, Int) {
  (
    finding.gap?.missing else 0,
    if finding.pair is :ahead(starts) { starts.day_number() } else { 0 },
  )
}

fn headline(answer: Answer, count: Int) -> Text {
  verb = if answer.date < answer.today {
    "bound"
  } else if answer.today < answer.date {
    "will bind"
  } else if count > 1 {
    "bind"
  } else {
    "binds"
  }

  subject: Text = if count == 0 { "No term" } else { count.with_noun("term", "terms") }
  day = locale.date(answer.date, :long)
  when: Text = if answer.date == answer.today { "today, {day}" } else { "on {day}" }
  "{subject} {verb} {set_apart(answer.first.name)} and {set_apart(answer.second.name)} {when}."
}

view GettingStarted(is_secretary: Bool) {
  <header><h1>"Welcome"</h1></header>
  if is_secretary {
    <div class="card stack short-form">
      <h2>"Set up the consortium"</h2>
      <ol class="steps">
        <li>
          <a href="/settings">"Choose its time zone"</a>", which decides when each day begins."
        </li>
        <li><a href="/libraries">"Add its libraries"</a>"."</li>
        <li><a href="/people">"Invite their directors and staff"</a>"."</li>
        <li>"When a director proposes a term, set how many ratifications it needs."</li>
      </ol>
    </div>
  } else {
    <p class="empty">
      "Once the secretary has added two libraries, you can look up their terms here."
    </p>
  }
}
