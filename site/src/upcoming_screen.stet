// What's due to change, day by day.
import locale
import ../../share/legible { set_apart }
import ../../src/calendar
import ../../src/upcoming { Change, Turn }
import ./layout { Shell }
import ./term_parts { citation }

view UpcomingScreen() at "/coming-up" in Shell {
  live today = await Server.calendar.today()
  live turns = await Server.upcoming.list()

  <title>"Coming up"</title>
  <header>
    <hgroup>
      <h1>"Coming up"</h1>
      <p>"Ratifications, withdrawals and numbers whose dates are still to come."</p>
    </hgroup>
  </header>
  if @turns.is_empty() { <p class="empty">"Nothing is due to change."</p> }
  <ol class="days">
    for date in Set.of(@turns.map(turn => turn.date)) key date {
      <li>
        <div>
          <h2>{locale.date(date, :long)}</h2>
          <small class="muted">{locale.relative_date(date, @today.date)}</small>
        </div>
        <div class="stack">
          for turn in @turns.filter(it => it.date == date) key turn.number {
            <TurnCard turn={turn}/>
          }
        </div>
      </li>
    }
  </ol>
}

view TurnCard(turn: Turn) {
  <div class="card turn">
    <a class="term-link" href="/terms/{turn.number}">{set_apart(turn.title)}</a>
    if turn.replaces is some(earlier) {
      <small class="byline replaces">"Replaces {citation(earlier.number, earlier.title)}"</small>
    }
    for i, change in turn.changes key i {
      <p class.success={change is :comes_into_force} class.danger={change is :lapses}>
        {sentence(change, turn.has_later_version)}
      </p>
    }
  </div>
}

fn sentence(change: Change, has_later_version: Bool) -> Text {
  match change {
    :joins(library) => "The ratification by {set_apart(library)} starts."
    :withdraws(library) => "{set_apart(library)} withdraws."
    :needs(required) => "The number becomes {required}."
    :comes_into_force if has_later_version =>
      "The term comes into force, but won't bind a pair that a later version binds."
    :comes_into_force => "The term comes into force."
    :lapses if has_later_version => "The term falls short of its number, and is no longer in force. That won't affect a pair that a later version binds."
    :lapses => "The term falls short of its number, and stops for every library."
  }
}
