// One library's history, in sentences.
import locale
import ../../share/legible { set_apart }
import ../../src/libraries { Line }
import ./layout { Shell }
import ./record_list { director_title }

view HistoryScreen(id: Text) at "/libraries/{id}" in Shell {
  live history = await Server.libraries.history(id)

  <title>"History of {set_apart(@history.library.name)}"</title>
  <header>
    <hgroup>
      <h1>"History of {set_apart(@history.library.name)}"</h1>
      <p>
        "Each account that directs it gets a number of its own, which a term's record gives too."
      </p>
    </hgroup>
  </header>
  if @history.lines.is_empty() {
    <p class="empty">"No rename or change of director has been recorded yet."</p>
  } else {
    <ol class="list" id="history">
      for i, line in @history.lines key i {
        <li>
          <div>
            <p>{sentence(line)}</p>
            <small>"Entered by {set_apart(line.secretary)} on {locale.date(line.date)}"</small>
          </div>
        </li>
      }
    </ol>
  }
}

fn sentence(line: Line) -> Text {
  match line.change {
    :renamed(to) => "{set_apart(line.library_name)} was renamed {set_apart(to)}."
    :appointed(name, director_number) =>
      "{director_title(name, line.library_name, director_number)}, was appointed."
    :removed(name, director_number) =>
      "{director_title(name, line.library_name, director_number)}, was removed."
    :disabled(name, director_number) =>
      "{director_title(name, line.library_name, director_number)}, had their account disabled."
    :enabled(name, director_number) =>
      "{director_title(name, line.library_name, director_number)}, had their account enabled."
  }
}
