// Every term that has been proposed.
import fields
import icons { Icon }
import extra/data_table { DataTable }
import ../../src/account
import ../../src/terms { Summary }
import ./layout { Shell }
import ./proposal_forms { ProposeDialog }

data TermRow { number: Int, title: Text, topic: Text, proposer: Text }

TermRow is fields.Fields

fn row_for(summary: Summary) -> TermRow {
  TermRow {
    number: summary.term.number,
    title: summary.term.wording.title,
    topic: summary.term.wording.topic.title,
    proposer: summary.proposer,
  }
}

view TermsScreen() at "/terms" in Shell {
  live me = await Server.account.me()
  live all = await Server.terms.list()
  live rows = @all.map(row_for)
  live columns = [
    data_table.column("number", "No."),
    data_table.column("title", "Term", cell_class: "wrap", also_shows: ["proposer"]),
    data_table.column("topic", "Topic", filter: true),
  ]
  live table = data_table.table(@rows, row => "{row.number}", @columns, default_sort: "-number")
  var is_proposing = false

  <title>"Terms"</title>
  <header>
    <hgroup>
      <h1>"Terms"</h1>
      <p>"A term comes to life once enough libraries have ratified it."</p>
    </hgroup>
    if @me.position.role is :director {
      <button class="primary" on.click={@is_proposing = true}>
        <Icon name={icons.plus}/>"Propose a term"
      </button>
    }
  </header>
  <DataTable table={@table} label="Terms" empty="No library has proposed a term yet.">
    view cell(row, field) {
      match field {
        "title" => {
          <a class="row-link term-link" href="/terms/{row.number}">{row.title}</a>
          <small class="byline">"Proposed by {row.proposer}"</small>
        }
        else => "{@table.cell_text(row, field)}"
      }
    }
  </DataTable>
  if @is_proposing { <ProposeDialog on.close={@is_proposing = false}/> }
}
