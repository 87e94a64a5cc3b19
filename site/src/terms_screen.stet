// Every term that has been proposed, and where each stands today.
import fields
import icons { Icon }
import extra/data_table { DataTable }
import ../../share/legible { set_apart }
import ../../src/account
import ../../src/terms { Summary, Term }
import ./layout { Shell }
import ./proposal_forms { ProposeDialog }
import ./term_parts {
  cite, is_replaced_for_all, ListBadge, standing_name, StandingLine, status_dates, status_name,
  TallyMeter,
}

// What the table sorts, searches and filters by.
data TermRow { number: Int, title: Text, proposer: Text, topic: Text, status: Text, own: Text }

TermRow is fields.Fields

fn row_for(summary: Summary) -> TermRow {
  TermRow {
    number: summary.term.number,
    title: summary.term.wording.title,
    proposer: summary.proposer,
    topic: summary.term.wording.topic.title,
    status: if is_replaced_for_all(summary) { "Replaced" } else { status_name(summary.status) },
    own: standing_name(summary.own else :no_periods),
  }
}

fn columns(has_library: Bool) -> List<data_table.Column> {
  var all: List<data_table.Column> = [
    data_table.column("title", "Term", cell_class: "wrap", also_shows: ["proposer"]),
    data_table.column("number", "No.", cell_class: "wide-only"),
    data_table.column("topic", "Topic", filter: true),
    data_table.column("status", "Status", filter: true),
    data_table.column("tally", "Today", has_data: false),
  ]
  if has_library {
    all.push(data_table.column("own", "Your library", filter: true, cell_class: "wrap"))
  }

  all
}

view TermsScreen() at "/terms" in Shell {
  live me = await Server.account.me()
  live all = await Server.terms.list()
  live rows = @all.map(row_for)
  live shown_columns = columns(@me.position.library_id is not none)
  live table =
    data_table.table(@rows, row => "{row.number}", @shown_columns, default_sort: "-number")
  live waiting = @all.count(summary => summary.status is :needs_number)
  var is_proposing = false

  <title>"Terms"</title>
  <header>
    <hgroup>
      <h1>"Terms"</h1>
      <p>"A term comes to life once enough libraries have ratified it."</p>
    </hgroup>
    if @me.position.role is :director {
      <button class="primary" on.click={@is_proposing = true}>
        <Icon name={icons.plus}/>"Propose a term"
      </button>
    }
  </header>
  if @me.position.role is :secretary and @waiting > 0 {
    <p class="alert warning">
      "{@waiting.with_noun("term is", "terms are")} waiting for you to set a number."
    </p>
  }
  <DataTable table={@table} label="Terms" empty="No library has proposed a term yet.">
    view cell(row, field) {
      if @all.first_where(it => it.term.number == row.number) is some(summary) {
        replaced = @all.first_where(it => it.term.number == summary.term.replaces)?.term
        <TermCell summary={summary} replaced={replaced} field={field}/>
      }
    }
  </DataTable>
  if @is_proposing { <ProposeDialog on.close={@is_proposing = false}/> }
}

view TermCell(summary: Summary, replaced: Term?, field: Str) {
  live term = summary.term

  match field {
    "number" => "{@term.number}"
    "title" => {
      <a class="row-link term-link" href="/terms/{@term.number}">
        {set_apart(@term.wording.title)}
      </a>
      <small class="byline">"Proposed by {set_apart(summary.proposer)}"</small>
      if replaced is some(earlier) {
        verb = if @term.is_retracted { "Would have replaced" } else { "Replaces" }
        <small class="byline replaces">"{verb} {cite(earlier)}"</small>
      }
    }
    "topic" => "{@term.wording.topic.title}"
    "status" => {
      <ListBadge summary={summary}/>
      <small class="byline">
        if is_replaced_for_all(summary) {
          "Binds no pair today"
        } else {
          {status_dates(summary.status)}
        }
      </small>
    }
    _ if @term.is_retracted => {}
    "tally" => <TallyMeter tally={summary.tally}/>
    else => <StandingLine standing={summary.own else :no_periods}/>
  }
}
