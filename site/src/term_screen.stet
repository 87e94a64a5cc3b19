// One term: its wording, where it stands, and what the person can do about it.
import ../../src/terms
import ./layout { Shell }
import ./proposal_forms { AmendButtons }

view TermScreen(number: Int) at "/terms/{number}" in Shell {
  live detail = await Server.terms.detail(number)
  live term = @detail.summary.term

  <title>{@term.wording.title}</title>
  <header>
    <hgroup>
      <h1>{@term.wording.title}</h1>
      <p>"Term {number} · {@term.wording.topic.title} · Proposed by {@detail.summary.proposer}"</p>
    </hgroup>
    if @detail.may_amend { <AmendButtons term={@term}/> }
  </header>
  if @term.is_retracted {
    <p class="alert">
      "{@detail.summary.proposer} has retracted this proposal, so it can't be ratified."
    </p>
  }
  <blockquote class="clause">{@term.wording.text}</blockquote>
}
