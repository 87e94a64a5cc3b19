// One term: its wording, where it stands, and what the person can do about it.
import ../../share/legible { set_apart }
import ../../src/account
import ../../src/libraries
import ../../src/record
import ../../src/terms
import ./layout { Shell }
import ./library_panel { LibraryPanel }
import ./proposal_forms { AmendButtons, ReplaceButton }
import ./record_list { RecordList }
import ./requirement_panel { RequirementPanel }
import ./timeline { Timeline }
import ./version_list { VersionList }
import ./wording_changes { WordingChanges }
import ./wording_text { WordingText }

view TermScreen(term_number: Int) at "/terms/{term_number}" in Shell {
  live me = await Server.account.me()
  live all_libraries = await Server.libraries.list()
  live detail = await Server.terms.detail(term_number)
  live entries = await Server.record.of_term(term_number)
  live term = @detail.summary.term
  live own_library = @all_libraries.first_where(it => it.id == @me.position.library_id)

  <title>{set_apart(@term.wording.title)}</title>
  <header>
    <hgroup>
      <h1>{set_apart(@term.wording.title)}</h1>
      <p>
        "Term {term_number} · {@term.wording.topic.title} · Proposed by {set_apart(@detail.summary.proposer)}"
      </p>
    </hgroup>
    if @detail.may_retract {
      <AmendButtons term={@term} may_reword={@detail.may_reword}/>
    }
    if @detail.may_replace { <ReplaceButton term={@term}/> }
  </header>
  if @term.is_retracted {
    <p class="alert">
      "{set_apart(@detail.summary.proposer)} has retracted this proposal, so it can't be ratified."
    </p>
  }
  <div class="with-panels">
    <div class="stack wordings">
      <blockquote class="clause"><WordingText text={@term.wording.text}/></blockquote>
      if @detail.versions.first_where(it => it.term.number == @term.replaces) is some(earlier) {
        <WordingChanges replaced={earlier.term} wording={@term.wording}/>
      }
    </div>
    if not @term.is_retracted {
      <aside class="stack">
        if @own_library is some(library) {
          <LibraryPanel
            key={library.id}
            detail={@detail}
            library={library}
            all_libraries={@all_libraries}
          />
        }
        <RequirementPanel
          detail={@detail}
          all_libraries={@all_libraries}
          may_set={@me.position.role is :secretary}
        />
        if @detail.versions.size > 1 {
          <VersionList all={@detail.versions} current={term_number}/>
        }
      </aside>
      <section class="stack">
        <h2>"Who has ratified it"</h2>
        <Timeline
          ledger={@detail.ledger}
          all_libraries={@all_libraries}
          today={@detail.today}
          has_later_version={@detail.has_later_version}
        />
      </section>
    }
    <section class="stack">
      <h2>"The record"</h2>
      <RecordList entries={@entries}/>
    </section>
  </div>
}
