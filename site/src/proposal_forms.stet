// How a director proposes a term, and rewords or retracts it.
import calls
import drafts
import editing { Draft }
import router
import widgets/dialog
import ../../share/wording { Topic, Wording }
import ../../src/proposals
import ../../src/terms { Term }
import ./layout { Field, FormButtons, FormDialog }

pub view ProposeDialog(on.close) {
  var draft = Draft<Wording>.blank()

  <FormDialog title="Propose a term" on.close={on.close()}>
    // A form that edits needs a key to say which record it's for. A new term isn't numbered yet, so
    // any constant will do.
    <form
      edits={edit @draft}
      key={1}
      on.submit={
        term_number = await Server.proposals.propose(form)
        router.push("/terms/{term_number}")
      }
    >
      <WordingFields wording={edit @draft}/>
      <p class="muted">
        "Proposing doesn't commit your library. You can reword it until the secretary sets its number or a library ratifies it."
      </p>
      <drafts.Autosave name="proposal"/>
      <FormButtons submit="Propose" on.cancel={on.close()}/>
    </form>
  </FormDialog>
}

pub view ReplaceButton(term: Term) {
  var is_proposing = false

  <button on.click={@is_proposing = true}>"Propose a replacement"</button>
  if @is_proposing {
    <ReplaceDialog term={term} on.close={@is_proposing = false}/>
  }
}

view ReplaceDialog(term: Term, on.close) {
  var draft = Draft<Wording>.blank().preset((edit blank) => blank.set(term.wording))

  <FormDialog title="Propose a replacement for term {term.number}" on.close={on.close()}>
    <form
      edits={edit @draft}
      key={term.number}
      on.submit={
        term_number = await Server.proposals.propose_replacement(term.number, form)
        router.push("/terms/{term_number}")
      }
    >
      <WordingFields wording={edit @draft}/>
      <p class="muted">
        "It needs its own number and ratifications, and takes over only between libraries that have both ratified it. Proposing doesn't commit your library."
      </p>
      <drafts.Autosave name="replacement"/>
      <FormButtons submit="Propose" on.cancel={on.close()}/>
    </form>
  </FormDialog>
}

pub view AmendButtons(term: Term, may_reword: Bool) {
  live decision = calls.deciding_on(term)
  var is_rewording = false

  <div class="row">
    if may_reword { <button on.click={@is_rewording = true}>"Reword"</button> }
    <button
      on.click={
        detail = "It stays on the record, and no library will be able to ratify it."
        if await dialog.confirm(
          "Retract this proposal?",
          detail,
          accept: "Retract it",
          is_destructive: true,
        ) {
          await Server.proposals.retract(@decision.seen)
        }
      }
    >
      "Retract"
    </button>
  </div>

  // A form that's open stays when a number is set, so that saving it gives the reason.
  if @is_rewording {
    <RewordDialog term={term} on.close={@is_rewording = false}/>
  }
}

view RewordDialog(term: Term, on.close) {
  var draft = Draft.of(term.wording)

  <FormDialog title="Reword term {term.number}" on.close={on.close()}>
    <form
      edits={edit @draft}
      key={term.number}
      on.submit={
        await Server.proposals.reword(term.number, form)
        on.close()
      }
    >
      <WordingFields wording={edit @draft}/>
      <drafts.Autosave name="rewording"/>
      <FormButtons submit="Save" on.cancel={on.close()}/>
    </form>
  </FormDialog>
}

view WordingFields(edit wording: Draft<Wording>) {
  <Field label="Title" value={edit @wording.title} placeholder="Six-week loans" required autofocus/>
  <label>
    "Its topic"
    <select value={edit @wording.topic}>
      for topic in Topic.all { <option value={topic.name}>{topic.title}</option> }
    </select>
  </label>
  <div>
    <label>
      "Wording"
      <textarea
        class="wording"
        value={edit @wording.text}
        placeholder="The exact words that each board will vote on"
        required
      ></textarea>
    </label>
  </div>
}
