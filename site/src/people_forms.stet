// The dialogs in which the secretary invites someone, or changes their position.
import editing { Draft }
import widgets/toasts
import ../../share/legible { set_apart }
import ../../src/libraries { Library }
import ../../src/people { Person }
import ../../src/roles { Position, Role }
import ./layout { Field, FormButtons, FormDialog }

pub view InviteDialog(all_libraries: List<Library>, on.close) {
  var draft = Draft.of(Position { role: :staff })

  <FormDialog title="Invite someone" on.close={on.close()}>
    // A form that edits needs a key to say which record it's for. Someone new has no id yet, so any
    // constant will do.
    <form
      edits={edit @draft}
      key={1}
      on.submit={
        await Server.people.invite(form)
        toasts.show("The invitation is on its way.", kind: :success)
        on.close()
      }
    >
      <Field label="Their name" name="name" required autocomplete="off" autofocus/>
      <Field label="Their email" name="email" type="email" required autocomplete="off"/>
      <PositionFields position={edit @draft} all_libraries={all_libraries}/>
      <FormButtons submit="Invite" on.cancel={on.close()}/>
    </form>
  </FormDialog>
}

pub view PositionDialog(person: Person, all_libraries: List<Library>, on.close) {
  var draft = Draft.of(person.position)

  <FormDialog title="Change the position of {set_apart(person.name)}" on.close={on.close()}>
    <form
      edits={edit @draft}
      key={person.id}
      on.submit={
        await Server.people.set_position(person.id, form)
        on.close()
      }
    >
      <PositionFields position={edit @draft} all_libraries={all_libraries}/>
      <FormButtons submit="Save" on.cancel={on.close()}/>
    </form>
  </FormDialog>
}

view PositionFields(edit position: Draft<Position>, all_libraries: List<Library>) {
  <label>
    "Their position"
    <select value={edit @position.role}>
      for role in Role.all { <option value={role.name}>{role.title}</option> }
    </select>
  </label>
  if @position.role.value() is some(:secretary) {
    <p class="alert warning">"A secretary can demote or disable any other, including you."</p>
  } else {
    <label>
      "Their library"
      <select value={edit @position.library_id}>
        <option value="">"None: the consortium's office"</option>
        for library in all_libraries { <option value={library.id}>{library.name}</option> }
      </select>
    </label>
  }
}
