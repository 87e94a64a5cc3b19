// The consortium's libraries. The secretary adds and renames them here.
import editing { Draft }
import icons { Icon }
import ../../src/account
import ../../src/libraries { Library }
import ./layout { Field, FormButtons, FormDialog, Shell }

view LibrariesScreen() at "/libraries" in Shell {
  live me = await Server.account.me()
  live is_secretary = @me.position.role is :secretary
  live all = await Server.libraries.list()

  <title>"Libraries"</title>
  <header><h1>"Libraries"</h1></header>
  if @all.is_empty() {
    <p class="empty">"The secretary hasn't added any libraries yet."</p>
  }
  <ul class="list libraries">
    for library in @all {
      <LibraryRow library={library} may_rename={@is_secretary}/>
    }
  </ul>
  if @is_secretary { <NewLibraryForm/> }
}

view LibraryRow(library: Library, may_rename: Bool) {
  var is_renaming = false

  <li>
    <div>{library.name}</div>
    if may_rename {
      <button class="ghost small" aria-label="Rename {library.name}" on.click={@is_renaming = true}>
        "Rename"
      </button>
    }
    if @is_renaming {
      <RenameDialog library={library} on.close={@is_renaming = false}/>
    }
  </li>
}

view NewLibraryForm() {
  <form
    class="row"
    on.submit={
      _ = await Server.libraries.add(form)
      form.reset()
    }
  >
    <div>
      <input name="name" aria-label="New library" placeholder="A new library's name" required/>
    </div>
    <button class="primary"><Icon name={icons.plus}/>"Add library"</button>
  </form>
}

view RenameDialog(library: Library, on.close) {
  var draft = Draft.of(library.name)

  <FormDialog title="Rename {library.name}" on.close={on.close()}>
    <form
      edits={edit @draft}
      key={library.id}
      on.submit={
        await Server.libraries.rename(library.id, form)
        on.close()
      }
    >
      <Field label="Name" value={edit @draft} required autofocus/>
      <FormButtons submit="Save" on.cancel={on.close()}/>
    </form>
  </FormDialog>
}
