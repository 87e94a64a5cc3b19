// The consortium's libraries, and how many terms bind each pair. The secretary adds and renames
// them here.
import browser
import editing { Draft }
import fields
import icons { Icon }
import extra/data_table
import ../../share/legible { set_apart }
import ../../src/account
import ../../src/libraries { Library }
import ../../src/overview { Line }
import ./layout { Field, FormButtons, FormDialog, Shell }

data LibraryRow { id: Text, name: Text }

LibraryRow is fields.Fields

// After the first, each column is a library, and has its id for a field.
fn columns(lines: [Line]) -> List<data_table.Column> {
  [data_table.column("name", "Library", sortable: false, width: 200)] + lines.map(
    line => data_table.column(
      line.library.id,
      set_apart(line.library.name),
      cell_class: "pair-cell",
      has_data: false,
    )
  )
}

view LibrariesScreen() at "/libraries" in Shell {
  live me = await Server.account.me()
  live lines = await Server.overview.lines()
  live is_secretary = @me.position.role is :secretary
  live rows = @lines.map(line => LibraryRow { id: line.library.id, name: line.library.name })
  live shown_columns = columns(@lines)
  live table = data_table.table(@rows, row => row.id, @shown_columns, is_paged: false)
  var renaming_id: Text? = none
  var is_cut_off = false

  // The box follows the window, and the grid inside it grows with each library.
  fn watch_width(box: HTMLElement) {
    observer = ResizeObserver(_ => @is_cut_off = box.scroll_width > box.client_width)
    observer.observe(box)
    if box.query_selector("table") is some(grid) { observer.observe(grid) }
  }

  <title>"Libraries"</title>
  <header>
    <hgroup>
      <h1>"Libraries"</h1>
      <p>"How many terms bind each pair today. Choose a number to see them."</p>
    </hgroup>
    if @is_secretary { <NewLibraryForm/> }
  </header>
  if @is_cut_off {
    <p class="alert" id="more-columns">
      "The grid has {@lines.size.with_noun("library", "libraries")}, which is more than fit here. Scroll it sideways to see the rest."
    </p>
  }
  <data_table.Table
    table={@table}
    label="Terms between libraries"
    empty="The secretary hasn't added any libraries yet."
    cards={false}
    class="pairs pin-first"
    style.--libraries="{@lines.size}"
    on.mount={watch_width(element)}
  >
    view cell(row, field) {
      line = @lines.first_where(it => it.library.id == row.id) else return
      if field == "name" {
        <LibraryName line={line} may_rename={@is_secretary} on.rename={@renaming_id = row.id}/>
      } else if field != row.id
          and @lines.first_where(it => it.library.id == field) is some(other) {
        <PairLink line={line} other={other.library}/>
      }
    }
  </data_table.Table>
  if @lines.first_where(it => it.library.id == @renaming_id) is some(line) {
    <RenameDialog library={line.library} on.close={@renaming_id = none}/>
  }
}

view LibraryName(line: Line, may_rename: Bool, on.rename) {
  live name = set_apart(line.library.name)

  <div class="library-name">
    <div>
      <strong>{@name}</strong>
      <small class="byline">
        if line.director is some(director) {
          "Director: {set_apart(director)}"
        } else {
          "No director yet"
        }
      </small>
    </div>
    <a
      class="button ghost icon small"
      href="/libraries/{line.library.id}"
      aria-label="History of {@name}"
      data-tip="History"
    >
      <Icon name={icons.history}/>
    </a>
    if may_rename {
      <button
        class="ghost icon small"
        aria-label="Rename {@name}"
        data-tip="Rename"
        on.click={on.rename()}
      >
        <Icon name={icons.pencil}/>
      </button>
    }
  </div>
}

view PairLink(line: Line, other: Library) {
  live count = line.shared.get(other.id) else 0

  <a
    class="pair"
    href="/?first={line.library.id}&second={other.id}"
    aria-label="{set_apart(line.library.name)} and {set_apart(other.name)}: {@count.with_noun("term", "terms")}"
    style.--depth="{min(@count, 5) * 9}%"
  >
    "{@count}"
  </a>
}

view NewLibraryForm() {
  <form
    class="row"
    on.submit={
      _ = await Server.libraries.add(form)
      form.reset()
    }
  >
    <div>
      <input name="name" aria-label="New library" placeholder="A new library's name" required/>
    </div>
    <button class="primary"><Icon name={icons.plus}/>"Add library"</button>
  </form>
}

view RenameDialog(library: Library, on.close) {
  var draft = Draft.of(library.name)

  <FormDialog title="Rename {set_apart(library.name)}" on.close={on.close()}>
    <form
      edits={edit @draft}
      key={library.id}
      on.submit={
        await Server.libraries.rename(library.id, form)
        on.close()
      }
    >
      <Field label="Name" value={edit @draft} required autofocus/>
      <FormButtons submit="Save" on.cancel={on.close()}/>
    </form>
  </FormDialog>
}
