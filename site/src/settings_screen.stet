// The secretary's settings for the whole consortium.
import editing { Draft }
import locale
import text_search
import widgets/combobox
import widgets/toasts
import ../../src/calendar
import ./layout { Shell }

view SettingsScreen() at "/settings" in Shell {
  live zones = await Server.calendar.time_zones()
  live today = await Server.calendar.today()
  var draft = Draft.of(@today.time_zone)
  live matches = @zones.filter(zone => text_search.contains(zone, @draft.text().replace(" ", "_")))

  <title>"Settings"</title>
  <header><h1>"Settings"</h1></header>

  // A form that edits needs a key to say which record it's for. There's only one time zone, so any
  // constant will do.
  <form
    class="card short-form"
    edits={edit @draft}
    key={1}
    on.submit={
      await Server.calendar.set_time_zone(form)
      toasts.show("The time zone is saved.", kind: :success)
    }
  >
    <label>
      "Time zone"
      <combobox.Combobox
        aria-label="Time zone"
        text={@draft.text()}
        options={@matches}
        no_options="No zone has that in its name. Try the nearest large city."
        on.input={@draft.set(value)}
        on.pick={@draft.set(value)}
      >
        view row(zone) { {zone} }
      </combobox.Combobox>
    </label>
    <p class="muted">
      "Type a city to find its zone. The consortium's day begins at midnight there. Once there are terms, a new zone takes over when today ends. It's now {locale.date(@today.date, :full)}, and nothing can be dated earlier."
    </p>
    <footer>
      if locale.zone_name() is some(own) and own != @draft.text() and @zones.has(own) {
        <button type="button" on.click={@draft.set(own)}>"Use {own}"</button>
      }
      <button class="primary">"Save"</button>
    </footer>
  </form>
}
