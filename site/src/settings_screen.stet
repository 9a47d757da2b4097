// Where a steward names the house and sets its time zone.
import editing { Draft }
import unicode
import widgets/combobox
import widgets/toasts
import ../../src/house
import ./layout { Field, Shell }

view SettingsScreen() at "/settings" in Shell {
  live saved = await Server.house.settings()
  live zones = await Server.house.time_zones()
  var draft = Draft.of(@saved)
  var search = ""
  live options = matching_zones(@zones, @search)

  <title>"Settings"</title>
  <main class="flow narrow">
    <h1>"Settings"</h1>
    <form
      class="card"
      edits={edit @draft}
      key={1}
      on.submit={
        await Server.house.change(form)
        toasts.show("The settings have been saved.", kind: :success)
      }
    >
      <Field label="House name" value={edit @draft.name} required/>
      <label>
        "Time zone"
        <combobox.SelectField
          value={edit @draft.time_zone}
          options={@options}
          saved={@saved.time_zone.map(it => zone_option(it))}
          no_options="No time zone matches that. Try another large city."
          on.search={@search = value}
          required
        />
      </label>
      <p class="muted">
        "A term ends at midnight in this zone. Type the nearest large city to find yours."
      </p>
      <button class="primary">"Save"</button>
    </form>
    <p>"To give out roles or disable an account, go to " <a href="/people">"Accounts"</a> "."</p>
  </main>
}

fn zone_option(zone: Str) -> combobox.Option {
  combobox.Option { value: zone, label: zone.replace("_", " ") }
}

// The zones' names are all ASCII.
fn matching_zones(zones: [Text], search: Str) -> List<combobox.Option> {
  wanted = unicode.trim(search).lower_ascii()
  zones.map(zone => zone_option(zone)).filter(it => it.label.lower_ascii().contains(wanted))
}
