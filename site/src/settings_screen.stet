// Where a steward names the house and sets its time zone.
import editing { Draft }
import widgets/combobox
import widgets/toasts
import ../../src/house
import ./layout { Field, Shell }

view SettingsScreen() at "/settings" in Shell {
  live saved = await Server.house.settings()
  live zones = await Server.house.time_zones()
  live options = @zones.map(zone => combobox.Option { value: zone, label: zone.replace("_", " ") })
  var draft = Draft.of(@saved)

  <title>"Settings"</title>
  <main class="flow narrow">
    <h1>"Settings"</h1>
    <form
      class="card"
      edits={edit @draft}
      key={1}
      on.submit={
        await Server.house.change(form)
        toasts.show("The settings have been saved.", kind: :success)
      }
    >
      <Field label="House name" value={edit @draft.name} required/>
      <label>
        "Time zone"
        <combobox.SelectField value={edit @draft.time_zone} options={@options} required/>
      </label>
      <p class="muted">
        "A term ends at midnight in this zone. Type the nearest large city to find yours."
      </p>
      <button class="primary">"Save"</button>
    </form>
    <p>"To give out roles or disable an account, go to " <a href="/people">"Accounts"</a> "."</p>
  </main>
}
