// Where a leader sets up the room.
import editing { Draft }
import locale
import widgets/combobox
import widgets/toasts
import ../../src/room
import ./layout { Field, Shell }

view SettingsScreen() at "/settings" in Shell {
  live zone_names = await Server.room.zone_names()
  live settings = await Server.room.get()
  live zones =
    @zone_names.map(name => combobox.Option { value: name, label: name.replace("_", " ") })

  // The leader is most likely in the circle's own time zone.
  var draft = Draft.of(@settings).preset((edit new) => {
    if @settings.zone_name is none { new.zone_name.set(locale.zone_name()) }
  })

  <title>"Settings"</title>
  <header>
    <hgroup>
      <h1>"Settings"</h1>
      <p>"Changes apply to every meeting that's still to come."</p>
    </hgroup>
    <a class="button" href="/people">"Accounts and roles"</a>
  </header>
  <form
    class="card short-form"
    edits={edit @draft}
    key={1}
    on.submit={
      await Server.room.save(form)
      toasts.show("The settings are saved.", kind: :success)
    }
  >
    <Field label="Name of the circle" value={edit @draft.name} required/>
    <div>
      <label>
        "Where it meets"
        <input value={edit @draft.place}/>
        <small>"Anyone who creates an account can read this."</small>
      </label>
    </div>
    <div class="field-pair">
      <Field label="Chairs in the room" type="number" value={edit @draft.chairs} required/>
      <Field label="Meetings begin at" type="time" value={edit @draft.time} required/>
    </div>
    <div>
      <label>
        "Time zone"
        <combobox.SelectField value={edit @draft.zone_name} options={@zones}/>
      </label>
    </div>
    <Field
      label="Days to answer an offer"
      type="number"
      value={edit @draft.days_to_answer}
      required
    />
    <p class="muted">
      "The members' parents get an email about a new time, if a meeting is still to come. They get none about a new place or time zone."
    </p>
    <footer><button class="primary">"Save"</button></footer>
  </form>
}
