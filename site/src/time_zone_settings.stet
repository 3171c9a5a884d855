// Choosing the apartment's time zone, at set-up and afterward.
import calls
import widgets/combobox { Option }
import widgets/toasts
import ../../share/wording
import ../../src/apartments
import ./taps

// This is only for the keeper.
pub view TimeZoneForm(time_zone: Text) {
  live decision = calls.deciding_on(time_zone)

  <form
    class="card"
    data-never-store=""
    on.submit={
      save = taps.begin_save() else return
      await Server.apartments.change_time_zone(@decision.seen, form)
      save.succeeded()
      form.reset()
      toasts.show("The time zone is saved.", kind: :success)
    }
  >
    <hgroup>
      <h2>"The clock"</h2>
      <p>"If you change its time zone, showers keep their dates and clock times."</p>
    </hgroup>
    <TimeZoneField initial={time_zone}/>
    <button>"Save time zone"</button>
  </form>
}

pub view TimeZoneField(initial: Text?) {
  var words = ""
  live zones = Server.apartments.time_zones(@words)

  <div class="time-zone">
    <label>
      "Time zone"
      <combobox.SearchableSelect
        name="time_zone"
        options={@zones.map(names => names.map(zone_option))}
        initial={initial.map(zone_option)}
        not_an_option={wording.unknown_zone}
        on.search={@words = value}
        required
      />
    </label>
  </div>
}

fn zone_option(name: Text) -> Option { Option { value: name, label: name.replace("_", " ") } }
