// What someone sees until they live in an apartment.
import locale
import ../../src/apartments
import ./layout { Field }
import ./tank_settings { capacity_hint, capacity_label, recovery_hint, recovery_label }
import ./taps
import ./time_zone_settings { TimeZoneField }

pub view SetUp() {
  var device_zone = locale.zone_name()

  <title>"Set up your apartment"</title>
  <div class="stack one-column">
    <hgroup>
      <h1>"Set up your apartment"</h1>
      <p>
        "Has a roommate done this already? Ask them for the invitation link, and open that instead."
      </p>
    </hgroup>
    // allow(unchecked-edit): the zone starts as the device's, and nothing is saved yet.
    <form
      class="card"
      on.submit={
        save = taps.begin_save() else return
        await Server.apartments.set_up(form)
        save.succeeded()
      }
    >
      <Field label="Apartment name" name="name" placeholder="4B Maple Street" required/>
      <Field
        label={capacity_label}
        hint={capacity_hint}
        name="capacity"
        type="number"
        value="25"
        required
      />
      <Field
        label={recovery_label}
        hint={recovery_hint}
        name="recovery"
        type="number"
        value="20"
        required
      />
      <TimeZoneField initial={@device_zone}/>
      <p class="muted">
        "A guess at the tank is fine for now. You'll be its keeper, and can correct it later."
      </p>
      <button class="primary">"Set up"</button>
    </form>
  </div>
}
