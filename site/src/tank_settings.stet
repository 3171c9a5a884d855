// The tank's numbers. The keeper can edit them, and sees beforehand whom that would leave cold.
import editing { Draft }
import widgets/toasts
import ../../share/days { LocalNow }
import ../../share/problems { Proposal }
import ../../share/schedule { Schedule }
import ../../share/tank { Tank }
import ../../share/wording
import ../../src/apartments { Details, Household }
import ./layout { Field }
import ./preview { Preview, Problems }
import ./taps
import ./verdict { Verdict }

// The form that sets up an apartment asks in the same words.
pub const capacity_label = "Minutes of hot water in a full tank"
pub const capacity_hint = "How long one shower can run before it turns cold."
pub const recovery_label = "Minutes it regains in an hour"
pub const recovery_hint = "An hour after running out, how long a shower does it give?"

pub view TankSettings(household: Household, now: LocalNow) {
  <section class="card stack">
    <h2>"The tank"</h2>
    <TankFigures tank={household.schedule.tank}/>
    if household.people.me == household.keeper {
      <DetailsForm household={household} now={now}/>
    } else {
      <p class="muted">
        "If these seem wrong, tell {household.people.name_of(household.keeper)}, who keeps them."
      </p>
    }
  </section>
}

view TankFigures(tank: Tank) {
  <dl class="stats figures">
    <div><dt>"Holds"</dt><dd>"{tank.capacity} min"</dd></div>
    <div><dt>"Regains an hour"</dt><dd>"{tank.recovery} min"</dd></div>
    <div>
      <dt>"Empty to full"</dt>
      <dd>{wording.duration((tank.capacity * 60).ceil_div(tank.recovery))}</dd>
    </div>
  </dl>
}

view DetailsForm(household: Household, now: LocalNow) {
  var draft = Draft.of(Details { name: household.name, tank: household.schedule.tank })
  live proposal = Proposal {
    earlier: household.schedule,
    later: Schedule {
      ..household.schedule,
      tank: @draft.tank.value() else household.schedule.tank,
    },
  }

  live spoiled = @proposal.spoiled_days(now)

  <form
    edits={edit @draft}
    key={household.keeper}
    on.submit={
      save = taps.begin_save() else return
      await Server.apartments.update(form)
      save.succeeded()
      toasts.show("Saved.", kind: :success)
    }
  >
    <Field
      label={capacity_label}
      hint={capacity_hint}
      type="number"
      value={edit @draft.tank.capacity}
      required
    />
    <Field
      label={recovery_label}
      hint={recovery_hint}
      type="number"
      value={edit @draft.tank.recovery}
      required
    />
    <Field label="Apartment name" value={edit @draft.name} required/>
    if not @spoiled.is_empty() {
      <Preview
        schedule={@proposal.later}
        days={@spoiled}
        spoiled={@spoiled}
        now={now}
        people={household.people}
      />
      <Verdict is_good={false}>
        <Problems proposal={@proposal} spoiled={@spoiled} now={now} people={household.people}/>
        <p>"You can save this once those mornings' showers have been moved or shortened."</p>
      </Verdict>
    }
    <button class="primary" disabled={not @spoiled.is_empty()}>"Save"</button>
  </form>
}
