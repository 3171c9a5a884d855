// Frees all of the reader's showers between two dates.
import calls { Seen }
import time { Date }
import widgets/toasts
import ../../share/days { Day, LocalNow }
import ../../share/routine { Change, Routine }
import ../../share/wording
import ../../src/showers
import ./layout { Field }
import ./taps

pub view AwayForm(routine: Routine, now: LocalNow) {
  fn free_showers(from: Date, until: Date) {
    if until < from {
      fail calls.invalid("That's before the first morning.", field: "until")
    }

    last = now.last_morning()
    if until > last {
      fail calls.invalid("You can plan as far as {wording.month_and_day(last)}.", field: "until")
    }

    dates = now.open_dates().filter(date => from <= date <= until)
    change = Change { days: dates.map(date => Day.date(date)), slot: none }
    freed = routine.replaced_by(change, now)
    if freed.is_empty() { fail calls.invalid("You have no showers on those mornings.") }

    save = taps.begin_save() else return

    // allow(unchecked-edit): someone who is away means to free whatever they have on those days.
    await Server.showers.cancel(change.days, Seen.of(freed))
    save.succeeded()
    toasts.show("You've freed {freed.size.with_noun("shower", "showers")}.", kind: :success)
  }

  <form
    class="card"
    on.submit={
      await free_showers(form)
      form.reset()
    }
  >
    <hgroup>
      <h2>"Going away?"</h2>
      <p>"Leave your hot water to the others. Your weekly showers carry on when you're back."</p>
    </hgroup>
    <div class="pair">
      <Field label="First morning away" name="from" type="date" required/>
      <Field label="Last morning away" name="until" type="date" required/>
    </div>
    <button>"Free my showers"</button>
  </form>
}
