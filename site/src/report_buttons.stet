// The reader's reports on one of their showers that has begun.
import calls
import widgets/dialog
import ../../share/days { LocalNow }
import ../../share/reports { Listing, Report }
import ../../share/routine { Routine }
import ../../share/wording
import ../../src/showers
import ./slot_fields { SlotDraft, SlotFields }
import ./taps

// Each report names the shower as it's drawn here, so the server can tell if that's out of date.
pub view ReportButtons(routine: Routine, shown: Listing, now: LocalNow, on.correct) {
  live span = wording.span(shown.slot)

  fn report(kind: Report) {
    save = taps.begin_save() else return
    await Server.showers.report(shown, kind)
    save.succeeded()
  }

  <div class="own-shower" role="group" aria-label="Your {@span} shower">
    <p>"You {shown.mark.name} " <b>{@span}</b> "."</p>
    <div class="row">
      if Report.out.objection(routine, shown, now) is none {
        <button class="primary" on.click={await report(:out)}>"I'm out"</button>
      }
      if shown.mark != :missed {
        <button on.click={await report(:missed)}>"I missed it"</button>
      }
      <button on.click={on.correct()}>"Correct it"</button>
    </div>
  </div>
}

// `shown` is the shower as it was when this opened.
pub view CorrectionDialog(routine: Routine, shown: Listing, now: LocalNow, on.close) {
  var draft = SlotDraft {
    ..SlotDraft.of(shown.slot),
    minutes: min(shown.slot.minutes, now.minute - shown.slot.start),
  }

  live problem: Text? = if @draft.slot() is some(slot) {
    Report.corrected(slot).objection(routine, shown, now).map(it => it.explain())
  } else {
    @draft.problem()
  }

  fn correct() {
    slot = @draft.slot() else fail calls.invalid(@draft.problem())
    save = taps.begin_save() else return
    await Server.showers.report(shown, :corrected(slot))
    save.succeeded()
    await on.close()
  }

  <dialog.Dialog aria-label="Correct your shower" on.close={on.close()}>
    <form data-never-store="" on.submit={await correct()}>
      <hgroup>
        <h2>"When did you really shower?"</h2>
        <p>"This takes the place of {wording.span(shown.slot)}, for today alone."</p>
      </hgroup>
      <SlotFields draft={edit @draft}/>
      if @problem is some(problem) { <p class="alert" role="status">{problem}</p> }
      <footer>
        <button class="primary" disabled={@problem is not none}>"Save"</button>
        <button type="button" class="ghost" on.click={on.close()}>"Cancel"</button>
      </footer>
    </form>
  </dialog.Dialog>
}
