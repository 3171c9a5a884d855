// Shows what would come of the shower that's in the reserve form.
import ../../share/routine { Dates }
import ../../share/warnings
import ./outcome { Outcome }
import ./phrases { date_list }
import ./preview { Preview, Problems }
import ./verdict { Verdict }

pub view OutcomeChart(outcome: Outcome) {
  live days = outcome.change.days + outcome.spoiled.filter(day => not outcome.change.days.has(day))

  if @days.is_empty() {
    <p class="empty">"Choose your days to see what your shower would do to the tank."</p>
  } else {
    <Preview
      schedule={outcome.proposal.later}
      days={@days}
      spoiled={outcome.spoiled}
      now={outcome.now}
      people={outcome.people}
    />
  }
}

pub view OutcomeVerdict(outcome: Outcome, edit may_skip: Dates) {
  match outcome.refusal {
    none => <Verdict is_good={true}>
      if warnings.everyone_stays_warm(outcome.proposal.later, outcome.now) {
        <p><b>"Everyone stays warm."</b></p>
      } else {
        <p><b>"This shower stays hot, and nobody loses a hot minute."</b></p>
      }
      if not outcome.replacing.is_empty() { <p>{phrases.replacing(outcome.replacing)}</p> }

      // The dates that are skipped have a box below.
      unchanged = outcome.left_out_unskipped()
      if not unchanged.is_empty() {
        <p>
          "It leaves out {date_list(unchanged, outcome.now)}. Your plans for then won't change."
        </p>
      }
    </Verdict>
    some(:no_days) => {}
    some(:spoils_a_shower) => <Verdict is_good={false}>
      <Problems
        proposal={outcome.proposal}
        spoiled={outcome.spoiled}
        now={outcome.now}
        people={outcome.people}
      />
    </Verdict>
    some(refusal) => <p class="alert" role="status">
      {outcome.proposal.explain(refusal, outcome.now, outcome.people)}
    </p>
  }

  // A tick is for the dates that it named, so any that clash at another time get a box of their
  // own.
  skipped = outcome.change.skipped

  for i, dates in [skipped, outcome.clashes].filter(it => not it.is_empty()) key i {
    <label>
      <input
        type="checkbox"
        checked={dates == skipped}
        on.change={@may_skip = if checked { (skipped + dates).sorted() } else { [] }}
      />
      "Skip {date_list(dates, outcome.now)}"
    </label>
  }

  if not outcome.unopened_clashes.is_empty() {
    <p>{phrases.skip_later(outcome.unopened_clashes, outcome.now)}</p>
  }
}
