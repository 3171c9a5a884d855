import ./reports { Report }
import ./routine { march, monday_at, once, weekly }
import ./schedule { planned }
import ./water { slot }
import ./wording

const anns = Listing { date: march(1), slot: slot(6, 30, 10), mark: :reserved }

fn after_ann_reports(report: Report, now: LocalNow) -> Schedule {
  planned([
    ("ann", weekly(:monday, anns.slot)),
    ("bo", weekly(:monday, slot(6, 50, 8))),
    ("cy", weekly(:monday, slot(7, 15, 12))),
  ]).after_report("ann", report, anns, now)
}

// The soonest start, and then the shorter shower.
fn offered(schedule: Schedule, owner: Str, now: LocalNow) -> Text {
  lost = lost_shower(schedule, owner, now) else return "no need"
  [soonest(schedule, owner, lost, now), shorter(schedule, owner, lost, now)]
    .map(offer => offer.map(wording.span) else "none")
    .join(" or ")
}

test "a missed shower can be taken now, or else later or shorter, until the morning runs out" {
  schedule = after_ann_reports(:missed, monday_at(6, 33))
  for (hour, minute, expected) in [
    (6, 33, "6:33–6:43 or none"),
    (6, 44, "7:31–7:41 or 6:44–6:50"),
    (6, 45, "7:31–7:41 or 6:45–6:50"),
    (6, 50, "7:31–7:41 or none"),
    (11, 50, "11:50–12:00 or none"),
    (11, 59, "none or 11:59–12:00"),
    (12, 0, "no need"),
  ] {
    expect offered(schedule, "ann", monday_at(hour, minute)) == expected
  }

  expect offered(schedule, each("bo", "di"), monday_at(6, 33)) == "no need"
}

test "a shower that would run cold can be moved or shortened, until it has begun" {
  schedule = after_ann_reports(:out, monday_at(6, 46))
  expect offered(schedule, "bo", each(monday_at(6, 46), monday_at(6, 50)))
    == "7:30–7:38 or 6:50–6:56"
  expect offered(schedule, "cy", monday_at(6, 46)) == "7:22–7:34 or 7:15–7:23"
  expect offered(schedule, each("ann", "bo"), monday_at(6, 51)) == "no need"
}

test "only someone's last shower today gets a way out" {
  now = monday_at(6, 33)
  again = after_ann_reports(:missed, now).after("ann", once(1, slot(6, 33, 10)), now)
  expect offered(again, "ann", now) == "no need"
  expect offered(again.after("ann", once(1, none), now), "ann", now) == "6:33–6:43 or none"

  // The second turns out to have begun just when the missed one would have.
  second = Listing { ..anns, slot: slot(6, 33, 10) }
  corrected = again.after_report("ann", :corrected(slot(6, 30, 5)), second, monday_at(6, 40))
  expect offered(corrected, "ann", monday_at(6, 40)) == "no need"
}
