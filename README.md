# Enough Hot Water

A shared apartment's morning shower list, which reserves the hot water as well as the bathroom.

One roommate sets up the apartment, says what the tank holds and how fast it reheats, and sends the others a link. Everyone then reserves showers, every week or on certain dates. Each morning has a chart of the tank. While you fill in a shower, the page shows who would run cold, and offers the latest start that gets you out on time, and a later one if a weekly shower would skip some dates.

The keeper can correct the tank, the name and the time zone on the Apartment page. Showers keep their clock times in a new zone. A change of zone has to wait if it would move the clock past a shower, reopen a morning whose list is gone, or leave someone cold.

Once your shower has begun, you can say that you missed it or that you're out, or correct its time. **The app takes people at their word.** It can't tell whether a report is true, and accepts one even if that leaves someone short. Today's page then says who would run cold, and offers them another start or a shorter shower. [NOTES.md](NOTES.md) has the rules, and the open questions.

    stet run --watch    # serves it at http://127.0.0.1:8081, and prints the mail that it would send
    stet test           # runs the tests, which need Node 22.15 or later, and Chromium
    stet prove          # proves the claims

It starts with no settings and no data. Create an account, and copy the code from the printed mail.

Each morning is counted from a full tank, and a tank may take the 16 hours from noon to 4:00 to refill. **On the night that the clocks go forward an hour, the limit is 15 hours,** and the app doesn't allow for that. A tank that needs longer, and was emptied near noon, starts that one morning short of what's counted, by up to an hour's reheating. A change of time zone that puts the clock forward allows for the showers that are already reserved. After that, the new clock is taken to have been right all along, so the skipped time counts as reheating.

## What's proved, and what's only tested
**Proved for every mutation,** and checked again as each change is saved:
- Unless the change is a report, a shower that's added or moved is hot throughout and overlaps nothing, and no other shower that has yet to begin loses a hot minute, counting the showers before it that have begun.
- A change only passes for a report before noon, and if it leaves the tank, everyone else's showers, the weekly ones and later dates as they are. At most one of its sender's showers today gives way, which has begun. What takes its place is marked as missed, or else is marked as reported, has ended and overlaps none of their others.
- Nobody adds, changes or cancels a shower for another roommate who still lives there.
- Until its morning is over, a shower that has begun stays as it is, with any report on it, even if its owner moves out, and none is added at a time that has passed. A report is the one exception. A leaver's other showers are freed. The last one out deletes all of it.
- Only its roommates can change an apartment, except that someone can move themselves in.
- A change of time zone leaves the tank and everyone's showers, skips and reports exactly as they were. The old clock and the new agree on which showers have begun, and a reported shower that had ended still has. It reopens no morning that isn't recorded as kept.
- Only the keeper can change the tank, the time zone or the name, hand over or remove someone else. Nobody else can replace the link, except by moving out.

These are about changes, so they say nothing of data that an older release saved.

**Proved of reserving and canceling,** from the request to the saved apartment:
- A request is accepted just when the caller's apartment is found, their screen was up to date, its dates are open, and it either cancels, or asks for a shower that's hot throughout, overlaps nothing and costs no other a hot minute. While nobody is short, that's just when nobody would be short afterward.
- A screen only passes for up to date if it sends the caller's next shower on each day that the request names or skips.
- The caller then has the showers that they asked for, apart from the dates that they skipped and those that NOTES.md says a weekly change doesn't reach. Their other days stay as they were, and so does everyone else.
- A shower that's reserved for a date, at a time other than its weekly one, stays through any later request that doesn't name that date.

**Proved of reporting,** from the request to the saved apartment:
- A report is accepted just when the caller's apartment is found, it's before noon, the shower has begun and is on their own list for today with the time and mark that they sent, and any new time has ended and overlaps none of their other showers. "I'm out" also needs a shower that's unreported, and began at most 60 minutes ago.
- That shower is then missed, ends at the current minute or has the time that they gave. Their other showers, from today on, stay as they were, and so does everyone else.

**Proved of changing the time zone,** from the request to the saved apartment:
- It's accepted just when the caller keeps their apartment, their screen showed its zone, the new one is known, and it's either the same, or else keeps to the rule above and passes the check on reheating. That check never refuses a clock that doesn't go forward. Whether it finds the right shower is only tested.
- The apartment then has that zone, and nothing else changes.

**Proved of the calculations:**
- The tank never counts as more than full. Once the showers that have begun are over, no stretch of a morning on which nobody is short uses more than what was in the tank and what's reheated during it. An empty tank refills from noon to 4:00, on a night when that's 16 hours.
- The check on a new tank refuses it just if a shower that has yet to begin would lose a hot minute. A morning whose showers have all begun works with any tank.
- The latest start ends on time and would be accepted, and no later one would do both, with the same dates allowed to be skipped. None is offered only if there is none.
- A second offer is only for a weekly shower. It's later than the first, ends on time, would be accepted, and skips just the dates on which it wouldn't work. No start that's later than both offers would end on time and be accepted, whatever dates were skipped.
- A date is chosen to be skipped just if it's among those that were agreed to, and the shower wouldn't work on it.
- Of the dates on a weekly shower's weekdays, just those that go without it are found to be left out.
- Each shower that has yet to begin and would run cold is found, and no other, with the first minute that it's short of water and how many it has to go.
- Someone is found to need a way out just if it's before noon and their last shower today is missed, or has yet to begin and would run cold. The soonest start and the shorter shower would each be accepted, and no sooner start or longer shower of its kind would be. One is left out only if there is none, or for the shorter, if the full length can start then.
- The date and the minute in the apartment are right for a given offset from UTC, and so are a date's weekday and the 28 open mornings.

**Proved of what outsiders see:** the two queries that read an apartment give the same reply, or the same refusal, whatever its showers and its tank are, to anyone who doesn't live there, even with its link. A mutation or a query can only open a saved apartment with the id of one of its roommates, or with its current link.

All the proofs are about calls that return, and take the store and the other libraries at their word.

**Only checked as each change is saved:** that the link is replaced when someone leaves, that the keeper is one of the roommates, that nobody lives in two apartments, that nobody sets another's name, and that a morning whose list has been altered since it ended isn't recorded as kept.

**Only tested:**
- A time zone's offset from UTC, finding someone's apartment by their id, and which of their showers on a day is the next.
- That each export passes on the real caller, apart from `reserve`, `cancel`, `report`, `change_time_zone` and the two queries above, and that outsiders learn nothing from a mutation's reply. The tests try the apartment's routes as an outsider, a leaver and a holder of the link. Their generated requests don't reach the password reset, and don't get `reserve` and `cancel` to work for every kind of day, or `report` to work twice, so those have scenes of their own.
- That setting up, moving in or out, handing over and saving a tank succeed when they should, who succeeds a keeper, and the limit of 12 roommates.
- That a morning whose list is untouched does count as kept, and that no change of zone reaches back more than two mornings.
- Putting names, times and counts into words, naming whose shower is in the way or would lose minutes, and that a warning goes by the right day and time.
- Everything on the page, including the charts, the warnings, when it says that everyone stays warm, that a way out reserves what it shows, that the form gives the offers the same days and ticks that it sends, and that a date is only ticked by its own box or by taking the second offer. The page works from its own clock and the schedule as it last had it, so the server may still refuse.
- That a phone of 360 by 640 shows the reader's own warning, both offers and the buttons for two showers without scrolling. With more showers than that, the earliest ones' buttons are further down.

Generated mornings are also run on both the server and a plain list, with reports, ways out, crashes, moves and changes of zone. Others compare what the page says with what then happens. Seven races are tested, each in only 4 to 14 orders.

## The code
- share/ has the calculations. Start with water.stet, for one morning, and then routine.stet and schedule.stet. reports.stet and way_out.stet are for a morning that's under way.
- src/ is the server. state.stet has what's saved, rules.stet what every change has to keep to, and access.stet who may see it. clock_change.stet finds what a new time zone would harm. promises.stet and privacy.stet are only there to be proved. src/screens/ tests the page against the server.
- site/ is the page, which starts in site/src/app.stet.

The page uses Stet's look, icons, avatars, tabs, menus, dialogs, toasts, tooltips and combobox. It leaves out extra/data_table, since its lists are a few rows in a fixed order, with no columns to sort or filter. Days are picked with toggle buttons in place of MultiSelect, so that the whole week or calendar stays in view. Stet has no part for charts.

## Putting it online
Stet's pages are experimental, and `stet doc KNOWN.pages` lists their known bugs.

For a hosting service, run `stet release --verify --target x86_64-linux-gnu` and then `stet deploy docker`, which adds a Dockerfile and out/backup. Ship everything in out/, and give it these settings. `stet doc DEPLOY BACKUPS` has the rest.
- HOST=0.0.0.0 serves other machines, and PORT is 8080 by default. HOSTS lists the names that people call it by, separated by commas, such as notes.example.com or a router's nas.lan or nas.fritz.box. The server refuses any other, apart from an address or a local name such as localhost.
- STET_BEHIND_PROXY=https says that a proxy in front of it handles TLS. With no proxy, as on a local network, set it to `none`. Passwords and cookies then travel unencrypted.
- DATA is the folder that it saves in, which has to be on a disk that lasts. After the first start, set DATA_THERE=1, so that it won't start empty if that disk is missing. Back it up with `out/backup --from FOLDER --to NEW_FOLDER`, and never with cp.
- SMTP is the mail relay's HOST:PORT, and SMTP_LOGIN is user:password@HOST if it needs a login. MAIL_FROM is the sender's address, and SITE_URL is where a mail's links lead. Anyone who can reach the server can create an account, with a code that's mailed to them.
