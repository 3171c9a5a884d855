# Enough Hot Water

A shared apartment's morning shower list, which reserves the hot water as well as the bathroom.

One roommate sets up the apartment, says what the tank holds and how fast it reheats, and sends the others a link. Everyone then reserves showers, every week or on certain dates. Each morning has a chart of the tank. While you fill in a shower, the page shows who would run cold, and offers the latest start that gets you out on time, and a later one if a weekly shower would skip some dates.

The keeper can correct the tank, the name and the time zone on the Apartment page. Showers keep their clock times in a new zone. A change of zone has to wait if it would move the clock past a shower, reopen a morning whose list is gone, or leave someone cold.

Once your shower has begun, you can say that you missed it or that you're out, or correct its time. **The app takes people at their word.** It can't tell whether a report is true, and accepts one even if that leaves someone short. Today's page then says who would run cold, and offers them another start or a shorter shower. **It can't tell whether someone has got in,** so a shower counts as under way from its listed start. Its warning stays until its listed end or its owner's report, and someone who is still waiting gets another start by saying that they missed it. [NOTES.md](NOTES.md) has the rules, and the open questions.

    stet run --watch    # serves it at http://127.0.0.1:8081, and prints the mail that it would send
    stet test           # runs the tests, which need Node 22.15 or later, and Chromium
    stet prove          # proves the claims

It starts with no settings and no data. Create an account, and copy the code from the printed mail.

The page takes the apartment's time from the server, and never from its device's clock or time zone tables. **A page that can't reach the server counts on from the time that it last heard,** by the device's stopwatch, and says that it's out of date. It then misses a change of zone or of summer time, and any time that a sleeping device doesn't count, so there's no bound on how far off it can be. It's put right within a few seconds of hearing from the server again.

Each morning is counted from a full tank, and a tank may take the 16 hours from noon to 4:00 to refill. **On the night that the clocks go forward an hour, the limit is 15 hours,** and the app doesn't allow for that. A tank that needs longer, and was emptied near noon, starts that one morning short of what's counted, by up to an hour's reheating. A change of time zone that puts the clock forward allows for the showers that are already reserved. After that, the new clock is taken to have been right all along, so the skipped time counts as reheating.

## What's proved, and what's only tested
All the proofs have these limits:
- **"Hot" means hot by the app's count,** which starts from a full tank at 4:00 and goes by the apartment's clock. No proof allows for time that the clock skips, so none says that a change of time zone leaves everyone warm.
- **Nothing that the page draws is proved.** It uses the proved calculations, but with the schedule and the time as it last had them from the server. So the server may refuse what the page offers.
- They're about calls that return, and take the store and the other libraries at their word. They say nothing of data that an older release saved.

**Proved of every change,** and checked again as it's saved:
- A shower that's added or moved is hot throughout and overlaps nothing, and no other shower that has yet to begin loses a hot minute.
- Until noon, a shower that has begun stays as it is, even if its owner moves out. None is added at a time that has passed.
- A report is the one exception to those two rules. It's made before noon, and changes just one of its sender's own showers that has begun today. That shower is then marked as missed, or else has ended and overlaps none of their others.
- Nobody adds, changes or cancels a shower for another roommate who still lives there.
- Someone who moves out keeps no shower that has yet to begin. Only the last one out can delete the apartment.
- Only its roommates can change an apartment, except that someone can move themselves in.
- Only the keeper can change the tank, the time zone or the name, hand over or remove someone else. Nobody else can replace the link, except by moving out.
- A change of time zone leaves the tank and everyone's showers, skips and reports as they were. The same showers have begun, and a reported shower that had ended still has. A morning that's over only reopens if the app has recorded that its list was kept.

**Proved of reserving and canceling:**
- A roommate's request is accepted just when their screen was up to date, its dates are among the next 28 mornings, and its time on those dates hasn't passed. A reservation also has to be hot throughout, overlap nothing and cost no other shower a hot minute. While nobody is short, that means just that everyone stays warm.
- A screen only counts as up to date if it had the roommate's next shower right, on each day that they chose or skipped.
- They then have the showers that they asked for, apart from the dates that they skipped. A weekly change also leaves alone any date that has a plan of its own, and today if the old time or the new one has passed. Their other days stay as they were, and so does everyone else.
- A shower that's reserved for a date, at a time other than the weekly one, stays through any later request that doesn't choose or skip that date.

**Proved of reporting:**
- A report is accepted just when it's before noon, the shower is the sender's own and has begun today, and their screen showed it as it's saved. A new time has to have ended, and overlap none of their other showers. "I'm out" also needs a shower that hasn't been reported, and began at most 60 minutes ago.
- That shower is then missed, ends at the current minute or has the time that they gave. Their other showers, from today on, stay as they were, and so does everyone else.

**Proved of changing the time zone:**
- It's only accepted from the keeper, on a screen that showed the current zone, and for a zone that the server knows.
- Such a request is then refused only if it would break the rule on time zones above, or if it puts the clock forward and the check on reheating finds a shower that would run cold. That check is only tested. It isn't proved that waiting will ever get a change accepted.
- The apartment then has that zone, and nothing else changes.

**Proved of the calculations:**
- The tank never counts as more than full, and an empty one refills in the 16 hours from noon to 4:00.
- No water is promised twice. If nobody is short, then once any shower that's running is over, no stretch of the morning uses more than what's in the tank and what it reheats meanwhile.
- A new tank is refused just if a shower that has yet to begin would lose a hot minute. That includes a weekly shower in the weeks to come.
- A morning's warnings have each shower that would run cold and has yet to begin, or is under way and unreported. They have no other, and give the minute that it turns cold and how many it has to go.
- Everyone counts as staying warm just when there's no such shower on any date or in an ordinary week, and none that has yet to begin overlaps another.
- The latest start ends on time and would be accepted, and no later one would do both, given the dates that may be skipped. If there is such a start, it's found.
- A second offer is only for a weekly shower. It's later than the first, ends on time, would be accepted, and skips just the dates on which it wouldn't work. No later start would do, whatever dates were skipped.
- A date is skipped just if it was agreed to, and the shower wouldn't work on it.
- The list of dates that a weekly shower leaves out has just those of its days that go without it.
- Someone needs a way out just if it's before noon and their last shower today is missed, or has yet to begin and would run cold.
- The soonest start and the shorter shower would each be accepted, and no sooner start or longer shower of its kind would be. Each is found if there is one, except that no shorter shower is offered when the full length can start then.
- Given the zone's offset from UTC, the apartment's date and time are right, and so are the weekdays and the 28 open mornings.

**Proved of the page's code:**
- No screen saves anything without first asking whether the press is a second tap, and being told that it isn't. Recognizing one is only tested.
- The dates that the reserve form works out for its skip boxes are never beyond the open mornings. Drawing the boxes is only tested.
- The compiler also checks that it never asks its device for the time of day or for a zone's offset.

**Proved of what outsiders see:**
- Someone who doesn't live in an apartment learns nothing of its showers or its tank from the three queries that read it, even if they have its link.
- A request can only open an apartment by one of its roommates' ids, or by its current link.

**Only checked as each change is saved:** that the link is replaced when someone leaves, that the keeper is one of the roommates, that nobody lives in two apartments, that nobody sets another's name, and that a morning whose list has been altered since it ended isn't recorded as kept.

**Only tested:**
- A time zone's offset from UTC, finding the apartment that someone lives in, and which of their showers on a day is the next.
- That each request opens the apartment of whoever sent it, though that's proved for `reserve`, `cancel`, `report`, `change_time_zone` and the three queries above. Also that outsiders learn nothing from a mutation's reply. The tests try the apartment's routes as an outsider, a leaver and a holder of the link. Their generated requests don't reach the password reset, and don't get `reserve` and `cancel` to work for every kind of day, or `report` to work twice, so those have scenes of their own.
- That setting up, moving in or out, handing over and saving a tank succeed when they should, who succeeds a keeper, and the limit of 12 roommates.
- That a morning whose list is untouched does count as kept, and that no change of zone reaches back more than two mornings.
- Putting names, times and counts into words, naming whose shower is in the way or would lose minutes, and that a refusal goes by the right day and time.
- Everything on the page, including the charts, that it shows the warnings and only says that everyone stays warm when they count as doing so, that it keeps the server's time, that Enter saves nothing in "I have to be out by", that a way out reserves what it shows, that the form gives the offers the same days and ticks that it sends, and that a date is only ticked by its own box or by taking the second offer.
- That a phone of 360 by 640 shows the reader's own warning, both offers and the buttons for two showers without scrolling. With more showers than that, the earliest ones' buttons are further down. The warning for a shower that's under way is longer, and leaves room for that shower's buttons and a missed one's.
- That times stay whole, with no sideways scrolling, at eleven widths from 320 to 896.

Generated mornings are also run on both the server and a plain list, with reports, ways out, crashes, moves and changes of zone. Others compare what the page says with what then happens. Seven races are tested, each in only 4 to 14 orders.

## The code
- share/ has the calculations. Start with water.stet, for one morning, and then routine.stet and schedule.stet. reports.stet, warnings.stet and way_out.stet are for a morning that's under way.
- src/ is the server. state.stet has what's saved, rules.stet what every change has to keep to, and access.stet who may see it. clock_change.stet finds what a new time zone would harm. promises.stet and privacy.stet are only there to be proved. src/screens/ tests the page against the server.
- site/ is the page, which starts in site/src/app.stet. local_time.stet keeps its time, and taps.stet guards its saves.

The page uses Stet's look, icons, avatars, tabs, menus, dialogs, toasts, tooltips and combobox. It leaves out extra/data_table, since its lists are a few rows in a fixed order, with no columns to sort or filter. Days are picked with toggle buttons in place of MultiSelect, so that the whole week or calendar stays in view. Stet has no part for charts.

## Putting it online
Stet's pages are experimental, and `stet doc KNOWN.pages` lists their known bugs.

For a hosting service, run `stet release --verify --target x86_64-linux-gnu` and then `stet deploy docker`, which adds a Dockerfile and out/backup. Ship everything in out/, and give it these settings. `stet doc DEPLOY BACKUPS` has the rest.
- HOST=0.0.0.0 serves other machines, and PORT is 8080 by default. HOSTS lists the names that people call it by, separated by commas, such as notes.example.com or a router's nas.lan or nas.fritz.box. The server refuses any other, apart from an address or a local name such as localhost.
- STET_BEHIND_PROXY=https says that a proxy in front of it handles TLS. With no proxy, as on a local network, set it to `none`. Passwords and cookies then travel unencrypted.
- DATA is the folder that it saves in, which has to be on a disk that lasts. After the first start, set DATA_THERE=1, so that it won't start empty if that disk is missing. Back it up with `out/backup --from FOLDER --to NEW_FOLDER`, and never with cp.
- SMTP is the mail relay's HOST:PORT, and SMTP_LOGIN is user:password@HOST if it needs a login. MAIL_FROM is the sender's address, and SITE_URL is where a mail's links lead. Anyone who can reach the server can create an account, with a code that's mailed to them.
