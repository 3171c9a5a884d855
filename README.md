# Enough Hot Water

This is a web app for roommates who share a bathroom and a hot water tank. It keeps their morning shower list, and reserves the hot water as well as the bathroom.

One roommate, the keeper, says what the tank holds and how fast it reheats, and sends the others a link. Everyone then reserves showers, every week or on certain dates. The app charts each morning's tank, refuses a shower that would leave anyone cold, and offers the latest start that gets you out on time. Once your shower has begun, you can report that you missed it, that you're out, or when it really was. If that leaves someone short, they're warned and offered a way out.

## Try it
Run this in the project's folder. It needs no settings, saves its data in data/, and prints any mail that it would send.

    stet run

1. Open http://127.0.0.1:8080, and press "Create an account". Enter ann@example.com, the name Ann and a password such as hot-water-1, and press "Join". Copy the code from the mail in the terminal, and press "Join" again.
2. Give the apartment a name, and a tank that holds 20 minutes and regains 30 in an hour. Press "Set up", go to "Apartment", and copy the invitation link.
3. Open that link in a private window. Create an account for Bo in the same way, with bo@example.com, and press "Move in".
4. As Bo, go to "My showers", and press "Add" beside Monday. Enter 15 minutes, starting at 7:10. The form says "Everyone stays warm.", so press "Reserve".
5. As Ann, go to "My showers", and press "Add" beside Monday. The form starts with 10 minutes at 7:00, when the bathroom is free. But that shower is refused, and "Reserve" is disabled:
   > Mondays: Bo would run cold at 7:20, with 5 minutes to go.
6. Enter 7:30 under "I have to be out by". The form finds a start that gives the tank time to reheat for Bo:
   > The latest you can start is 6:50.
7. Press "Use it" and then "Reserve". Monday's list now has Ann at 6:50–7:00 and Bo at 7:10–7:25.

If you try this on a Monday after 6:50, the form may also mention today, and the list to look at is next Monday's. [NOTES.md](NOTES.md) has the rest of the rules.

## What's proved, and what's only tested
`stet prove` proves the claims in the code. `stet test` runs the tests, which need Chromium and Node 22.15 or later.

In the proofs, "hot" means hot by the app's count, which starts from a full tank at 4:00 and doesn't allow for any time that the clock skips. They cover calls that return, take Stet's libraries at their word, and say nothing of data that an older release saved.

**These are proved of every change,** and checked again as it's saved:
- A new or moved shower is hot throughout and overlaps nothing, and no other that has yet to begin loses a hot minute. Until noon, a shower that has begun stays as it is. The one exception is a report, which changes just one of its sender's own showers that has begun today.
- Nobody changes the showers of another roommate who still lives there, and someone who moves out keeps none that has yet to begin.
- Only its roommates can change an apartment, except that someone can move themselves in. Only the keeper can change its tank, time zone or name, hand over or remove someone else.
- A new time zone leaves the showers as they were, and the same ones have begun. It only reopens a morning whose list is recorded as kept.

**These are proved of requests:**
- Reserving, canceling and reporting are accepted just when the rules for them allow it and the sender's screen was up to date. The sender then has the showers that they asked for, apart from any dates that a weekly change leaves out, and everyone else's stay as they were.
- A change of zone is only accepted from the keeper, and changes nothing else. One of its checks, that the tank still has time to reheat, is only tested.
- The three queries that read an apartment tell an outsider nothing of its showers or its tank, even if they have its link.

**These are proved of the calculations:**
- The tank never counts as more than full. While nobody is short, no water is promised twice, counting from the end of any shower that's running. A new tank is refused just if a shower that has yet to begin would lose a hot minute.
- The warnings have just the showers that would run cold and are still to come, or are under way and unreported, each with the right minute. Everyone only counts as staying warm when there's no such shower.
- Each offer would be accepted, and none of its kind is better. That goes for the latest start, the later one that skips dates, and both ways out. A date is only skipped if it was agreed to and wouldn't work.

**Nothing that the page draws is proved.** It uses those calculations with the schedule and the time as it last had them, so the server may refuse what it offers. Its code is proved to ask before each save whether the press is a second tap, but recognizing one is only tested.

**Some rules are only checked as each change is saved.** The link is replaced when someone leaves, the keeper is a roommate, nobody lives in two apartments or sets another's name, and a list that has been wiped out isn't recorded as kept.

**Take the rest as only tested.** That includes time zones' offsets, finding someone's apartment and their next shower, what a mutation's reply tells an outsider, and the wording of refusals. It also includes that setting up, moving in or out and saving a tank succeed when they should. The tests drive the real page against the server, compare generated mornings with a plain list, and try the apartment's routes as an outsider. Seven races are tested, each in only a few orders.

## Limits
- The app takes people at their word. It can't tell whether a report is true, or whether someone has got in, so a shower counts as under way from its listed start.
- "I'm out" counts up to the minute that it's pressed, even long after the shower.
- Today stops following a weekly shower that's moved to a passed time and back.
- While a smaller tank is refused, the others are promised the larger one.
- A page that can't reach the server says that it's out of date, and counts on from the time that it last heard. It misses any change of the clocks, and any time that its device sleeps through, until a few seconds after it hears again.
- A tank may take the 16 hours from noon to 4:00 to refill, but the night that the clocks go forward has only 15. A tank that slow can start that one morning short of what's counted, by up to an hour's reheating.
- A change of zone that puts the clock forward allows for the showers that are already reserved. After that, the time that it skipped counts as reheating.
- A change of zone can be refused at every hour, though going by a third zone may work. One that's made during a shower can send two people to the bathroom, or leave a slow tank short the next morning.
- The zone search needs spaces for underscores, and doesn't find GMT.
- A phone of 360 by 640 has room for the reader's warning, both offers and the buttons for two showers. The longer warning for a shower that's under way leaves room for its buttons and a missed one's. Anything more needs scrolling.

## The code
`stet run --watch` serves the app at http://127.0.0.1:8081, and follows your edits. [AGENTS.md](AGENTS.md) says what a change has to keep to.

- share/ has the calculations that the server and the page both use. Start with water.stet, for one morning, and then routine.stet and schedule.stet, for who has which shower. refusals.stet decides on a reservation, by way of fairness.stet, while warmth.stet and warnings.stet only say how things stand.
- src/ is the server. state.stet has what's saved, rules.stet has what every change has to keep to, and access.stet says who may see it. clock_change.stet and kept_lists.stet are for changes of time zone. promises.stet and privacy.stet are only there to be proved.
- site/ is the page, which starts in site/src/app.stet. The tests in src/screens/ run it against the server.

The page uses Stet's look, icons, avatars, tabs, menus, dialogs, toasts, tooltips and combobox. It leaves out extra/data_table, since its lists are a few rows in a fixed order, with no columns to sort or filter. Days are picked with toggle buttons in place of MultiSelect, so that the whole week or calendar stays in view. Stet has no part for charts.

## Putting it online
Stet's support for pages is experimental. For a hosting service, run `stet release --verify --target x86_64-linux-gnu` and then `stet deploy docker`, which adds a Dockerfile and out/backup. Ship everything in out/, and give it these settings.
- HOST=0.0.0.0 serves other machines, and PORT is 8080 by default. HOSTS lists the names that people call it by, separated by commas, such as notes.example.com or a router's nas.lan or nas.fritz.box. The server refuses any other, apart from an address or a local name such as localhost.
- STET_BEHIND_PROXY=https says that a proxy in front of it handles TLS. With no proxy, as on a local network, set it to `none`. Passwords and cookies then travel unencrypted.
- DATA is the folder that it saves in, which has to be on a disk that lasts. After the first start, set DATA_THERE=1, so that it won't start empty if that disk is missing. Back it up with `out/backup --from FOLDER --to NEW_FOLDER`, and never with cp.
- SMTP is the mail relay's HOST:PORT, and SMTP_LOGIN is user:password@HOST if it needs a login. MAIL_FROM is the sender's address, and SITE_URL is where a mail's links lead. Anyone who can reach the server can create an account, with a code that's mailed to them.
