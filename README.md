# Enough Hot Water

A shared apartment's morning shower list, which reserves the hot water as well as the bathroom.

One roommate sets up the apartment, says what the tank holds and how fast it reheats, and sends the others a link. Everyone then reserves showers, every week or on certain dates. Each morning has a chart of the tank. While you fill in a shower, the page shows who would run cold, and offers the latest start that gets you out on time. [NOTES.md](NOTES.md) has the rules, and three open questions.

    stet run --watch    # serves it at http://127.0.0.1:8081, and prints the mail that it would send
    stet test           # runs the tests, which need Node 22.15 or later
    stet prove          # proves the claims

It starts with no settings and no data. Create an account, and copy the code from the printed mail.

## What's proved, and what's only tested
**Proved for every mutation,** and checked again as each change is saved:
- No change makes a shower overlap another or run cold, on any morning that's still to come.
- Nobody adds, changes or cancels a shower for another roommate who still lives there.
- Only its roommates can change an apartment, except that someone can move themselves in.
- Only the keeper can change the tank, hand over or remove someone else.

**Proved of the calculations,** which the page and the server share:
- The tank never counts as more than full. No stretch of a morning that's accepted uses more than one tankful and what's reheated during it.
- A change whose dates are open is refused only if the schedule that it gives has a morning that doesn't work.
- The latest start would be accepted and ends on time, and no later one would do both. None is offered only if there is none.
- Freeing all of someone's showers never spoils anyone else's.

**Only tested:**
- What those proofs start from: the date and time in the apartment, which dates are open, which of someone's plans applies to a date, and that a change is applied to their own showers as they asked.
- That a shower which has begun stays as it is. That's also checked on every change.
- That moving in takes the link, and that outsiders learn nothing. The compiler limits which functions can read a saved apartment, and the tests try every route as an outsider.
- Everything on the page, including the charts and the wording of who would run cold.

## The code
- share/ has the calculations. Start with water.stet, for one morning, and then routine.stet and schedule.stet.
- src/ is the server. state.stet has what's saved, rules.stet what every change has to keep to, and access.stet who may see it. src/screens/ tests the page against the server.
- site/ is the page, which starts in site/src/app.stet.

The page uses Stet's look, icons, avatars, tabs, menus, dialogs, toasts, tooltips and combobox. It leaves out extra/data_table, since its lists are a few rows in a fixed order, with no columns to sort or filter. Days are picked with toggle buttons in place of MultiSelect, so that the whole week or calendar stays in view. Stet has no part for charts.

## Putting it online
Stet's pages are experimental, and `stet doc KNOWN.pages` lists their known bugs.

For a hosting service, run `stet release --verify --target x86_64-linux-gnu` and then `stet deploy docker`, which adds a Dockerfile and out/backup. Ship everything in out/, and give it these settings. `stet doc DEPLOY BACKUPS` has the rest.
- HOST=0.0.0.0 serves other machines, and PORT is 8080 by default. HOSTS lists the names that people call it by, separated by commas, such as notes.example.com or a router's nas.lan or nas.fritz.box. The server refuses any other, apart from an address or a local name such as localhost.
- STET_BEHIND_PROXY=https says that a proxy in front of it handles TLS. With no proxy, as on a local network, set it to `none`. Passwords and cookies then travel unencrypted.
- DATA is the folder that it saves in, which has to be on a disk that lasts. After the first start, set DATA_THERE=1, so that it won't start empty if that disk is missing. Back it up with `out/backup --from FOLDER --to NEW_FOLDER`, and never with cp.
- SMTP is the mail relay's HOST:PORT, and SMTP_LOGIN is user:password@HOST if it needs a login. MAIL_FROM is the sender's address, and SITE_URL is where a mail's links lead. Anyone who can reach the server can create an account, with a code that's mailed to them.
