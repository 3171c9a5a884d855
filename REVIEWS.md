# Reviews

## 2027-01-09, after the keeper got to change the time zone

**Tried on the built server, with Chromium:** 12 roommates with plans on 27 dates (the reserve form answered in about 30 ms at worst), extreme dates and times, eight changes of zone at once, a repeated request, a kill and a restart, and all 598 zones' offsets in January and July against the browser's. **Tried in scenes:** changes of zone in two steps, undone, during a shower and across the date line; reporting on a shower several times; going away; dialogs left open as a shower begins and at noon; being removed with a form open; a lost reply; odd names, addresses and searches; and random presses. Nothing was lost or shown to an outsider, and nothing panicked.

### Bugs
Unless it says otherwise, the apartment is in New York and it's Monday, Mar 1.

1. **The page and the server can be an hour apart, on a device whose clock is right.**
   - *Input:* an apartment in America/Havana, at 10:25 UTC on Jan 9, 2027, in Chromium 156. The server has it at UTC−4 and the browser at UTC−5. Of the zones on the list, only this one and its other name, Cuba, differed in that browser.
   - *Right answer:* one time on both. NOTES.md gives an apartment one clock, and rule 6 says that the latest start that's offered would be accepted.
   - *What it did:* the server went by 6:25 and the page by 5:25. For 5:55 today the form said "Everyone stays warm.", and then "That time has already passed". A minute into a 6:25 shower, a freshly loaded page had no "I'm out", "I missed it" or "Correct it". It offered "Skip this morning", though the server refused to cancel that shower.

2. **Some changes of zone are refused at every hour, with advice to wait.**
   - *Input:* an apartment set up as America/Los_Angeles. Ann has 6:00–6:10 and Bo 9:30–9:40, weekly on all seven days. Ann chooses Pacific/Auckland, every ten minutes for a week.
   - *Right answer:* the ticket lets her put the zone right, and NOTES.md says that a keeper who is refused "has to try later". So some hour should work, or the refusal should say what will.
   - *What it did:* all 1,008 tries were refused. The reason given is "Try again when no shower falls between the two clocks", which never happens. Going by way of Europe/London works, but neither the page, README.md nor NOTES.md says so.

3. **Going forward during a shower can cost the next morning's shower its last minutes, with no warning.** This takes a tank that needs nearly 16 hours to refill.
   - *Input:* the tank holds 48 and regains 3. Ann has 10:50–11:38 today, and Bo has 4:00–4:48 tomorrow. At 10:59 Ann chooses America/Halifax.
   - *Right answer:* a refusal, since NOTES.md refuses going forward "if a reserved shower would lose a hot minute". Her shower empties the tank at 12:38 by the new clock, so Bo finds 46 minutes in it.
   - *What it did:* it was accepted, and Bo's page had no warning. The same change a minute later, at 11:00, is refused with "Bo would run cold at 4:46, with 2 minutes to go."

4. **A zone isn't found by its standard name if that has an underscore.**
   - *Input:* type or paste `America/New_York` in the Time zone field. The search for `America/Los_Angeles` or `los_angeles` finds nothing either.
   - *Right answer:* that zone, which is on the list, and is spelled that way in the ticket.
   - *What it did:* it said "No matches", and on saving, "Choose a time zone from the list." With a space it's found. Also, a search for `GMT` leaves out the zone of that name, since twenty Etc/GMT zones come first.

### For the owner to decide
These follow from gaps that README.md or NOTES.md names, and each was seen.

- **Time that a change of zone skips counts as reheating afterward.** Rule 1 still calls the night that the clocks go forward its one exception.
  - *A refused change goes through in two steps.* In Chicago, with a tank of 30 that regains 10, Ann has 6:00–6:30 and Bo 9:30–9:50. At 6:30, Halifax is refused, since "Bo would run cold at 9:40, with 10 minutes to go". New York and then Halifax are both accepted, and Bo's page says that he leaves 10 minutes in the tank.
  - *An empty tank is promised.* With a tank of 20 that regains 30, Ann has 6:30–6:50, and at 6:50 changes to Halifax. The page says that the tank has 20 minutes, and Bo can reserve them all at once.
  - *A slip can't be undone.* With that tank and shower, Bo has 8:00–8:15. At 7:52 Ann chooses Chicago by mistake. Going straight back is refused with "Bo would run cold at 8:05", though the tank is really full.
- **Going forward can send two people to the bathroom at once.** Ann has 6:00–6:20 and Bo 7:05–7:15. At 6:01 a change to Halifax is accepted. Ann is shown as done, and Bo is due in 4 minutes, while she has 19 to go.
- **Someone whose turn has just begun isn't told that the tank is empty.** With a tank of 20 that regains 30, Ann has 6:30–6:40 and Bo 6:50–6:58. At 6:51 she says that she's out. Bo, who was waiting for her, gets no warning, and no way out unless he says that he missed it. A third roommate's form says "Everyone stays warm." A test asks for those words, but rule 1 says that nothing says so "while someone wouldn't".
- **On the night that the clocks go forward, a slow tank is promised in full.** With a tank of 48 that regains 3, and a shower of 11:12–12:00 on Mar 13, all 48 minutes can be reserved at 4:00 on Mar 14, when it has 45.
