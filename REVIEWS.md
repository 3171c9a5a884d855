# Reviews

## 2027-01-09, after the keeper got to change the time zone

**Tried on the built server, with Chromium:** 12 roommates with plans on 27 dates (the reserve form answered in about 30 ms at worst), extreme dates and times, eight changes of zone at once, a repeated request, a kill and a restart, and all 598 zones' offsets in January and July against the browser's. **Tried in scenes:** changes of zone in two steps, undone, during a shower and across the date line; reporting on a shower several times; going away; dialogs left open as a shower begins and at noon; being removed with a form open; a lost reply; odd names, addresses and searches; and random presses. Nothing was lost or shown to an outsider, and nothing panicked.

### Bugs
Unless it says otherwise, the apartment is in New York and it's Monday, Mar 1.

1. **The page and the server can be an hour apart, on a device whose clock is right.**
   - *Input:* an apartment in America/Havana, at 10:25 UTC on Jan 9, 2027, in Chromium 156. The server has it at UTC−4 and the browser at UTC−5. Of the zones on the list, only this one and its other name, Cuba, differed in that browser.
   - *Right answer:* one time on both. NOTES.md gives an apartment one clock, and rule 6 says that the latest start that's offered would be accepted.
   - *What it did:* the server went by 6:25 and the page by 5:25. For 5:55 today the form said "Everyone stays warm.", and then "That time has already passed". A minute into a 6:25 shower, a freshly loaded page had no "I'm out", "I missed it" or "Correct it". It offered "Skip this morning", though the server refused to cancel that shower.

2. **Some changes of zone are refused at every hour, with advice to wait.**
   - *Input:* an apartment set up as America/Los_Angeles. Ann has 6:00–6:10 and Bo 9:30–9:40, weekly on all seven days. Ann chooses Pacific/Auckland, every ten minutes for a week.
   - *Right answer:* the ticket lets her put the zone right, and NOTES.md says that a keeper who is refused "has to try later". So some hour should work, or the refusal should say what will.
   - *What it did:* all 1,008 tries were refused. The reason given is "Try again when no shower falls between the two clocks", which never happens. Going by way of Europe/London works, but neither the page, README.md nor NOTES.md says so.

3. **Going forward during a shower can cost the next morning's shower its last minutes, with no warning.** This takes a tank that needs nearly 16 hours to refill.
   - *Input:* the tank holds 48 and regains 3. Ann has 10:50–11:38 today, and Bo has 4:00–4:48 tomorrow. At 10:59 Ann chooses America/Halifax.
   - *Right answer:* a refusal, since NOTES.md refuses going forward "if a reserved shower would lose a hot minute". Her shower empties the tank at 12:38 by the new clock, so Bo finds 46 minutes in it.
   - *What it did:* it was accepted, and Bo's page had no warning. The same change a minute later, at 11:00, is refused with "Bo would run cold at 4:46, with 2 minutes to go."

4. **A zone isn't found by its standard name if that has an underscore.**
   - *Input:* type or paste `America/New_York` in the Time zone field. The search for `America/Los_Angeles` or `los_angeles` finds nothing either.
   - *Right answer:* that zone, which is on the list, and is spelled that way in the ticket.
   - *What it did:* it said "No matches", and on saving, "Choose a time zone from the list." With a space it's found. Also, a search for `GMT` leaves out the zone of that name, since twenty Etc/GMT zones come first.

### For the owner to decide
These follow from gaps that README.md or NOTES.md names, and each was seen.

- **Time that a change of zone skips counts as reheating afterward.** Rule 1 still calls the night that the clocks go forward its one exception.
  - *A refused change goes through in two steps.* In Chicago, with a tank of 30 that regains 10, Ann has 6:00–6:30 and Bo 9:30–9:50. At 6:30, Halifax is refused, since "Bo would run cold at 9:40, with 10 minutes to go". New York and then Halifax are both accepted, and Bo's page says that he leaves 10 minutes in the tank.
  - *An empty tank is promised.* With a tank of 20 that regains 30, Ann has 6:30–6:50, and at 6:50 changes to Halifax. The page says that the tank has 20 minutes, and Bo can reserve them all at once.
  - *A slip can't be undone.* With that tank and shower, Bo has 8:00–8:15. At 7:52 Ann chooses Chicago by mistake. Going straight back is refused with "Bo would run cold at 8:05", though the tank is really full.
- **Going forward can send two people to the bathroom at once.** Ann has 6:00–6:20 and Bo 7:05–7:15. At 6:01 a change to Halifax is accepted. Ann is shown as done, and Bo is due in 4 minutes, while she has 19 to go.
- **Someone whose turn has just begun isn't told that the tank is empty.** With a tank of 20 that regains 30, Ann has 6:30–6:40 and Bo 6:50–6:58. At 6:51 she says that she's out. Bo, who was waiting for her, gets no warning, and no way out unless he says that he missed it. A third roommate's form says "Everyone stays warm." A test asks for those words, but rule 1 says that nothing says so "while someone wouldn't".
- **On the night that the clocks go forward, a slow tank is promised in full.** With a tank of 48 that regains 3, and a shower of 11:12–12:00 on Mar 13, all 48 minutes can be reserved at 4:00 on Mar 14, when it has 45.

## 2027-01-09, a second look, away from time zones

**Tried on the built server, with Chromium:** joining with odd or taken addresses, changing and resetting a password, two people on one device, eight tabs, odd invitation codes, typing in the time and number fields, double taps, small, dark and high-contrast screens, device clocks that are wrong, plain HTTP on a local name, a 50-second outage, and an upgrade from the first release with pages open. With 12 roommates and only the last date booked solid, the reserve form took half a second a keystroke, and two on a processor slowed fourfold. A data file that was cut in half by hand started with what was left, and said so in the log. **Tried in scenes:** changing a weekly shower and changing it back, going away, reporting late or offline, being removed in the shower and coming back, and a session that ends. Nothing was shown to an outsider, and nothing panicked.

### Bugs
Both are small. The apartment is in New York, its tank holds 20 and regains 30, and it's Monday, Mar 1, here and below.

1. **After a slip in a weekly shower is put right, today no longer follows that shower.**
   - *Input:* Ann has 9:00–9:10 on Mondays. At 7:30 she changes Mondays to 7:00, and then back to 9:00. Today's list calls her shower "weekly" again. She presses Cancel on Mondays, and gives it up.
   - *Right answer:* today's 9:00 is free. It hasn't begun, she never reserved it by date, and the question says "A roommate can then reserve that time and its hot water."
   - *What it did:* today's shower stayed, under "On certain dates". Bo was refused 9:00 today with "Ann has the bathroom 9:00–9:10."
   - *Likewise:* with no shower, at 7:30 she reserves Mondays at 7:00, then at 9:00, and then at 9:05. Neither time in that last change has passed, but it "leaves out today", which My showers lists as "Skipped". By rule 9, only a date that she agreed to is skipped.

2. **On a phone that's 360 wide, My showers breaks times in the middle of a number.**
   - *Input:* a shower of 10:30–10:45, weekly or on a date, on a touch screen of that width, which is the one that README.md names.
   - *Right answer:* a time that can be read, as it can at 320 and 375.
   - *What it did:* it took four lines: "10:3", "0–", "10:4" and "5". Even 7:00–7:10 took three.

### For the owner to decide
Each was seen. All but the first two follow from gaps that README.md or NOTES.md names.

- **Enter in "I have to be out by" reserves a shower that may end after that time.** Ann has 6:30 on Mondays and 8:00 on Tuesdays, opens Mondays and picks Tuesday too. She types 6:15, reads "The latest you can start is 6:05", and presses Enter. Both days are saved as 6:30–6:40, and her 8:00 is gone.
- **On a phone, "I missed it" moves to where "I'm out" was.** A second tap 0.7 seconds later marked the shower as missed, with no question, so its water counted as unused. A second tap on "Back to usual" likewise dropped the next date's plan. Taps up to 0.35 seconds apart did no harm.
- **A device whose clock is a few minutes off is misled, and isn't told.** Two minutes slow, the only way out of a missed shower was "now, at 6:57", which was refused as passed, and so was the next minute's. Five minutes fast, someone due in three minutes was shown as "In the shower", with no warning that 14 of their 15 minutes would be cold.
- **"I'm out" is still the main button on a shower that's listed as done.** Ann has 6:30–6:40, and gets around to pressing it at 7:15. That records 45 minutes and an empty tank, with no question, and Bo is told that he'd run cold at 7:22.
- **A date that's reserved at its weekly time goes with the weekly shower.** Ann has 7:00 on Mondays, and reserves 7:00 on Mar 8 and 9 by date. When she cancels Mondays, she keeps Mar 9 and loses Mar 8. Neither form says so.
- **Going away is forgotten for a weekday that's added later.** Ann frees Mar 8 to 21, and then adds Tuesdays. She holds Mar 9 and 16, and the form doesn't mention them.
- **While a smaller tank is refused, everyone else is promised the larger one.** Ann finds that it holds 12, but can't save that until Bo shortens his weekly 15 minutes. Nothing tells Bo, and Cy's form says "Everyone stays warm." for 20 minutes.
