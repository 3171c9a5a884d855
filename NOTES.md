# Notes

## Open questions
None.

## Rules that always hold
1. Nothing but a report takes a hot minute from a roommate's shower that has yet to begin, unless they change it themselves. A reservation is refused unless the shower that it asks for is hot throughout. It's also refused, as is a change to the tank, if any other shower that has yet to begin would lose a hot minute, including later ones and those on other days. Whoever is short is shown so. Nothing says that everyone stays warm while a shower is short that has yet to begin, or is under way and unreported. There are two exceptions, in which time that the clock skips counts as reheating: the night that the clocks go forward, and the time that a change of zone has skipped, once it's saved. README.md gives both limits.
2. A shower is never reserved to overlap another. Only a report can make two overlap, and only if both have begun and they're different people's.
3. The tank never counts as more than full.
4. Nobody can reserve, move or cancel a shower for another roommate, and that includes the keeper.
5. Nobody can reserve a time that has passed. A report is the one way to change a shower that has begun, and that holds even if its owner moves out.
6. The latest start that's offered is one that would be accepted, and no later start would get the person out on time and be accepted, with the dates that they've ticked. A second offer would be accepted too, and no later start that's on time would be, whatever dates were skipped.
7. Only an apartment's roommates can see its showers or change anything in it.
8. Only the keeper can change the tank or the time zone, remove a roommate or hand over to another keeper. Nobody else can rename the apartment, or replace its link except by moving out. The keeper is always one of the roommates.
9. A date is only skipped if its owner agreed to that very date.
10. A report changes only its sender's own shower today, and never claims a minute that hasn't passed.
11. Each way out would be accepted, and no sooner start or longer shower of its kind would be.
12. Changing the time zone leaves everyone's showers on the same dates, at the same clock times.
13. A wrong clock on a device doesn't change what the page shows or offers. The page goes by the server's time for the apartment, to within a few seconds. README.md gives the limit for a page that can't reach the server.

## Who may do what
- **A visitor** can create an account, sign in and reset a password.
- **Someone with an account** can set up an apartment, or join one by its invitation link. The link shows them only the apartment's name and its keeper's. They live in one apartment at a time.
- **A roommate** sees the tank, everyone's showers and the invitation link. They reserve, change, cancel and report on their own showers, and can move out. They see each other's names, but not email addresses.
- **The keeper** is the roommate who set up the apartment, until they hand that on. They can also rename it and replace its invitation link.

## Other rules
- A morning runs from 4:00 to 12:00 on the apartment's clock, whose time zone is chosen when it's set up, and can be changed by the keeper. A shower lasts 1 to 60 minutes, and may start in the minute that another ends.
- The tank holds 1 to 240 minutes, and regains 1 to 240 minutes an hour. It's full at 4:00, so it may take up to the 16 hours from noon to refill, and a slower one is refused.
- The tank doesn't reheat during a shower. A minute of a shower is hot if the tank has a whole minute's water as it begins.
- A shower is reserved either weekly, with no end, or for any of the next 28 mornings. A plan for a date, such as another time or a skip, takes the place of that person's weekly shower.
- A shower that's reserved for a date stays until that date is changed, whatever happens to the weekly one. But reserving a date at the time that's already its weekly one puts it back to usual, and it then follows the weekly shower.
- A weekly shower that clashes on certain dates can skip them, once its owner has ticked those very dates. The latest start then allows for that. A ticked date is only skipped if the time that's chosen wouldn't work on it.
- If skipping more dates would allow a later weekly start, the latest such start is shown as a second offer, even when there's no first. It names the dates that it would skip, which are just those where it wouldn't work, and any others that it leaves out. A shower on certain dates gets no second offer.
- Taking the second offer fills in its start and ticks its dates, in place of any that were ticked. They can be unticked, and nothing is saved until the shower is reserved.
- A skip stays when its weekly shower is moved, and is forgotten when that's canceled.
- Each roommate has one shower a morning, so reserving again replaces it. Once it has begun it stays, and they may reserve another after it.
- A shower counts as begun once its first minute is over, so until then it can still be reserved, changed or canceled. If it's canceled then, its water isn't counted.
- A request from a screen that's out of date is refused if it would replace or cancel a shower other than those that it showed on those same days.
- A change to a weekly shower leaves today as it is if either the old time or the new one has passed.
- Enter in "I have to be out by" saves nothing, and leaves the form as it is.
- The form names each date that a weekly shower leaves out: with the latest start, before it's reserved and afterward.
- A chosen day that doesn't work still looks chosen, and is marked with a snowflake as well as a color. A screen reader says that it doesn't work.
- Once a tap or a click has saved something, another within 30 pixels of it saves nothing for two seconds, on any screen, or while that save is on its way. That lasts through signing in. If another control was pressed in between, the page says that it wasn't saved. A key isn't held up, and nor is a tap after a refusal.
- At every width from 320 up, a time stays whole and no screen scrolls sideways. A span may break after its dash.
- Going away frees the showers that someone has on those dates at the time, and is refused if their screen didn't show them all. A weekly shower that they add later isn't skipped.
- At noon a morning is over, and is no longer shown.
- A shower that has begun never stands in the way of a change to the tank. It stays on the list, and its water counts against the new tank, which goes no lower than empty and reheats from that shower's end. A weekly shower still stands in the way for the weeks to come.
- A begun shower that's short holds up no reservation or offer. No refusal names it, and no preview marks it. The morning's own chart shows where it goes cold.
- A morning on which someone is short holds up nothing else, whatever made it short. Rule 1 is all that a reservation or a tank has to keep to, and the latest start, the second offer and the dates to skip go by it. Asking again for a shower that's short is refused, since it isn't hot throughout.
- A refusal names only the showers that the change would spoil. While anyone is warned of, on any morning, the form says that this shower stays hot, in place of "Everyone stays warm."
- Moving out, or being removed by the keeper, frees a roommate's showers that haven't begun. That's the one way that a roommate can affect another's time.
- A shower that has begun stays on that morning's list when its owner moves out, under the name "Former roommate", with any report on it. The chart marks it with a symbol, which a key explains.
- When someone moves out, the invitation link is replaced. If they were the keeper, the roommate who has been there longest takes over. The last one out deletes the apartment.
- An apartment has at most 12 roommates.

### Changing the time zone
- A change of zone may have to wait, where it would break one of the rules above. The keeper is told why.
- The keeper chooses it on the Apartment page, from the same list as at set-up. The apartment's clock goes by it at once, on open pages too. Skipped dates, reports, the tank, the roommates and the link stay as they are.
- It's refused if the zone isn't on the list, or if the screen showed another zone than the apartment has, whichever was chosen. Otherwise, choosing the zone that it already has changes nothing.
- It's refused if a shower has begun by one clock and not by the other, even a missed one or a leaver's, or if a reported shower would no longer have ended. The refusal names the shower.
- Going back can reopen a morning that's over, with its list as it was. That's refused if the list hasn't been kept, since a change to someone's showers after noon can wipe out that morning's plans and reports. In data from an earlier release, a list only counts as kept if someone has changed a shower since the upgrade, before that morning ended.
- Going forward is refused if a reserved shower would lose a hot minute without the reheating in the time that's skipped. A morning whose list hasn't been kept is taken to have emptied the tank at noon. Once the change is saved, the new clock is taken to be the right one, and the tank is counted by that.
- If going back puts someone's plan beyond the 28 open mornings, it stays, and can be changed once its date opens again. Until then My showers lists it with no buttons, and a weekly shower that it's in the way of gets no box for that date, even one that was ticked. The form names the shower, and says that the date can be skipped once it opens.

### Reports
- Until noon, a roommate can report on any of their own showers that has begun today, including one that they've already reported on. It's accepted even if it leaves someone short, and never changes the weekly shower.
- **I missed it** keeps the shower on the list, at the time that it had there, marked as missed. It uses no water, doesn't hold the bathroom, and isn't in the chart or the count of showers.
- **I'm out** ends it at the current minute, by the server's clock. It's offered until the shower would last over 60 minutes, unless that shower has been reported or would then overlap another of its owner's.
- **Correct it** gives its real start and length, even if it was marked as missed.
- A reported shower starts at 4:00 or later, lasts 1 to 60 minutes and ends by the current minute. It may not overlap its owner's other showers, apart from missed ones. If it overlaps someone else's, both stay listed, and a shared minute drains the tank once. A chart draws showers that overlap in different rows.
- A report is refused if its screen showed that shower with another date, time or mark.

### When someone is short
- Nobody is moved or canceled. The morning's page tells everyone which showers would run cold, when, and with how many minutes to go. A shower is warned of until its listed end or its owner's report, even if they've moved out.
- Once it has begun, it can't be moved or canceled, and gets no way out. Its owner's warning adds that, if they haven't got in, they can say that they missed it and get another start.
- Someone is offered a way out if their last shower today is missed, or has yet to begin and would run cold. The last is the one that starts latest, and a missed one gives way to another with the same start.
- One offer is the soonest start at the same length, from the current minute on. The other is the longest shorter shower at its own start, or right now for a missed one, and is left out if the full length can start then. If there's neither, the page says so.
- One press reserves an offer, for today alone. It replaces a short shower, and a missed one stays listed.
- On a phone, today's page shows the reader's own warning, offers and buttons without scrolling, and "Who's when" comes before the chart. To make room for those, the week's tiles then show only their dates.
