# Notes

## Open questions
None.

## Rules that always hold
1. Nothing but a report takes a hot minute from a roommate's shower that has yet to begin, unless they change it themselves. A reservation is refused unless the shower that it asks for is hot throughout. It's also refused, as is a change to the tank, if any other shower that has yet to begin would lose a hot minute, including later ones and those on other days. Whoever is short is shown so. Nothing says that everyone stays warm while a shower is short that has yet to begin, or is under way and unreported. There are two exceptions, in which time that the clock skips counts as reheating: the night that the clocks go forward, and the time that a change of zone has skipped, once it's saved. README.md gives both limits.
2. A shower is never reserved to overlap another. Only a report can make two overlap, and only if both have begun and they're different people's.
3. The tank never counts as more than full.
4. Nobody can reserve, move or cancel a shower for another roommate, and that includes the keeper.
5. Nobody can reserve a time that has passed. A report is the one way to change a shower that has begun, and that holds even if its owner moves out.
6. The latest start that's offered is one that would be accepted, and no later start would get the person out on time and be accepted, with the dates that they've ticked. A second offer would be accepted too, and no later start that's on time would be, whatever dates were skipped.
7. Only an apartment's roommates can see its showers or change anything in it.
8. Only the keeper can change the tank or the time zone, remove a roommate or hand over to another keeper. Nobody else can rename the apartment, or replace its link except by moving out. The keeper is always one of the roommates.
9. A date is only skipped if its owner agreed to that very date.
10. A report changes only its sender's own shower today, and never claims a minute that hasn't passed.
11. Each way out would be accepted, and no sooner start or longer shower of its kind would be.
12. Changing the time zone leaves everyone's showers on the same dates, at the same clock times.
13. A wrong clock on a device doesn't change what the page shows or offers. The page goes by the server's time for the apartment, to within a few seconds. README.md gives the limit for a page that can't reach the server.

## Other rules

### People
- Anyone can create an account, and reset its password by mail. They can then set up an apartment, or move into one by its link, and can move out when they like.
- An apartment has at most 12 roommates, who see each other's names and the invitation link, but no email addresses. The link shows anyone else with an account only the apartment's name and its keeper's.
- A leaver's shower that has begun stays on that morning's list as "Former roommate", with any report on it. The chart marks it with a symbol, which a key explains.
- If the keeper moves out, the roommate who has been there longest takes over. The last one out deletes the apartment.

### The tank and the morning
- A morning runs from 4:00 to 12:00 on the apartment's clock, and is no longer shown once it's over. A shower lasts 1 to 60 minutes, and may start in the minute that another ends.
- The tank holds 1 to 240 minutes, and regains 1 to 240 an hour. One that can't refill from noon to 4:00 is refused.
- The tank doesn't reheat during a shower, and goes no lower than empty. A minute of a shower is hot if the tank has a whole minute's water as it begins.
- A shower has begun once its first minute is over. Until then it can be reserved, changed or canceled, and a canceled one uses no water.
- A shower that has begun, or is already short, holds up only what rule 1 or 2 refuses, and a refusal names only the showers that the change would spoil. So a begun shower never holds up a new tank, though its water counts against that tank and its weekly shower can. Only the morning's own chart marks a begun shower as cold, and no preview does.

### Reserving
- A shower is reserved either weekly, with no end, or for any of the next 28 mornings. Each roommate has one a morning, so reserving again replaces it, unless it has begun.
- A plan for a date, such as another time or a skip, takes the place of the weekly shower. A date's own shower stays whatever happens to the weekly one, but reserving a date at its weekly time puts it back to usual. A skip stays when its weekly shower is moved, and is forgotten when that's canceled.
- A change to a weekly shower leaves today as it is if either the old time or the new one has passed.
- A weekly shower that clashes on certain dates can skip those that its owner ticks, and only skips the ones on which it wouldn't work. The form names each date that it leaves out: with each offer, before it's reserved and afterward.
- If skipping more dates would allow a later weekly start, that's a second offer, even when there's no first. Taking it fills in its start and ticks just the dates that it needs, in place of any that were ticked. They can be unticked, and nothing is saved until the shower is reserved.
- Going away frees the showers that someone has on those dates at the time, and not a weekly one that they add later.
- A screen is out of date, and its request is refused, if it showed other showers on those days than the ones that would be replaced or canceled. So is one that showed a report's shower with another date, time or mark.

### Reports
- Until noon, a roommate can report on any of their showers that has begun today, even one that they've reported on. It never changes the weekly shower.
- **I missed it** keeps the shower on the list at the same time, marked as missed. It uses no water, doesn't hold the bathroom, and isn't in the chart or the count of showers.
- **I'm out** goes by the server's clock. It's offered until the shower would last over 60 minutes, unless that shower has been reported or would then overlap another of its owner's.
- **Correct it** gives the real start and length, even of a missed shower. That starts at 4:00 or later, and lasts 1 to 60 minutes.
- If two people's showers overlap, both stay listed, in different rows of the chart, and a shared minute drains the tank once.

### When someone is short
- The morning's page tells everyone which showers would run cold, when, and with how many minutes to go. That lasts until the shower's listed end or its owner's report, even if they've moved out. Meanwhile the form for any morning says that this shower stays hot, in place of "Everyone stays warm."
- Someone is offered a way out if their last shower today is missed, or has yet to begin and would run cold. The last is the one that starts latest, and a missed one gives way to another with the same start. If a short shower has begun, its owner is told instead that they can say that they missed it and get another start.
- One offer is the soonest start at the same length, from the current minute on. The other is the longest shorter shower at its own start, or right now for a missed one, and is left out if the full length can start then. If there's neither, the page says so.
- One press reserves an offer, for today alone. It replaces a short shower, and a missed one stays listed.

### Changing the time zone
- The keeper chooses the zone from a list, at set-up or on the Apartment page, and open pages follow at once. A screen that showed another zone than the apartment has is refused, whichever it chose. Otherwise, choosing the same zone changes nothing.
- A change has to wait in the three cases below, and the keeper is told why.
  - A shower has begun by one clock and not by the other, even a missed one or a leaver's, or a reported one would no longer have ended. The refusal names it.
  - Going back would reopen a morning whose list hasn't been kept, since a change to someone's showers after noon can wipe out its plans and reports. In data from an earlier release, a list only counts as kept if someone changed a shower after the upgrade and before that morning ended.
  - Going forward would cost a reserved shower a hot minute, without the reheating in the time that's skipped. A morning whose list hasn't been kept is taken to have emptied the tank at noon.
- Going back can put a plan beyond the 28 open mornings. Until its date opens again, My showers lists it with no buttons. A weekly shower that it's in the way of gets no box for that date, even one that was ticked, and the form says that it can be skipped once it opens.

### The page
- Enter in "I have to be out by" saves nothing, and leaves the form as it is.
- A chosen day that doesn't work still looks chosen, and is marked with a snowflake as well as a color. A screen reader says that it doesn't work.
- Once a tap or a click has saved something, another within 30 pixels of it saves nothing for two seconds, on any screen, or while that save is on its way. That lasts through signing in. If another control was pressed in between, the page says that it wasn't saved. A key isn't held up, and nor is a tap after a refusal.
- At every width from 320 up, a time stays whole and no screen scrolls sideways. A span may break after its dash.
- On a phone, today's page shows the reader's own warning, offers and buttons without scrolling, and the week's tiles show only their dates to make room. "Who's when" comes before the chart.
