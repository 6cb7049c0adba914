# Notes

## Open questions
- **Who gains from a split?** The spec asks who would gain or lose, but gives no timetable, fleet or distances. We assume that today's buses are shared between the two halves so that both are equally full at their busiest, and that every stop-to-stop link takes the same time. A rider who stays within a half gains if it gets more buses, and loses if it gets fewer. A rider who has to change buses always loses.
- **Who accepts a table?** We take "accepted" to mean that the program has checked it. There's no step where the planner approves one.
- **May rounding put a rider on a very unlikely journey?** Each estimate is its fraction rounded up or down, as near as the counts allow. With only a few riders at each stop, a journey that scaling puts at almost 0 can become `~1`. Preferring likelier journeys would move the other estimates further from their fractions.

## Rules that must always hold
1. Nobody gets off before boarding, or at the stop where they boarded.
2. An accepted table matches every stop's counts, in whole passengers.
3. A survey figure that I've locked never changes, until I unlock it or undo locking it.
4. If my counts can't be reconciled I'm told why, and get no estimates. If they can be, I always get a table.
5. I can always tell an estimated journey from an observed one, even without color.
6. A split counts every rider once, and those who change buses are just those who ride through the split stop.
7. What I've entered or saved is never lost without my being told.

## Other rules
- A folder holds one direction of one route, with at most one split. The split is at a stop other than the first or last, and both halves serve that stop.
- A count or a survey is a whole number from 0 to 999,999,999, typed as digits only. A survey of 0 is a lock like any other.
- Counts and locks that conflict are kept and saved. One conflict is reported at a time, and until it's mended there are no estimates and no comparison. Loads still come from the counts, and may be negative.
- A stop with a locked journey can't be deleted. The split's mark is cleared if its stop is deleted or becomes an end.
- A half's change in buses is rounded to a whole percent. A tiny one reads "under 1%". Only a half that nobody rides reads "100% fewer", and one that's nearly empty reads "over 99% fewer".
- Stop names can repeat, but can't be blank.
- Scaling stops within about a second if it hasn't settled, or after 200 rounds if those take longer. The table still matches every count, and the screen and the CSV file call its estimates rough.
- On a small screen, a number that doesn't fit is left out, and never cut short. That includes one in a stop's name.
- On a short screen, the messages get their rows first. The Split screen then keeps the selected stop in sight, and cuts its comparison short.
- Undo goes back as far as the start of this run.
- A saved comparison is never overwritten. In it, surveyed and estimated riders have separate columns.
- Only one copy of the program can have a folder open. If route.json isn't valid when it's opened, the program says why, leaves it alone and exits with 1.
- If something else changes the route in route.json while it's open, saves fail until that file is put back or moved away. A change in the very instant of a save can still be lost.
- If a save fails, the screen says so, and it's tried again every 2 seconds. If it still fails at the end, the route is printed, and the program exits with 1.
