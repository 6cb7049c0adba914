# Notes

## Open questions
- **Who gains from a split?** The spec asks who would gain or lose, but gives no timetable, fleet or distances. We assume that today's buses are shared between the two halves so that both are equally full at their busiest, and that every stop-to-stop link takes the same time. A rider who stays within a half gains if it gets more buses, and loses if it gets fewer. A rider who has to change buses always loses.
- **Who accepts a table?** We take "accepted" to mean that the program has checked it. There's no step where the planner approves one.

## Rules that must always hold
1. Nobody gets off before boarding, or at the stop where they boarded.
2. An accepted table matches every stop's counts, in whole passengers.
3. A survey figure that I've locked never changes, until I unlock it myself.
4. If my counts can't be reconciled I'm told why, and get no estimates. If they can be, I always get a table.
5. I can always tell an estimated journey from an observed one, even without color.
6. A split counts every rider once, and those who change buses are just those who ride through the split stop.
7. What I've entered or saved is never lost without my being told.
