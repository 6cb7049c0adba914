# Notes

## Rules that must always hold
1. Nobody gets off before boarding, or at the stop where they boarded.
2. An accepted table matches every stop's counts, in whole passengers. With balancing on, those are the balanced counts, and counts that already fit stay as they are.
3. A survey figure that I've locked never changes, until I unlock it or undo locking it.
4. If my counts can be reconciled, I always get a table. If they can't and balancing is off, I'm told why, and get no estimates. With balancing on I always get a table, unless a count would be too large.
5. I can always tell an estimated journey from an observed one, even without color.
6. A split counts every rider once, and those who change buses are just those who ride through the split stop.
7. What I've entered or saved is never lost without my being told.
8. Balancing never changes what I typed or locked, and I can always tell a changed count from a typed one, even without color.
9. A paste is taken whole or not at all, and one `u` takes it back.
10. Once a paste is taken, the stops and their typed counts are exactly the sheet's, in its order.
11. A paste never removes a lock. One that's taken leaves every lock's two names on just as many stops as before.
12. An Alt key never changes my route.
13. Two numbers with Tab, Up or Down between them are never saved as one.

## Other rules
- A folder holds one direction of one route, with at most one split. The split is at a stop other than the first or last, and both halves serve that stop.
- At a split, today's buses are shared between the halves so that both are equally full at their busiest, and every link is taken to need the same time. A rider who stays within a half gains if it gets more buses, and loses if it gets fewer. A rider who has to change buses always loses.
- A table is "accepted" once the program has checked it. There's no step where the planner approves one.
- Each estimate is its fraction rounded up or down, as near as the counts allow. That may put a rider on a journey that scaling puts at almost 0.
- A count or a survey is a whole number from 0 to 999,999,999, typed as digits only. A survey of 0 is a lock like any other.
- Counts and locks that conflict are kept and saved. With balancing off, one conflict is reported at a time, with a mention of `b`, and until it's mended there are no estimates and no comparison. Loads still come from the counts, and may be negative.
- A stop with a locked journey can't be deleted. The split's mark is cleared if its stop is deleted or becomes an end.
- A half's change in buses is rounded to a whole percent. A tiny one reads "under 1%". Only a half that nobody rides reads "100% fewer", and one that's nearly empty reads "over 99% fewer".
- Stop names can repeat, but can't be blank.
- Up or Down with Shift or Ctrl does nothing, in a prompt or out of one, so digits typed after it add to the same number.
- Scaling stops within about a second if it hasn't settled, or after 200 rounds if those take longer. The table still matches every count, and the screen and the CSV file call its estimates rough.
- On a small screen, a number that doesn't fit is left out, and never cut short. That includes one in a stop's name.
- On a short screen, the messages get their rows first. The Split screen then keeps the selected stop in sight, and cuts its comparison short.
- Undo goes back as far as the start of this run.
- A saved comparison is never overwritten. In it, surveyed and estimated riders have separate columns.
- Only one copy of the program can have a folder open. If route.json isn't valid when it's opened, the program says why, leaves it alone and exits with 1.
- If something else changes the route in route.json while it's open, saves fail until that file is put back or moved away. A change in the very instant of a save can still be lost.
- If a save fails, the screen says so, and it's tried again every 2 seconds. If it still fails at the end, the route is printed, and the program exits with 1.

### Balancing
- `b` turns balancing on or off, on any screen. It's an edit, so it's saved and can be undone. It starts off, in old folders too, and loading the example leaves it as it is. route.json only mentions it while it's on.
- While it's on, balanced counts are worked out afresh after every edit, and the table, loads and split follow them. Typing edits the typed figure.
- Boardings stand, but one that's below its stop's surveyed boardings rises to them. A stop with no unlocked journey onward has just its surveyed boardings.
- Each stop keeps its surveyed exits. Its "other exits" are its typed count less those, or 0 if that's negative. The unsurveyed riders are shared among the stops in proportion to their other exits. If no table allows that, the lowest ratio of share to other exits is made as high as a table allows, then the next lowest, and so on.
- A stop with no other exits gets no share. But riders whose unlocked journeys all end at such stops get off at the last of them.
- Each share is rounded up or down so that a table fits, and the same route always gives the same answer. Among stops with the same ratio, the largest fractions go up first, and any that would make a count too large go up last.
- If a balanced count would exceed 999,999,999, the screens name one such stop, and show the typed counts and their loads. There are no estimates and no comparison.
- A count that balancing changed is written `*20`. Counts shows the typed figure beside it, as `*20 (18)`, and does the same for a total that differs from the typed one. Loads and a split's figures are never starred.
- Every screen says that balancing is on, and by how many passengers the counts changed: the sum of all differences, up or down. If that's more than a tenth of the typed boardings, it adds "Large adjustment: check the counts". The table is only said to match the balanced counts. All of this fits 80 by 24 with five-digit counts.
- A comparison saved with balancing on says the same near its top. Its list of stops keeps On and Off as typed, and ends with "Balanced on" and "Balanced off", which are plain numbers for every stop.
- Balancing 200 stops adds a second at most.

### Pasting
- A paste on Counts, with no prompt or help open, replaces the route's stops, wherever the selection was. It's one edit, and selects the first stop's On. Its counts are typed counts, and balancing stays as it was.
- Each line is a name, On and Off, separated by tabs, and ends in LF, CR or CR LF. Lines of nothing but spaces and tabs are skipped, and so are spaces around a cell, including no-break ones. Names and counts follow the rules for typed ones, but an empty count is 0. Quotes mean nothing special. One byte-order mark (U+FEFF) at the very start of the sheet is skipped.
- A line whose name is on the route, spelled exactly alike, is that same stop. Where a name repeats, its first line is its first stop, and so on. Any other line is a new stop, and stops that the sheet leaves out go.
- A name that was saved with a byte-order mark keeps it, and so doesn't match the sheet's until it's retyped.
- Locks and the split's mark follow their stops. The mark is cleared if the sheet changes how many stops have its stop's name, or makes that stop an end.
- A paste is refused if a line hasn't just three cells, or has a bad name or count. The screen gives the first such line's number, counting skipped lines, and what's wrong with it. A paste with no stops is refused too.
- A sheet with no bad line is refused at once if it has more than 500 stops, and the screen gives both numbers. Skipped lines don't count. Saved routes, and stops added by hand, have no limit.
- A sheet that passes those checks is still refused if it changes how many stops have the name of either end of a locked journey, or puts such a journey's stops the other way round. The screen names one such journey, to be unlocked first. It says that the sheet leaves out an end if that name has gone altogether, and otherwise gives the name whose number changed.
- A refused paste adds nothing to undo. One that's taken always does, even if it matches the route, so that the `u` which it offers never takes back an earlier edit.
