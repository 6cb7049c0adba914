# Notes

## Rules that must always hold
1. Nobody gets off before boarding, or at the stop where they boarded.
2. An accepted table matches every stop's counts, in whole passengers. With balancing on, those are the balanced counts, and counts that already fit stay as they are.
3. A survey figure that I've locked never changes, until I unlock it or undo locking it. So a paste never removes a lock, and one that's taken leaves every lock's two names on just as many stops as before.
4. If my counts can be reconciled, I always get a table. If they can't and balancing is off, I'm told why, and get no estimates. With balancing on I always get a table, unless a count would be too large.
5. Even without color, I can always tell an estimated journey from an observed one, and a count that balancing changed from a typed one.
6. A split counts every rider once, and those who change buses are just those who ride through the split stop.
7. What I've entered or saved is never lost without my being told.
8. Balancing never changes what I typed or locked.
9. A paste is taken whole or not at all, and one `u` takes it back. Once it's taken, the stops and their typed counts are exactly the sheet's, in its order.
10. An Alt key never changes my route.
11. Two numbers with a plain Tab, Up or Down between them are never saved as one.

## Other rules
### The route and its table
- A folder holds one direction of one route, with at most one split. Both halves serve the split's stop, and the mark is cleared if that stop is deleted or becomes an end.
- A stop's name can't be blank, and a stop with a locked journey can't be deleted.
- A count or a survey is a whole number from 0 to 999,999,999, typed as digits only. A survey of 0 is a lock like any other.
- Counts and locks that conflict are kept and saved. With balancing off, one conflict is reported at a time, with a mention of `b`, and until it's mended there are no estimates and no comparison. Loads still come from the counts, and may be negative.
- A table is "accepted" once the program has checked it. There's no step where the planner approves one.
- Estimates are rounded as near as the counts allow. That may put a rider on a journey that scaling puts at almost 0.
- Scaling that hasn't settled stops within a second or two, or after 200 rounds if those take longer. Both the screen and the CSV file then call its estimates rough.
- A tiny change in a half's buses reads "under 1%". A half that nobody rides reads "100% fewer", and one that's nearly empty reads "over 99% fewer".

### Keys and screens
- Up or Down with Shift or Ctrl does nothing, in a prompt or out of one, so digits typed after it add to the same number.
- On a small screen, a number that doesn't fit is left out, and never cut short. That includes one in a stop's name.
- On a short screen, the messages get their rows first. The Split screen then keeps the selected stop in sight, and cuts its comparison short.

### Saving
- If route.json isn't valid when it's opened, the program says why, leaves it alone and exits with 1.
- If something else changes the route in route.json while it's open, saves fail until that file is put back or moved away. A change in the very instant of a save can still be lost.
- If a save fails, the screen says so, and it's tried again every 2 seconds. If it still fails at the end, the route is printed, and the program exits with 1.

### Balancing
- Turning balancing on or off is an edit. It starts off, and route.json only mentions it while it's on.
- While it's on, balanced counts are worked out afresh after every edit, and the table, loads and split follow them. Typing edits the typed figure.
- Boardings stand, but one that's below its stop's surveyed boardings rises to them. A stop with no unlocked journey onward has just its surveyed boardings.
- Each stop keeps its surveyed exits. Its "other exits" are its typed count less those, or 0 if that's negative. The unsurveyed riders are shared among the stops in proportion to their other exits. If no table allows that, the lowest ratio of share to other exits is made as high as a table allows, then the next lowest, and so on.
- A stop with no other exits gets no share. But riders whose unlocked journeys all end at such stops get off at the last of them.
- Each share is rounded up or down so that a table fits, and the same route always gives the same answer. Among stops with the same ratio, the largest fractions go up first, and any that would make a count too large go up last.
- If a balanced count would exceed 999,999,999, the screens name one such stop, and show the typed counts and their loads. There are no estimates and no comparison.
- A total on Counts that differs from the typed one is starred as a count is, with the typed total beside it. Loads and a split's figures are never starred.
- Every screen says that balancing is on, and by how many passengers the counts changed: the sum of all differences, up or down. If that's more than a tenth of the typed boardings, it adds "Large adjustment: check the counts". The table is only said to match the balanced counts. All of this fits 80 by 24 with five-digit counts.
- A comparison saved with balancing on says the same near its top. Its list of stops keeps On and Off as typed, and ends with "Balanced on" and "Balanced off", which are plain numbers for every stop.
- Balancing 200 stops adds a second at most.

### Pasting
- A paste only replaces the stops while no prompt or help is open, and then selects the first stop's On. It always adds an edit to undo, even if it matches the route, so that the `u` which it offers never takes back an earlier edit.
- Each line is a name, On and Off, separated by tabs, and ends in LF, CR or CR LF. Lines of nothing but spaces and tabs are skipped, and so are spaces around a cell, including no-break ones. Names and counts follow the rules for typed ones, but an empty count is 0. Quotes mean nothing special.
- One byte-order mark (U+FEFF) at the very start of a sheet is skipped. A name that was saved with one keeps it, and so doesn't match the sheet's until it's retyped.
- A refusal gives the first of these reasons that applies:
  1. A line hasn't just three cells, or has a bad name or count. The screen gives the first such line's number, counting skipped lines, and what's wrong with it.
  2. The sheet has no stops, or too many, not counting skipped lines. One with too many is refused at once, and the screen gives its size and the limit.
  3. The sheet has no place for a lock. The screen names one such journey, to be unlocked first. It says that the sheet leaves out an end if that name has gone altogether, or else which name's number changed, or else that the stops are the other way round.
