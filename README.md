# Where the Riders Went
This is a full-screen terminal program for bus planners. You enter how many people got on and off at each stop, and lock any journey totals that you know from surveys. It estimates the rest of the stop-to-stop table, shows the load between stops, and says who would gain or lose if the route were split.

## From counts to a saved comparison
Build the program, and start it with a folder for your route. The screen is best at 80 by 24 or larger.

    stet build
    tmp/main my-route

The folder is created if it's new, and every edit is saved there in route.json.

1. The program opens on Counts. For each of these stops, press `a`, and then type its name, its On and its Off, with Enter after each.

   | Name | On | Off |
   |-|-|-|
   | Ashram | 50 | 0 |
   | AIIMS | 30 | 20 |
   | Saket | 20 | 30 |
   | Mehrauli | 0 | 50 |

2. Suppose that a survey found 12 riders from Ashram to Saket. Press Tab to go to Journeys, press Right to select that journey, and type `12` and Enter to lock it.

         To                     2     3     4
         From            On AIIMS Saket Mehr…
       1 Ashram          50   ~20   [12]  ~18
       2 AIIMS           30         ~18   ~12
       3 Saket           20               ~20
         Off                   20    30    50
         Load arriving         50    60    50

   `[12]` was surveyed, and `~20` is an estimate. A plain number is a count, or follows from the counts alone, as the loads and the number who change buses do.

3. Press Tab to go to Split, which shows what a split at each stop would do. Press Up twice to select AIIMS, and `m` to mark the split there.

4. Press `s` to save the comparison, and `q` to quit. The file my-route/comparison-1.csv has this summary, followed by every stop and every journey. The next one that you save will be comparison-2.csv.

       Outcome,Who,Riders,Peak load,Buses
       Today,The whole route,100,60
       Lose,Within Ashram (stop 1) to AIIMS (stop 2),20,50,12% fewer
       Gain,Within AIIMS (stop 2) to Mehrauli (stop 4),50,60,6% more
       Lose,Must change buses,30

## Keys
| Where | What the keys do |
|-|-|
| Any screen | Tab goes to the next screen, and Shift-Tab to the one before. The arrows, Page Up, Page Down, Home and End move the selection. `b` turns balancing on or off, `m` marks or clears the split, `s` saves its comparison, `u` undoes, `?` opens the help and `q` quits. |
| Counts | Type a count and press Enter. `a` adds a stop after the selected one, `i` inserts one before it, `r` renames it and `d` deletes it. While the route is empty, `e` loads a sample route. |
| Journeys | Type a surveyed total and press Enter to lock it. `d` or Delete unlocks it. |
| A prompt | Enter takes your answer, and Esc cancels it. Alt-B and Alt-F move by a word, and Alt-D erases one. |
| The help | Esc closes it. |

While you're typing a count or a survey, Tab, Up and Down enter it too, and stay on that screen. Tab goes on to the next count, or to the journey on the right, and Up and Down move from the cell that you typed in. Shift-Tab, Page Up and Page Down do just what Enter does. If the number is refused, nothing moves. A name is only entered by Enter.

## Pasting from a spreadsheet
Copy three columns (name, On and Off, without their headings) and paste them on Counts. The sheet replaces the route's list of stops. Stops are recognized by their exact names, so a recount keeps your locks and the split. If a sheet is refused, the screen says why.

This needs a terminal that marks pastes ("bracketed paste"), as nearly all do. One that doesn't sends the sheet as keys.

## Balancing counts that don't agree
Real counts seldom agree exactly. If you turn balancing on, the boardings mostly stand, and the exits are scaled to match, as evenly as any table allows. A count that this changed reads `*20`, and Counts shows what you typed beside it, as `*20 (18)`. NOTES.md has the exact rules.

## Limits
- **A pasted sheet can have at most 500 stops.** Saved routes, and stops that you add by hand, have no limit.
- **Where a name repeats, as on a ring route, a sheet can't say which visit went or came.** So it's refused if it changes how many stops have the name of either end of a locked journey, and the split is cleared if it changes how many have the marked stop's name. Otherwise repeats are matched in order, first to first and second to second. If one sheet drops a visit and adds another of the same name, a lock or the split can move to a different visit, so check them.
- **Esc and a key that arrive together (within 50 ms) count as Alt,** because that's how a terminal sends Alt. An Alt key runs no command, and doesn't close a prompt or the help. The exception is Esc twice at once, which is still Esc.
- **The screen waits while a table is worked out.** As measured, 200 stops take from 0.05 s to about 2 s, the longest when most journeys are short, and 1,000 take from about 3 s to 16 s. Balancing 200 stops adds a few hundredths of a second. With balancing on, a paste of 500 stops takes from about 1 s to 8 s.

## How it works
1. A maximum flow decides whether any table fits the counts and the locks. If none does, the screen says which numbers disagree, unless balancing is on.
2. Balancing tries one ratio for all the exits. If some riders can't be placed, their exits and the rest are tried again as two groups.
3. The unlocked journeys start out equal, and rows and columns are scaled in turn until they match the counts.
4. Each fraction is rounded up or down so that every count still matches, and the table is checked.
5. At a split, riders who pass through the stop have to change buses, and always lose. The program assumes that every link takes the same time, and that today's buses are shared so that both halves are equally full at their busiest. So riders within the busier half wait less, and those within the quieter half wait longer.

## What's proved, and what's only tested
The proofs cover the figures that the program works out, and what each edit does to the route. `stet prove` checks them, and `stet test --scripts` runs the tests. Four things are only tested, for all the rules below:
- **Keys and typing.** Tests check which key does what, that no Alt key changes the route, where a typed number ends, how it's read, and where the selection goes.
- **What you see.** Tests check that the screens and the saved comparison put the right figure in the right place, whole, and with the right words and colors.
- **Reopening.** Tests check that your stops, counts, locks, split and balancing setting come back from route.json as you left them.
- **Getting an answer.** Tests check that the program doesn't panic, and so finds a table whenever one exists. They compare small routes with a full search.

### The table
These two are checked each time, by a check that's proved right. If one failed, the program would panic instead of showing a wrong answer.
- In every table, riders get off after the stop where they boarded, every stop's counts are matched in whole passengers, and every locked journey has its surveyed figure. With balancing on, it's the balanced counts that are matched.
- If you're told that some riders have too few exits within reach, they do.

**These are proved:**
- A table is always for the counts and locks as they are now.
- With balancing off, you get either a table or a conflict. A conflict's numbers are true, and no table could fit them.
- A locked journey is written as a survey, with the figure that you locked. Any other is written as an estimate, with the table's figure. A comparison's row puts the first kind under Surveyed, and the second under Estimated.
- The load between two stops equals the table's riders on that link.
- The number of rounds that scaling reports is at most 200, or else within a fixed limit of work. That's no promise about time.

**It's only tested** that each estimate is within a rider of what scaling gives. That needs scaling to settle. If it doesn't, the estimates are called rough, and can be much further off.

### Balancing
**These are proved:**
- Turning it on or off leaves your typed counts, locks and split alone. No other edit changes the setting, though undo can.
- Counts that some table fits stay as they are.
- Otherwise you get a table with the same stops, locks and split, whose boardings follow the rule in NOTES.md, or you're told that a count would be too large.
- A stop's count is the table's total for it, and has a `*` exactly when it isn't what you typed.
- The reported change is the sum of all the differences. It's called large exactly when it's over a tenth of the typed boardings.

**It's only tested** that the exits are shared and rounded by their rules, and that the totals below the list of stops are right. That a count which is called too large really is so is proved for boardings, but only tested for exits.

### Editing and pasting
**These are proved:**
- A lock can't be overwritten, and only unlocking or undoing takes one away.
- Renaming, typing a count, locking and unlocking each change just the name, count or lock that's selected.
- Inserting a stop, or deleting the selected one, leaves the other stops alone. Every lock stays between the same two stops, and none is added.
- Marking a split puts the mark at the selected stop, unless that's an end, or clears it if it's there already. No count or lock changes.
- Every edit can be undone until you quit, and undo takes back just the last one.
- A paste is taken whole or not at all, and one undo takes it back. The stops and typed counts become exactly those that were read from the sheet, in order.
- A paste is refused exactly when it has no stops, has a bad line, leaves out or reverses a locked journey's stops, or is ruled out by the limits on size and repeated names. Then only the message changes. No table is ever worked out for a sheet that's too long.
- A paste adds no lock, and keeps each one's figure between the same two stops, as they're matched by name. The split's mark follows its stop too, and is cleared just when that has no match or becomes an end. A sheet with the route's own names, in order, moves neither.

**It's only tested** that a paste arrives whole and only acts on Counts, and that the sheet is read correctly. That covers dividing it into lines, skipping blank ones and a byte-order mark, and reading each name and count. Which reason a refusal gives, and how soon, is also only tested.

### Splitting
**These are proved:**
- Every rider is counted once: as staying before the split, riding through it or staying after it. Those three totals are the table's.
- A journey changes buses exactly when it rides through the split stop. Any other gains or loses with its half of the route.
- A half's peak is its highest load. It gains exactly when sharing buses by those peaks gives it more, and its change is worked out to the nearest whole percent.
- The most crowded link never loses buses, and a half that anyone rides never reads "100% fewer".
- Each journey that's listed as changing buses does so, and has its own figure.

**It's only tested** that the "Wait less" and "Wait longer" totals are right, that those who change are rightly added up as surveyed or estimated, and that the busiest of their journeys are the ones listed.

### Saving
**These are proved:**
- Every edit is marked as unsaved, and stays so until a write to the file has succeeded.
- route.json is only written after the folder has been locked, and the file has been read as a route or found missing.
- A comparison is only ever written as a new file.

**It's only tested** that a save is tried after each edit, and that you're told if it fails. Tests also check that an invalid file is refused, that a second copy of the program is kept out, and that a route.json which something else has changed isn't written over. The tests include a full disk, signals and simulated faults.

## Guide to the files
These are in src/, and end in .stet.

| Files | What they do |
|-|-|
| route | It holds the stops, counts, locks and split, and has the edits to them. |
| sheet, matching | They read a pasted sheet, and find the route's stops in it. |
| study, changes | They keep the typed route with its estimate, and measure what balancing changed. |
| estimate, reconcile, conflict, scaling, rounding, journeys | They work out and check the table, or say why none fits. |
| balancing, sharing, placing | They balance the counts. |
| split, report | They compare a split, and write that as CSV. |
| same_stops, evidence, counting | They have the definitions and proofs that claims use, and never run. |
| app | It holds the interface's state, and has what the planner can do to it. |
| view, typing, help, drawing | They have the shared keys and messages, the prompt, the help and the drawing helpers. |
| counts_screen, journeys_screen, split_screen | Each draws one screen, and takes any keys of its own. |
| main, folder, route_file | They start the program, and load and save its files. |

A module's tests are beside it, in a .tests file of the same name. Rules that cross modules are tested in pasting.tests, undo.tests, alt_keys.tests, balancing_messages.tests and screen_sizes.tests. The tests share the routes in fixtures.tests, the keys in keyboard.tests, and a plain model of editing in model.tests. The scripts in test/ run the built program, mostly on long routes.
