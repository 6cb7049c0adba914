# Where the Riders Went
A full-screen terminal program for bus planners. Enter how many people got on and off at each stop, and lock any journey totals that you know from surveys. It estimates the rest of the stop-to-stop table, shows the load between stops, and says who would gain or lose if the route were split.

    stet build
    tmp/main my-route

The folder `my-route` is created if it's new. Every edit is saved there in route.json, and each comparison that you save becomes comparison-1.csv, comparison-2.csv and so on. The screen is best at 80 by 24 or larger.

For a tour, press `e` to load an example, and Tab to see its journeys. Press Tab again, go down to AIIMS, press `m` to split the route there, and `s` to save the comparison.

       To                        2      3      4      5      6      7      8     ›
       From              On Mothe… Aksha… Sarai… Ashram Lajpa…  AIIMS Green…
     1 Anand Vihar IS…  633    ~75    ~84   [131]   ~75    ~90   [121]   ~17
     2 Mother Dairy     328           ~50    ~68    ~45    ~53    ~79    ~10
     3 Akshardham       302                  ~73    ~49    ~58    ~86    ~11

`[131]` was surveyed, and `~75` is an estimate. A plain number is a count, or follows from the counts alone, as the loads and the number who change buses do.

If your counts are in a spreadsheet, copy its three columns (name, On and Off, without their headings) and paste them on Counts. The sheet becomes the route's list of stops, and `u` takes it back until you quit. Stops are recognized by name, so a recount keeps your locks and the split. A sheet can have at most 500 stops, though you can add more by hand. Nothing changes if a line is bad, if there are too many stops, or if the sheet leaves out or reverses the stops of a locked journey, and the screen says why. This needs a terminal that marks pastes ("bracketed paste"), as nearly all do. One that doesn't sends the sheet as keys.

Where a name repeats, as on a ring route, a sheet can't say which visit went or came. So it's refused if it changes how many stops have the name of either end of a locked journey, and the split is cleared if it changes how many have the marked stop's name. Otherwise repeats are matched in order. That has a limit: if one sheet drops a visit and adds another of the same name, a lock or the split can move to a different visit, so check them.

Real counts seldom agree exactly. Press `b` to balance them: the boardings mostly stand, and the exits are scaled to match, as evenly as any table allows. A count that this changed reads `*20`, and Counts shows what you typed beside it, as `*20 (18)`. Your own figures are kept, and `b` again brings them back. NOTES.md has the exact rules.

| Screen | Keys |
|-|-|
| Any | Tab goes to the next screen, and the arrows move. `b` turns balancing on or off, `m` marks or clears the split, `s` saves its comparison, `u` undoes, `?` lists the keys and `q` quits |
| Counts | Type a count and press Enter. `a` adds a stop, `i` inserts one, `r` renames and `d` deletes. A paste replaces all the stops |
| Journeys | Type a surveyed total and press Enter to lock it. `d` unlocks it |
| Split | Shows what a split at each stop would do, and the details for the one that's marked |

While you're typing a count or a survey, Tab, Up and Down enter it as Enter does, and stay on that screen. Tab goes on to the next count, or to the journey on the right, and Up and Down move from the cell that you typed in. Shift-Tab, Page Up and Page Down do just what Enter does. If the number is refused, nothing moves. A name is only entered by Enter.

Esc cancels a prompt or closes the help. Alt with another key does neither, and runs no command. In a prompt, Alt-B and Alt-F move by a word, and Alt-D erases one. A terminal sends Alt as Esc and then the key, so Esc and a key that arrive together (within 50 ms) count as Alt. The exception is Esc twice, which is still Esc.

## How it works
1. A maximum flow decides whether any table fits the counts and the locks. If none does, the screen says which numbers disagree (src/reconcile.stet).
   With balancing on, the counts are changed instead (src/balancing.stet). One ratio is tried for all the exits. If some riders can't be placed, their exits and the rest are tried again as two groups (src/sharing.stet, src/placing.stet).
2. The unlocked journeys start out equal, and rows and columns are scaled in turn until they match the counts (src/scaling.stet).
3. Each fraction is rounded up or down so that every count still matches (src/rounding.stet), and the table is checked (src/journeys.stet).
4. At a split, riders who pass through the stop have to change buses. Today's buses are shared between the halves by their peak loads, so riders within the busier half wait less, and those within the quieter half wait longer. This assumes that every link takes the same time (src/split.stet).

The observations are in src/route.stet, reading a pasted sheet in src/sheet.stet, the interface's state in src/app.stet, its screens in src/view.stet and src/*_screen.stet, and the files in src/folder.stet. A table for 200 stops takes from 0.05 s to about a second, the longest when most journeys are short, and one for 1,000 from about 3 s to 16 s. Balancing the counts of 200 stops first adds a few hundredths of a second. With balancing on, a paste of 500 stops takes from about 1 s to 8 s.

## What's proved, and what isn't
The proofs cover the figures that the program works out, and what each edit does to the route. Four things are only tested, for all the rules below:
- **Keys and typing:** which key does what, that no Alt key changes the route, where a typed number ends, reading it, and where the selection goes.
- **What you see:** that the screens and the saved comparison put the right figure in the right place, whole, and with the right words and colors.
- **Reopening:** that your stops, counts, locks, split and balancing setting come back from route.json as you left them.
- **Getting an answer:** that the program doesn't panic, and so finds a table whenever one exists. Small routes are compared with a full search.

### The table
These two are checked each time, by a check that's proved right. If one failed, the program would panic instead of showing a wrong answer.
- In every table, riders get off after the stop where they boarded, every stop's counts are matched in whole passengers, and every locked journey has its surveyed figure. With balancing on, it's the balanced counts that are matched.
- If you're told that some riders have too few exits within reach, they do.

**Proved:**
- A table is always for the counts and locks as they are now.
- With balancing off, you get either a table or a conflict. A conflict's numbers are true, and no table could fit them.
- A journey reads `[12]` if it's locked, with the figure that you locked. Any other has the table's figure, as in `~12`. A comparison's row puts the first kind under Surveyed, and the second under Estimated.
- The load between two stops equals the table's riders on that link.
- The number of rounds that scaling reports is at most 200, or else within a fixed limit of work. That's no promise about time, and the timings above are only measured.

**Only tested:** that each estimate is within a rider of what scaling gives. That needs scaling to settle. If it doesn't, the estimates are called rough, and can be much further off.

### Balancing
**Proved:**
- Turning it on or off leaves your typed counts, locks and split alone. No other edit changes the setting, though undo can.
- Counts that some table fits stay as they are.
- Otherwise you get a table with the same stops, locks and split, whose boardings follow the rule in NOTES.md, or you're told that a count would be too large.
- A stop's count is the table's total for it, and has a `*` exactly when it isn't what you typed.
- The reported change is the sum of all the differences. It's called large exactly when it's over a tenth of the typed boardings.

**Only tested:** how the exits are shared and rounded, and the totals below the list of stops. That a count which is called too large really is so is proved for boardings, but only tested for exits.

### Editing and pasting
**Proved:**
- A lock can't be overwritten, and only unlocking or undoing takes one away.
- Renaming, typing a count, locking and unlocking each change just the name, count or lock that's selected.
- Inserting a stop, or deleting the selected one, leaves the other stops alone. Every lock stays between the same two stops, and none is added.
- Marking a split puts the mark at the selected stop, unless that's an end, or clears it if it's there already. No count or lock changes.
- Every edit can be undone until you quit, and undo takes back just the last one.
- A paste is taken whole or not at all, and one undo takes it back. The stops and typed counts become exactly those that were read from the sheet, in order.
- A paste is refused exactly when it has no stops or more than 500, has a bad line, changes how many stops have the name of a locked journey's end, or reverses such a journey's stops. Then only the message changes. No table is ever worked out for a sheet of more than 500 stops.
- A paste adds no lock, and keeps each one's figure between the same two stops, whose names are on just as many stops as before. The split's mark follows its stop too. It's cleared if that becomes an end, or its name is now on more or fewer stops. A sheet with the route's own names, in order, moves neither.

Where a name repeats, "the same" means its first stop, its second and so on. So if a sheet drops the first of two Red Forts and adds one at the end, their locks each move along by a visit.

**Only tested:** that a paste arrives whole and only acts on Counts, and reading the sheet: dividing it into lines, skipping blank ones and a byte-order mark, and reading each name and count. Also which reason a refusal gives, and how soon.

### Splitting
**Proved:**
- Every rider is counted once: as staying before the split, riding through it or staying after it. Those three totals are the table's.
- A journey changes buses exactly when it rides through the split stop. Any other gains or loses with its half of the route.
- A half's peak is its highest load. It gains exactly when sharing buses by those peaks gives it more, and its change is worked out to the nearest whole percent. That buses would be shared this way is an assumption (NOTES.md).
- The most crowded link never loses buses, and a half that anyone rides never reads "100% fewer".
- Each journey that's listed as changing buses does so, and has its own figure.

**Only tested:** the "Wait less" and "Wait longer" totals, how many of those who change are surveyed or estimated, and that the busiest of their journeys are the ones listed.

### Saving
**Proved:**
- Every edit is marked as unsaved, and stays so until a write to the file has succeeded.
- route.json is only written after the folder has been locked, and the file has been read as a route or found missing.
- A comparison is only ever written as a new file.

**Only tested:** that a save is tried after each edit, and that you're told if it fails. Also that an invalid file is refused, that a second copy of the program is kept out, and that a route.json which something else has changed isn't written over. The tests include a full disk, signals and simulated faults.
