# Where the Riders Went
A full-screen terminal program for bus planners. Enter how many people got on and off at each stop, and lock any journey totals that you know from surveys. It estimates the rest of the stop-to-stop table, shows the load between stops, and says who would gain or lose if the route were split.

    stet build
    tmp/main my-route

The folder `my-route` is created if it's new. Every edit is saved there in route.json, and each comparison that you save becomes comparison-1.csv, comparison-2.csv and so on. The screen is best at 80 by 24 or larger.

For a tour, press `e` to load an example, and Tab to see its journeys. Press Tab again, go down to AIIMS, press `m` to split the route there, and `s` to save the comparison.

       To                        2      3      4      5      6      7      8     ›
       From              On Mothe… Aksha… Sarai… Ashram Lajpa…  AIIMS Green…
     1 Anand Vihar IS…  633    ~75    ~84   [131]   ~75    ~90   [121]   ~17
     2 Mother Dairy     328           ~50    ~68    ~45    ~53    ~79    ~10
     3 Akshardham       302                  ~73    ~49    ~58    ~86    ~11

`[131]` was surveyed, and `~75` is an estimate. A plain number is a count, or follows from the counts alone, as the loads and the number who change buses do.

If your counts are in a spreadsheet, copy its three columns (name, On and Off, without their headings) and paste them on Counts. The sheet becomes the route's list of stops, and `u` takes it back. Stops are recognized by name, so a recount keeps your locks and the split. Nothing changes if a line is bad, or if the sheet leaves out or reverses the stops of a locked journey, and the screen says why. This needs a terminal that marks pastes ("bracketed paste"), as nearly all do. One that doesn't sends the sheet as keys.

Real counts seldom agree exactly. Press `b` to balance them: the boardings mostly stand, and the exits are scaled to match, as evenly as any table allows. A count that this changed reads `*20`, and Counts shows what you typed beside it, as `*20 (18)`. Your own figures are kept, and `b` again brings them back. NOTES.md has the exact rules.

| Screen | Keys |
|-|-|
| Any | Tab goes to the next screen, and the arrows move. `b` turns balancing on or off, `m` marks or clears the split, `s` saves its comparison, `u` undoes, `?` lists the keys and `q` quits |
| Counts | Type a count and press Enter. `a` adds a stop, `i` inserts one, `r` renames and `d` deletes. A paste replaces all the stops |
| Journeys | Type a surveyed total and press Enter to lock it. `d` unlocks it |
| Split | Shows what a split at each stop would do, and the details for the one that's marked |

## How it works
1. A maximum flow decides whether any table fits the counts and the locks. If none does, the screen says which numbers disagree (src/reconcile.stet).
   With balancing on, the counts are changed instead (src/balancing.stet). One ratio is tried for all the exits. If some riders can't be placed, their exits and the rest are tried again as two groups (src/sharing.stet, src/placing.stet).
2. The unlocked journeys start out equal, and rows and columns are scaled in turn until they match the counts (src/scaling.stet).
3. Each fraction is rounded up or down so that every count still matches (src/rounding.stet), and the table is checked (src/journeys.stet).
4. At a split, riders who pass through the stop have to change buses. Today's buses are shared between the halves by their peak loads, so riders within the busier half wait less, and those within the quieter half wait longer. This assumes that every link takes the same time (src/split.stet).

The observations are in src/route.stet, reading a pasted sheet in src/sheet.stet, the interface's state in src/app.stet, its screens in src/view.stet and src/*_screen.stet, and the files in src/folder.stet. A table for 200 stops takes from 0.05 s to about a second, the longest when most journeys are short, and one for 1,000 from about 3 s to 16 s. Balancing the counts of 200 stops first adds a few hundredths of a second.

## What's proved, and what isn't
The proofs are about calls that return. None says that the program can't panic.

**Checked each time, by a check that's proved right.** If either failed the program would panic, and not show a wrong answer.
- In every table, nobody gets off before boarding or where they boarded, every stop's counts are matched in whole passengers (the balanced ones, with balancing on), and every locked cell has its surveyed figure.
- When riders are reported to have too few exits within reach, they do outnumber those exits' room.

**Proved, and where each proof stops:**

| Proved | Only tested |
|-|-|
| With balancing off, the screens are given either a table for the counts and locks as they are now, or a conflict whose numbers are true and which no table could fit (src/evidence.stet) | That working this out never panics, so that a table is found whenever one exists. Small routes are compared with a full search. Also the words of each report, and which counts it turns red |
| With balancing on, counts that some table fits stay as they are. Otherwise the screens are given a table with the same stops, locks and split, and with boardings that follow their rule, or are told that a count would be too large. If that's a boarding count, it would be | That the exits are shared and rounded by their rules, that exits which are called too large are so, and that a table fits the balanced counts, without which the program would panic. Shares are compared with exact fractions, on small routes with locks and on 200 stops without. Also that the answer is the same after reopening |
| Turning balancing on or off leaves the typed counts, the locks and the split alone, and only that or undoing changes the setting | That it's saved and read back, and is off in old folders |
| A stop's count is shown as the table's total for it, after `*` just when that isn't what was typed. The change that's reported is the sum of all the differences, and is large just when it's over a tenth of the typed boardings | The totals, the typed figure beside a count, the words of the messages, and putting all these on each screen and in the comparison |
| A lock can't be overwritten, and only unlocking or undoing takes one away. Inserting or deleting a stop keeps every lock between the same two stops, adds none, and leaves the other stops alone. The stop that's deleted is the selected one | That a new stop goes beside the selected one |
| Renaming a stop or typing a count changes just that name or count. Locking and unlocking change just the selected journey's lock. Marking a split puts the mark at the selected stop unless that's an end, or clears it if it's there already, and leaves the counts and locks alone | Which key does what, reading a typed number, and moving the selection. The route is compared with a plain model after every key |
| A paste that's taken makes the stops and typed counts exactly those that were read, one for each line that isn't blank, in order, and one undo takes it back. It's refused just when it has no stops, has a bad line or has no place for a lock, and then only the message changes | Dividing the text into lines, telling which are blank, and reading a line's name and counts. Also the words and line numbers of the messages, the selection afterward, and that a paste arrives whole and only acts on Counts |
| A paste keeps every lock's figure between the same two stops, and adds no lock. The split's mark stays with its stop, unless that goes or becomes an end. A sheet with the route's own names, in order, moves neither (src/same_stops.stet) | |
| Every edit is noted as due to be saved, and can be undone. Undo takes back just the last one. A save only counts once writing the file has succeeded | That a save is then tried, and the file reads back the same, or the planner is told. That's tried with a full disk, signals and simulated faults |
| route.json is only written after the folder has been locked, and the file has been read as a route or found missing. A comparison is only ever written as a new file | That a file which isn't valid fails to load, that the lock is kept and keeps a second copy out, and that a route.json which something else has changed isn't written over |
| Scaling stops within its limit of work, or after 200 rounds | |
| A journey's figure is marked as surveyed just when it's locked, and is otherwise the table's. Its text is its own number, in brackets if it was surveyed and after `~` if it's an estimate | That each screen draws a figure, count or load under the right stops wherever it has scrolled to, never shows part of a number when it's small, and leaves room for the messages |
| A journey's row of the saved comparison has its locked figure under Surveyed or the table's under Estimated, and leaves the other blank | The headings, the other columns and rows, that every journey has a row, and writing them as CSV. Whole sheets are read back |
| The load between two stops equals the table's riders on that link | |
| A split's totals equal the table's riders who stay before the stop, ride through it and stay after it, and they count every rider once | The totals who'd wait less or longer in the list of stops, and dividing those who change into surveyed and estimated |
| A half's peak is the table's highest load within it. It gains just when sharing buses by those peaks gives it more, by the percentage that's given, to the nearest whole number. The most crowded link never loses buses, and a half that anyone rides never reads "100% fewer" | The rest of the words for each outcome, and putting them on the screen and in the file. That buses would be shared this way is an assumption (NOTES.md) |
| A journey changes buses just when it rides through the stop, and otherwise fares as its half does. Each that's listed as changing does so, and has its own figure | That the list is complete, and busiest first |

That the estimates are within a rider of what scaling gives, once it has settled, is only tested. They're compared with a formula, and with a plain scaling of 200 stops.
