# Where the Riders Went
A full-screen terminal program for bus planners. Enter how many people got on and off at each stop, and lock any journey totals that you know from surveys. It estimates the rest of the stop-to-stop table, shows the load between stops, and says who would gain or lose if the route were split.

    stet build
    tmp/main my-route

The folder `my-route` is created if it's new. Every edit is saved there in route.json, and each comparison that you save becomes comparison-1.csv, comparison-2.csv and so on. The screen is best at 80 by 24 or larger.

For a tour, press `e` to load an example, and Tab to see its journeys. Press Tab again, go down to AIIMS, press `m` to split the route there, and `s` to save the comparison.

       To                        2      3      4      5      6      7      8     ›
       From              On Mothe… Aksha… Sarai… Ashram Lajpa…  AIIMS Green…
     1 Anand Vihar IS…  633    ~75    ~84   [131]   ~75    ~90   [121]   ~17
     2 Mother Dairy     328           ~50    ~68    ~45    ~53    ~79    ~10
     3 Akshardham       302                  ~73    ~49    ~58    ~86    ~11

`[131]` was surveyed, and `~75` is an estimate. A plain number is a count, or follows from the counts alone, as the loads and the number who change buses do.

| Screen | Keys |
|-|-|
| Any | Tab goes to the next screen, and the arrows move. `m` marks or clears the split, `s` saves its comparison, `u` undoes, `?` lists the keys and `q` quits |
| Counts | Type a count and press Enter. `a` adds a stop, `i` inserts one, `r` renames and `d` deletes |
| Journeys | Type a surveyed total and press Enter to lock it. `d` unlocks it |
| Split | Shows what a split at each stop would do, and the details for the one that's marked |

## How it works
1. A maximum flow decides whether any table fits the counts and the locks. If none does, the screen says which numbers disagree (src/reconcile.stet).
2. The unlocked journeys start out equal, and rows and columns are scaled in turn until they match the counts (src/scaling.stet).
3. Each fraction is rounded up or down so that every count still matches (src/rounding.stet), and the table is checked (src/journeys.stet).
4. At a split, riders who pass through the stop have to change buses. Today's buses are shared between the halves by their peak loads, so riders within the busier half wait less, and those within the quieter half wait longer. This assumes that every link takes the same time (src/split.stet).

The observations are in src/route.stet, the interface's state in src/app.stet, its screens in src/view.stet and src/*_screen.stet, and the files in src/folder.stet. A table for 200 stops takes about 0.05 s, and one for 1,000 about 4 s.

## What's proved, and what isn't
**Checked on every table, by a check that's proved right:** nobody gets off before boarding or where they boarded, every stop's counts are matched in whole passengers, and every locked cell has its surveyed figure.

**Proved:**
- The table that the screens are given is for the counts and locks as they are now.
- A lock can't be overwritten. Inserting, changing or deleting a stop keeps every lock, between the same two stops.
- A journey's figure is marked as surveyed just when it's locked, and its text begins with `~` just when it's an estimate.
- The test of the counts against each other, before surveys are considered, never rejects counts that some table fits.
- The load between two stops equals the table's riders on that link.
- A split's totals equal the table's riders who stay before the stop, ride through it and stay after it, and they count every rider once. One half gains just when the other loses.

**Only tested:**
- That a table is found whenever one exists, that conflicts with surveys are real, and what each report says. Routes of four stops and a few riders are compared with a full search.
- That the estimates are within a rider of what scaling gives. They're compared with a formula, and with a plain scaling of 200 stops.
- Which half gains, and by how much.
- The screens, the keys, undo, the CSV file, and saving and loading, including a full disk and simulated faults.
