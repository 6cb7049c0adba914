# Reviews

## 2027-01-09, at 968c77d
**No bug found.** Everything here was tried in the built program, on a terminal. `→` stands for a tab, and ` / ` for the end of a line.

### What was tried
- 6,000 routes of 3 to 7 stops, with locks and miscounts, against a model in exact fractions. It agreed on whether a table fits, the balanced counts, who changes buses and, where there were no locks, each estimate.
- 300 routes of 30 to 200 stops, against the formula for routes without locks. Estimates were within a rider unless they were called rough. 400 more routes had counts up to 999,999,999 or nearly every journey locked. None panicked or took 2 s.
- 200 runs of 150 random keys and pastes. Undoing everything always left an empty route on file.
- Pastes that pause for 12 s, follow Esc or Ctrl-Z, or go into a prompt, and pastes with Hindi, control characters, bad UTF-8, quotes and odd numbers.
- A route.json that's empty, cut short, a link, or replaced while open. Also a renamed folder, pipes in place of the terminal, small screens, and names that look like formulas in a comparison.

### For the owner to decide
These follow the ticket, README.md or NOTES.md, but could hurt a planner. The worst is first.

1. **Where a name repeats, a paste can move a survey to the other visit, and doesn't say so.** Paste `ISBT→10→0 / Red Fort→5→4 / Delhi Gate→3→2 / Red Fort→2→6 / ISBT→0→8`, and lock stop 1 to stop 2 at 4. Then leave out the first Red Fort: `ISBT→10→0 / Delhi Gate→3→2 / Red Fort→2→6 / ISBT→0→7`. It's taken, and `[4]` is now on the ride past Delhi Gate, which nobody surveyed. The split's mark moves in the same way. That's the ticket's rule for repeats. Should a paste be refused, or warn, when it changes how often a locked stop's name appears?
2. **A terminal that doesn't mark pastes turns a sheet into edits, which are saved.** On the route of the ticket's case 1, `AIIMS→30→20` and a line end locked Ashram to AIIMS at `[3020]`. `Badarpur→50→0` added a stop called `darpur500`. README.md says that the sheet is sent as keys, but the screen gives no warning.
3. **A mistaken paste can't be taken back after quitting.** On case 1's route, paste just `Total→100→100`, quit and reopen. The four stops are gone, and there's nothing to undo. Should the route from before a paste be kept in the folder?
4. **A huge paste freezes the screen, and Ctrl-C has to wait.** With balancing on, a whole network's sheet (100 routes of 50 stops, with exits up to 15% short) had no answer after 3 minutes, and had used 1.2 GB. Sheets of 1,000 and 2,000 lines took 12 to 14 s. Should there be a limit on stops?
5. **An estimate can be further off than it looks.** Take a route where 1,000 get on and off at each stop, but 1,050 get on at the first and off at the last. With 50 stops, rounding puts `~1` on stop 2 to stop 49, which scaling puts at almost 0. With 200 stops and ten times those counts, stop 197 to stop 199 reads `~500` where settled scaling gives 454. That table is called rough, but nothing says by how much.
6. **A refused paste can point to the wrong thing.** tmux pastes CR LF as two CRs, so a bad count on a sheet's third line was reported on line 5. And if the text starts with a byte-order mark, that becomes an unseen part of the first name. With a lock from Ashram, the screen then says that the sheet "leaves out Ashram", though Ashram is its first line.

## 2027-01-09, a second look, at 2d4cb3e
**No bug found.** This looked where the review above didn't, again in the built program, on a terminal. "Case 1" is the ticket's route of Ashram, AIIMS, Saket and Mehrauli.

### What was tried
- 3,000 routes of 4 to 22 stops, with and without locks and balancing. Each estimate was a separate model's scaled figure, rounded up or down. The stops' rows on all three screens agreed with the saved comparison. The figures that README.md calls only tested were right too: the two "Wait" totals, the surveyed and estimated riders who change buses, and their three busiest journeys.
- Balancing 1,500 routes of 8 to 45 stops, with many zeros and up to 90% of journeys locked. Each share was an exact model's, rounded up or down.
- 900 routes of 30 to 200 stops that were built to be slow. The slowest opened in 2.4 s.
- 120 runs of 80 random keys, sent all at once and one by one, which gave the same screen and file. Also other terminals' key codes, an empty paste, a paste that arrives a byte at a time, and a sheet pasted into a name.
- Hindi names in tmux, long names, `NO_COLOR`, and 500 resizes among prompts and the help.
- 200 kills during a stream of edits, which always left a whole route.json that could be saved again. Also a closed terminal, a deleted folder, 22 odd folder names, 14 hand-edited files, and a link, a folder or a pipe named comparison-1.csv.

### For the owner to decide
None of these breaks a written rule outright, but each could hurt a planner. The worst is first.

1. **Alt with a letter leaves a prompt, and runs that letter's command.** On case 1, select AIIMS, press `r`, and then Alt-B, which many terminals send for "back a word". Type `Old ` and Enter. The rename is dropped, balancing is turned on, and the `d` deletes AIIMS. That's saved, and "Deleted AIIMS" is gone at the next key. Alt-D deletes the stop at once. `u` brings it back, but only until she quits. Should Alt keys be ignored?
2. **Tab and Down don't end a number, as they do in a spreadsheet, so two numbers run together.** On case 1, type `50`, Tab, `20` and Enter. Ashram's On is saved as 5020. On Journeys, `12`, Tab, `15` and Enter lock `[1215]`. The prompt does show the joined number, and both of these were reported as conflicts. Should those keys enter the number, or be refused?
3. **Edits that couldn't be saved are lost if the terminal is closed.** On case 1, replace route.json from outside, type `7` and Enter, and close the window. The screen had said "Not saved", but the route is then printed to a terminal that's gone, and no copy is left. Should it also be written to a new file in the folder?
4. **The Split screen's busiest journeys have no stop numbers.** Take `ISBT→30→0 / Red Fort→20→4 / Delhi Gate→3→6 / Red Fort→2→20 / ISBT→0→25`, split at Delhi Gate. It lists `~11 ISBT to Red Fort` and `~9 Red Fort to ISBT`, which mean different Red Forts. Long names can also cut off the number in "Dwarka Sector 22". The saved comparison has the stop numbers.
5. **On a long route that doesn't settle, even a rename or `m` waits for scaling.** Take 200 stops where 10,000 get on and off at each, but 10,500 get on at the first and off at the last. Opening it, marking a split and renaming a stop each took about 2.2 s here, where README.md and NOTES.md say about a second.
