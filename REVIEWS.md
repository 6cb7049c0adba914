# Reviews

## 2027-01-09, at 968c77d
**No bug found.** Everything here was tried in the built program, on a terminal. `→` stands for a tab, and ` / ` for the end of a line.

### What was tried
- 6,000 routes of 3 to 7 stops, with locks and miscounts, against a model in exact fractions. It agreed on whether a table fits, the balanced counts, who changes buses and, where there were no locks, each estimate.
- 300 routes of 30 to 200 stops, against the formula for routes without locks. Estimates were within a rider unless they were called rough. 400 more routes had counts up to 999,999,999 or nearly every journey locked. None panicked or took 2 s.
- 200 runs of 150 random keys and pastes. Undoing everything always left an empty route on file.
- Pastes that pause for 12 s, follow Esc or Ctrl-Z, or go into a prompt, and pastes with Hindi, control characters, bad UTF-8, quotes and odd numbers.
- A route.json that's empty, cut short, a link, or replaced while open. Also a renamed folder, pipes in place of the terminal, small screens, and names that look like formulas in a comparison.

### For the owner to decide
These follow the ticket, README.md or NOTES.md, but could hurt a planner. The worst is first.

1. **Where a name repeats, a paste can move a survey to the other visit, and doesn't say so.** Paste `ISBT→10→0 / Red Fort→5→4 / Delhi Gate→3→2 / Red Fort→2→6 / ISBT→0→8`, and lock stop 1 to stop 2 at 4. Then leave out the first Red Fort: `ISBT→10→0 / Delhi Gate→3→2 / Red Fort→2→6 / ISBT→0→7`. It's taken, and `[4]` is now on the ride past Delhi Gate, which nobody surveyed. The split's mark moves in the same way. That's the ticket's rule for repeats. Should a paste be refused, or warn, when it changes how often a locked stop's name appears?
2. **A terminal that doesn't mark pastes turns a sheet into edits, which are saved.** On the route of the ticket's case 1, `AIIMS→30→20` and a line end locked Ashram to AIIMS at `[3020]`. `Badarpur→50→0` added a stop called `darpur500`. README.md says that the sheet is sent as keys, but the screen gives no warning.
3. **A mistaken paste can't be taken back after quitting.** On case 1's route, paste just `Total→100→100`, quit and reopen. The four stops are gone, and there's nothing to undo. Should the route from before a paste be kept in the folder?
4. **A huge paste freezes the screen, and Ctrl-C has to wait.** With balancing on, a whole network's sheet (100 routes of 50 stops, with exits up to 15% short) had no answer after 3 minutes, and had used 1.2 GB. Sheets of 1,000 and 2,000 lines took 12 to 14 s. Should there be a limit on stops?
5. **An estimate can be further off than it looks.** Take a route where 1,000 get on and off at each stop, but 1,050 get on at the first and off at the last. With 50 stops, rounding puts `~1` on stop 2 to stop 49, which scaling puts at almost 0. With 200 stops and ten times those counts, stop 197 to stop 199 reads `~500` where settled scaling gives 454. That table is called rough, but nothing says by how much.
6. **A refused paste can point to the wrong thing.** tmux pastes CR LF as two CRs, so a bad count on a sheet's third line was reported on line 5. And if the text starts with a byte-order mark, that becomes an unseen part of the first name. With a lock from Ashram, the screen then says that the sheet "leaves out Ashram", though Ashram is its first line.
