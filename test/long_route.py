#!/usr/bin/env python3
"""Opens a long route in the built program, $PROGRAM, saves a comparison, and checks that file
against the counts, the locks and a plain scaling. The arguments are the stops and the busiest journey."""
import random
import sys

sys.dont_write_bytecode = True
from driver import compare, journeys, totals

n, busiest = map(int, sys.argv[1:]) if sys.argv[1:] else (200, 3000)
split = n // 2
rng = random.Random(1)
real = {(a, b): 1 + rng.randrange(busiest) // (b - a) for a in range(n) for b in range(a + 1, n)}
locks = {journey: riders for journey, riders in real.items() if rng.random() < 0.05}

on, off = totals(real, 0, n), totals(real, 1, n)
rows, _ = compare("route", on, off, locks, split)
surveyed, estimated = journeys(rows, split)

table = {**surveyed, **estimated}
assert surveyed == locks and table.keys() == real.keys() and min(table.values()) >= 0
assert totals(table, 0, n) == on and totals(table, 1, n) == off
changing = sum(riders for (a, b), riders in real.items() if a < split < b)
assert ["Lose", "Must change buses", str(changing)] in rows

unlocked = {journey: real[journey] for journey in estimated}
targets = totals(unlocked, 0, n), totals(unlocked, 1, n)
scaled = dict.fromkeys(estimated, 1.0)
for _ in range(200):
    for side in 0, 1:
        sums = totals(scaled, side, n)
        scaled = {j: riders * targets[side][j[side]] / sums[j[side]] for j, riders in scaled.items()}
assert all(abs(estimated[journey] - scaled[journey]) < 1 for journey in estimated)
