#!/usr/bin/env python3
"""Opens a long route in the built program, $PROGRAM, saves a comparison, and checks that file
against the counts, the locks and a plain scaling. The arguments are the stops and the busiest journey."""
import csv
import fcntl
import json
import os
import pty
import random
import struct
import subprocess
import sys
import termios
import time

n, busiest = map(int, sys.argv[1:]) if sys.argv[1:] else (200, 3000)
split = n // 2
rng = random.Random(1)
real = {(a, b): 1 + rng.randrange(busiest) // (b - a) for a in range(n) for b in range(a + 1, n)}
locks = {journey: riders for journey, riders in real.items() if rng.random() < 0.05}


def totals(table, side):
    sums = [0] * n
    for journey, riders in table.items():
        sums[journey[side]] += riders
    return sums


on, off = totals(real, 0), totals(real, 1)
os.mkdir("route")
with open("route/route.json", "w") as file:
    json.dump({
        "stops": [{"name": str(at), "on": on[at], "off": off[at]} for at in range(n)],
        "surveys": [{"from": a + 1, "to": b + 1, "riders": riders} for (a, b), riders in locks.items()],
        "split_at": split + 1,
    }, file)

started = time.monotonic()
keyboard, terminal = pty.openpty()
fcntl.ioctl(terminal, termios.TIOCSWINSZ, struct.pack("4H", 24, 80, 0, 0))
program = subprocess.Popen([os.environ["PROGRAM"], "route"], stdin=terminal, stdout=terminal)
os.close(terminal)

screen = b""
while b"matches" not in screen:
    screen += os.read(keyboard, 4096)
opened = time.monotonic()

# Visit each screen, save the comparison, and quit.
os.write(keyboard, b"\t\tsq")
try:
    while os.read(keyboard, 4096):
        pass
except OSError:
    pass  # On Linux, this is how a read says that the program has closed the terminal.
assert program.wait() == 0
print(f"opened in {opened - started:.2f} s, and saved in {time.monotonic() - opened:.2f} s", flush=True)

with open("route/comparison-1.csv", encoding="utf-8-sig", newline="") as file:
    rows = list(csv.reader(file))

surveyed, estimated = {}, {}
for origin, destination, survey, estimate, _, why in rows[[row[0] for row in rows].index("From") + 1:]:
    journey = int(origin.split()[0]), int(destination.split()[0])
    assert bool(survey) != bool(estimate)
    assert (why == "must change buses") == (journey[0] < split < journey[1])
    (surveyed if survey else estimated)[journey] = int(survey or estimate)

table = {**surveyed, **estimated}
assert surveyed == locks and table.keys() == real.keys() and min(table.values()) >= 0
assert totals(table, 0) == on and totals(table, 1) == off
changing = sum(riders for (a, b), riders in real.items() if a < split < b)
assert ["Lose", "Must change buses", str(changing)] in rows

unlocked = {journey: real[journey] for journey in estimated}
targets = totals(unlocked, 0), totals(unlocked, 1)
scaled = dict.fromkeys(estimated, 1.0)
for _ in range(200):
    for side in 0, 1:
        sums = totals(scaled, side)
        scaled = {j: riders * targets[side][j[side]] / sums[j[side]] for j, riders in scaled.items()}
assert all(abs(estimated[journey] - scaled[journey]) < 1 for journey in estimated)
