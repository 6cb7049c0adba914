#!/usr/bin/env python3
"""Pastes long sheets into the built program, and checks the route that it saves. The argument is the
number of stops, up to the 500 that a sheet may have."""
import json
import math
import random
import sys
import threading
import time

sys.dont_write_bytecode = True
from driver import finish, start, totals, wait_for

n = int(sys.argv[1]) if sys.argv[1:] else 500
rng = random.Random(1)
real = {(a, b): 1 + rng.randrange(3000) // (b - a) for a in range(n) for b in range(a + 1, n)}
on, off = totals(real, 0, n), totals(real, 1, n)
stops = [{"name": f"सेक्टर {at % 70}", "on": on[at], "off": off[at]} for at in range(n)]
lines = [f"{stop['name']}\t{stop['on']}\t{stop['off']}\r" for stop in stops]


def paste(folder, text, answer, keys=b"", seconds=math.inf):
    """Pastes, expects the screen to show `answer` within `seconds`, types `keys`, and returns the
    saved stops."""
    program, keyboard = start(folder)

    # A terminal only marks a paste if it's asked to. Otherwise the sheet would arrive as keys.
    assert b"\x1b[?2004h" in wait_for(keyboard, b"undo")

    # The program may draw before it has read everything, so this mustn't hold up reading.
    def write():
        with open(keyboard, "wb", closefd=False) as terminal:
            terminal.write(f"\x1b[200~{text}\x1b[201~".encode())

    started = time.monotonic()
    writer = threading.Thread(target=write, daemon=True)
    writer.start()
    wait_for(keyboard, answer)
    writer.join()
    waited = time.monotonic() - started
    print(f"{len(text):,} characters were answered in {waited:.2f} s", flush=True)
    assert waited < seconds
    finish(program, keyboard, keys + b"q")
    with open(f"{folder}/route.json") as file:
        return json.load(file)["stops"]


assert paste("route", "".join(lines), b"Pasted") == stops

# Copying whole columns can bring a million empty rows. This is past the 16 MiB at which term_ui
# would hand a paste over in pieces, and it's still taken whole or not at all.
gap = "     \t     \t     \r" * 1_100_000
assert paste("route", lines[1] + gap + lines[0], b"Pasted", b"u") == stops
assert paste("route", lines[1] + gap + "Total", b"Nothing") == stops
assert paste("route", lines[1] + gap + lines[0], b"Pasted") == [stops[1], stops[0]]

# With balancing on, a whole network's sheet is refused before any work is done on it.
program, keyboard = start("route")
wait_for(keyboard, b"undo")
finish(program, keyboard, b"bq")
network = "".join(f"S{at}\t{on[at % n]}\t{off[at % n] * 9 // 10}\r" for at in range(5000))
assert paste("route", network, b"5000 stops, and 500 is the most", seconds=1) == [stops[1], stops[0]]
