"""Runs the built program, $PROGRAM, on a terminal of its own, for the scripts beside this file."""
import csv
import fcntl
import json
import os
import pty
import struct
import subprocess
import termios
import time


def totals(table, side, n):
    sums = [0] * n
    for journey, riders in table.items():
        sums[journey[side]] += riders
    return sums


def start(folder):
    """Returns the running program, and the other end of its terminal."""
    keyboard, terminal = pty.openpty()
    fcntl.ioctl(terminal, termios.TIOCSWINSZ, struct.pack("4H", 24, 80, 0, 0))
    program = subprocess.Popen([os.environ["PROGRAM"], folder], stdin=terminal, stdout=terminal)
    os.close(terminal)
    return program, keyboard


def wait_for(keyboard, text):
    """Returns what the program prints, up to and including `text`."""
    screen = b""
    while text not in screen:
        screen += os.read(keyboard, 4096)
    return screen


def finish(program, keyboard, keys):
    """Types keys that end with q, and waits for the program to exit."""
    os.write(keyboard, keys)
    try:
        while os.read(keyboard, 4096):
            pass
    except OSError:
        pass  # On Linux, this is how a read says that the program has closed the terminal.
    assert program.wait() == 0


def compare(folder, on, off, locks, split, balancing=False):
    """Opens a new route and saves its comparison. Returns those rows, and the seconds to open it."""
    os.mkdir(folder)
    with open(f"{folder}/route.json", "w") as file:
        json.dump({
            "stops": [{"name": str(at), "on": on[at], "off": off[at]} for at in range(len(on))],
            "surveys": [{"from": a + 1, "to": b + 1, "riders": riders} for (a, b), riders in locks.items()],
            "split_at": split + 1,
            **({"balancing": True} if balancing else {}),
        }, file)

    started = time.monotonic()
    program, keyboard = start(folder)
    wait_for(keyboard, b"matches")
    opened = time.monotonic()

    # Visit each screen, save the comparison, and quit.
    finish(program, keyboard, b"\t\tsq")
    print(f"{folder} opened in {opened - started:.2f} s, and saved in {time.monotonic() - opened:.2f} s", flush=True)

    with open(f"{folder}/comparison-1.csv", encoding="utf-8-sig", newline="") as file:
        return list(csv.reader(file)), opened - started


def journeys(rows, split):
    """Returns a comparison's surveyed journeys, and its estimated ones."""
    surveyed, estimated = {}, {}
    for origin, destination, survey, estimate, _, why in rows[[row[0] for row in rows].index("From") + 1:]:
        journey = int(origin.split()[0]), int(destination.split()[0])
        assert bool(survey) != bool(estimate)
        assert (why == "must change buses") == (journey[0] < split < journey[1])
        (surveyed if survey else estimated)[journey] = int(survey or estimate)
    return surveyed, estimated
