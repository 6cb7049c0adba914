#!/usr/bin/env python3
"""Balances routes of 200 stops in the built program, and checks their saved comparisons against the
typed counts, the locks and shares that are worked out in exact fractions."""
import random
import sys
from fractions import Fraction

sys.dont_write_bytecode = True
from driver import compare, journeys, totals

n, split = 200, 100
rng = random.Random(1)


def balance(folder, on, off, locks):
    """Returns the balanced exits, and the seconds that it took to open the route."""
    rows, seconds = compare(folder, on, off, locks, split, balancing=True)
    first = [row[0] for row in rows].index("Stop") + 1
    columns = [[int(row[column]) for row in rows[first:first + n]] for column in (2, 3, 5, 6)]
    typed_on, typed_off, balanced_on, balanced_off = columns
    assert typed_on == on and typed_off == off

    surveyed, estimated = journeys(rows, split)
    table = {**surveyed, **estimated}
    assert surveyed == locks and min(table.values()) >= 0
    assert totals(table, 0, n) == balanced_on and totals(table, 1, n) == balanced_off

    changed = sum(abs(a - b) for a, b in zip(on + off, balanced_on + balanced_off))
    assert ["Counts", f"Balancing is on, and changed the counts by {changed} passengers."] in rows
    assert (["Warning", "Large adjustment: check the counts"] in rows) == (10 * changed > sum(on))
    return balanced_off, seconds


def exact_shares(on, off):
    """With no locks, the lowest ratio is that of some first few exits, and so on with the rest."""
    shares = [0]
    while len(shares) < n:
        start = len(shares)
        ratio, end = min(
            (Fraction(sum(on[start - 1:end - 1]), sum(off[start:end])), end) for end in range(start + 1, n + 1)
        )
        shares += [ratio * count for count in off[start:end]]
    return shares


def are_rounded(exits, shares):
    return all(abs(count - share) < 1 for count, share in zip(exits, shares, strict=True))


# A day's journeys, with exits that are counted to within 3%.
real = {(a, b): 1 + rng.randrange(3000) // (b - a) for a in range(n) for b in range(a + 1, n)}
on = totals(real, 0, n)
off = [round(count * rng.uniform(0.97, 1.03)) for count in totals(real, 1, n)]
exits, _ = balance("miscounted", on, off, {})
assert are_rounded(exits, exact_shares(on, off))
balance("surveyed", on, off, {journey: riders for journey, riders in real.items() if rng.random() < 0.3})

# Every exit has a ratio of its own, and the counts are nearly as large as they can be. The bus
# empties at each stop, so scaling has nothing to do, and the time is balancing's.
on = [1000 + 5_000_000 * at for at in range(n)]
off = [999_999_999 - at for at in range(n)]
exits, seconds = balance("rising", on, off, {})
assert are_rounded(exits, exact_shares(on, off)) and seconds < 1
