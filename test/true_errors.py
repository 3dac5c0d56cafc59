#!/usr/bin/env python3
"""Checks the built server's errors for sharp filters, against 60-digit sums that share none of its
code. Give it a number to try more designs than the gate does."""
import cmath, functools, math, random, sys
from decimal import Decimal, getcontext
from urllib.error import HTTPError
from urllib.parse import urlencode

from harness import URL, download, fetch, running_server

getcontext().prec = 60

# A frequency is held as its cosine, and a quadratic c0 + c1/z + c2/z² as its three coefficients.


def power(quadratic, x):
    c0, c1, c2 = quadratic
    return ((c0 + c2) * x + c1) ** 2 + (c0 - c2) ** 2 * (1 - x * x)


def level(stages, x):
    ratio = math.prod(power(above, x) / power(below, x) for above, below in stages)
    if not ratio:
        return -math.inf
    return 10 * (ratio.adjusted() + math.log10(ratio.scaleb(-ratio.adjusted())))


def samples(stages):
    """An even grid, and one that closes in on each end and on each quadratic's lowest point."""
    centers = {Decimal(-1), Decimal(1)}
    for c0, c1, c2 in (quadratic for stage in stages for quadratic in stage):
        if c0 * c2 > 0:
            centers.add(-c1 * (c0 + c2) / (4 * c0 * c2))

    offsets = [0] + [side * Decimal(2) ** -power for side in (-1, 1) for power in range(110)]
    near = {center + offset for center in centers for offset in offsets}
    return sorted({x for x in near if -1 <= x <= 1} | {Decimal(i) / 100 for i in range(-100, 101)})


def highest(f, grid):
    """Narrows in on the grid's highest tops."""
    values = [f(x) for x in grid]
    tops = [i for i, value in enumerate(values) if value >= max(values[max(i - 1, 0):i + 2])]
    found = max(values)
    for i in sorted(tops, key=lambda i: -values[i])[:12]:
        low, high = grid[max(i - 1, 0)], grid[min(i + 1, len(grid) - 1)]
        for _ in range(12):
            points = [low + (high - low) * step / 8 for step in range(9)]
            value, at = max((f(x), step) for step, x in enumerate(points))
            found, low, high = max(found, value), points[max(at - 1, 0)], points[min(at + 1, 8)]

    return found


def true_error(ideal, rounded, depth):
    grid = samples(ideal + rounded)
    ideal_level = functools.cache(lambda x: level(ideal, x))
    floor = highest(ideal_level, grid) - depth

    # Each side is searched alone, and left below 0, so that a top between samples isn't hidden.
    def over(a, b):
        return a - max(b, floor)

    return max(0, highest(lambda x: over(ideal_level(x), level(rounded, x)), grid),
               highest(lambda x: over(level(rounded, x), ideal_level(x)), grid))


def quadratic_of(pair, gain=1):
    a, b = ((Decimal(root.real), Decimal(root.imag)) for root in pair)
    return [Decimal(gain) * c for c in (1, -a[0] - b[0], a[0] * b[0] - a[1] * b[1])]


def written(pairs):
    return ",".join(f"{root.real!r}{root.imag:+}j" for pair in pairs for root in pair)


def random_stage(rng):
    """A resonance or a notch, up to 1e-9 from the unit circle, and often beside either end."""
    gap = 10 ** rng.uniform(-9, -1)
    angle = rng.choice([rng.uniform(0.01, 3.13), 10 ** rng.uniform(-4, -1), math.pi / 2])
    side = rng.choice([-1, 1])
    pole = side * cmath.rect(1 - gap, angle)
    zero = side * rng.choice([
        cmath.rect(1, angle), cmath.rect(1, angle + gap * rng.uniform(-9, 9)),
        cmath.rect(1 + gap, angle), 1 + 0j, 1j, cmath.rect(rng.uniform(0, 1.3), rng.uniform(0, 3)),
    ])
    return (pole, pole.conjugate()), (zero, zero.conjugate())


def check(seed):
    """Returns how far over the true error the reported one is, or None if the filter doesn't work."""
    rng = random.Random(seed)
    poles, zeros = zip(*(random_stage(rng) for _ in range(rng.randint(1, 3))))
    depth, bits, gain = rng.choice([1, 20, 60, 120]), rng.choice([20, 26, 32, 32]), rng.uniform(0.1, 1)
    form = dict(name="Test", poles=written(poles), zeros=written(zeros), word_length=bits,
                headroom=6, gain=gain, depth=depth)
    try:
        rows = download(fetch(URL + "/designs", urlencode(form).encode()).url)
    except HTTPError as refusal:
        assert refusal.code == 409, form
        return None

    ideal = [(quadratic_of(above, 1 if i else gain), quadratic_of(below))
             for i, (above, below) in enumerate(zip(zeros, poles))]
    rounded = [([Decimal(row[name]) for name in ("b0", "b1", "b2")],
                [Decimal(2 ** (bits - 2)), Decimal(row["a1"]), Decimal(row["a2"])]) for row in rows]
    excess = float(rows[0]["error_db"]) - true_error(ideal, rounded, depth)
    assert 0 <= excess <= 0.01, (excess, rows[0]["error_db"], form)
    return excess


with running_server():
    count = int(sys.argv[1]) if sys.argv[1:] else 120
    excesses = [excess for excess in map(check, range(count)) if excess is not None]
    assert len(excesses) > count / 3
    print(f"{len(excesses)} errors were {min(excesses):.4f} to {max(excesses):.4f} dB over")
