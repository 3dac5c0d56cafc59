#!/usr/bin/env python3
"""Drives the built server, and checks its downloads against sums that share none of its code."""
import cmath, itertools, math, os, time
from concurrent.futures import ThreadPoolExecutor
from urllib.parse import urlencode

from harness import URL, download, fetch, running_server


def save(poles, zeros, bits, headroom, gain=""):
    """Takes one root of each conjugate pair, and returns the design's address and page."""
    def written(roots):
        return "\n".join(f"{root.real!r}±{abs(root.imag)!r}j" for root in roots)

    form = dict(name="Test", poles=written(poles), zeros=written(zeros), word_length=bits,
                headroom=headroom, gain=gain)
    reply = fetch(URL + "/designs", urlencode(form).encode())
    return reply.url, reply.read().decode()


def levels(row, angles):
    b0, b1, b2, a1, a2 = (int(row[name]) for name in ["b0", "b1", "b2", "a1", "a2"])
    one = 2 ** int(row["fraction_bits"])
    points = (cmath.exp(1j * angle) for angle in angles)
    gains = (abs((b0 * z * z + b1 * z + b2) / (one * z * z + a1 * z + a2)) for z in points)
    return [20 * math.log10(gain) if gain else -math.inf for gain in gains]


def node_peaks(stage_levels):
    nodes = itertools.accumulate(stage_levels, lambda a, b: [x + y for x, y in zip(a, b)])
    return [max(node) for node in nodes]


def check_peaks(rows, stage_levels):
    for row, found in zip(rows, node_peaks(stage_levels)):
        assert found <= float(row["peak_db"]) < found + 0.003, (row, found)


def no_ordering_beats_the_reported_one():
    poles = [cmath.rect(0.97 - 0.02 * i, 0.3 + 0.55 * i) for i in range(5)]
    zeros = [cmath.rect(1, 0.9 + 0.3 * i) for i in range(5)]
    design, page = save(poles, zeros, 12, 0, gain=1)
    rows = download(design)

    # Python's round takes ties to even.
    expected = [(round(-2 * pole.real * 1024), round(abs(pole) ** 2 * 1024)) for pole in poles]
    assert sorted((int(row["a1"]), int(row["a2"])) for row in rows) == sorted(expected)

    stage_levels = [levels(row, [math.pi * i / 5000 for i in range(5001)]) for row in rows]
    check_peaks(rows, stage_levels)
    lowest = min(max(node_peaks(order)) for order in itertools.permutations(stage_levels))
    reported = max((row["peak_db"] for row in rows), key=float)
    assert lowest <= float(reported) < lowest + 0.003, (lowest, reported)
    assert lowest > 0  # so it doesn't fit
    assert f"The lowest achievable peak is {reported} dB" in page


def largest_design(shift):
    """Has 16 stages of 32 bits, whose resonances are as narrow as a hundred-millionth."""
    poles = [cmath.rect(1 - 10 ** -(1 + i * 7 / 15), 0.1 + 0.18 * i + shift) for i in range(16)]
    return save(poles, [cmath.rect(1, 0.17 + 0.18 * i) for i in range(16)], 32, 60)[0]


def the_largest_design_has_true_peaks():
    began = time.monotonic()
    design = largest_design(0)
    print(f"the largest design took {time.monotonic() - began:.2f} s")
    rows = download(design)
    assert len(rows) == 16
    angles = [math.pi * i / 4000 for i in range(4001)]
    for row in rows:
        a1, a2 = int(row["a1"]) / 2**30, int(row["a2"]) / 2**30
        center = math.acos(-a1 / (2 * math.sqrt(a2)))
        angles += [center + (1 - a2) * i / 100 for i in range(-200, 201)]

    check_peaks(rows, [levels(row, angles) for row in rows])
    for number in range(1, 17):
        assert f"stage {number} of 16" in fetch(f"{design}/stages/{number}").read().decode()

    return design


def timed(address):
    began = time.monotonic()
    page = fetch(address).read().decode()
    return time.monotonic() - began, page


def the_slowest_table_holds_up_no_other_page():
    # These 16 stages work at every word length, so each row needs a search for its ordering.
    poles = [cmath.rect(0.3, 0.8 + 0.1 * i) for i in range(16)]
    design = save(poles, [cmath.rect(1, 0.1 + 0.18 * i) for i in range(16)], 16, 200, gain=1)[0]
    waits = []
    with ThreadPoolExecutor(1) as pool:
        table = pool.submit(timed, design + "/word-lengths")
        while not table.done():
            # Each is a new design, so its pages have to be worked out too.
            began = time.monotonic()
            other = save([0.5 + 0.5j], [1j], 16, len(waits) / 10, gain=1)[0]
            for address in [URL, other + "/word-lengths"]:
                fetch(address).read()

            waits.append(time.monotonic() - began)
            time.sleep(0.2)

    took, page = table.result()
    print(f"the slowest table took {took:.2f} s, and other pages up to {max(waits):.3f} s")
    assert page.count("<tr>") == 32 and "not computed" not in page
    assert max(waits) < took / 5
    took_again, again = timed(design + "/word-lengths")
    assert took_again < took / 10 and again == page


with running_server():
    the_slowest_table_holds_up_no_other_page()

# A table has 20 s. That's measured in the server's CPU time, since other scripts share the machine.
assert os.times().children_user + os.times().children_system < 20

with running_server():
    no_ordering_beats_the_reported_one()
    design = the_largest_design_has_true_peaks()
    before = download(design)
    with ThreadPoolExecutor(8) as pool:
        assert len(set(pool.map(largest_design, [i / 1000 for i in range(1, 9)]))) == 8

with running_server():
    assert download(design) == before
