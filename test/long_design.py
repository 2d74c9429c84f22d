#!/usr/bin/env python3
"""Converts a million stitches with the built program, $PROGRAM, and checks every line that it writes
against exact fractions."""
import math
import os
import random
import re
import subprocess
from collections import Counter, namedtuple
from fractions import Fraction

INCH = Fraction("25.4")
STEP, WIDTH, HOOP = Fraction(1, 6), Fraction("7.3") * INCH, 8 * INCH
LIMITS = {"stitch": Fraction(4), "lock": Fraction(4), "jump": Fraction("12.1")}
SHORTEST = Fraction("0.5")
OPTIONS = "--width 7.3in --step 1/6mm --max-stitch 4mm --max-jump 12.1mm --min-stitch 0.5mm --hoop 8x8in"
SEWN = ("stitch", "lock")

# A command's name, its move, and the position that it ends at.
Command = namedtuple("Command", "kind dx dy x y")


def planned_commands(rng):
    """Yields long threads with a lock at both ends, and then short ones with jumps and few locks."""
    for thread in range(10_000):
        if thread % 500 == 0:
            yield f"color Thread {thread % 7}"
        yield from ["jump", "lock"] + ["stitch"] * 98 + ["lock", "cut"]
    for thread in range(2_000):
        yield from rng.choices(["stitch", "jump", "lock"], [90, 9, 1], k=rng.randint(0, 30))
        yield rng.choice(["cut", f"color Thread {thread % 7}"])


def wandering_design():
    """Gives the planned commands moves that stay in an off-center rectangle."""
    rng, x, y = random.Random(1), 0, 0
    for kind in planned_commands(rng):
        if kind not in LIMITS:
            yield kind
            continue
        spread = 400 if kind == "jump" else rng.choice([4, 60])
        dx, dy = rng.randint(-spread, spread), rng.randint(-spread, spread)
        dx, dy = (-dx if abs(x + dx - 300) > 1000 else dx), (-dy if abs(y + dy + 200) > 900 else dy)
        x, y = x + dx, y + dy
        yield f"{kind} {dx} {dy}"


def trace(lines):
    x = y = 0
    for line in lines:
        kind, *words = line.split()
        if kind in LIMITS:
            dx, dy = map(int, words)
            x, y = x + dx, y + dy
            yield Command(kind, dx, dy, x, y)
        elif kind not in ("step", "#"):
            yield Command(line, 0, 0, x, y)


def threads(commands):
    """Returns the indexes of each thread's stitches and locks."""
    found = [[]]
    for at, c in enumerate(commands):
        if c.kind in SEWN:
            found[-1].append(at)
        elif c.kind != "jump":
            found.append([])
    return [thread for thread in found if thread]


def unmarked_ties(commands):
    unmarked = [t for t in threads(commands) if all(commands[at].kind != "lock" for at in t)]
    return {at for thread in unmarked for at in thread[:5] + thread[-5:]}


def sewn_ranges(commands):
    xs = [c.x for c in commands if c.kind in SEWN]
    ys = [c.y for c in commands if c.kind in SEWN]
    return (min(xs), max(xs)), (min(ys), max(ys))


def sewn_size(commands):
    return [high - low for low, high in sewn_ranges(commands)]


def landmarks(commands):
    return [c.kind for c in commands if c.kind not in ("stitch", "jump")]


def kept_stops(original, scale):
    """Returns the kind and the grid point of each command that the rules don't have merged."""
    values = {c.x for c in original} | {c.y for c in original}
    nearest = {value: math.floor(value * scale + Fraction(1, 2)) for value in values}
    assert all(abs(placed - value * scale) <= Fraction(1, 2) for value, placed in nearest.items())
    shortest_squared = math.ceil((SHORTEST / STEP) ** 2)

    def is_tiny(a, b):
        return (a[1] - b[1]) ** 2 + (a[2] - b[2]) ** 2 < shortest_squared

    def thinned(first, middle, last):
        """Thins the stitches between two stops, and tries again without any that leaves the last tiny."""
        chosen = []
        for at, stitch in enumerate(middle):
            if not is_tiny(stitch, middle[chosen[-1]] if chosen else first):
                chosen.append(at)
        if chosen and is_tiny(middle[chosen[-1]], last):
            return thinned(first, middle[: chosen[-1]] + middle[chosen[-1] + 1 :], last)
        return [middle[at] for at in chosen]

    # `middle` has the plain stitches since the last stop that can't be merged.
    kept, middle, ties = [], [], unmarked_ties(original)
    kinds = [None] + [c.kind for c in original] + [None]
    for at, (before, c, after) in enumerate(zip(kinds, original, kinds[2:])):
        stop = (c.kind, nearest[c.x], nearest[c.y])
        if c.kind == "stitch" and before in SEWN and after == "stitch" and at not in ties:
            middle.append(stop)
            continue
        if middle:
            kept += thinned(kept[-1], middle, stop)
        kept.append(stop)
        middle = []
    return kept


def check_positions(stops, converted):
    """Checks that the new list goes to each stop in turn, and adds only the pieces of long moves."""
    reach = {kind: math.floor((limit / STEP) ** 2) for kind, limit in LIMITS.items()}
    first = start_x = start_y = 0
    follows_hole = False
    for kind, x, y in stops:
        last = first
        while (converted[last].x, converted[last].y) != (x, y):
            assert converted[last].kind == ("stitch" if kind in SEWN and follows_hole else "jump"), (kind, x, y)
            last += 1
        assert converted[last].kind == kind, (kind, x, y)

        count, dx, dy = last + 1 - first, x - start_x, y - start_y
        assert count == 1 or dx * dx + dy * dy > reach[kind], (kind, x, y)
        for done, piece in enumerate(converted[first:last], 1):
            assert 2 * abs((piece.x - start_x) * count - dx * done) <= count, piece
            assert 2 * abs((piece.y - start_y) * count - dy * done) <= count, piece
        first, start_x, start_y = last + 1, x, y
        follows_hole = kind in SEWN
    assert first == len(converted)


def check_limits(converted):
    for kind, limit in LIMITS.items():
        longest = max(c.dx * c.dx + c.dy * c.dy for c in converted if c.kind == kind)
        assert longest * STEP**2 <= limit**2, kind


def check_summary(summary, converted, merged, added):
    """Checks the summary's figures against the list that's printed above it."""

    def numbers(pattern):
        found = re.search(f"^# {pattern}$".replace("N", r"(-?[\d,./]+)"), summary, re.MULTILINE)
        return [Fraction(number.replace(",", "")) for number in found.groups()]

    for printed, steps in zip(numbers("Size: N x N mm"), sewn_size(converted)):
        assert abs(printed - steps * STEP) <= Fraction("0.005")

    start = numbers("Start the needle at x N mm, y N mm from the hoop's center")
    for printed, path in zip(start, ({0} | {c.x for c in converted}, {0} | {c.y for c in converted})):
        assert all(abs(printed + steps * STEP) <= HOOP / 2 for steps in path)

    counts = Counter(c.kind.split()[0] for c in converted)
    stitches, jumps = counts["stitch"] + counts["lock"], counts["jump"]
    cuts, changes = counts["cut"], counts["color"] - 1
    assert numbers("N stitches, N jumps, N cuts, N color changes") == [stitches, jumps, cuts, changes]
    assert numbers("Merged N tiny stitches, and added N moves to divide long ones") == [merged, added]

    hours, minutes, seconds = numbers("Sewing time: about N:N:N at 800 stitches a minute")
    time = Fraction(60 * (stitches + jumps), 800) + 5 * cuts + 30 * changes
    assert abs(3600 * hours + 60 * minutes + seconds - time) <= Fraction(1, 2)

    meters, hole, floats, longest = Counter(), None, 0, float(LIMITS["stitch"] / STEP)
    for c in converted:
        if c.kind.startswith("color "):
            color, hole = c.kind[len("color "):], None
        elif c.kind == "cut":
            hole = None
        elif c.kind in SEWN:
            steps = math.dist(hole, (c.x, c.y)) if hole else 0
            meters[color] += steps * STEP.numerator / STEP.denominator / 1000
            floats += steps > longest
            hole = (c.x, c.y)
    for label, length in [("Thread:", sum(meters.values())), *meters.items()]:
        assert abs(numbers(f" *{label} +N m")[0] - length) < 0.00051, label
    assert numbers("Warning: N floats over the longest stitch may snag") == [floats]


def check_centered(text, converted):
    """Checks that --center only puts jumps before the list, and that they center it inside the hoop."""
    centered = list(trace(text.splitlines()))
    pieces = len(centered) - len(converted)
    assert pieces > 1 and all(a[:3] == b[:3] for a, b in zip(centered[pieces:], converted))
    check_positions([("jump", centered[pieces - 1].x, centered[pieces - 1].y)], centered[:pieces])
    check_limits(centered)
    assert all(low + high in (0, 1) for low, high in sewn_ranges(centered))
    assert max(max(abs(c.x), abs(c.y)) for c in centered) * STEP <= HOOP / 2


def run(lines, *more):
    command = [os.environ["PROGRAM"], *OPTIONS.split(), *more]
    return subprocess.run(command, input="\n".join(lines), stdout=subprocess.PIPE, text=True, check=True)


lines = list(wandering_design())
output = run(lines)
original, converted = list(trace(lines)), list(trace(output.stdout.splitlines()))

assert output.stdout.startswith("step 1/6mm\n")
assert landmarks(original) == landmarks(converted) and len(landmarks(original)) == 32_309
stops = kept_stops(original, WIDTH / STEP / sewn_size(original)[0])
check_positions(stops, converted)
check_limits(converted)
check_summary(output.stdout, converted, len(original) - len(stops), len(converted) - len(stops))
check_centered(run(lines, "--center").stdout, converted)
