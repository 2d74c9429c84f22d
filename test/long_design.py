#!/usr/bin/env python3
"""Converts a million stitches with the built program, $PROGRAM, and checks the text that it writes
against exact fractions."""
import os
import random
import subprocess
from fractions import Fraction

STEP, WIDTH = Fraction(1, 6), Fraction("7.3") * Fraction("25.4")
LIMITS = {"stitch": Fraction(4), "lock": Fraction(4), "jump": Fraction("12.1")}
OPTIONS = "--width 7.3in --step 1/6mm --max-stitch 4mm --max-jump 12.1mm --min-stitch 0.5mm --hoop 8x8in"


def wandering_design():
    """Yields runs of stitches that stay in a square, each with a lock at both ends."""
    rng, x, y = random.Random(1), 0, 0
    for run in range(10_000):
        if run % 500 == 0:
            yield f"color Thread {run % 7}"
        for kind in ["jump", "lock"] + ["stitch"] * 98 + ["lock"]:
            reach = 400 if kind == "jump" else rng.choice([4, 60])
            dx, dy = rng.randint(-reach, reach), rng.randint(-reach, reach)
            dx, dy = (-dx if abs(x + dx) > 1000 else dx), (-dy if abs(y + dy) > 1000 else dy)
            x, y = x + dx, y + dy
            yield f"{kind} {dx} {dy}"
        yield "cut"


def trace(lines):
    """Yields each command's name, its move, and the position that it ends at."""
    x = y = 0
    for line in lines:
        kind, *words = line.split()
        if kind in LIMITS:
            dx, dy = map(int, words)
            x, y = x + dx, y + dy
            yield kind, dx, dy, x, y
        elif kind in ("cut", "color"):
            yield line, 0, 0, x, y


def sewn_width(commands):
    xs = [end for kind, dx, _, x, _ in commands if kind in ("stitch", "lock") for end in (x - dx, x)]
    return max(xs) - min(xs)


def landmarks(commands):
    return [(kind, x, y) for kind, _, _, x, y in commands if kind not in ("stitch", "jump")]


lines = list(wandering_design())
command = [os.environ["PROGRAM"], *OPTIONS.split()]
output = subprocess.run(command, input="\n".join(lines), stdout=subprocess.PIPE, text=True, check=True)
original, converted = list(trace(lines)), list(trace(output.stdout.splitlines()))

scale = WIDTH / STEP / sewn_width(original)
assert len(landmarks(original)) == len(landmarks(converted)) == 30_020
for (kind, x, y), (new_kind, new_x, new_y) in zip(landmarks(original), landmarks(converted)):
    assert kind == new_kind
    assert max(abs(new_x - x * scale), abs(new_y - y * scale)) <= Fraction(1, 2), (kind, x, y)

for kind, limit in LIMITS.items():
    longest = max(dx * dx + dy * dy for name, dx, dy, _, _ in converted if name == kind)
    assert longest * STEP**2 <= limit**2, kind
