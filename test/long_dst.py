#!/usr/bin/env python3
"""Has the built program, $PROGRAM, write and read long DST files, and checks them against a plain
model of the format. It runs in an empty folder."""
import os
import random
import re
import subprocess
from functools import cache
from itertools import accumulate, groupby
from pathlib import Path

OPTIONS = "--step 0.1mm --max-stitch 12.1mm --hoop 19000x19000mm"
BITS = """y+1 y-1 y+9 y-9 x-9 x+9 x-1 x+1
          y+3 y-3 y+27 y-27 x-27 x+27 x-3 x+3
          J C y+81 y-81 x-81 x+81 1 1""".split()
ACTIONS = {"11": "stitch", "J11": "jump", "JC11": "change"}
END = b"\x00\x00\xf3"


def run(given, *more, code=0):
    done = subprocess.run([os.environ["PROGRAM"], *OPTIONS.split(), *more], input=given, capture_output=True)
    assert done.returncode == code, done.stderr
    return done.stdout.decode(), done.stderr.decode()


@cache
def decode(record):
    names = [name for at, name in enumerate(BITS) if record[at // 8] & 0x80 >> at % 8]
    dx, dy = (sum(int(name[1:]) for name in names if name[0] == axis) for axis in "xy")
    return ACTIONS["".join(name for name in names if len(name) == 1)], dx, dy


def records_for(commands):
    is_threaded = False
    for kind, *words in commands:
        if kind == "cut":
            yield from [("jump", 0, 0)] * 3
        elif kind != "color":
            yield ("jump" if kind == "jump" else "stitch", *map(int, words))
        elif is_threaded:
            yield ("change", 0, 0)
        is_threaded |= kind in ("stitch", "lock", "color")


def header_for(label, records):
    xs, ys = (list(accumulate((record[axis] for record in records), initial=0)) for axis in (1, 2))
    changes = sum(action == "change" for action, _, _ in records)
    fields = [f"LA:{label:16}", f"ST:{len(records):7}", f"CO:{changes:3}"]
    fields += [f"+X:{max(xs):5}", f"-X:{-min(xs):5}", f"+Y:{max(ys):5}", f"-Y:{-min(ys):5}"]
    for name, value in [("AX", xs[-1]), ("AY", ys[-1]), ("MX", 0), ("MY", 0)]:
        fields.append(f"{name}:{'-' if value < 0 else '+'}{abs(value):5}")
    return "\r".join([*fields, "PD:******", "\x1a"]).ljust(512).encode()


def lines_for(records):
    yield "step 0.1mm\ncolor 1\n"
    color, before = 1, None
    for action, group in groupby(records, lambda record: record[0]):
        row = [f"{'stitch' if action == 'stitch' else 'jump'} {dx} {dy}\n" for _, dx, dy in group]
        if action == "change":
            for line in row:
                color += 1
                yield line.replace("jump 0 0\n", "") + f"color {color}\n"
        else:
            text = "".join(row).replace("jump 0 0\n" * 3, "cut\n")
            yield "cut\n" + text if before == "stitch" and len(row) >= 3 and "cut" not in text else text
        before = action


def check_writing(rng):
    forms = ["stitch {} {}", "lock {} {}", "jump {} {}", "jump 0 0", "cut", "color Red"]
    chosen = rng.choices(forms, [600, 50, 150, 150, 50, 1], k=200_000)
    lines = [form.format(rng.randint(-130, 130), rng.randint(-130, 130)) for form in chosen]
    given = "\n".join(["step 0.1mm", "color Gold", *lines]).encode()
    text, summary = run(given)
    commands = [line.split() for line in text.splitlines()[1:] if line[0] != "#"]
    rows = len(re.findall("(?<=[sl])jjj+(?=[sl])", "".join(words[0][0] for words in commands)))
    warning = f"Warning: {rows:,} rows of jumps may make the machine cut the thread\n"

    path = Path("designs/Rosé with a long name.Dst")
    path.parent.mkdir()
    assert run(given, "-o", path) == ("", summary + warning)
    written, records = path.read_bytes(), list(records_for(commands))
    assert written[:512] == header_for("Ros_ with a long", records) and written.endswith(END)
    assert [decode(written[at : at + 3]) for at in range(512, len(written) - 3, 3)] == records


def check_reading(rng):
    records = []
    for flags in rng.choices([0x03, 0x83, 0xC3], [30, 65, 5], k=200_000):
        first, second, third = rng.choice([bytes(3), rng.randbytes(3)])
        if third & 0x3C | flags != END[2]:
            records.append(bytes([first, second, third & 0x3C | flags]))

    given = b"LA:" + rng.randbytes(509) + b"".join(records) + END + rng.randbytes(100)
    text = "".join(lines_for(map(decode, records))).encode()
    assert run(given) == run(text)
    assert run(given, "--width", "8in") == run(text, "--width", "8in")


def check_most_records():
    full = b"step 0.1mm\n" + b"stitch 1 0\n" * 3 + b"cut\n" * 3_333_332
    _, message = run(full + b"stitch 1 0", "-o", "full.dst", code=1)
    assert "10,000,000 records" in message and not Path("full.dst").exists()
    run(full, "-o", "full.dst")
    assert b"\rST:9999999\r" in Path("full.dst").read_bytes()[:512]
    assert "3 stitches, 0 jumps, 3,333,332 cuts" in run(b"", "full.dst")[1]


check_writing(random.Random(1))
check_reading(random.Random(2))
check_most_records()
