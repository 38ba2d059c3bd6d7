#!/usr/bin/env python3
# Plays each example round with the built program, $PROGRAM, and checks the SVG that it writes.
import cmath
import math
import os
import pathlib
import re
import subprocess
import xml.etree.ElementTree as ElementTree

ROUNDS = pathlib.Path(__file__).resolve().parent.parent / "rounds"
SVG = "{http://www.w3.org/2000/svg}"

# The exit code, and how many balls she gets away.
EXPECTED = {
    "first-petals": (0, 4),
    "fore": (1, 7),
    "moth": (0, 28),
    "pinwheel": (0, 10),
    "rose-window": (0, 200),
    "seven-lights": (0, 43),
    "snowflake": (0, 23),
    "sunflower": (0, 65),
    "sweet-william": (0, 9),
}

# How many figures are still open, in the rounds where she putts out.
LEFT_OPEN = {"sweet-william": 7}


def play(source):
    return subprocess.run([os.environ["PROGRAM"]], input=source, capture_output=True, timeout=120)


def points(path_data):
    """The points of a path that's one move and then relative lines, in millimetres."""
    numbers = [int(number) for number in re.findall(r"-?\d+", path_data)]
    x = y = 0
    for dx, dy in zip(numbers[0::2], numbers[1::2]):
        x, y = x + dx, y + dy
        yield x / 100, y / 100


def check(name, source, exit_code, balls, says="", left_open=0):
    run = play(source)
    assert run.returncode == exit_code, (name, run.stderr)
    assert says in run.stderr.decode(), (name, run.stderr)
    assert play(source).stdout == run.stdout, f"{name} drew two different pictures"

    picture = ElementTree.fromstring(run.stdout)
    captions = [text.text for text in picture.iter(SVG + "text")]
    assert captions[1:] == run.stderr.decode().splitlines(), (name, captions)

    scored = [group for group in picture.iter(SVG + "g") if group.get("clip-path")]
    cuts = [list(points(path.get("d"))) for group in scored for path in group]
    assert len(cuts) == balls, (name, len(cuts))
    for cut in cuts:
        assert all(119.99 < math.hypot(x, y) < 480.01 for x, y in cut), f"{name}: out of orbit"
    still_open = sum(cut[0] != cut[-1] for cut in cuts)
    assert exit_code == 1 or still_open == left_open, f"{name}: {still_open} figures are open"
    return cuts


def check_ring(petals, folds, balls):
    name = f"a ring of {folds} with {petals} petals"
    source = f"give it 480, aim at 0.01, hook it for {petals} petals, swing a ring of {folds}"
    cuts = check(name, source.encode(), 0, balls)

    # A pass is 120 segments, with the tip of its petal half way along.
    passes = [
        [complex(*point) for point in cut[start : start + 121]]
        for cut in cuts
        for start in range(0, len(cut) - 1, 120)
    ]
    passes.sort(key=lambda petal: cmath.phase(petal[60]))
    assert len(passes) == petals * balls, name
    turn = cmath.rect(1, math.tau / folds)
    for at, petal in enumerate(passes):
        assert abs(petal[60] - passes[at - 1][60]) > 0.2, f"{name}: a petal is retraced"
        turned = passes[(at + len(passes) // folds) % len(passes)]
        assert all(abs(a * turn - b) < 0.1 for a, b in zip(petal, turned)), f"{name}: lopsided"


def check_refused(source, says):
    run = play(source)
    assert (run.returncode, run.stdout) == (2, b""), (source, run.stderr)
    assert says in run.stderr.decode(), (source, run.stderr)


assert sorted(path.stem for path in ROUNDS.glob("*.round")) == sorted(EXPECTED)
for name, (exit_code, balls) in EXPECTED.items():
    source = (ROUNDS / f"{name}.round").read_bytes()
    check(name, source, exit_code, balls, left_open=LEFT_OPEN.get(name, 0))

check("an empty round", b"", 0, 0)
check(
    "a thousand hooks",
    b"give it 480, hook it 90, 1000 times: wait for a gap, swing, aim right 137.51, that's it",
    0,
    1000,
)
check(
    "ten thousand petals",
    b"""hook it 77
    27 times: wait for a gap, swing, aim right 13, that's it
    hook it 3
    2 times: wait for a gap, swing, that's it
    hook it 9, wait for a gap, swing""",
    0,
    30,
    says="360:40.00",
)
check(
    "nearly ten thousand petals, all left open",
    b"hook it 77, 27 times: wait for a gap, swing, aim right 13, that's it, wait 21000, putt out",
    0,
    27,
    left_open=27,
)
check(
    "nearly ten thousand petals, whose sharp tips are a tenth of a millimetre apart",
    b"give it 130, hook it 167, 27 times: wait for a gap, swing, aim right 13.37, that's it",
    0,
    27,
)
check("the longest figure", b"give it 480, slice it 179, take the wedge, swing", 0, 1)
check_ring(petals=27, folds=359, balls=359)

check_refused(b"hook it 90, 1001 times: wait for a gap, swing, aim right 7, that's it", "1,000 misses")
check_refused(b"hook it 77, 200 times: wait for a gap, swing, aim right 7, that's it", "10,000 petals")
check_refused(b"swing\n1000000000000 times: aim right 1, that's it\n", "1,000,000")
