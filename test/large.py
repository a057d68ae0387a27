#!/usr/bin/env python3
"""Runs each command of the built program, $PROGRAM, on a whole mine and on the worst single hole."""
import csv
import io
import os
import random
import subprocess
import time

LONGEST_HOLE = 2**24 - 1


def run(*arguments):
    start = time.monotonic()
    output = subprocess.run([os.environ["PROGRAM"], *arguments], check=True, stdout=subprocess.PIPE)
    print(f"{time.monotonic() - start:5.1f} s  {' '.join(arguments)}")
    return output.stdout.decode()


def meters(millimeters):
    return f"{millimeters / 1000:.3f}"


def millimeters(cell):
    return round(float(cell) * 1000)


def report(*arguments):
    return csv.DictReader(io.StringIO(run(*arguments)))


def mark(grade, cutoff):
    if not grade:
        return ""
    return "ore" if float(grade) >= cutoff else "waste"


def check(holes, rocks, samples, height, surveys=(), *options):
    """Packs the rows, checks that no core goes missing, and returns the grades."""
    tables = {
        "holes": ["hole,collar_m,dip_deg,length_m"]
        + [f"{name},{meters(collar)},{dip:.2f},{meters(length)}" for name, collar, dip, length in holes],
        "rocks": ["hole,from_m,to_m,rock"]
        + [f"{name},{meters(top)},{meters(end)},{rock}" for name, top, end, rock in rocks],
        "samples": ["hole,from_m,to_m,cu_ppm,limit_ppm,round"]
        + [f"{name},{meters(top)},{meters(end)},{ppm},10,{nth}" for name, top, end, ppm, nth in samples],
        "surveys": ["hole,depth_m,dip_deg"]
        + [f"{name},{meters(depth)},{dip:.2f}" for name, depth, dip in surveys],
    }
    for name, lines in tables.items():
        with open(name, "w") as file:
            file.write("\n".join(lines) + "\n")

    if surveys:
        options += ("--surveys", "surveys")
    run("pack", "holes", "rocks", "samples", "--out", "log", *options)
    assert f"{len(samples):,} samples" in run("compare", "log")
    assert run("dump", "log").splitlines() == tables["samples"]
    assert run("dump", "log", "--table", "surveys").splitlines() == tables["surveys"]

    depths = {(name, depth) for name, _, _, length in holes for depth in (0, length)}
    depths.update((name, depth) for name, depth, _ in surveys)
    assert sorted((row["hole"], millimeters(row["depth_m"])) for row in report("trace", "log")) == sorted(depths)

    reached = {}
    for piece in report("pieces", "log", "--height", height):
        assert millimeters(piece["from_m"]) == reached.get(piece["hole"], 0), piece
        reached[piece["hole"]] = millimeters(piece["to_m"])
    assert reached == {name: length for name, _, _, length in holes}

    grades = list(report("grades", "log", "--height", height, "--by-rock"))
    assert sum(millimeters(row["length_m"]) for row in grades) == sum(reached.values())

    marked = list(report("grades", "log", "--height", height, "--by-rock", "--cutoff", "0.5001"))
    assert marked == [{**row, "class": mark(row["cu_pct"], 0.5001)} for row in grades]
    return grades


def whole_mine():
    """2,000 holes and about 450,000 samples. Every result is 0.5%, so every grade has to be too."""
    rng = random.Random(1)
    holes, rocks, samples = [], [], []
    for number in range(2000):
        name, length = f"DDH-{number}", rng.randrange(100_000, 700_000)
        holes.append((name, rng.randrange(3_000_000, 3_200_000), -rng.randrange(40, 91), length))
        for top in range(0, length, 23_456):
            rocks.append((name, top, min(top + 25_000, length), rng.choice(["andesite", "skarn"])))
        for top in range(0, length, 2000):
            samples.append((name, top, min(top + 2100, length), rng.choice([5000, 5000, -1, -2]), 1))
            if rng.random() < 0.1:
                samples.append((name, top, min(top + 3333, length), 5000, 2))

    straight = check(holes, rocks, samples, "15")
    assert {row["cu_pct"] for row in straight} <= {"0.5000", ""}

    # A survey every 30 m changes nothing if it repeats the hole's dip, and only levels if it doesn't.
    surveys = [(name, depth, dip) for name, _, dip, length in holes for depth in range(0, length, 30_000)]
    assert check(holes, rocks, samples, "15", surveys) == straight
    bent = check(holes, rocks, samples, "15", [(name, depth, dip + depth // 30_000) for name, depth, dip in surveys])
    assert bent != straight and {row["cu_pct"] for row in bent} <= {"0.5000", ""}
    for column in ["measured_m", "lost_m", "untested_m"]:
        assert sum(millimeters(row[column]) for row in bent) == sum(millimeters(row[column]) for row in straight)


def worst_hole():
    """The longest hole, with 200,000 samples that each lie inside the one before."""
    samples = [("X", 40 * at, LONGEST_HOLE - 40 * at, 1_000_000, at // 4) for at in range(200_000)]
    grades = check([("X", -2**31, -89.99, LONGEST_HOLE)], [], samples, "0.1")
    assert {(row["cu_pct"], row["coverage_pct"]) for row in grades} == {("100.0000", "100.0")}


def worst_path():
    """The longest hole, which turns at each of 200,000 surveys, and has as many samples."""
    surveys = [("X", 16_000_000, 0)]
    surveys += [("X", 80 * at, 90 if at % 2 else -90) for at in reversed(range(200_000))]
    samples = [("X", 80 * at, 80 * at + 80, 5000, 1) for at in range(200_000)]
    for collar, levels in [(1000, 1), (0, 2)]:  # It stays in one level, or crosses a floor at every turn.
        grades = check([("X", collar, -90, LONGEST_HOLE)], [], samples, "15", surveys, "--allow-upward")
        assert [row["cu_pct"] for row in grades] == ["0.5000"] * levels


def whole_sheet():
    """Two samples, and then every other row that a spreadsheet has room for."""
    check([("X", 0, -90, 1000)], [], [("X", 0, 500, 100, 1), ("X", 500, 1000, 9000, 1)], "15")
    with open("samples", "a") as file:
        file.write(",,,,,\r\n" * (2**20 - 3))
    run("pack", "holes", "rocks", "samples", "--out", "padded")
    assert run("dump", "padded") == run("dump", "log")


whole_mine()
worst_hole()
worst_path()
whole_sheet()
