#!/usr/bin/env python3
"""Checks that empty columns don't slow the guesses of the built program, $PROGRAM.

Each file is timed against itself with nothing left to guess, so a slow machine doesn't matter.
"""
import os
import subprocess

WIDTH = 16_384  # As many columns as a spreadsheet has.
PADDING = "," * (WIDTH - 1)


def run(*options):
    """The line of letters for in.csv, and the processor's seconds that they took."""
    before = os.times()
    command = [os.environ["PROGRAM"], "in.csv", "--letters", *options]
    letters = subprocess.run(command, capture_output=True, text=True, check=True, timeout=50).stdout
    after = os.times()
    return letters.splitlines()[0], after.children_user - before.children_user


def check(name, header, rows, has_header=True):
    with open("in.csv", "w") as file:
        file.writelines(f"{line}\n" for line in [header, *rows])

    column = "sales" if has_header else "1"
    told, told_seconds = run("--column", column, "--label", column, "--header", "yes" if has_header else "no")
    guessed, seconds = run()
    assert guessed == told == ("" if has_header else "_") + "J" * len(rows), name
    assert seconds <= 3 * told_seconds + 1, f"{name}: {seconds:.1f} s, against {told_seconds:.1f} s"


check("a padded header", "sales" + PADDING, range(1, 10_001))
check("padded rows", "sales" + PADDING, [f"{n}{PADDING}" for n in range(1, 2001)])

# The search for the values, for the labels and for a header each pass over every column. With this
# many rows, none of them has time even to glance at the cells that short rows leave off.
NAMES = "".join(f",c{at}" for at in range(1, WIDTH))
many = range(2, 100_001)
check("named columns", "sales" + NAMES, [1, *many])
check("a label in the last column", "sales" + PADDING, [f"1{PADDING}note", *many])
check("a first row that may be a header", "NA" + NAMES, [1, *many], has_header=False)
check("values in the last column", PADDING + "sales", [f"{PADDING}{n}" for n in range(1, 501)])
