#!/usr/bin/env python3
"""Compares what the built program, $PROGRAM, makes of dated exports with a plain model.

The model totals an export by hand, with Python's calendar and fractions. The program then has to
tell the same story by period as it tells, row by row, of those totals.
"""
import os
import random
import re
import subprocess
import xml.etree.ElementTree as ET
from collections import namedtuple
from datetime import date, timedelta
from fractions import Fraction

Row = namedtuple("Row", "date value")

LABELS = {
    "day": date.isoformat,
    "week": lambda day: "{}-W{:02}".format(*day.isocalendar()[:2]),
    "month": lambda day: f"{day.year}-{day.month:02}",
    "quarter": lambda day: f"{day.year}-Q{(day.month + 2) // 3}",
    "year": lambda day: f"{day.year}",
}

def run(csv, *options):
    command = [os.environ["PROGRAM"], "--column", "v", *options]
    return subprocess.run(command, input=csv, stdout=subprocess.PIPE, text=True, check=True).stdout

def places_needed(value):
    return next(places for places in range(99) if (value * 10**places).denominator == 1)

def written(value):
    if value is None:
        return ""
    places = places_needed(value)
    whole, fraction = divmod(int(abs(value) * 10**places), 10**places)
    return ("-" if value < 0 else "") + str(whole) + (f".{fraction:0{places}}" if places else "")

def rounded(value, places):
    size = Fraction(int(abs(value) * 10**places + Fraction(1, 2)), 10**places)
    return -size if value < 0 else size

def periods_of(rows, unit):
    """Each period's label, in order, with its rows' values by their numbers in the file."""
    first, last = min(row.date for row in rows), max(row.date for row in rows)
    periods = {LABELS[unit](first + timedelta(days)): {} for days in range((last - first).days + 1)}
    for number, row in enumerate(rows, start=2):
        periods[LABELS[unit](row.date)][number] = row.value
    return periods

def value_of(values, mean_places, zeros):
    if zeros and not values:
        return 0
    if not values or None in values:
        return None
    return rounded(sum(values) / len(values), mean_places) if mean_places else sum(values)

def reworded(note, periods, unit):
    """Turns a note on a row of the totals into the note on its period."""
    letter, label, cause = re.fullmatch(r"(.) (\S+) \(row \d+\): (.*)", note).groups()
    values = periods[label]
    count = {0: "no rows", 1: "1 row"}.get(len(values), f"{len(values)} rows")
    numberless = [number for number, value in values.items() if value is None]
    reason = f"row {numberless[0]} has no number" if numberless else "nothing is dated then"
    cause = cause.replace("the value is missing", reason).replace("rows running", f"{unit}s running")
    return f"{letter} {label} ({count}): {cause}"

def stems_of(svg):
    """Each track's label and value, and its stem if it has one."""
    return [
        (track[0].text, [stem.attrib for stem in track.findall("*[@class='stem']")])
        for track in ET.fromstring(svg).findall(".//*[@class='track']")
    ]

def check(rows, unit, average=False, order="dmy", zeros=False):
    forms = ["{0:%Y-%m-%d}T23:59Z", "{0.year}/{0.month}/{0.day}"]
    forms.append({"dmy": "{0:%d.%m.%Y}", "mdy": "{0.month}/{0.day}/{0.year} 9:30 AM"}[order])
    export = "k,v\n" + "".join(f"{rng.choice(forms).format(day)},{written(value)}\n" for day, value in rows)
    options = ["--by", unit, "--dates", order] + ["--average"] * average + ["--zeros"] * zeros

    periods = periods_of(rows, unit)
    places = max((places_needed(row.value) for row in rows if row.value is not None), default=0)
    totals = "k,v\n" + "".join(
        f"{label},{written(value_of(list(values.values()), places + 2 if average else None, zeros))}\n"
        for label, values in periods.items()
    )

    letters, *notes = run(totals, "--letters").splitlines()
    expected = [letters] + [reworded(note, periods, unit) for note in notes]
    assert run(export, "--letters", *options).splitlines() == expected, (options, export[:999])
    assert stems_of(run(export, *options)) == stems_of(run(totals)), (options, export[:999])

def check_as_if_typed(rows):
    """With --zeros, each day is stitched as it would be if every quiet one had a row of 0."""
    export = "k,v\n" + "".join(f"{day},{written(value)}\n" for day, value in rows)
    typed = export + "".join(f"{day},0\n" for day, values in periods_of(rows, "day").items() if not values)

    def stitched(csv, *options):
        return run(csv, "--letters", *options).splitlines()[0], stems_of(run(csv, *options))

    assert stitched(export, "--by", "day", "--zeros") == stitched(typed, "--by", "day"), export

def export_of(count, first, days, empty_share=0.03):
    scale, spread = 10 ** rng.randint(0, 3), rng.choice([1, 50, 10**25])
    return [
        Row(
            first + timedelta(rng.randrange(days)),
            None if rng.random() < empty_share else Fraction(rng.randint(-spread, spread), scale),
        )
        for _ in range(count)
    ]

rng = random.Random(1)
for unit, days in [("day", 15), ("week", 100), ("month", 400), ("quarter", 1200), ("year", 5000)]:
    starts = [date(1000, 1, 1), date(1969, 12, 25), date(2026, 12, 25), date.max - timedelta(days - 1)]
    for first in starts * 5:
        rows = export_of(rng.choice([1, 10, 40, 100]), first, days)
        check(rows, unit, average=rng.random() < 0.5, order=rng.choice(["dmy", "mdy"]))
        check(rows, unit, zeros=True)

for count in [1, 2, 10, 120] * 5:
    check_as_if_typed(export_of(count, date(2026, 12, 1), 90, empty_share=0.1))

# As many periods as there may be.
check(export_of(100_000, date(2000, 1, 1), 10_000, empty_share=0.001), "day", average=True)
check(export_of(10_000, date(2000, 1, 1), 10_000), "day", zeros=True)
