#!/usr/bin/env python3
"""Stitches large files with the built program, $PROGRAM, and measures the SVG that it writes."""
import os
import random
import re
import subprocess
import xml.etree.ElementTree as ET

SVG = "{http://www.w3.org/2000/svg}"
THREAD = 5  # The most that a thread and its shadow spread beyond its path.
CHARACTER = 7  # The width of a caption's character.


def numbers(text):
    return [float(number) for number in re.findall(r"-?[\d.]+", text)]


def extent(element, shapes):
    """The box around all that an element draws, as (left, top, right, bottom)."""
    boxes = [box for box in (extent(child, shapes) for child in element) if box]
    x, y = float(element.get("x", 0)), float(element.get("y", 0))
    if element.tag == SVG + "rect":
        boxes.append((x, y, x + float(element.get("width")), y + float(element.get("height"))))
    elif element.tag == SVG + "text":
        half = len(element.text or "") * CHARACTER / 2
        boxes.append((x - half, y - 12, x + half, y + 4))
    elif element.tag == SVG + "use":
        left, top, right, bottom = shapes[element.get("href")[1:]]
        boxes.append((left + x, top + y, right + x, bottom + y))
    elif element.tag == SVG + "path":
        # The ends of straight stitches. Curves are only used inside a face.
        points = [numbers(pair) for pair in re.findall(r"[ML](-?[\d.]+ -?[\d.]+)", element.get("d"))]
        boxes += [(x - THREAD, y - THREAD, x + THREAD, y + THREAD) for x, y in points]
    if not boxes:
        return None

    dx, dy = numbers(element.get("transform", "0 0"))[:2]
    lefts, tops, rights, bottoms = zip(*boxes)
    return min(lefts) + dx, min(tops) + dy, max(rights) + dx, max(bottoms) + dy


def check(values):
    csv = "day,value\n" + "".join(f"<day {at} & night>,{value}\n" for at, value in enumerate(values))
    svg = subprocess.run([os.environ["PROGRAM"]], input=csv.encode(), stdout=subprocess.PIPE, check=True)
    root = ET.fromstring(svg.stdout)
    shapes = {shape.get("id"): extent(shape, {}) for shape in root.find(SVG + "defs")}

    def of_class(name):
        return root.findall(f".//*[@class='{name}']")

    tracks = of_class("track")
    assert len(tracks) == len(values)
    mishaps = sum(any("#foot-" in use.get("href") for use in track.iter(SVG + "use")) for track in tracks)
    assert len(of_class("note")) == len(of_class("bandage")) == mishaps

    # A ridge shears its figures together, so those that are apart before the shear are apart after it.
    ridges = of_class("ridge")
    assert ridges[-1][-1].get("class") == "snake"
    floor = 0
    for ridge in ridges:
        baseline = numbers(ridge.get("transform"))[5]
        boxes = [extent(figure, shapes) for figure in ridge]
        assert all(before[2] <= after[0] for before, after in zip(boxes, boxes[1:]))
        assert baseline + min(box[1] for box in boxes) >= floor
        floor = baseline + max(box[3] for box in boxes)


rng = random.Random(1)
check([1])
check([rng.choice([-280, 280, 0, ""]) for _ in range(500)])
check([7] * 1000)
check([rng.choice(["", 900]) if rng.random() < 0.02 else rng.randint(-20, 20) for _ in range(20_000)])
