#!/usr/bin/env python3
"""Stitches large files with the built program, $PROGRAM, and measures the SVG that it writes."""
import math
import os
import random
import re
import subprocess
import xml.etree.ElementTree as ET
from collections import namedtuple

SVG = "{http://www.w3.org/2000/svg}"
THREAD = 5  # The most that a thread and its shadow spread beyond its path.
CHARACTER = 0.61  # The width of a character, as a share of the font's size.

Box = namedtuple("Box", "left top right bottom")


def numbers(text):
    return [float(number) for number in re.findall(r"-?[\d.]+", text)]


def around(points):
    xs, ys = zip(*points)
    return Box(min(xs), min(ys), max(xs), max(ys))


def corners(box):
    return [(x, y) for x in (box.left, box.right) for y in (box.top, box.bottom)]


def holds(outer, inner):
    return around(corners(outer) + corners(inner)) == outer


def transformed(points, element):
    for kind, arguments in reversed(re.findall(r"(\w+)\((.*?)\)", element.get("transform", ""))):
        given = numbers(arguments)
        cos, sin = math.cos(math.radians(given[0])), math.sin(math.radians(given[0]))
        a, b, c, d, e, f = {
            "matrix": given,
            "translate": (1, 0, 0, 1, *given),
            "scale": (given[0], 0, 0, given[-1], 0, 0),
            "rotate": (cos, sin, -sin, cos, 0, 0),
        }[kind]
        points = [(a * x + c * y + e, b * x + d * y + f) for x, y in points]
    return points


def drawn_length(element, size):
    """Beyond ASCII, a viewer may use a font of any width, unless it's told what length to fill."""
    text = element.text or ""
    if text.isascii():
        return len(text) * size * CHARACTER
    assert element.get("lengthAdjust") == "spacingAndGlyphs", f"{text!r} may be of any length"
    return float(element.get("textLength"))


class Cloth:
    def __init__(self, svg):
        self.root = ET.fromstring(svg)
        self.parents = {child: parent for parent in self.root.iter() for child in parent}
        self.styles = dict(re.findall(r"\.(\w+) \{(.*?)\}", self.root.find(SVG + "style").text))
        self.shapes = {shape.get("id"): self.extent(shape) for shape in self.root.find(SVG + "defs")}

    def of_class(self, name):
        return self.root.findall(f".//*[@class='{name}']")

    def extent(self, element):
        """The box around all that an element draws, as its parent sees it."""
        points = [corner for box in map(self.extent, element) if box for corner in corners(box)]
        x, y = float(element.get("x", 0)), float(element.get("y", 0))
        if element.tag == SVG + "rect":
            points += [(x, y), (x + float(element.get("width")), y + float(element.get("height")))]
        elif element.tag == SVG + "text":
            style = self.styles[element.get("class")]
            size = float(re.search(r"font-size: ([\d.]+)px", style)[1])
            length = drawn_length(element, size)
            left = x - length / 2 if "text-anchor: middle" in style else x
            points += [(left, y - 1.05 * size), (left + length, y + 0.35 * size)]
        elif element.tag == SVG + "use":
            points += [(x + dx, y + dy) for dx, dy in corners(self.shapes[element.get("href")[1:]])]
        elif element.tag == SVG + "path":
            # The ends of straight stitches. Curves are only used inside a face.
            ends = map(numbers, re.findall(r"[ML](-?[\d.]+ -?[\d.]+)", element.get("d")))
            points += [(x + spread, y + spread) for x, y in ends for spread in (-THREAD, THREAD)]
        return around(transformed(corners(around(points)), element)) if points else None

    def place(self, element):
        """The same box, on the cloth."""
        points = corners(self.extent(element))
        while (element := self.parents.get(element)) is not None:
            points = transformed(points, element)
        return around(points)


def check_tracks_keep_apart(cloth):
    # A ridge shears its figures together, so those that are apart before the shear are apart after it.
    ridges = cloth.of_class("ridge")
    assert ridges[-1][-1].get("class") == "snake"
    floor = 0
    for ridge in ridges:
        baseline = numbers(ridge.get("transform"))[5]
        boxes = [cloth.extent(figure) for figure in ridge]
        assert all(before.right <= after.left for before, after in zip(boxes, boxes[1:]))
        assert baseline + min(box.top for box in boxes) >= floor
        floor = baseline + max(box.bottom for box in boxes)


def check_all_is_in_sight(cloth):
    width, height = float(cloth.root.get("width")), float(cloth.root.get("height"))
    assert numbers(cloth.root.get("viewBox")) == [0, 0, width, height]

    # The frame is the whole cloth less two openings, and is drawn over everything else.
    frame = cloth.root.find("*[@fill='url(#motif)']")
    assert frame.get("fill-rule") == "evenodd"
    whole, upper, lower = (Box(*numbers(part)[:4]) for part in frame.get("d").split("M")[1:])
    assert whole == (0, 0, width, height) and holds(whole, upper) and holds(whole, lower)
    assert upper.bottom < lower.top

    banner = cloth.place(cloth.parents[cloth.of_class("remark")[0]])
    assert holds(upper, banner)
    for figure in cloth.of_class("track") + cloth.of_class("snake"):
        assert holds(upper._replace(top=banner.bottom), cloth.place(figure))
    for note in cloth.of_class("note") + cloth.of_class("remark")[1:]:
        assert holds(lower, cloth.place(note))

    # What's drawn later covers what's drawn earlier, so no sand may follow a ridge's figures.
    ridges = cloth.of_class("ridge")
    assert list(cloth.parents[ridges[0]])[-len(ridges):] == ridges

    # A viewer draws nothing for a shape or a pattern that isn't defined.
    defined = [element.get("id") for element in cloth.root.iter() if element.get("id")]
    assert len(defined) == len(set(defined))
    for element in cloth.root.iter():
        for name in re.findall(r"^#(.*)", element.get("href", "")):
            assert name in defined
        for name in re.findall(r"url\(#(.*)\)", element.get("fill", "")):
            assert name in defined


def check_it_tells_the_story(cloth, printed):
    letters, *explanations = printed.decode().split("\n")[:-1]
    assert "".join(map(letter_of, cloth.of_class("track"))) == letters

    # A line of a note may end inside a long word, so spaces can't be compared.
    for note, explanation in zip(cloth.of_class("note"), explanations, strict=True):
        heading, cause = (
            "".join(line.text or "" for line in note if line.get("class") == style)
            for style in ("heading", "cause")
        )
        assert f"{letter_of(note)}{heading}:{cause}".replace(" ", "") == explanation.replace(" ", "")


def letter_of(element):
    feet = {"#foot-o": "O", "#foot-z": "Z", "#foot-w": "W", "#foot-dent": "_"}
    return "".join(feet.get(use.get("href"), "") for use in element.iter(SVG + "use")) or "J"


def quoted(cell):
    return '"' + str(cell).replace('"', '""') + '"'


def check(values, label=lambda at: f"<day {at} & night>", title="value"):
    rows = [("day", title)] + [(label(at), value) for at, value in enumerate(values)]
    csv = "".join(f"{quoted(first)},{quoted(second)}\n" for first, second in rows)

    def run(*options):
        command = [os.environ["PROGRAM"], "--column", "2", "--separator", "comma", *options]
        return subprocess.run(command, input=csv.encode(), stdout=subprocess.PIPE, check=True).stdout

    cloth = Cloth(run())

    tracks = cloth.of_class("track")
    assert len(tracks) == len(values)
    mishaps = sum(any("#foot-" in use.get("href") for use in track.iter(SVG + "use")) for track in tracks)
    assert len(cloth.of_class("note")) == len(cloth.of_class("bandage")) == mishaps

    check_tracks_keep_apart(cloth)
    check_all_is_in_sight(cloth)
    check_it_tells_the_story(cloth, run("--letters"))


rng = random.Random(1)
check([1])
check([-1])
check([280] * 30)
check([rng.choice([-280, 280, 0, ""]) for _ in range(500)])
check([7] * 1000)
check([rng.choice(["", 900]) if rng.random() < 0.02 else rng.randint(-20, 20) for _ in range(20_000)])

# Each of these is a label, a cell and the column's name.
for hostile in ["</text></svg>", "]]><!--", "&amp;&#0;", "'\" x=\"", "\0\x1b\x7f", "a\r\nb\t", "W" * 9]:
    text = hostile * 30
    check([1, 2, 3, 900, 4, 4, 4, text, ""], label=lambda at: text, title=text)

for foreign in ["ഇരുപത്തിയഞ്ച് ", "東京都", "مبيعات ", "﷽", "Ⅷ—", "😀"]:
    text = foreign * 30
    check([1, 2, 3, 900, 4, 4, 4, text, ""], label=lambda at: text, title=text)
