"""Runs the built program and reads its pictures, for follow.py and follow_arcs.py.

Points are complex numbers, in the pictures' units. Nothing here is shared with the program.
"""
import cmath
import glob
import itertools
import math
import multiprocessing
import os
import re
import subprocess
import sys
import tempfile
import xml.etree.ElementTree as ElementTree

SVG = "{http://www.w3.org/2000/svg}"
# Pictures are 1,000 units wide, and their numbers are rounded to 0.001. A guide that misses a point
# by less than this is taken to pass through it, which could make a needed guide look spare.
CLOSE = 0.005
LABEL_MIDDLE = 16 - 15j  # from where its text starts
RED = "#cf3a27"
MARK_FIRST = "Mark all this step's dots first. "
LARGEST = 2**63 - 1  # of the budgets and seeds


class Lesson:
    """What one run printed, and the pictures that it saved in `folder`."""

    def __init__(self, folder, symmetry, budget, seed, paper_mm=None, arcs=False):
        options = f"--symmetry {symmetry} --steps {budget} --seed {seed}"
        options += (f" --paper {paper_mm}" if paper_mm else "") + (" --arcs" if arcs else "")
        print(options, flush=True)
        words = subprocess.check_output([os.environ["PROGRAM"], *options.split(), "--out", folder], text=True)
        self.lines = words.splitlines()
        self.steps = [ElementTree.parse(name).getroot() for name in sorted(glob.glob(f"{folder}/step-*.svg"))]
        self.sheet = ElementTree.parse(f"{folder}/lesson.svg").getroot()
        self.given = [0, point(shapes(self.steps[0], "through")[0])]  # O and A
        self.oa_mm = int(re.search(r"A about (\d+) mm above", self.lines[1])[1])


def enter_new_folder():
    os.chdir(tempfile.mkdtemp(dir="."))


def check_all(check, cases):
    """A case is a symmetry, a budget, a seed and perhaps a paper. One on the command line replaces them all."""
    if sys.argv[1:]:
        check(*map(int, sys.argv[1:]))
    else:
        with multiprocessing.Pool(4, enter_new_folder) as pool:
            pool.starmap(check, cases)


def shapes(root, kind):
    return [shape for group in root.iter(SVG + "g") if group.get("class") == kind for shape in group]


def point(shape, x="cx", y="cy"):
    return complex(float(shape.get(x)), float(shape.get(y)))


def dots(root):
    return [point(dot) for dot in shapes(root, "centers") + shapes(root, "through")]


def labels(root):
    """The middle of each label, by its name."""
    return {label.text: point(label, "x", "y") + LABEL_MIDDLE for label in root.find(SVG + "svg").iter(SVG + "text")}


def named_dots(root):
    """A student takes a label to name the dot that's nearest to it."""
    return {name: min(dots(root), key=lambda dot: abs(dot - at)) for name, at in labels(root).items()}


def is_circle(guide):
    return guide.tag == SVG + "circle"


def slope_at(guide, at):
    """The guide's direction at a point, in degrees, or None if it doesn't pass through it."""
    if is_circle(guide):
        direction = (at - point(guide)) * 1j
        miss = abs(direction) - float(guide.get("r"))
    else:
        direction = point(guide, "x2", "y2") - point(guide, "x1", "y1")
        miss = ((at - point(guide, "x1", "y1")) / direction).imag * abs(direction)
    return math.degrees(cmath.phase(direction)) if abs(miss) < CLOSE else None


def passes(guide, at):
    return slope_at(guide, at) is not None


def can_find(at, drawn, given):
    slopes = [slope_at(guide, at) for guide in drawn if passes(guide, at)]
    is_firm = any(25 <= (a - b) % 180 <= 155 for a, b in itertools.combinations(slopes, 2))
    return is_firm or any(abs(at - start) < CLOSE for start in given)


def ends(line):
    return point(line, "x1", "y1"), point(line, "x2", "y2")


def segments(path):
    """Splits an outline into (start, middle, end) triples."""
    found = []
    for command, text in re.findall(r"([MLA])([^MLAZ]*)", path.get("d")):
        numbers = [float(word) for word in text.split()]
        end = complex(*numbers[-2:])
        if command != "M":
            middle = (start + end) / 2
            if command == "A":
                bulge = numbers[0] - math.sqrt(numbers[0] ** 2 - abs(end - start) ** 2 / 4)
                middle += (end - start) / abs(end - start) * bulge * (-1j if numbers[4] else 1j)
            found.append((start, middle, end))
        start = end
    return found


def center_of(segment):
    """The center of an arc, or None if the segment is straight."""
    start, middle, end = segment
    if middle == (start + end) / 2:
        return None
    ratio = (end - start) / (middle - start)
    return start + (middle - start) * (ratio - abs(ratio) ** 2) / (2j * ratio.imag)


def samples(outline):
    """Points along an outline, about a unit apart."""
    for segment in outline:
        start, _, end = segment
        center, count = center_of(segment), math.ceil(abs(end - start))
        for at in range(count):
            if center is None:
                yield start + (end - start) * at / count
            else:
                yield center + (start - center) * ((end - center) / (start - center)) ** (at / count)
