#!/usr/bin/env python3
"""Works out the arcs and their words from a lesson's pictures of whole guides, and holds --arcs to them."""
import cmath
import itertools
import math
import os
import pathlib
import xml.etree.ElementTree as ElementTree

from pictures import CLOSE, LARGEST, MARK_FIRST, RED, SVG, Lesson, can_find, check_all, dots, ends
from pictures import is_circle, named_dots, passes, point, samples, segments, shapes

SLACK = 0.005  # millimeters, for the rounding of the pictures' numbers


class Guide:
    """A whole guide. Spans along it are (start, end) pairs, in millimeters on paper."""

    def __init__(self, shape, step, mm_per_unit):
        self.shape, self.step, self.mm_per_unit = shape, step, mm_per_unit
        self.radius = float(shape.get("r")) if is_circle(shape) else None
        self.around = self.radius and math.tau * self.radius * mm_per_unit
        self.needs, self.drawn = [], []

    def position(self, at):
        if self.radius:
            return cmath.phase(at - point(self.shape)) % math.tau * self.radius * self.mm_per_unit
        return abs(at - ends(self.shape)[0]) * self.mm_per_unit

    def span(self, points):
        """The span that passes the points in turn. Neighbors are under a half turn apart."""
        first = last = self.position(points[0])
        for at in points[1:]:
            last += math.remainder(self.position(at) - last, self.around or math.inf)
        return min(first, last), max(first, last)

    def in_every_turn(self, spans):
        shifts = [turn * self.around for turn in range(-3, 4)] if self.radius else [0]
        return sorted((start + shift, end + shift) for start, end in spans for shift in shifts)

    def is_whole(self):
        return self.drawn == [(0, self.around)]

    def is_drawn_along(self, start, end):
        spans = self.in_every_turn(self.drawn)
        return self.is_whole() or any(a - SLACK <= start and end <= b + SLACK for a, b in spans)

    def called_for(self):
        if not self.radius:
            return [(min(start for start, _ in self.needs) - 8, max(end for _, end in self.needs) + 8)]
        arcs = []
        for start, end in self.in_every_turn([(start - 8, end + 8) for start, end in self.needs]):
            if arcs and start - arcs[-1][1] < 20:
                arcs[-1][1] = max(arcs[-1][1], end)
            else:
                arcs.append([start, end])
        if abs(point(self.shape)) < CLOSE or any(end - start > self.around for start, end in arcs):
            return [(0, self.around)]
        return [arc for arc in arcs if 0 <= arc[0] < self.around]

    def span_shown(self, shape, zoom):
        """What a shape in a picture of arcs draws of this guide, if it lies on it."""
        if is_circle(shape):
            center, radius = point(shape) * zoom, float(shape.get("r")) * zoom
            return (0, self.around) if all(passes(self.shape, center + radius * 1j**k) for k in range(4)) else None
        points = [at * zoom for at in points_along(shape)]
        return self.span(points) if all(passes(self.shape, at) for at in points) else None


def points_along(shape):
    if shape.tag == SVG + "line":
        start, end = ends(shape)
        return [start, (start + end) / 2, end]
    return [at for segment in segments(shape) for at in segment]


def firm_pairs(at, guides, step):
    through = [guide for guide in guides if guide.step < step and passes(guide.shape, at)]
    return [(a, b) for a, b in itertools.combinations(through, 2) if can_find(at, [a.shape, b.shape], [])]


def is_among(at, points):
    return any(abs(at - other) < CLOSE for other in points)


def read_pencil(steps, guides, zoom):
    drawn = []
    for number, root in enumerate(steps, 1):
        assert sorted(str(shape.attrib) for shape in shapes(root, "earlier")) == sorted(drawn)
        for shape in shapes(root, "new"):
            drawn.append(str(shape.attrib))
            [guide] = [guide for guide in guides if guide.step == number and guide.span_shown(shape, zoom)]
            guide.drawn.append(guide.span_shown(shape, zoom))


def check_points(whole, guides, given):
    """Each dot is on a crossing with long arms. Also notes where that makes guides needed."""
    used = list(given)
    for number, root in enumerate(whole, 1):
        for at in dots(root):
            pairs = firm_pairs(at, guides, number)
            assert is_among(at, given) or any(
                all(guide.is_drawn_along(guide.position(at) - 8, guide.position(at) + 8) for guide in pair)
                for pair in pairs
            ), f"{at} can't be found in step {number}"
            if not is_among(at, used):
                used.append(at)
                for guide in itertools.chain(*pairs):
                    guide.needs.append(guide.span([at]))


def check_edges(whole, guides):
    """Each inked edge is on pencil work. Also notes that its guide is needed there."""
    for path in shapes(whole[-1], "ink"):
        for segment in segments(path):
            [guide] = [guide for guide in guides if all(passes(guide.shape, at) for at in segment)]
            assert guide.is_drawn_along(*guide.span(segment)), f"{segment} is inked on bare paper"
            guide.needs.append(guide.span(segment))


def is_drawn_as_called_for(guide):
    spans, drawn = guide.called_for(), guide.in_every_turn(guide.drawn)
    return len(spans) == len(guide.drawn) and all(any(math.dist(a, b) < SLACK for b in drawn) for a in spans)


def check_no_spare_pencil(whole, guides):
    for guide in guides:
        # A picture doesn't say which two of the dots on a blue line are its own.
        marks = [guide.span([at]) for at in dots(whole[guide.step - 1]) if passes(guide.shape, at)]
        needs = guide.needs
        for own in [()] if guide.radius else itertools.combinations(marks, 2):
            guide.needs = needs + list(own)
            if is_drawn_as_called_for(guide):
                break
        else:
            assert False, f"step {guide.step} draws {guide.drawn}, and not {guide.called_for()}"


def check_nothing_is_cut_off(root):
    for shape in shapes(root, "earlier"):
        if is_circle(shape):
            points = [point(shape) + float(shape.get("r")) * 1j**k for k in range(4)]
        else:
            points = points_along(shape) + list(samples(segments(shape)) if shape.get("d") else [])
        assert all(max(abs(at.real), abs(at.imag)) < 495 for at in points), f"{shape.attrib} is cut off"


def check_red(root, red, zoom):
    """The red guide's pencil work is solid, and just the rest of a circle is dashed."""
    groups = [group for group in root.iter(SVG + "g") if group.get("stroke") == RED]
    solid = [red.span_shown(shape, zoom) for group in groups if not group.get("stroke-dasharray") for shape in group]
    dashed = [red.span_shown(shape, zoom) for group in groups if group.get("stroke-dasharray") for shape in group]
    assert solid == red.drawn
    if red.radius and not red.is_whole():
        spans = red.in_every_turn(solid + dashed)
        assert all(abs(a[1] - b[0]) < SLACK for a, b in zip(spans, spans[1:]) if abs(a[0]) <= red.around)
    else:
        assert not dashed


def check_same_marks(root, whole_root, zoom):
    def marks(picture):
        inked = [at for path in shapes(picture, "ink") for at in points_along(path)]
        return dots(picture) + list(named_dots(picture).values()) + inked

    assert list(named_dots(root)) == list(named_dots(whole_root))
    assert len(shapes(root, "centers")) == len(shapes(whole_root, "centers"))
    assert all(abs(a * zoom - b) < CLOSE for a, b in zip(marks(root), marks(whole_root), strict=True))


def reworded(line, root, guides):
    number, words = line.split(". ", 1)
    warning = MARK_FIRST if words.startswith(MARK_FIRST) else ""
    words, places = words.removeprefix(warning), ""
    for name, at in sorted(named_dots(root).items()):
        if name in "PQ":
            later, other = min((b.step, a.step) for a, b in firm_pairs(at, guides, int(number)))
            steps = f"step {later}" if later == other else f"steps {other} and {later}"
            places += f"{name} is where guides of {steps} cross. "

    *blue, red = [guide for guide in guides if guide.step == int(number)]
    if not red.radius:
        words = words.replace(".", ", only as far as shown.", 1)
    elif not all(guide.is_whole() for guide in blue + [red]):
        def counted(count, noun):
            return noun if count == 1 else f"{count} {noun}s"

        words = words.split("draw a circle")[0] + f"swing the {counted(len(red.drawn), 'red arc')}."
        if blue:
            arcs = counted(sum(len(guide.drawn) for guide in blue), "blue arc")
            words += f" Keep the opening, and swing the {arcs} from the other {counted(len(blue), 'solid dot')}."
    return f"{number}. {warning}{places}{words}"


def check_panels(lesson):
    for root, panel, line in zip(lesson.steps, lesson.sheet.findall(SVG + "g")[1:], lesson.lines[2:], strict=True):
        assert [ElementTree.tostring(part).strip() for part in root[2:]] == [
            ElementTree.tostring(part).strip() for part in panel
        ], "the sheet differs from a step"
        caption = root.findall(SVG + "text")
        assert " ".join(text.text for text in caption) == line
        bottom = float(caption[-1].get("y")) + float(caption[-1].get("font-size")) / 2
        assert bottom < float(root.get("viewBox").split()[3]), "a caption is cut off"


def check(symmetry, budget, seed, paper_mm=None):
    plain = Lesson("whole", symmetry, budget, seed, paper_mm)
    lesson = Lesson("arcs", symmetry, budget, seed, paper_mm, arcs=True)
    whole, steps, given = plain.steps, lesson.steps, plain.given
    assert sorted(os.listdir("arcs")) == sorted(os.listdir("whole"))
    assert pathlib.Path("arcs/ornament.svg").read_bytes() == pathlib.Path("whole/ornament.svg").read_bytes()

    # Everything is measured in the pictures of whole guides, which are larger by `zoom`.
    zoom = abs(given[1]) / abs(lesson.given[1])
    mm_per_unit = lesson.oa_mm / abs(given[1])
    guides = [Guide(shape, number, mm_per_unit) for number, root in enumerate(whole, 1) for shape in shapes(root, "new")]

    read_pencil(steps, guides, zoom)
    check_points(whole, guides, given)
    check_edges(whole, guides)
    check_no_spare_pencil(whole, guides)
    check_nothing_is_cut_off(steps[-1])
    for root, whole_root in zip(steps, whole):
        check_same_marks(root, whole_root, zoom)
    for number, root in enumerate(steps[:-1], 1):
        check_red(root, [guide for guide in guides if guide.step == number][-1], zoom)
    assert not any("stroke-dasharray" in part.attrib for part in steps[-1].iter())

    instructions = [reworded(line, root, guides) for line, root in zip(plain.lines[2:-1], whole)]
    assert lesson.lines == plain.lines[:2] + instructions + plain.lines[-1:], lesson.lines
    check_panels(lesson)


CASES = [
    (12, LARGEST, -LARGEST), (12, 10, 5), (6, 10, 1035), (4, 9, 7), (6, 9, 600965),
    (6, 5, 1),  # All its circles are whole.
    (4, 13, 847190),  # Two dots are so close that the usual place for P is taken.
    (6, 6, 399599),  # The scale for whole guides would cut off some of its pencil work.
    (12, 9, 92),  # Its needs close up all around a circle, across the place where the angles start.
    (4, 12, 262754), (6, 9, 600965, 148),  # A step says to mark its dots first.
    (4, 9, 7, 100), (6, 10, 1035, 148), (6, 6, 399599, 420),
]

if __name__ == "__main__":
    check_all(check, CASES)
