#!/usr/bin/env python3
"""Follows the saved pictures as a student would, and checks the rules against them alone."""
import cmath
import glob
import itertools
import math
import multiprocessing
import os
import re
import subprocess
import sys
import tempfile
import xml.etree.ElementTree as ElementTree

SVG = "{http://www.w3.org/2000/svg}"
# Pictures are 1,000 units wide, and their numbers are rounded to 0.001. A guide that misses a point
# by less than this is taken to pass through it, which could make a needed guide look spare.
CLOSE = 0.005
LABEL_MIDDLE = 16 - 15j  # from where its text starts
RED = "#cf3a27"
MARK_FIRST = "Mark all this step's dots first. "


def shapes(root, kind):
    return [shape for group in root.iter(SVG + "g") if group.get("class") == kind for shape in group]


def point(shape, x="cx", y="cy"):
    return complex(float(shape.get(x)), float(shape.get(y)))


def is_circle(guide):
    return guide.tag == SVG + "circle"


def slope_at(guide, at):
    """The guide's direction at a point, in degrees, or None if it doesn't pass through it."""
    if is_circle(guide):
        direction = (at - point(guide)) * 1j
        miss = abs(direction) - float(guide.get("r"))
    else:
        direction = point(guide, "x2", "y2") - point(guide, "x1", "y1")
        miss = ((at - point(guide, "x1", "y1")) / direction).imag * abs(direction)
    return math.degrees(cmath.phase(direction)) if abs(miss) < CLOSE else None


def passes(guide, at):
    return slope_at(guide, at) is not None


def can_find(at, paper, given):
    slopes = [slope_at(guide, at) for guide in paper if passes(guide, at)]
    is_firm = any(25 <= (a - b) % 180 <= 155 for a, b in itertools.combinations(slopes, 2))
    return is_firm or any(abs(at - start) < CLOSE for start in given)


def ends(line):
    return point(line, "x1", "y1"), point(line, "x2", "y2")


def meetings(a, b):
    """Where two guides cross. Touching doesn't count, since it locates nothing."""
    if is_circle(b) and not is_circle(a):
        return meetings(b, a)
    if is_circle(b):
        apart = point(b) - point(a)
        if abs(apart) < CLOSE:
            return []
        share = (1 + (float(a.get("r")) ** 2 - float(b.get("r")) ** 2) / abs(apart) ** 2) / 2
        anchor, direction = point(a) + apart * share, apart * 1j
    else:
        anchor, direction = ends(b)[0], ends(b)[1] - ends(b)[0]
    direction /= abs(direction)
    if is_circle(a):
        center = (point(a) - anchor) / direction
        square = float(a.get("r")) ** 2 - center.imag ** 2
        return [anchor + direction * (center.real + side * math.sqrt(square)) for side in (-1, 1) if square > 0]
    start, end = ends(a)
    slant = cross(direction, end - start)
    return [anchor + direction * cross(start - anchor, end - start) / slant] if abs(slant) > CLOSE else []


def can_draw(guide, paper, given):
    """Whether any points at all give this guide, marked or not."""
    unit = abs(given[1])
    met = given + [at for other in paper for at in meetings(guide, other)]
    marks = (at for at in met if abs(at) <= 2.05 * unit and passes(guide, at) and can_find(at, paper, given))
    if is_circle(guide):
        return can_find(point(guide), paper, given) and next(marks, None) is not None
    return any(abs(a - b) >= 0.4 * unit for a, b in itertools.combinations(marks, 2))


def pieces(path):
    """Splits an outline into (start, middle, end) triples."""
    found = []
    for command, text in re.findall(r"([MLA])([^MLAZ]*)", path.get("d")):
        numbers = [float(word) for word in text.split()]
        end = complex(*numbers[-2:])
        if command != "M":
            middle = (start + end) / 2
            if command == "A":
                bulge = numbers[0] - math.sqrt(numbers[0] ** 2 - abs(end - start) ** 2 / 4)
                middle += (end - start) / abs(end - start) * bulge * (-1j if numbers[4] else 1j)
            found.append((start, middle, end))
        start = end
    return found


def center_of(piece):
    """The center of an arc, or None if the piece is straight."""
    start, middle, end = piece
    if middle == (start + end) / 2:
        return None
    ratio = (end - start) / (middle - start)
    return start + (middle - start) * (ratio - abs(ratio) ** 2) / (2j * ratio.imag)


def middle_of(outline):
    return sum(piece[0] for piece in outline) / len(outline)


def samples(outline):
    """Points along an outline, about a unit apart."""
    for piece in outline:
        start, _, end = piece
        center, count = center_of(piece), math.ceil(abs(end - start))
        for at in range(count):
            if center is None:
                yield start + (end - start) * at / count
            else:
                yield center + (start - center) * ((end - center) / (start - center)) ** (at / count)


def cross(a, b):
    return (a.conjugate() * b).imag


def is_inside(at, outline):
    """Counts the chords to the right of a point, and the arcs that bulge over it. None if too close to call."""
    count = 0
    # Each chord ends where the next starts, since an outline's two ends may be rounded apart.
    for piece, (end, _, _) in zip(outline, outline[1:] + outline[:1]):
        start, middle, _ = piece
        center = center_of(piece)
        off_chord = cross(end - start, at - start) / abs(end - start)
        if abs(off_chord) < CLOSE:
            return None
        if center is not None:
            off_arc = abs(at - center) - abs(start - center)
            if abs(off_arc) < CLOSE:
                return None
            count += off_arc < 0 and off_chord * cross(end - start, middle - start) > 0
        count += (start.imag > at.imag) != (end.imag > at.imag) and off_chord * (end - start).imag > 0
    return count % 2 == 1


def follow_step(root, paper, given):
    assert sorted(str(g.attrib) for g in shapes(root, "earlier")) == sorted(str(g.attrib) for g in paper)
    centers = [point(dot) for dot in shapes(root, "centers")]
    through = [point(dot) for dot in shapes(root, "through")]
    for at in centers + through:
        assert can_find(at, paper, given), f"{at} can't be located yet"
        assert abs(at) < 451, f"{at} is off the picture"
    for guide in shapes(root, "new"):
        marks = [at for at in through if passes(guide, at)]
        if is_circle(guide):
            assert point(guide) in centers and marks
        else:
            assert any(abs(a - b) > 0.4 * abs(given[1]) - CLOSE for a, b in itertools.combinations(marks, 2))


def check_outlines(paths, paper, symmetry):
    outlines = [pieces(path) for path in paths]
    for outline in outlines:
        assert abs(outline[0][0] - outline[-1][2]) < CLOSE, "a petal is open"
        for piece in outline:
            assert any(all(passes(guide, at) for at in piece) for guide in paper), "an edge has no guide"
    # A whole circle's pieces may start anywhere, so turned petals are matched by their centers.
    centers = [middle_of(outline) for outline in outlines]
    turn = cmath.exp(2j * math.pi / symmetry)
    assert all(any(abs(center * turn - other) < CLOSE for other in centers) for center in centers)
    assert all(any(abs(-center.conjugate() - other) < CLOSE for other in centers) for center in centers)
    return centers


def can_draw_without(skipped, steps, given):
    """Takes any step that can be taken, until none can. Drawing a guide never loses a point."""
    def is_ready(root, guides):
        dots = [point(dot) for dot in shapes(root, "centers") + shapes(root, "through")]
        return all(can_find(at, paper, given) for at in dots) or all(can_draw(g, paper, given) for g in guides)

    left = [(root, [guide for guide in shapes(root, "new") if guide is not skipped]) for root in steps]
    paper = []
    while step := next((step for step in left if is_ready(*step)), None):
        left.remove(step)
        paper += step[1]
    return not left


def check_no_spare_guide(steps, given):
    edges = [piece for path in shapes(steps[-1], "ink") for piece in pieces(path)]
    for number, root in enumerate(steps, 1):
        for guide in shapes(root, "new"):
            is_inked = any(all(passes(guide, at) for at in piece) for piece in edges)
            assert is_inked or not can_draw_without(guide, steps, given), f"step {number} needn't draw {guide.attrib}"


def has_crowded_dot(root, guides, given, unit_mm):
    """Whether a dot, other than O or A, has another firm crossing of these guides within 2 mm."""
    clearance = 2 * abs(given[1]) / unit_mm - CLOSE
    dots = [point(dot) for dot in shapes(root, "centers") + shapes(root, "through")]
    dots = [at for at in dots if all(abs(at - start) > CLOSE for start in given)]
    return any(
        abs(crossing - at) < clearance and not (passes(a, at) and passes(b, at)) and can_find(crossing, [a, b], [])
        for a, b in itertools.combinations(guides, 2) for crossing in meetings(a, b) for at in dots
    )


def check_points_stand_clear(steps, lines, given, unit_mm):
    """Earlier guides crowd no dot. If a step's own guides would, it says to mark the dots first."""
    for number, (root, line) in enumerate(zip(steps, lines[2:]), 1):
        earlier, new = shapes(root, "earlier"), shapes(root, "new")
        assert not has_crowded_dot(root, earlier, given, unit_mm), f"a dot is crowded in step {number}"
        is_at_risk = len(new) > 1 and has_crowded_dot(root, earlier + new, given, unit_mm)
        assert line.startswith(f"{number}. {MARK_FIRST}") == is_at_risk, line


def check_circles_differ(paper, unit):
    for a, b in itertools.combinations(filter(is_circle, paper), 2):
        gap = abs(point(a) - point(b)) + abs(float(a.get("r")) - float(b.get("r")))
        assert gap > 0.1 * unit - CLOSE, f"{a.attrib} would be taken for {b.attrib}"


def check_nesting(outlines, symmetry):
    """No outline crosses another, leaves the plate or is painted over. One sector stands for all."""
    sampled = [list(samples(outline)) for outline in outlines]
    middles = [sum(points) / len(points) for points in sampled]
    extents = [1 + max(abs(at - middle) for at in points) for middle, points in zip(middles, sampled)]
    for index, points in enumerate(sampled):
        if not any(abs(at) > 1 and abs(cmath.phase(at * 1j)) < math.pi / symmetry for at in points):
            continue
        for other_index, (other, middle, extent) in enumerate(zip(outlines, middles, extents)):
            sides = {abs(at - middle) < extent and is_inside(at, other) for at in points} - {None}
            assert len(sides) < 2, f"outline {index} crosses outline {other_index}"
            assert other_index > 0 or False not in sides, f"outline {index} is off the plate"
            assert other_index < index or True not in sides, f"outline {index} is painted over"


def check_petals_show(outlines):
    """Each petal is uppermost somewhere. Any patch of it that shows lies beside some outline."""
    def beside(outline):
        points = list(samples(outline))
        return (a + (b - a) * side for a, b in zip(points[1::7], points[2::7]) for side in (0.1j, -0.1j))

    for index, outline in enumerate(outlines[1:], 1):
        spots = (at for other in outlines[index:] for at in beside(other) if is_inside(at, outline))
        shows = any(all(is_inside(at, later) is False for later in outlines[index + 1:]) for at in spots)
        assert shows, f"nothing shows of outline {index}"


def color_clashes(paths, symmetry):
    """The pairs of outlines, of different rings, that show in one color on the two sides of an edge."""
    outlines = [pieces(path) for path in paths]
    sampled = [list(samples(outline)) for outline in outlines]
    middles = [middle_of(outline) for outline in outlines]
    extents = [1 + max(abs(at - middle) for at in points) for middle, points in zip(middles, sampled)]
    # The petals of one ring are the same size, and as far from O.
    shapes_of = [complex(abs(middle), sum(abs(a - b) for a, _, b in outline)) for middle, outline in zip(middles, outlines)]

    def uppermost(at):
        near = (index for index in reversed(range(len(outlines))) if abs(at - middles[index]) < extents[index])
        return next((index for index in near if is_inside(at, outlines[index])), None)

    def sides(points, across):
        """What shows just on one side of each point, and this far off on the other."""
        for at, onward in zip(points, points[1:]):
            normal = (onward - at) / abs(onward - at) * math.copysign(1, across) * 1j
            yield uppermost(at - normal * 0.02), uppermost(at + normal * abs(across))

    def is_in_sector(at):
        return abs(at) > 1 and -0.1 < cmath.phase(at * 1j) < math.pi / symmetry + 0.1

    pairs = set()
    for points in sampled:
        for part in (list(part) for is_in, part in itertools.groupby(points, is_in_sector) if is_in):
            # Outlines that only touch are too close to tell apart for a few units.
            pairs |= {pair for pair, run in itertools.groupby(sides(part, 0.02)) if len(list(run)) >= 8}

    # The ink is 3 units wide, and may hide a sliver for a tenth of the plate's radius from its tip.
    for piece in itertools.chain(*outlines):
        points = list(samples([piece])) if is_in_sector(piece[1]) else []
        for run, across in itertools.product([points[22:47], points[-22:-47:-1]], [3, -3]):
            if len(points) > 47 and len(seen := set(sides(run, across))) == 1:
                pairs |= seen

    return [
        (a, b) for a, b in pairs if a is not None and b is not None
        and abs(shapes_of[a] - shapes_of[b]) > 10 * CLOSE and paths[a].get("fill") == paths[b].get("fill")
    ]


def check_instruction(root, words, given):
    """The words have to give the red guide by its labels, and count the rest of its family."""
    picture = root.find(SVG + "svg")
    labels = {label.text: point(label, "x", "y") + LABEL_MIDDLE for label in picture.iter(SVG + "text")}
    assert all(abs(a - b) > 36 for a, b in itertools.combinations(labels.values(), 2)), "the labels collide"

    # A student takes a label to name the dot that's nearest to it.
    marked = [point(dot) for dot in shapes(root, "centers") + shapes(root, "through")]
    named = {name: min(marked, key=lambda dot: abs(dot - at)) for name, at in labels.items()}
    for name, at in named.items():
        assert [abs(at - start) < CLOSE for start in given] == [name == "O", name == "A"], f"{name} is misplaced"

    def is_dotted(name, kind):
        return any(abs(point(dot) - named[name]) < CLOSE for dot in shapes(root, kind))

    *others, red = shapes(root, "new")
    assert [list(group) for group in picture if group.get("stroke") == RED] == [[red]]
    assert all(other.tag == red.tag for other in others)
    first, second = re.findall(r"\b[A-Z]\b", words)
    assert sorted(named) == sorted([first, second])
    assert is_dotted(second, "through") and passes(red, named[second])
    if is_circle(red):
        assert is_dotted(first, "centers") and abs(named[first] - point(red)) < CLOSE
        assert len(shapes(root, "centers")) == 1 + len(others)
        assert all(abs(float(other.get("r")) - float(red.get("r"))) < CLOSE for other in others)
        sentence = f"Put the compass point on {first}, open it to {second} and draw a circle."
        dots = "solid dot" if len(others) == 1 else f"{len(others)} solid dots"
        rest = f" Do the same from the other {dots}, with the same opening, through the points marked."
    else:
        assert is_dotted(first, "through") and passes(red, named[first])
        assert abs(named[first] - named[second]) > 0.4 * abs(given[1]) - CLOSE
        sentence = f"Rule a line through {first} and {second}."
        rest = f" Rule {len(others)} more through the other dots, as shown."
    assert words == sentence + (rest if others else ""), words


def check_captions(steps, lines, given):
    sheet = " ".join(text.text for text in ElementTree.parse("lesson/lesson.svg").iter(SVG + "text"))
    assert all(line in sheet for line in lines), "the sheet differs from what was printed"
    for number, (root, line) in enumerate(zip(steps, lines[2:]), 1):
        caption = root.findall(SVG + "text")
        assert " ".join(text.text for text in caption) == line and line.startswith(f"{number}. ")
        assert float(caption[-1].get("y")) < float(root.get("viewBox").split()[3]), "a caption is cut off"
        if root is not steps[-1]:
            check_instruction(root, line.split(" ", 1)[1].removeprefix(MARK_FIRST), given)

    # An outline that's centered on O is a medallion, and not a petal.
    count = sum(abs(middle_of(pieces(path))) > CLOSE for path in shapes(steps[-1], "ink"))
    assert f"with their {count} petals" in lines[-1]


def check_size(steps, unit_mm, unit, paper_mm):
    """Scales the pictures, where OA is `unit` long, to the millimeters that the lesson gives."""
    dots = [dot for root in steps for dot in shapes(root, "centers") + shapes(root, "through")]
    inked = [at for path in shapes(steps[-1], "ink") for at in samples(pieces(path))]
    reach = max(abs(at) for at in inked + [point(dot) for dot in dots]) / unit
    radii = [float(guide.get("r")) / unit for guide in shapes(steps[-1], "earlier") if is_circle(guide)]
    rounding = CLOSE / unit
    room = paper_mm / 2 - 15
    assert reach < 2.05 + rounding
    assert 0.15 - rounding < min(radii) and max(radii) < 2.05 + rounding
    assert (reach - rounding) * unit_mm <= room, "the lesson runs into the margin"
    assert (max(radii) - rounding) * unit_mm <= 100, "the compass doesn't open that far"
    has_room = (reach + rounding) * (unit_mm + 1) <= room and (max(radii) + rounding) * (unit_mm + 1) <= 100
    assert not has_room, "the lesson is smaller than it need be"


def options_for(symmetry, budget, seed, paper_mm):
    return f"--symmetry {symmetry} --steps {budget} --seed {seed}" + (f" --paper {paper_mm}" if paper_mm else "")


def check(symmetry, budget, seed, paper_mm=None):
    options = options_for(symmetry, budget, seed, paper_mm) + " --out lesson"
    print(options, flush=True)
    words = subprocess.check_output([os.environ["PROGRAM"], *options.split()], text=True)
    steps = [ElementTree.parse(name).getroot() for name in sorted(glob.glob("lesson/step-*.svg"))]
    assert len(steps) <= budget and len(steps) == len(words.splitlines()) - 2
    assert words.startswith(f"Rosette {seed}: symmetry {symmetry}, in {len(steps)} of {budget} steps\n")

    given = [0, point(shapes(steps[0], "through")[0])]
    paper = []
    for root in steps:
        follow_step(root, paper, given)
        paper += shapes(root, "new")

    check_no_spare_guide(steps, given)
    check_circles_differ(paper, abs(given[1]))
    check_captions(steps, words.splitlines(), given)
    assert given[1].real == 0 and given[1].imag < 0, "A isn't straight above O"
    unit_mm = int(re.search(r"A about (\d+) mm above", words.splitlines()[1])[1])
    check_size(steps, unit_mm, abs(given[1]), paper_mm or 210)
    check_points_stand_clear(steps, words.splitlines(), given, unit_mm)

    # The finished ornament is what was inked, at another scale.
    inked = check_outlines(shapes(steps[-1], "ink"), paper, symmetry)
    paths = list(ElementTree.parse("lesson/ornament.svg").iter(SVG + "path"))
    painted = [pieces(path) for path in paths]
    scale = abs(painted[0][0][0]) / abs(pieces(shapes(steps[-1], "ink")[0])[0][0])
    assert len(painted) == len(inked) > symmetry
    for outline, center in zip(painted, inked):
        assert abs(middle_of(outline) - center * scale) < CLOSE
    check_nesting(painted, symmetry)
    check_petals_show(painted)
    clashes = color_clashes(paths, symmetry)
    assert not clashes, f"these outlines share an edge and a color: {clashes}"
    assert len(list(ElementTree.parse("lesson/lesson.svg").iter(SVG + "path"))) == 2 * len(inked)


LARGEST = 2**63 - 1
CASES = [
    (12, LARGEST, -LARGEST), (12, 7, 1), (6, 11, 2), (6, 5, 3), (4, 12, 4), (4, 6, 5),
    (6, 6, 4),  # Rounding OA up once opened the compass too far.
    (4, 7, 213),  # A medallion once lay across the edges that four petals shared.
    (6, 12, 232),  # Two outlines once crossed by a sliver.
    (4, 9, 189),  # This has a medallion besides the plate, which the count of petals leaves out.
    (4, 13, 847190),  # Two dots are so close that the usual place for P is taken.
    (6, 8, 1163),  # Two rings together once covered a third.
    (12, 9, 1122),  # A family's circle once ran close beside one of the opening's.
    (4, 8, 1152),  # An outline's ends are rounded 0.001 apart, level with another's corner.
    (6, 9, 1024),  # A whole step could once be skipped, by taking a later one early.
    (4, 10, 574504),  # So could one guide of a step.
    (6, 10, 1035),  # A center's dot once covered another crossing, 1.2 mm away.
    (4, 7, 23162),  # So did one here, where the budget leaves few designs to choose from.
    (12, 10, 233129),  # Here the gap was 0.3 mm.
    (12, 12, 265), (4, 12, 1086),  # These had crowded points too.
    (4, 12, 262754), (6, 9, 600965, 148),  # A step's own guides crowd its dots.
    (4, 8, 865390), (6, 8, 543017), (4, 12, 456767),  # Neighboring rings once had the same color.
    (4, 9, 7, 100), (4, 6, 198833, 127), (6, 5, 1, 297), (6, 6, 399599, 420),
]


def enter_new_folder():
    os.chdir(tempfile.mkdtemp(dir="."))


if __name__ == "__main__":
    # Given a symmetry, a budget, a seed and perhaps a paper, it follows just that lesson.
    if sys.argv[1:]:
        check(*map(int, sys.argv[1:]))
    else:
        with multiprocessing.Pool(4, enter_new_folder) as pool:
            pool.starmap(check, CASES)
