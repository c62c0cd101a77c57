#!/usr/bin/env python3
"""Follows the saved pictures as a student would, and checks the rules against them alone."""
import cmath
import itertools
import math
import re
import xml.etree.ElementTree as ElementTree

from pictures import CLOSE, LARGEST, MARK_FIRST, RED, SVG, Lesson, can_find, center_of, check_all, dots, ends
from pictures import is_circle, labels, named_dots, passes, point, samples, segments, shapes


def meetings(a, b):
    """Where two guides cross. Touching doesn't count, since it locates nothing."""
    if is_circle(b) and not is_circle(a):
        return meetings(b, a)
    if is_circle(b):
        apart = point(b) - point(a)
        if abs(apart) < CLOSE:
            return []
        share = (1 + (float(a.get("r")) ** 2 - float(b.get("r")) ** 2) / abs(apart) ** 2) / 2
        anchor, direction = point(a) + apart * share, apart * 1j
    else:
        anchor, direction = ends(b)[0], ends(b)[1] - ends(b)[0]
    direction /= abs(direction)
    if is_circle(a):
        center = (point(a) - anchor) / direction
        square = float(a.get("r")) ** 2 - center.imag ** 2
        return [anchor + direction * (center.real + side * math.sqrt(square)) for side in (-1, 1) if square > 0]
    start, end = ends(a)
    slant = cross(direction, end - start)
    return [anchor + direction * cross(start - anchor, end - start) / slant] if abs(slant) > CLOSE else []


def can_draw(guide, drawn, given):
    """Whether any points at all give this guide, marked or not."""
    oa = abs(given[1])
    met = given + [at for other in drawn for at in meetings(guide, other)]
    marks = (at for at in met if abs(at) <= 2.05 * oa and passes(guide, at) and can_find(at, drawn, given))
    if is_circle(guide):
        return can_find(point(guide), drawn, given) and next(marks, None) is not None
    return any(abs(a - b) >= 0.4 * oa for a, b in itertools.combinations(marks, 2))


def middle_of(outline):
    return sum(segment[0] for segment in outline) / len(outline)


def cross(a, b):
    return (a.conjugate() * b).imag


def is_inside(at, outline):
    """Counts the chords to the right of a point, and the arcs that bulge over it. None if too close to call."""
    count = 0
    # Each chord ends where the next starts, since an outline's two ends may be rounded apart.
    for segment, (end, _, _) in zip(outline, outline[1:] + outline[:1]):
        start, middle, _ = segment
        center = center_of(segment)
        off_chord = cross(end - start, at - start) / abs(end - start)
        if abs(off_chord) < CLOSE:
            return None
        if center is not None:
            off_arc = abs(at - center) - abs(start - center)
            if abs(off_arc) < CLOSE:
                return None
            count += off_arc < 0 and off_chord * cross(end - start, middle - start) > 0
        count += (start.imag > at.imag) != (end.imag > at.imag) and off_chord * (end - start).imag > 0
    return count % 2 == 1


def follow_step(root, drawn, given):
    assert sorted(str(g.attrib) for g in shapes(root, "earlier")) == sorted(str(g.attrib) for g in drawn)
    centers = [point(dot) for dot in shapes(root, "centers")]
    through = [point(dot) for dot in shapes(root, "through")]
    for at in centers + through:
        assert can_find(at, drawn, given), f"{at} can't be located yet"
        assert abs(at) < 451, f"{at} is off the picture"
    for guide in shapes(root, "new"):
        marks = [at for at in through if passes(guide, at)]
        if is_circle(guide):
            assert point(guide) in centers and marks
        else:
            assert any(abs(a - b) > 0.4 * abs(given[1]) - CLOSE for a, b in itertools.combinations(marks, 2))


def check_outlines(paths, drawn, symmetry):
    outlines = [segments(path) for path in paths]
    for outline in outlines:
        assert abs(outline[0][0] - outline[-1][2]) < CLOSE, "a petal is open"
        for segment in outline:
            assert any(all(passes(guide, at) for at in segment) for guide in drawn), "an edge has no guide"
    # A whole circle's segments may start anywhere, so turned petals are matched by their centers.
    centers = [middle_of(outline) for outline in outlines]
    turn = cmath.exp(2j * math.pi / symmetry)
    assert all(any(abs(center * turn - other) < CLOSE for other in centers) for center in centers)
    assert all(any(abs(-center.conjugate() - other) < CLOSE for other in centers) for center in centers)
    return centers


def can_draw_without(skipped, steps, given):
    """Takes any step that can be taken, until none can. Drawing a guide never loses a point."""
    def is_ready(root, guides):
        return all(can_find(at, drawn, given) for at in dots(root)) or all(can_draw(g, drawn, given) for g in guides)

    left = [(root, [guide for guide in shapes(root, "new") if guide is not skipped]) for root in steps]
    drawn = []
    while step := next((step for step in left if is_ready(*step)), None):
        left.remove(step)
        drawn += step[1]
    return not left


def check_no_spare_guide(steps, given):
    edges = [segment for path in shapes(steps[-1], "ink") for segment in segments(path)]
    for number, root in enumerate(steps, 1):
        for guide in shapes(root, "new"):
            is_inked = any(all(passes(guide, at) for at in segment) for segment in edges)
            assert is_inked or not can_draw_without(guide, steps, given), f"step {number} needn't draw {guide.attrib}"


def has_crowded_dot(root, guides, given, oa_mm):
    """Whether a dot, other than O or A, has another firm crossing of these guides within 2 mm."""
    clearance = 2 * abs(given[1]) / oa_mm - CLOSE
    found = [at for at in dots(root) if all(abs(at - start) > CLOSE for start in given)]
    return any(
        abs(crossing - at) < clearance and not (passes(a, at) and passes(b, at)) and can_find(crossing, [a, b], [])
        for a, b in itertools.combinations(guides, 2) for crossing in meetings(a, b) for at in found
    )


def check_points_stand_clear(steps, lines, given, oa_mm):
    """Earlier guides crowd no dot. If a step's own guides would, it says to mark the dots first."""
    for number, (root, line) in enumerate(zip(steps, lines[2:]), 1):
        earlier, new = shapes(root, "earlier"), shapes(root, "new")
        assert not has_crowded_dot(root, earlier, given, oa_mm), f"a dot is crowded in step {number}"
        is_at_risk = len(new) > 1 and has_crowded_dot(root, earlier + new, given, oa_mm)
        assert line.startswith(f"{number}. {MARK_FIRST}") == is_at_risk, line


def check_circles_differ(drawn, oa):
    for a, b in itertools.combinations(filter(is_circle, drawn), 2):
        gap = abs(point(a) - point(b)) + abs(float(a.get("r")) - float(b.get("r")))
        assert gap > 0.1 * oa - CLOSE, f"{a.attrib} would be taken for {b.attrib}"


def check_nesting(outlines, symmetry):
    """No outline crosses another, leaves the plate or is painted over. One sector stands for all."""
    sampled = [list(samples(outline)) for outline in outlines]
    middles = [sum(points) / len(points) for points in sampled]
    extents = [1 + max(abs(at - middle) for at in points) for middle, points in zip(middles, sampled)]
    for index, points in enumerate(sampled):
        if not any(abs(at) > 1 and abs(cmath.phase(at * 1j)) < math.pi / symmetry for at in points):
            continue
        for other_index, (other, middle, extent) in enumerate(zip(outlines, middles, extents)):
            sides = {abs(at - middle) < extent and is_inside(at, other) for at in points} - {None}
            assert len(sides) < 2, f"outline {index} crosses outline {other_index}"
            assert other_index > 0 or False not in sides, f"outline {index} is off the plate"
            assert other_index < index or True not in sides, f"outline {index} is painted over"


def check_petals_show(outlines):
    """Each petal is uppermost somewhere. Any patch of it that shows lies beside some outline."""
    def beside(outline):
        points = list(samples(outline))
        return (a + (b - a) * side for a, b in zip(points[1::7], points[2::7]) for side in (0.1j, -0.1j))

    for index, outline in enumerate(outlines[1:], 1):
        spots = (at for other in outlines[index:] for at in beside(other) if is_inside(at, outline))
        shows = any(all(is_inside(at, later) is False for later in outlines[index + 1:]) for at in spots)
        assert shows, f"nothing shows of outline {index}"


def color_clashes(paths, symmetry):
    """The pairs of outlines, of different rings, that show in one color on the two sides of an edge."""
    outlines = [segments(path) for path in paths]
    sampled = [list(samples(outline)) for outline in outlines]
    middles = [middle_of(outline) for outline in outlines]
    extents = [1 + max(abs(at - middle) for at in points) for middle, points in zip(middles, sampled)]
    # The petals of one ring are the same size, and as far from O.
    shapes_of = [complex(abs(middle), sum(abs(a - b) for a, _, b in outline)) for middle, outline in zip(middles, outlines)]

    def uppermost(at):
        near = (index for index in reversed(range(len(outlines))) if abs(at - middles[index]) < extents[index])
        return next((index for index in near if is_inside(at, outlines[index])), None)

    def sides(points, across):
        """What shows just on one side of each point, and this far off on the other."""
        for at, onward in zip(points, points[1:]):
            normal = (onward - at) / abs(onward - at) * math.copysign(1, across) * 1j
            yield uppermost(at - normal * 0.02), uppermost(at + normal * abs(across))

    def is_in_sector(at):
        return abs(at) > 1 and -0.1 < cmath.phase(at * 1j) < math.pi / symmetry + 0.1

    pairs = set()
    for points in sampled:
        for part in (list(part) for is_in, part in itertools.groupby(points, is_in_sector) if is_in):
            # Outlines that only touch are too close to tell apart for a few units.
            pairs |= {pair for pair, run in itertools.groupby(sides(part, 0.02)) if len(list(run)) >= 8}

    # The ink is 3 units wide, and may hide a sliver for a tenth of the plate's radius from its tip.
    for segment in itertools.chain(*outlines):
        points = list(samples([segment])) if is_in_sector(segment[1]) else []
        for run, across in itertools.product([points[22:47], points[-22:-47:-1]], [3, -3]):
            if len(points) > 47 and len(seen := set(sides(run, across))) == 1:
                pairs |= seen

    return [
        (a, b) for a, b in pairs if a is not None and b is not None
        and abs(shapes_of[a] - shapes_of[b]) > 10 * CLOSE and paths[a].get("fill") == paths[b].get("fill")
    ]


def check_instruction(root, words, given):
    """The words have to give the red guide by its labels, and count the rest of its family."""
    assert all(abs(a - b) > 36 for a, b in itertools.combinations(labels(root).values(), 2)), "the labels collide"
    named = named_dots(root)
    for name, at in named.items():
        assert [abs(at - start) < CLOSE for start in given] == [name == "O", name == "A"], f"{name} is misplaced"

    def is_dotted(name, kind):
        return any(abs(point(dot) - named[name]) < CLOSE for dot in shapes(root, kind))

    *others, red = shapes(root, "new")
    assert [list(group) for group in root.find(SVG + "svg") if group.get("stroke") == RED] == [[red]]
    assert all(other.tag == red.tag for other in others)
    first, second = re.findall(r"\b[A-Z]\b", words)
    assert sorted(named) == sorted([first, second])
    assert is_dotted(second, "through") and passes(red, named[second])
    if is_circle(red):
        assert is_dotted(first, "centers") and abs(named[first] - point(red)) < CLOSE
        assert len(shapes(root, "centers")) == 1 + len(others)
        assert all(abs(float(other.get("r")) - float(red.get("r"))) < CLOSE for other in others)
        sentence = f"Put the compass point on {first}, open it to {second} and draw a circle."
        centers = "solid dot" if len(others) == 1 else f"{len(others)} solid dots"
        rest = f" Do the same from the other {centers}, with the same opening, through the points marked."
    else:
        assert is_dotted(first, "through") and passes(red, named[first])
        assert abs(named[first] - named[second]) > 0.4 * abs(given[1]) - CLOSE
        sentence = f"Rule a line through {first} and {second}."
        rest = f" Rule {len(others)} more through the other dots, as shown."
    assert words == sentence + (rest if others else ""), words


def check_captions(lesson):
    steps, lines, given = lesson.steps, lesson.lines, lesson.given
    sheet = " ".join(text.text for text in lesson.sheet.iter(SVG + "text"))
    assert all(line in sheet for line in lines), "the sheet differs from what was printed"
    for number, (root, line) in enumerate(zip(steps, lines[2:]), 1):
        caption = root.findall(SVG + "text")
        assert " ".join(text.text for text in caption) == line and line.startswith(f"{number}. ")
        assert float(caption[-1].get("y")) < float(root.get("viewBox").split()[3]), "a caption is cut off"
        if root is not steps[-1]:
            check_instruction(root, line.split(" ", 1)[1].removeprefix(MARK_FIRST), given)

    # An outline that's centered on O is a medallion, and not a petal.
    count = sum(abs(middle_of(segments(path))) > CLOSE for path in shapes(steps[-1], "ink"))
    assert f"with their {count} petals" in lines[-1]


def check_size(steps, oa_mm, oa, paper_mm):
    """Scales the pictures, where OA is `oa` units long, to the millimeters that the lesson gives."""
    inked = [at for path in shapes(steps[-1], "ink") for at in samples(segments(path))]
    reach = max(abs(at) for at in inked + [at for root in steps for at in dots(root)]) / oa
    radii = [float(guide.get("r")) / oa for guide in shapes(steps[-1], "earlier") if is_circle(guide)]
    rounding = CLOSE / oa
    room = paper_mm / 2 - 15
    assert reach < 2.05 + rounding
    assert 0.15 - rounding < min(radii) and max(radii) < 2.05 + rounding
    assert (reach - rounding) * oa_mm <= room, "the lesson runs into the margin"
    assert (max(radii) - rounding) * oa_mm <= 100, "the compass doesn't open that far"
    has_room = (reach + rounding) * (oa_mm + 1) <= room and (max(radii) + rounding) * (oa_mm + 1) <= 100
    assert not has_room, "the lesson is smaller than it need be"


def check(symmetry, budget, seed, paper_mm=None):
    lesson = Lesson("lesson", symmetry, budget, seed, paper_mm)
    steps, lines, given = lesson.steps, lesson.lines, lesson.given
    assert len(steps) <= budget and len(steps) == len(lines) - 2
    assert lines[0] == f"Rosette {seed}: symmetry {symmetry}, in {len(steps)} of {budget} steps"

    drawn = []
    for root in steps:
        follow_step(root, drawn, given)
        drawn += shapes(root, "new")

    check_no_spare_guide(steps, given)
    check_circles_differ(drawn, abs(given[1]))
    check_captions(lesson)
    assert given[1].real == 0 and given[1].imag < 0, "A isn't straight above O"
    check_size(steps, lesson.oa_mm, abs(given[1]), paper_mm or 210)
    check_points_stand_clear(steps, lines, given, lesson.oa_mm)

    # The finished ornament is what was inked, at another scale.
    inked = check_outlines(shapes(steps[-1], "ink"), drawn, symmetry)
    paths = list(ElementTree.parse("lesson/ornament.svg").iter(SVG + "path"))
    painted = [segments(path) for path in paths]
    scale = abs(painted[0][0][0]) / abs(segments(shapes(steps[-1], "ink")[0])[0][0])
    assert len(painted) == len(inked) > symmetry
    for outline, center in zip(painted, inked):
        assert abs(middle_of(outline) - center * scale) < CLOSE
    check_nesting(painted, symmetry)
    check_petals_show(painted)
    clashes = color_clashes(paths, symmetry)
    assert not clashes, f"these outlines share an edge and a color: {clashes}"
    assert len(list(lesson.sheet.iter(SVG + "path"))) == 2 * len(inked)


CASES = [
    (12, LARGEST, -LARGEST), (12, 7, 1), (6, 11, 2), (6, 5, 3), (4, 12, 4), (4, 6, 5),
    (6, 6, 4),  # Rounding OA up once opened the compass too far.
    (4, 7, 213),  # A medallion once lay across the edges that four petals shared.
    (6, 12, 232),  # Two outlines once crossed by a sliver.
    (4, 9, 189),  # This has a medallion besides the plate, which the count of petals leaves out.
    (4, 13, 847190),  # Two dots are so close that the usual place for P is taken.
    (6, 8, 1163),  # Two rings together once covered a third.
    (12, 9, 1122),  # A family's circle once ran close beside one of the opening's.
    (4, 8, 1152),  # An outline's ends are rounded 0.001 apart, level with another's corner.
    (6, 9, 1024),  # A whole step could once be skipped, by taking a later one early.
    (4, 10, 574504),  # So could one guide of a step.
    (6, 10, 1035),  # A center's dot once covered another crossing, 1.2 mm away.
    (4, 7, 23162),  # So did one here, where the budget leaves few designs to choose from.
    (12, 10, 233129),  # Here the gap was 0.3 mm.
    (12, 12, 265), (4, 12, 1086),  # These had crowded points too.
    (4, 12, 262754), (6, 9, 600965, 148),  # A step's own guides crowd its dots.
    (4, 8, 865390), (6, 8, 543017), (4, 12, 456767),  # Neighboring rings once had the same color.
    (4, 9, 7, 100), (4, 6, 198833, 127), (6, 5, 1, 297), (6, 6, 399599, 420),
]


if __name__ == "__main__":
    check_all(check, CASES)
