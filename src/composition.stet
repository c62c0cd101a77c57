// Chooses rings that look well together, and that can be drawn within the budget.
import random { Rng }
import ./figure { Figure }
import ./lesson { Lesson, is_lesson_of, step_count, trace_steps }
import ./overlap { is_painted_over, outlines_cross }
import ./rings { Ring, find_rings }
import ./taste { Rim }

pub data Design { lesson: Lesson, merit: F64 }

const plates_per_figure = 6
const max_rings = 8
const min_gain = 0.02

// Without this bonus for the rim that's wished for, nearly every winner is lobed.
const rim_merit = 0.6

// A ring that could go on the plate.
data Candidate { ring: read Ring, grace: F64, luck: F64, bareness: List<F64>, gain: F64 = 0.0 }

// Returns the best design that it finds among the figure's rings, if any fits the budget.
pub fn compose(figure: Figure, budget: Int, rim: Rim, edit rng: Rng) -> Design? {
  claim if result is some(design) { is_lesson_of(design.lesson, figure) }

  rings = find_rings(figure)
  var plates = rings.filter(taste.is_fit_for_plate), designs = List<Design>()
  rng.shuffle(edit plates)
  plates.sort_by(plate => taste.rim_of(plate) != rim)
  for plate in plates.first_items(plates_per_figure) {
    var design = decorate(plate, rings, figure, budget, edit rng) else continue
    if taste.rim_of(plate) == rim { design.merit += rim_merit }
    designs.push(design)
  }

  designs.max_by(design => design.merit)
}

// Adds the ring that gains most, until none gains enough.
fn decorate(plate: Ring, rings: [Ring], figure: Figure, budget: Int, edit rng: Rng) -> Design? {
  claim if result is some(design) { is_lesson_of(design.lesson, figure) }

  var chosen: List<Ring> = [plate]
  if not is_affordable(chosen, figure, budget) { return none }

  radius = plate.outer_radius
  probes = taste.probes(plate, figure.symmetry)
  var candidates = List<Candidate>()
  for ring in rings {
    grace = taste.grace(ring, figure.symmetry, radius)
    if grace > 0.0 and nests_in(ring, plate) {
      luck = 0.6 + 0.8 * rng.float()
      candidates.push(Candidate {
        ring,
        grace,
        luck,
        bareness: taste.bareness(ring, probes, radius),
      })
    }
  }

  var bareness = taste.bareness(plate, probes, radius), merit = 0.0
  while chosen.size < max_rings {
    for edit candidate in candidates { candidate.gain = gain(candidate, chosen, bareness) }
    candidates.retain(candidate => candidate.gain >= min_gain)
    candidates.sort_by(candidate => candidate.gain * candidate.luck)
    candidate = add_affordable(edit chosen, edit candidates, figure, budget) else break
    merit += candidate.gain
    for at, edit bare in bareness { bare = min(bare, candidate.bareness[at]) }
    candidates.retain(other => go_together(other.ring, candidate.ring))
  }

  if chosen.all(ring => ring.is_medallion()) { return none }
  chosen.sort_by(ring => -ring.area())
  drop_hidden(edit chosen)
  merit -= 3.0 * bareness.sum(bare => bare * bare) / F64(probes.size)
  steps = trace_steps(figure, chosen)
  Design { lesson: Lesson { symmetry: figure.symmetry, steps, rings: chosen }, merit }
}

// Later rings may fill a petal between them. They then have all its edges, so nothing is lost.
fn drop_hidden(edit rings: List<Ring>) {
  for index in reverse 1..rings.size {
    later = rings[index + 1..].flat_map(ring => ring.petals)
    if is_painted_over(rings[index].petals[0], later) { _ = rings.remove(index) }
  }
}

// Takes candidates from the end of the list, until one can join the chosen rings within the budget.
fn add_affordable(
  edit chosen: List<Ring>,
  edit candidates: List<Candidate>,
  figure: Figure,
  budget: Int,
) -> Candidate? {
  loop {
    candidate = try candidates.pop()
    if chosen.any(ring => rings_cross(candidate.ring, ring)) { continue }
    chosen.push(candidate.ring)
    if is_affordable(chosen, figure, budget) { return candidate }
    _ = chosen.pop()
  }
}

fn is_affordable(rings: [Ring], figure: Figure, budget: Int) -> Bool {
  step_count(trace_steps(figure, rings)) <= budget
}

fn gain(candidate: Candidate, chosen: [Ring], bareness: [F64]) -> F64 {
  var filled = 0.0
  for at, bare in bareness { filled += max(bare - candidate.bareness[at], 0.0) }
  fit = taste.fit(candidate.ring, chosen, chosen[0].outer_radius)
  candidate.grace * fit * (filled / F64(bareness.size)).sqrt()
}

// No outline may cross another, so a student inks every edge in full. Both rings are symmetrical,
// so one petal stands for all of the first.
fn rings_cross(a: Ring, b: Ring) -> Bool {
  b.petals.any(petal => outlines_cross(a.petals[0], petal))
}

// This cheaply rules out most crossings. It misses a sliver that's thinner than a footprint's
// cells, and a petal that lies across an edge which two others share.
fn go_together(a: Ring, b: Ring) -> Bool {
  a.footprint.is_apart_from(b.footprint) or nests_in(a, b) or nests_in(b, a)
}

fn nests_in(inner: Ring, outer: Ring) -> Bool {
  inner.area() < 0.7 * outer.area() and inner.footprint.is_within(outer.footprint)
}
