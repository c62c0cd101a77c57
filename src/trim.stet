// Traces which guides an ornament depends on. There's no geometry here: a plan only records which
// guides locate each point, and which points let each guide be drawn.

// Two guides, by number, that cross steeply enough to locate a point.
pub data Crossing { first: Size, second: Size }

// A point that a student can find. It's one of the starting points, or any one crossing locates it.
pub data Landmark { is_given: Bool = false, crossings: List<Crossing> = [] }

// Two landmarks, by number, that are enough to draw a guide. For a circle, `from` is the center.
pub data Way { from: Size, to: Size }

// Guides are numbered in the order of drawing, and those below `step_start` are in earlier steps.
pub data Guide { step_start: Size, ways: List<Way> }

pub data Plan { landmarks: List<Landmark> = [], guides: List<Guide> = [] }

const no_guide = -1

// Whether a guide has been drawn when a step starts, supposing that `erased` was never drawn.
spec fn is_drawn(guide: Int, step_start: Int, kept: [Bool], erased: Int) -> Bool {
  0 <= guide < step_start and guide < kept.size and kept[guide] and guide != erased
}

spec fn is_established(plan: Plan, point: Int, step_start: Int, kept: [Bool], erased: Int) -> Bool {
  0 <= point < plan.landmarks.size
    and (plan.landmarks[point].is_given or any crossing in plan.landmarks[point].crossings {
      is_drawn(crossing.first, step_start, kept, erased)
        and is_drawn(crossing.second, step_start, kept, erased)
    })
}

spec fn is_drawable(plan: Plan, guide: Guide, kept: [Bool], erased: Int) -> Bool {
  any way in guide.ways {
    is_established(plan, way.from, guide.step_start, kept, erased)
      and is_established(plan, way.to, guide.step_start, kept, erased)
  }
}

pub spec fn is_all_drawable(plan: Plan, kept: [Bool]) -> Bool {
  every id, guide in plan.guides {
    id < kept.size and (not kept[id] or is_drawable(plan, guide, kept, no_guide))
  }
}

// Whether some other kept guide couldn't be drawn without this one.
pub spec fn is_relied_on(plan: Plan, helper: Int, kept: [Bool]) -> Bool {
  any user in helper + 1..plan.guides.size {
    0 <= user < kept.size and kept[user] and not is_drawable(plan, plan.guides[user], kept, helper)
  }
}

fn Plan.has_located(self, point: Size, step_start: Size, kept: [Bool]) -> Bool {
  claim result == is_established(self, point, step_start, kept, no_guide)

  landmark = @landmarks[point]
  landmark.is_given or landmark.crossings.any(crossing => {
    crossing.first < step_start
      and crossing.second < step_start
      and kept[crossing.first]
      and kept[crossing.second]
  })
}

// Returns the first way to draw a guide that uses only kept guides from earlier steps.
pub fn Plan.way_to_draw(self, guide: Guide, kept: [Bool]) -> Way? {
  claim (result is not none) == is_drawable(self, guide, kept, no_guide)
  claim if result is some(way) {
    guide.ways.has(way)
      and is_established(self, way.from, guide.step_start, kept, no_guide)
      and is_established(self, way.to, guide.step_start, kept, no_guide)
  }

  for way in guide.ways {
    if @has_located(way.from, guide.step_start, kept)
        and @has_located(way.to, guide.step_start, kept) {
      return way
    }
  }

  none
}

fn Plan.can_draw_after(self, helper: Size, kept: [Bool]) -> Bool {
  claim result == every user in helper + 1..@guides.size {
    user < kept.size and (not kept[user] or is_drawable(self, @guides[user], kept, no_guide))
  }

  for user in helper + 1..@guides.size {
    if kept[user] and @way_to_draw(@guides[user], kept) is none { return false }
  }

  true
}

// Says which guides to keep, given those that carry the ornament's edges.
pub fn Plan.trim(self, inked: [Bool]) -> List<Bool> {
  require inked.size == @guides.size
  require every id, guide in @guides { guide.step_start <= id }

  // No edge of the ornament is lost.
  claim result.size == inked.size and every id in 0..inked.size { result[id] or not inked[id] }

  // If the whole plan can be drawn from earlier points, so can what's kept.
  claim if is_all_drawable(self, List.filled(@guides.size, true)) { is_all_drawable(self, result) }

  // Nothing is kept that the rest could do without.
  claim every id in 0..inked.size {
    not result[id] or inked[id] or is_relied_on(self, id, result)
  }

  // Going backward settles a guide's users before the guide itself, so one pass is enough.
  var kept = List.filled(@guides.size, true)
  for helper in reverse 0..@guides.size {
    if inked[helper] { continue }
    kept[helper] = false
    if not @can_draw_after(helper, kept) { kept[helper] = true }
  }

  kept
}
