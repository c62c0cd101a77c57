const given = Landmark { is_given: true }
const from_given = Way { from: 0, to: 0 }

fn crossing_of(pairs: [(Size, Size)]) -> Landmark {
  Landmark { crossings: pairs.map(((first, second)) => Crossing { first, second }) }
}

// Guides 0 to 2 are the first step, and guide 3 is the second.
fn plan_with(take landmarks: List<Landmark>, take last_ways: List<Way>) -> Plan {
  var guides = List.filled(3, Guide { step_start: 0, ways: [from_given] })
  guides.push(Guide { step_start: 3, ways: last_ways })
  Plan { landmarks, guides }
}

test "a guide keeps the two that locate its center, and no others" {
  plan = plan_with([given, crossing_of([(0, 2)])], [Way { from: 1, to: 0 }])
  expect plan.trim([false, false, false, true]) == [true, false, true, true]
  expect plan.trim([false, true, false, false]) == [false, true, false, false]
}

test "a point where three guides meet is located by the inked ones" {
  plan = plan_with([given, crossing_of([(0, 1), (0, 2), (1, 2)])], [Way { from: 1, to: 0 }])
  expect plan.trim([false, true, true, true]) == [false, true, true, true]
}

test "a guide is drawn through another point if that saves a helper" {
  ways: List<Way> = [Way { from: 0, to: 1 }, Way { from: 0, to: 2 }]
  plan = plan_with([given, crossing_of([(0, 1)]), crossing_of([(1, 2)])], ways)
  kept = plan.trim([false, true, true, true])
  expect kept == [false, true, true, true]
  expect plan.way_to_draw(plan.guides[3], kept) == Way { from: 0, to: 2 }
}

test "a crossing with a guide of the same step is too late to use" {
  plan = plan_with([given, crossing_of([(0, 3)])], [Way { from: 1, to: 0 }])
  expect plan.way_to_draw(plan.guides[3], [true, true, true, true]) is none
}
