import ./geometry { origin }
import ./invention { invent }
import ./samples { daisy }
import ./student

test "the daisy is clear on the least paper there is" { expect least_paper(daisy()) == 100 }

// The daisy's OA is 35 mm on 100 mm paper, 40 mm on 110 and 41 mm on 112.
test "a radius of exactly 5 mm will do, and less needs larger paper" {
  (radius, least) = each<(F64, Paper)>((0.125, 110), (0.125 - 1e-15, 110), (0.125 - 1e-6, 112))
  var lesson = daisy()
  lesson.steps[3].strokes[each(0, 3)].curve = :circle(origin, radius)
  expect least_paper(lesson) == least
  expect fault_on_paper(Drawing(lesson, least - 1)) == :small_circle
}

test "a lesson is clear on its least paper and on any larger, and crowded on any smaller" {
  lesson = invent(12, 8, 3, attempts: 2)
  least = least_paper(lesson)
  expect least > 100
  for paper in 100..=420 {
    expect student.is_crowded_on(paper, lesson) == (paper < least)
  }
}
