// Paints the finished ornament.
import markup
import ./coloring { colors_of }
import ./lesson { Lesson, ornament_radius }
import ./palette { Palette }
import ./rings { Ring }
import ./svg { View }

// In picture units, where the plate's radius is 450.
const ink_width = 3.0

pub fn ring_shapes(ring: Ring, view: View, fill: Str) -> List<Html> {
  ring.petals.map(petal => shape(view.path_of(petal), fill))
}

fn shape(path: Str, fill: Str) -> Html { "<path d=\"{path}\" fill=\"{fill}\"/>\n" }

pub fn picture(lesson: Lesson, palette: Palette) -> Html {
  view = View.showing(ornament_radius(lesson))
  var shapes = List<Html>()
  for index, color in colors_of(lesson.rings, palette, view, ink_width) {
    shapes.append(ring_shapes(lesson.rings[index], view, color))
  }

  "<g stroke=\"{palette.ink}\" stroke-width=\"{ink_width}\" stroke-linejoin=\"round\">\n{shapes}</g>\n"
}
