// Paints the finished ornament.
import markup
import ./lesson { Lesson, ornament_radius }
import ./rings { Ring }
import ./svg { View }

pub table Palette | plate: Str | ink: Str  | petals: Str {
  lapis           | "#1d3461"  | "#101c36" | "#f2c14e #5aa9b8 #fbf3df #d9603b #3f6fb0"
  garnet          | "#5c1a2b"  | "#300c16" | "#f0b35b #d95d54 #fbeedb #3e8e85 #f2a69a"
  forest          | "#17403a"  | "#0b2420" | "#f4e9cd #e0a437 #7fb685 #c8553d #3c8577"
  iris            | "#33265c"  | "#1b1336" | "#b79ad9 #f6d372 #fbf1e6 #d9678f #5f9ec7"
  faience         | "#f3e7cf"  | "#22304f" | "#2a5ca8 #e2a33b #3fa7a3 #c24d32 #a9cfe5"
  ember           | "#2e2a2b"  | "#171415" | "#e8743b #f7e6c4 #4f9a94 #f2b544 #b83b3b"
}

pub fn palette_for(seed: Int) -> Palette { Palette.all[seed.floor_mod(Palette.all.size)] }

// Gives each ring the least used color that none of the rings next to it has, if there is one.
fn colors_of(rings: [Ring], palette: Palette) -> List<Text> {
  choices = palette.petals.words().list()
  var colors: List<Text> = [palette.plate]
  for index in 1..rings.size {
    ring = rings[index]
    beneath = rings[..index].find_last_where(other => ring.footprint.is_within(other.footprint))
      else panic("every ring lies on the plate")
    color = choices.min_by(choice => {
      clashes = any other in 0..index { colors[other] == choice and ring.borders(rings[other]) }
      (colors[beneath] == choice, clashes, colors.count(used => used == choice))
    }) else panic("a palette has colors")

    colors.push(color)
  }

  colors
}

pub fn ring_shapes(ring: Ring, view: View, fill: Str) -> List<Html> {
  ring.petals.map(petal => shape(view.path_of(petal), fill))
}

fn shape(path: Str, fill: Str) -> Html { "<path d=\"{path}\" fill=\"{fill}\"/>\n" }

pub fn picture(lesson: Lesson, palette: Palette) -> Html {
  view = View.showing(ornament_radius(lesson))
  var shapes = List<Html>()
  for index, color in colors_of(lesson.rings, palette) {
    shapes.append(ring_shapes(lesson.rings[index], view, color))
  }

  "<g stroke=\"{palette.ink}\" stroke-width=\"3\" stroke-linejoin=\"round\">\n{shapes}</g>\n"
}
