// Paints the finished ornament.
import markup
import ./lesson { Lesson, ornament_radius }
import ./neighbors { Pair, parted_by_slivers, sharing_edges }
import ./rings { Ring }
import ./svg { View }

pub table Palette | plate: Str | ink: Str  | petals: Str                               | spare: Str {
  lapis           | "#1d3461"  | "#101c36" | "#f2c14e #5aa9b8 #fbf3df #d9603b #3f6fb0" | "#7fb069"
  garnet          | "#5c1a2b"  | "#300c16" | "#f0b35b #d95d54 #fbeedb #3e8e85 #f2a69a" | "#8c9fd6"
  forest          | "#17403a"  | "#0b2420" | "#f4e9cd #e0a437 #7fb685 #c8553d #3c8577" | "#9cc3e0"
  iris            | "#33265c"  | "#1b1336" | "#b79ad9 #f6d372 #fbf1e6 #d9678f #5f9ec7" | "#6fbf9b"
  faience         | "#f3e7cf"  | "#22304f" | "#2a5ca8 #e2a33b #3fa7a3 #c24d32 #a9cfe5" | "#7a4b8c"
  ember           | "#2e2a2b"  | "#171415" | "#e8743b #f7e6c4 #4f9a94 #f2b544 #b83b3b" | "#8273b8"
}

pub fn palette_for(seed: Int) -> Palette { Palette.all[seed.floor_mod(Palette.all.size)] }

// In picture units, where the plate's radius is 450.
const ink_width = 3.0

// Two rings clash across a sliver that the ink hides for this long. Changing it would change the
// colors of rosettes whose numbers are on handouts.
const long_sliver = 45.0

const short_sliver = 15.0

fn colors_of(rings: [Ring], palette: Palette, view: View) -> List<Text> {
  ink = ink_width / view.scale
  neighbors = sharing_edges(rings) + parted_by_slivers(rings, ink, long_sliver / view.scale)
  nearly = parted_by_slivers(rings, ink, short_sliver / view.scale)
  without_clashes(usual_colors(rings, palette), palette, neighbors, nearly)
}

// Rosettes' numbers are on handouts, so the usual colors only change if they clash. Then the rings
// that are `nearly` neighbors are kept apart too, if that takes no more colors.
fn without_clashes(
  usual: [Text],
  palette: Palette,
  neighbors: [Pair],
  nearly: [Pair],
) -> List<Text> {
  claim result.size == usual.size
  claim every (a, b) in neighbors { a >= usual.size or b >= usual.size or result[a] != result[b] }
  claim if every (a, b) in neighbors {
    a >= usual.size or b >= usual.size or usual[a] != usual[b]
  } {
    result == usual
  }

  if not has_clash(usual, neighbors) { return usual }
  choices = palette.petals.words().map(color => "{color}")
  complete(usual[..1], usual, choices, neighbors + nearly)
    else complete(usual[..1], usual, choices, neighbors)
    else complete(usual[..1], usual, choices + [palette.spare], neighbors)
    else panic("seven rings never all border each other")
}

// Tries every way to color the remaining rings, beginning with the usual colors and the least used.
fn complete(begun: [Text], usual: [Text], choices: [Text], pairs: [Pair]) -> List<Text>? {
  claim if result is some(colors) { colors.size == usual.size and not has_clash(colors, pairs) }

  if has_clash(begun, pairs) { return none }
  if begun.size == usual.size { return copy begun }
  ranked = choices.sorted_by(choice => {
    (choice != usual[begun.size], (begun + usual[begun.size..]).count(used => used == choice))
  })

  for choice in ranked {
    if complete(begun + [choice], usual, choices, pairs) is some(colors) { return colors }
  }

  none
}

// A ring that has no color yet doesn't clash.
fn has_clash(colors: [Text], pairs: [Pair]) -> Bool {
  pairs.any(((a, b)) => a < colors.size and b < colors.size and colors[a] == colors[b])
}

// Gives each ring the least used color that none of the rings next to it has, if there is one. It
// misses some neighbors, but a better guess would change rosettes that have no clash.
fn usual_colors(rings: [Ring], palette: Palette) -> List<Text> {
  choices = palette.petals.words().list()
  var colors: List<Text> = [palette.plate]
  for index in 1..rings.size {
    ring = rings[index]
    beneath = rings[..index].find_last_where(other => ring.footprint.is_within(other.footprint))
      else panic("every ring lies on the plate")
    color = choices.min_by(choice => {
      clashes = any other in 0..index { colors[other] == choice and ring.borders(rings[other]) }
      (colors[beneath] == choice, clashes, colors.count(used => used == choice))
    }) else panic("a palette has colors")

    colors.push(color)
  }

  colors
}

pub fn ring_shapes(ring: Ring, view: View, fill: Str) -> List<Html> {
  ring.petals.map(petal => shape(view.path_of(petal), fill))
}

fn shape(path: Str, fill: Str) -> Html { "<path d=\"{path}\" fill=\"{fill}\"/>\n" }

pub fn picture(lesson: Lesson, palette: Palette) -> Html {
  view = View.showing(ornament_radius(lesson))
  var shapes = List<Html>()
  for index, color in colors_of(lesson.rings, palette, view) {
    shapes.append(ring_shapes(lesson.rings[index], view, color))
  }

  "<g stroke=\"{palette.ink}\" stroke-width=\"{ink_width}\" stroke-linejoin=\"round\">\n{shapes}</g>\n"
}
