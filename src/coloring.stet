// Chooses the rings' colors, in two passes. The first guesses which rings are side by side, and
// misses some. It can't be improved, since that would recolor sound rosettes whose numbers are on
// handouts. So the second finds the true neighbors, and changes the colors only if two of them
// match.
import ./neighbors { Pair, parted_by_slivers, sharing_edges }
import ./palette { Palette }
import ./rings { Ring }
import ./svg { View }

// Rings are neighbors if the ink hides a sliver between them for this long. It's in picture units,
// and is a tenth of the plate's radius. Changing either length would recolor rosettes on handouts.
const long_sliver = 45.0

// Rings with a sliver this long are a near miss. That's no reason to recolor a rosette, but they
// look better apart, so one that's being recolored anyway gives them different colors too.
const short_sliver = 15.0

// A color for each ring, starting with the plate. `ink_width` is in picture units.
pub fn colors_of(rings: [Ring], palette: Palette, view: View, ink_width: F64) -> List<Text> {
  first = first_colors(rings, palette)
  ink = ink_width / view.scale
  neighbors = sharing_edges(rings) + parted_by_slivers(rings, ink, long_sliver / view.scale)
  near_misses = parted_by_slivers(rings, ink, short_sliver / view.scale)
  without_clashes(first, palette, neighbors, near_misses)
}

// The first pass. Each ring gets the least used color that isn't beneath it, and if possible isn't
// on a ring that it seems to border.
fn first_colors(rings: [Ring], palette: Palette) -> List<Text> {
  var colors: List<Text> = [palette.plate]
  for index in 1..rings.size {
    ring = rings[index]
    beneath = rings[..index].find_last_where(other => ring.footprint.is_within(other.footprint))
      else panic("every ring lies on the plate")
    color = palette.petals.min_by(choice => {
      may_clash = any other in 0..index {
        colors[other] == choice and ring.seems_to_border(rings[other])
      }

      (colors[beneath] == choice, may_clash, colors.count(used => used == choice))
    }) else panic("a palette has colors")

    colors.push(color)
  }

  colors
}

// The second pass. Near misses are only kept apart if that doesn't take the spare color.
fn without_clashes(
  first: [Text],
  palette: Palette,
  neighbors: [Pair],
  near_misses: [Pair],
) -> List<Text> {
  claim result.size == first.size
  claim every (a, b) in neighbors { a >= first.size or b >= first.size or result[a] != result[b] }
  claim if every (a, b) in neighbors {
    a >= first.size or b >= first.size or first[a] != first[b]
  } {
    result == first
  }

  if not has_clash(first, neighbors) { return first }
  plate = first[..1]
  choices = palette.petals.map(color => "{color}")
  color_the_rest(plate, first, choices, neighbors + near_misses)
    else color_the_rest(plate, first, choices, neighbors)
    else color_the_rest(plate, first, choices + [palette.spare], neighbors)
    else panic("seven rings never all border each other")
}

// Tries every way to color the rings after those that are `settled`, so that each pair differs. A
// ring tries its color from the first pass, and then the least used.
fn color_the_rest(settled: [Text], first: [Text], choices: [Text], pairs: [Pair]) -> List<Text>? {
  claim if result is some(colors) { colors.size == first.size and not has_clash(colors, pairs) }

  if has_clash(settled, pairs) { return none }
  if settled.size == first.size { return copy settled }
  ranked = choices.sorted_by(choice => {
    (choice != first[settled.size], (settled + first[settled.size..]).count(used => used == choice))
  })

  for choice in ranked {
    if color_the_rest(settled + [choice], first, choices, pairs) is some(colors) { return colors }
  }

  none
}

// A ring that has no color yet doesn't clash.
fn has_clash(colors: [Text], pairs: [Pair]) -> Bool {
  pairs.any(((a, b)) => a < colors.size and b < colors.size and colors[a] == colors[b])
}
