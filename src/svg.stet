// Turns geometry into SVG. A picture is 1,000 units square, with O in the middle and A above it.
import markup
import math { tau }
import vectors { vec2 }
import ./geometry { Point }
import ./petals { Edge, Petal }

pub data View { scale: F64 }

// The view that shows everything within this distance of the center, with a margin.
pub fn View.showing(radius: F64) -> View { View { scale: 450.0 / radius } }

pub fn View.place(self, point: Point) -> Point { vec2(-point.y, -point.x) * @scale }

// Adding zero turns -0 into 0.
pub fn number(value: F64) -> Text { "{value.round_to(3) + 0.0}" }

fn View.coordinates(self, point: Point) -> Text {
  placed = @place(point)
  "{number(placed.x)} {number(placed.y)}"
}

pub fn View.path_of(self, petal: Petal) -> Text {
  start = @coordinates(petal.edges[0].first_point())
  "M{start}{petal.edges.map(edge => @path_along(edge)).join("")}Z"
}

pub fn View.open_path_of(self, edge: Edge) -> Text {
  "M{@coordinates(edge.first_point())}{@path_along(edge)}"
}

fn View.path_along(self, edge: Edge) -> Text {
  :circle(_, radius) = edge.curve else return "L{@coordinates(edge.last_point())}"

  // SVG finds an arc's center from its ends, which is only accurate well under a half turn.
  pieces = 1 + ((edge.end - edge.start).abs() / (0.3 * tau)).to_int_clamped(0)
  size = number(radius * @scale)
  is_clockwise = if edge.end < edge.start { 1 } else { 0 }
  List
    .filled_by(pieces, at => {
      "A{size} {size} 0 0 {is_clockwise} {@coordinates(edge.point_at(F64(at + 1) / F64(pieces)))}"
    })
    .join("")
}

// A whole file, of this size in picture units.
pub fn document(title: Str, width: Int, height: Int, body: Html) -> Text {
  page: Html = """
    <svg xmlns="http://www.w3.org/2000/svg" viewBox="0 0 {width} {height}" font-family="Georgia, serif">
    <title>{title}</title>
    <rect width="{width}" height="{height}" fill="#fffdf8"/>
    {body}
    </svg>
    """
  "{page.xml()}\n"
}

// Places a picture's top left corner, and cuts off whatever runs out of it.
pub fn framed(x: Int, y: Int, size: Int, picture: Html) -> Html {
  """
    <svg x="{x}" y="{y}" width="{size}" height="{size}" viewBox="-500 -500 1000 1000">
    {picture}</svg>

    """
}
