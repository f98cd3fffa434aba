// The outlines of SVG's shapes, before any transform.
import html { Tag }
import ./curves { ellipse }
import ./outline { Outline, Unreadable }
import ./svg_path
import ./vector { Vector }

pub fn is_shape(tag: Tag) -> Bool {
  tag.name is "path" | "polyline" | "polygon" | "line" | "circle" | "ellipse" | "rect"
}

pub fn takes_markers(tag: Tag) -> Bool { tag.name is "path" | "polyline" | "polygon" | "line" }

const length_names = [
  "x", "y", "width", "height", "cx", "cy", "r", "rx", "ry", "x1", "y1", "x2", "y2",
]

// Whether it's a shape that has a length which we can't read.
pub fn has_other_units(tag: Tag) -> Bool {
  tag.name is "line" | "rect" | "circle" | "ellipse"
    and length_names.any(name => length(tag, name) is none)
}

// A length that's missing is 0. One in other units than the file's own, such as 100%, is none.
fn length(tag: Tag, name: Str) -> F64? {
  text = (tag.get(name) else "0").trim()
  (text.strip_suffix("px") else text).to_float()
}

fn pair(tag: Tag, x: Str, y: Str) -> Vector {
  Vector {
    x: length(tag, x) else panic("it was checked"),
    y: length(tag, y) else panic("it was checked"),
  }
}

pub fn pieces_of(tag: Tag) -> List<Outline> fails Unreadable {
  points = (tag.get("points") else "").trim()
  match tag.name {
    "path" => svg_path.outlines(tag.get("d") else "")
    "polyline" if points != "" => svg_path.outlines("M{points}")
    "polygon" if points != "" => svg_path.outlines("M{points}Z")
    "line" => [[pair(tag, "x1", "y1"), pair(tag, "x2", "y2")]]
    "circle" => oval(tag, pair(tag, "r", "r"))
    "ellipse" => oval(tag, radii_of(tag))
    "rect" => rectangle(tag)
    else => []
  }
}

// A radius that's missing or negative is taken from the other one.
fn radii_of(tag: Tag) -> Vector {
  given = ["rx", "ry"].filter(name => tag.get(name) is not none and pair(tag, name, name).x >= 0.0)
  if given.is_empty() { Vector {} } else { pair(tag, given[0], given[given.size - 1]) }
}

fn has_area(size: Vector) -> Bool { size.x > 0.0 and size.y > 0.0 }

fn oval(tag: Tag, radii: Vector) -> List<Outline> {
  if has_area(radii) { [ellipse(pair(tag, "cx", "cy"), radii)] } else { [] }
}

fn rectangle(tag: Tag) -> List<Outline> fails Unreadable {
  (corner, size, radii) = (pair(tag, "x", "y"), pair(tag, "width", "height"), radii_of(tag))
  if not has_area(size) { return [] }
  (rx, ry) = (min(radii.x, size.x / 2.0), min(radii.y, size.y / 2.0))
  (across, down, turn) = (size.x - 2.0 * rx, size.y - 2.0 * ry, "a{rx} {ry} 0 0 1")
  svg_path.outlines(
    "M{corner.x + rx} {corner.y} h{across} {turn} {rx} {ry} v{down} {turn} {-rx} {ry}"
      + " h{-across} {turn} {-rx} {-ry} v{-down} {turn} {rx} {-ry}"
  )
}

// A browser closes a piece to fill it. That adds nothing to one that's closed, or all in one line.
pub fn edge_of_fill(piece: Outline) -> Outline {
  start = piece[0]
  side = piece[piece.size - 1] - start
  is_whole = piece.all(place => (place - start).cross(side).abs() <= 1e-9 * side.dot(side))
  if is_whole { piece } else { piece + [start] }
}
