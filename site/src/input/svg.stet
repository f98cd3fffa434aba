// Takes the outlines of the shapes in an SVG file. Their colours and fills make no difference.
import html { Tag }
import /site/src/rules/drawing { Drawing, Stroke }
import ./curves { ellipse, simplified }
import ./outline { Outline, Unreadable, check_room, drawing_with, fitted, stroke_through }
import ./svg_path
import ./transform { Transform }
import ./vector { Vector }

// Curves are cut finely before their size is known. They're then thinned, by this much at most of
// the board's units, which is half a millimetre on the largest poster.
const curve_tolerance = 8.0

// `left_out` counts the things that would show, but that have no outline to take.
pub data Imported { drawing: Drawing, left_out: Int }

// What an element inherits.
data Context { transform: Transform = Transform {}, is_hidden: Bool = false }

pub fn read(text: Str) -> Imported fails Unreadable {
  var outlines = List<Outline>(), places = 0, left_out = 0
  var open = List<Context>()
  for token in html.tokens(text) {
    if token is :end(_) { _ = open.pop() }
    :start(tag) = token else continue
    var context = (open.last() else Context {}).inside(tag)
    if not context.is_hidden and is_beyond_us(tag, open.size) {
      left_out += 1
      context.is_hidden = true
    }

    if not context.is_hidden {
      for outline in shape(tag) {
        places += outline.size
        check_room(places)
        outlines.push(outline.map(place => context.transform.apply(place)))
      }
    }

    if not tag.is_self_closing { open.push(context) }
  }

  Imported { drawing: drawing_with(fitted(outlines).map(thinned)), left_out }
}

fn thinned(stroke: Stroke) -> Stroke {
  stroke_through(simplified(stroke.points.map(point => Vector.of(point)), curve_tolerance))
}

fn Context.inside(self, tag: Tag) -> Context fails Unreadable {
  is_definition =
    tag.name.lower_ascii() is "defs" | "clippath" | "mask" | "marker" | "pattern" | "symbol"
  is_switched_off = tag.get("display") == "none"
    or (tag.get("style") else "").replace(" ", "").contains("display:none")
  Context {
    transform: @transform.after(Transform.read(tag.get("transform") else "")),
    is_hidden: @is_hidden or is_definition or is_switched_off,
  }
}

const length_names = [
  "x", "y", "width", "height", "cx", "cy", "r", "rx", "ry", "x1", "y1", "x2", "y2",
]

fn is_beyond_us(tag: Tag, depth: Int) -> Bool {
  match tag.name.lower_ascii() {
    "text" | "image" | "use" | "foreignobject" => true
    "svg" => depth > 0
    "line" | "rect" | "circle" | "ellipse" => length_names.any(name => length(tag, name) is none)
    else => false
  }
}

// A length that's missing is 0. One in other units than the file's own, such as 100%, is none.
fn length(tag: Tag, name: Str) -> F64? {
  text = (tag.get(name) else "0").trim()
  (text.strip_suffix("px") else text).to_float()
}

fn pair(tag: Tag, x: Str, y: Str) -> Vector {
  Vector {
    x: length(tag, x) else panic("it was checked"),
    y: length(tag, y) else panic("it was checked"),
  }
}

fn shape(tag: Tag) -> List<Outline> fails Unreadable {
  points = (tag.get("points") else "").trim()
  match tag.name {
    "path" => svg_path.outlines(tag.get("d") else "")
    "polyline" if points != "" => svg_path.outlines("M{points}")
    "polygon" if points != "" => svg_path.outlines("M{points}Z")
    "line" => [[pair(tag, "x1", "y1"), pair(tag, "x2", "y2")]]
    "circle" => [ellipse(pair(tag, "cx", "cy"), pair(tag, "r", "r"))]
    "ellipse" => [ellipse(pair(tag, "cx", "cy"), pair(tag, "rx", "ry"))]
    "rect" => rectangle(tag)
    else => []
  }
}

fn rectangle(tag: Tag) -> List<Outline> fails Unreadable {
  (corner, size) = (pair(tag, "x", "y"), pair(tag, "width", "height"))

  // If only one radius is given, it's used both ways.
  radii = pair(
    tag,
    if tag.get("rx") is none { "ry" } else { "rx" },
    if tag.get("ry") is none { "rx" } else { "ry" },
  )
  (rx, ry) = (min(radii.x, size.x / 2.0), min(radii.y, size.y / 2.0))
  (across, down, turn) = (size.x - 2.0 * rx, size.y - 2.0 * ry, "a{rx} {ry} 0 0 1")
  svg_path.outlines(
    "M{corner.x + rx} {corner.y} h{across} {turn} {rx} {ry} v{down} {turn} {-rx} {ry}"
      + " h{-across} {turn} {-rx} {-ry} v{-down} {turn} {rx} {-ry}"
  )
}
