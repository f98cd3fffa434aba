// Takes the outlines of the shapes in an SVG file. Their colours make no difference.
import html { Tag, Token }
import /site/src/rules/drawing { Drawing, Stroke }
import ./curves { ellipse, simplified }
import ./outline { Outline, Unreadable, check_room, drawing_with, fitted, stroke_through }
import ./svg_path
import ./transform { Transform }
import ./vector { Vector }

// Curves are cut finely before their size is known. They're then thinned, by this much at most of
// the board's units, which is half a millimetre on the largest poster.
const curve_tolerance = 8.0

// `left_out` counts the things that would show, but that have no outline or place that we can take.
// All of one shape's markers are one thing.
pub data Imported { drawing: Drawing, left_out: Int }

// What an element inherits. Nothing inside one that's skipped can show, while one that's only
// invisible can have visible parts.
data Context {
  transform: Transform = Transform {},
  is_skipped: Bool = false,
  is_visible: Bool = true,
  has_fill: Bool = true,
  has_stroke: Bool = false,
  markers: Markers = Markers {},
}

// Whether a line has a marker, such as an arrowhead, at each of these places.
data Markers { start: Bool = false, middle: Bool = false, end: Bool = false }

pub fn read(text: Str) -> Imported fails Unreadable {
  tokens = html.tokens(text)

  // We can't tell what a style sheet paints, and unpainted lines are better than none.
  has_style_sheet = tokens.any(token => token is :start(tag) and tag.name == "style")
  var found = traced(tokens, knows_paint: not has_style_sheet)
  if not has_style_sheet and not found.has_lines() { found = traced(tokens, knows_paint: false) }

  Tracing { outlines, left_out } = found
  if outlines.is_empty() and left_out > 0 { fail Unreadable { reason: left_out_notice(left_out) } }
  Imported { drawing: drawing_with(fitted(outlines).map(thinned)), left_out }
}

// What's been taken from a file, in its own units.
data Tracing { outlines: List<Outline>, left_out: Int }

// A stray point by itself can't be enlarged, so it's no line.
fn Tracing.has_lines(self) -> Bool {
  first = @outlines.first()?.first()
  @outlines.any(outline => outline.any(place => place != first))
}

// Unless it `knows_paint`, it takes every shape just as it's written.
fn traced(tokens: [Token], knows_paint: Bool) -> Tracing fails Unreadable {
  var outlines = List<Outline>(), places = 0, left_out = 0
  var open = List<Context>()
  for token in tokens {
    if token is :end(_) { _ = open.pop() }
    :start(tag) = token else continue
    var context = (open.last() else Context {}).inside(tag, knows_paint)
    if is_beyond_us(tag, open.size) {
      if context.is_shown() { left_out += 1 }
      context.is_skipped = true
    }

    if context.is_shown() {
      is_only_filled = knows_paint and context.has_fill and not context.has_stroke
      pieces = shape(tag)
      if not pieces.is_empty() and takes_markers(tag) and context.markers != Markers {} {
        left_out += 1
      }

      for piece in pieces {
        places += piece.size
        check_room(places)
        outline = if is_only_filled { edge_of_fill(piece) } else { piece }
        outlines.push(outline.map(place => context.transform.apply(place)))
      }
    }

    // Only these show what's inside them. The rest hold definitions, or an editor's own data.
    if tag.name is not "svg" | "g" | "a" | "switch" { context.is_skipped = true }
    if not tag.is_self_closing { open.push(context) }
  }

  Tracing { outlines, left_out }
}

// A browser closes a piece to fill it. That adds nothing to one that's closed, or all in one line.
fn edge_of_fill(piece: Outline) -> Outline {
  start = piece[0]
  side = piece[piece.size - 1] - start
  is_whole = piece.all(place => (place - start).cross(side).abs() <= 1e-9 * side.dot(side))
  if is_whole { piece } else { piece + [start] }
}

pub fn left_out_notice(count: Int) -> Text {
  "{count.with_noun("item is", "items are")} left out. Convert text, clones and arrowheads to paths first."
}

fn thinned(stroke: Stroke) -> Stroke {
  stroke_through(simplified(stroke.points.map(point => Vector.of(point)), curve_tolerance))
}

fn Context.is_shown(self) -> Bool { @is_visible and not @is_skipped }

fn Context.inside(self, tag: Tag, knows_paint: Bool) -> Context fails Unreadable {
  has_fill = is_on(tag, "fill") else @has_fill
  has_stroke = is_on(tag, "stroke") else @has_stroke

  // No more of an unpainted shape is read, so a mistake in it can't get the file refused.
  if knows_paint and is_shape(tag) and not (has_fill or has_stroke) {
    return Context { is_skipped: true }
  }

  Context {
    transform: @transform.after(Transform.read(plain_transform(tag))),
    is_skipped: @is_skipped
      or property(tag, "display") == "none"
      or property(tag, "opacity").to_float() == 0.0,
    is_visible: match property(tag, "visibility") {
      "visible" => true
      "hidden" | "collapse" => false
      else => @is_visible
    },
    has_fill,
    has_stroke,
    markers: Markers {
      start: is_on(tag, "marker-start") else @markers.start,
      middle: is_on(tag, "marker-mid") else @markers.middle,
      end: is_on(tag, "marker-end") else @markers.end,
    },
  }
}

// Whether a paint or a marker is there. It's none if the element leaves that to the one round it.
fn is_on(tag: Tag, name: Str) -> Bool? {
  match property(tag, name) {
    "" | "inherit" => none
    "none" => false
    else => true
  }
}

// The transform attribute, unless the style overrules it.
fn plain_transform(tag: Tag) -> Str {
  if styled(tag, "transform") is none { tag.get("transform") else "" } else { "" }
}

// Whether it would take CSS's units and boxes to know where an element goes.
fn is_placed_by_css(tag: Tag) -> Bool {
  if styled(tag, "transform") is not none { return property(tag, "transform") != "none" }
  is_about_origin = property(tag, "transform-origin") is "" | "0 0" | "0px 0px"
    and property(tag, "transform-box") is "" | "view-box"
  not plain_transform(tag).is_blank() and not is_about_origin
}

// It's empty if it isn't set. An element's style overrules its attribute.
fn property(tag: Tag, name: Str) -> Text {
  (styled(tag, name) else tag.get(name) else "").trim().lower_ascii()
}

fn styled(tag: Tag, name: Str) -> Str? {
  var found: Str? = none
  for declaration in (try tag.get("style")).split(';') {
    (key, some(value)) = declaration.cut(':') else continue
    if sets(key.trim(), name) and not value.is_blank() { found = value.cut('!').0 }
  }

  found
}

// In a style, `marker` sets all three markers at once.
fn sets(key: Str, name: Str) -> Bool {
  key.equals_no_case_ascii(name)
    or (key.equals_no_case_ascii("marker") and name.starts_with("marker-"))
}

const length_names = [
  "x", "y", "width", "height", "cx", "cy", "r", "rx", "ry", "x1", "y1", "x2", "y2",
]

fn is_beyond_us(tag: Tag, depth: Int) -> Bool {
  match tag.name {
    "text" | "flowroot" | "image" | "use" | "foreignobject" => true
    "svg" => depth > 0
    _ if is_placed_by_css(tag) => true
    "line" | "rect" | "circle" | "ellipse" => length_names.any(name => length(tag, name) is none)
    else => false
  }
}

// A length that's missing is 0. One in other units than the file's own, such as 100%, is none.
fn length(tag: Tag, name: Str) -> F64? {
  text = (tag.get(name) else "0").trim()
  (text.strip_suffix("px") else text).to_float()
}

fn pair(tag: Tag, x: Str, y: Str) -> Vector {
  Vector {
    x: length(tag, x) else panic("it was checked"),
    y: length(tag, y) else panic("it was checked"),
  }
}

fn is_shape(tag: Tag) -> Bool {
  tag.name is "path" | "polyline" | "polygon" | "line" | "circle" | "ellipse" | "rect"
}

fn takes_markers(tag: Tag) -> Bool { tag.name is "path" | "polyline" | "polygon" | "line" }

fn shape(tag: Tag) -> List<Outline> fails Unreadable {
  points = (tag.get("points") else "").trim()
  match tag.name {
    "path" => svg_path.outlines(tag.get("d") else "")
    "polyline" if points != "" => svg_path.outlines("M{points}")
    "polygon" if points != "" => svg_path.outlines("M{points}Z")
    "line" => [[pair(tag, "x1", "y1"), pair(tag, "x2", "y2")]]
    "circle" => oval(tag, pair(tag, "r", "r"))
    "ellipse" => oval(tag, radii_of(tag))
    "rect" => rectangle(tag)
    else => []
  }
}

// A radius that's missing or negative is taken from the other one.
fn radii_of(tag: Tag) -> Vector {
  given = ["rx", "ry"].filter(name => tag.get(name) is not none and pair(tag, name, name).x >= 0.0)
  if given.is_empty() { Vector {} } else { pair(tag, given[0], given[given.size - 1]) }
}

fn has_area(size: Vector) -> Bool { size.x > 0.0 and size.y > 0.0 }

fn oval(tag: Tag, radii: Vector) -> List<Outline> {
  if has_area(radii) { [ellipse(pair(tag, "cx", "cy"), radii)] } else { [] }
}

fn rectangle(tag: Tag) -> List<Outline> fails Unreadable {
  (corner, size, radii) = (pair(tag, "x", "y"), pair(tag, "width", "height"), radii_of(tag))
  if not has_area(size) { return [] }
  (rx, ry) = (min(radii.x, size.x / 2.0), min(radii.y, size.y / 2.0))
  (across, down, turn) = (size.x - 2.0 * rx, size.y - 2.0 * ry, "a{rx} {ry} 0 0 1")
  svg_path.outlines(
    "M{corner.x + rx} {corner.y} h{across} {turn} {rx} {ry} v{down} {turn} {-rx} {ry}"
      + " h{-across} {turn} {-rx} {-ry} v{-down} {turn} {rx} {-ry}"
  )
}
