// What an SVG element's attributes and its own CSS say of it, along with what it inherits.
import html { Tag }
import ./outline { Unreadable }
import ./svg_shape { is_shape }
import ./transform { Transform }

// Nothing inside an element that's skipped can show, while one that's only invisible can have
// visible parts.
pub data Style {
  transform: Transform = Transform {},
  is_skipped: Bool = false,
  is_visible: Bool = true,
  paint: Paint = Paint {},
  markers: Markers = Markers {},
}

// An element inherits `is_heeded`, so that's the same all through a file.
pub data Paint { is_heeded: Bool = true, has_fill: Bool = true, has_stroke: Bool = false }

// How a shape is traced.
pub type Treatment = as_written | closed | not_at_all

pub fn Paint.treatment(self) -> Treatment {
  if @has_stroke or not @is_heeded { return :as_written }
  if @has_fill { :closed } else { :not_at_all }
}

// Whether a line has a marker, such as an arrowhead, at each of these places.
pub data Markers { start: Bool = false, middle: Bool = false, end: Bool = false }

pub fn Style.is_shown(self) -> Bool { @is_visible and not @is_skipped }
pub fn Style.has_markers(self) -> Bool { @markers != Markers {} }

// The style of an element that's inside one which has this style.
pub fn Style.of_child(self, tag: Tag) -> Style fails Unreadable {
  paint = Paint {
    ..@paint,
    has_fill: is_on(tag, "fill") else @paint.has_fill,
    has_stroke: is_on(tag, "stroke") else @paint.has_stroke,
  }

  // No more of an unpainted shape is read, so a mistake in it can't get the file refused.
  if is_shape(tag) and paint.treatment() == :not_at_all { return Style { is_skipped: true } }

  Style {
    transform: @transform.after(Transform.read(plain_transform(tag))),
    is_skipped: @is_skipped
      or property(tag, "display") == "none"
      or property(tag, "opacity").to_float() == 0.0,
    is_visible: match property(tag, "visibility") {
      "visible" => true
      "hidden" | "collapse" => false
      else => @is_visible
    },
    paint,
    markers: Markers {
      start: is_on(tag, "marker-start") else @markers.start,
      middle: is_on(tag, "marker-mid") else @markers.middle,
      end: is_on(tag, "marker-end") else @markers.end,
    },
  }
}

// Whether a paint or a marker is there. It's none if the element leaves that to the one round it.
fn is_on(tag: Tag, name: Str) -> Bool? {
  match property(tag, name) {
    "" | "inherit" => none
    "none" => false
    else => true
  }
}

// The transform attribute, unless the style overrules it.
fn plain_transform(tag: Tag) -> Str {
  if styled(tag, "transform") is none { tag.get("transform") else "" } else { "" }
}

// Whether it would take CSS's units and boxes to know where an element goes.
pub fn is_placed_by_css(tag: Tag) -> Bool {
  if styled(tag, "transform") is not none { return property(tag, "transform") != "none" }
  is_about_origin = property(tag, "transform-origin") is "" | "0 0" | "0px 0px"
    and property(tag, "transform-box") is "" | "view-box"
  not plain_transform(tag).is_blank() and not is_about_origin
}

// It's empty if it isn't set. An element's style overrules its attribute.
fn property(tag: Tag, name: Str) -> Text {
  (styled(tag, name) else tag.get(name) else "").trim().lower_ascii()
}

fn styled(tag: Tag, name: Str) -> Str? {
  var found: Str? = none
  for declaration in (try tag.get("style")).split(';') {
    (key, some(value)) = declaration.cut(':') else continue
    if sets(key.trim(), name) and not value.is_blank() { found = value.cut('!').0 }
  }

  found
}

// In a style, `marker` sets all three markers at once.
fn sets(key: Str, name: Str) -> Bool {
  key.equals_no_case_ascii(name)
    or (key.equals_no_case_ascii("marker") and name.starts_with("marker-"))
}
