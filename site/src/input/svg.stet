// Takes the outlines of the shapes in an SVG file. Their colours make no difference.
import html { Tag, Token }
import /site/src/rules/drawing { Drawing, Stroke }
import ./curves { simplified }
import ./outline { Outline, Unreadable, check_room, drawing_with, fitted, stroke_through }
import ./svg_shape { edge_of_fill, has_other_units, pieces_of, takes_markers }
import ./svg_style { Paint, Style, is_placed_by_css }
import ./vector { Vector }

// Curves are cut finely before their size is known. They're then thinned, by this much at most of
// the board's units, which is half a millimetre on the largest poster.
const curve_tolerance = 8.0

// `left_out` counts the things that would show, but that have no outline or place that we can take.
// All of one shape's markers are one thing.
pub data Imported { drawing: Drawing, left_out: Int }

pub fn read(text: Str) -> Imported fails Unreadable {
  tokens = html.tokens(text)

  // We can't tell what a style sheet paints, and unpainted lines are better than none.
  has_style_sheet = tokens.any(token => token is :start(tag) and tag.name == "style")
  var found = contents_of(tokens, Paint { is_heeded: not has_style_sheet })
  if not has_style_sheet and not found.has_lines() {
    found = contents_of(tokens, Paint { is_heeded: false })
  }

  Contents { outlines, left_out, .. } = found
  if outlines.is_empty() and left_out > 0 { fail Unreadable { reason: left_out_notice(left_out) } }
  Imported { drawing: drawing_with(fitted(outlines).map(thinned)), left_out }
}

pub fn left_out_notice(count: Int) -> Text {
  "{count.with_noun("item is", "items are")} left out. Convert text, clones and arrowheads to paths first."
}

fn thinned(stroke: Stroke) -> Stroke {
  stroke_through(simplified(stroke.points.map(point => Vector.of(point)), curve_tolerance))
}

// What's been taken from a file, in its own units.
data Contents { outlines: List<Outline> = [], place_count: Int = 0, left_out: Int = 0 }

fn contents_of(tokens: [Token], paint: Paint) -> Contents fails Unreadable {
  var contents = Contents {}, open = List<Style>()
  for token in tokens {
    if token is :end(_) { _ = open.pop() }
    :start(tag) = token else continue
    var style = (open.last() else Style { paint }).of_child(tag)
    can_trace = not is_beyond_us(tag, open.size)
    if style.is_shown() {
      if can_trace { contents.add(tag, style) } else { contents.left_out += 1 }
    }

    if not (can_trace and shows_children(tag)) { style.is_skipped = true }
    if not tag.is_self_closing { open.push(style) }
  }

  contents
}

fn is_beyond_us(tag: Tag, depth: Int) -> Bool {
  match tag.name {
    "text" | "flowroot" | "image" | "use" | "foreignobject" => true
    "svg" => depth > 0
    else => is_placed_by_css(tag) or has_other_units(tag)
  }
}

// The rest hold definitions, or an editor's own data.
fn shows_children(tag: Tag) -> Bool { tag.name is "svg" | "g" | "a" | "switch" }

// An element that isn't a shape has no pieces.
fn Contents.add(edit self, tag: Tag, style: Style) fails Unreadable {
  pieces = pieces_of(tag)
  if not pieces.is_empty() and takes_markers(tag) and style.has_markers() { @left_out += 1 }
  for piece in pieces {
    @place_count += piece.size
    check_room(@place_count)
    outline = if style.paint.treatment() == :closed { edge_of_fill(piece) } else { piece }
    @outlines.push(outline.map(place => style.transform.apply(place)))
  }
}

// A stray point by itself can't be enlarged, so it's no line.
fn Contents.has_lines(self) -> Bool {
  first = @outlines.first()?.first()
  @outlines.any(outline => outline.any(place => place != first))
}
