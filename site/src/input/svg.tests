import /site/src/rules/drawing { bounds_of }

// Reads shapes along with a line that fixes the scale, and gives their bounds in the file's units.
fn boxes(shapes: Str) -> List<(Int, Int, Int, Int)> {
  drawing = read(`<?xml version="1.0"?><svg><path d="M0 0L108 81"/>` + shapes + "</svg>").drawing
  drawing.strokes[1..].filter_map(stroke => bounds_of(stroke.segments())).map(box => {
    (unit(box.left - 6000), unit(box.top - 4500), unit(box.right - 6000), unit(box.bottom - 4500))
  })
}

fn unit(length: Int) -> Int { (length + 500) / 1000 }

test "each kind of shape gives its outline" {
  expect boxes(`<line x1="1" y1="2" x2="3px" y2="4"/>`) == [(1, 2, 3, 4)]
  expect boxes(`<rect x="1" y="2" width="30" height="40"></rect>`) == [(1, 2, 31, 42)]
  expect boxes(`<rect width="30" height="40" rx="99"/>`) == [(0, 0, 30, 40)]
  expect boxes(`<circle cx="20" cy="30" r="5"/>`) == [(15, 25, 25, 35)]
  expect boxes(`<ellipse cx="20" cy="30" rx="5" ry="9"/>`) == [(15, 21, 25, 39)]
  expect boxes(`<polygon points="1,1 9,1 5,7"/><polyline points=""/>`) == [(1, 1, 9, 7)]
}

test "a group's transform comes after its children's, and ends with the group" {
  line = `<line x2="10" y2="2" transform="rotate(90)"/>`
  expect boxes(`<g transform="translate(50, 5) scale(2 3)">` + line + `</g><line x2="4"/>`)
    == [(46, 5, 50, 35), (0, 0, 4, 0)]
  expect boxes(`<line x1="20" x2="30" transform="rotate(90 20 0)"/>`) == [(20, 0, 20, 10)]
  expect boxes(`<line x2="10" transform="matrix(1 2 3 4 5 6)"/>`) == [(5, 6, 15, 26)]
  expect boxes(`<line y2="10" transform="skewX(45)"/>`) == [(0, 0, 10, 10)]
  expect boxes(`<line x2="10" transform="skewY(45)"/>`) == [(0, 0, 10, 10)]
  expect boxes(`<line x2="10" y2="2" transform="translate(5) scale(3)"/>`) == [(5, 0, 35, 6)]
}

test "a polygon is closed, and a polyline that has a stroke isn't" {
  file = `<svg stroke="black"><polygon points="1,1 9,1 5,7"/><polyline points="1,1 9,1 5,7"/></svg>`
  expect read(file).drawing.strokes.map(stroke => stroke.points.last() == stroke.points[0])
    == [true, false]
}

test "definitions and hidden layers aren't drawn" {
  line = `<line x2="10"/>`
  expect boxes("<defs>{line}</defs><clipPath>{line}</clipPath><g style='display: none'>{line}</g>")
    .is_empty()
}

test "the frame round Inkscape's flowed text isn't drawn, and the text is counted" {
  flowed = `<flowRoot><flowRegion><rect width="30" height="9"/></flowRegion><flowPara>Hi</flowPara></flowRoot>`
  expect boxes(flowed) == []
  expect read("<svg>{flowed}<line x2='9'/></svg>").left_out == 1
}

test "a shape that's invisible or has no size isn't drawn" {
  expect boxes(
    each(
      `<line x2="9" visibility="hidden"/>`,
      `<line x2="9" style="opacity:0"/>`,
      `<rect/>`,
      `<circle r="0"/>`,
    )
  ) == []
}

// Only the first three show what's in them. Chromium agrees with these tables.
table Element | tag: Str             | shows_inside: Bool {
  group       | "g"                  | true
  link        | "a"                  | true
  choice      | "switch"             | true
  definitions | "defs"               | false
  symbol      | "symbol"             | false
  filter      | "filter"             | false
  glyph       | "glyph"              | false
  metadata    | "metadata"           | false
  shape       | "path"               | false
  editors     | "sodipodi:namedview" | false
  unheard_of  | "layer9"             | false
}

// Visibility can be turned back on further in, which the others can't.
table Look     | attributes: Str                         | is_gone: Bool | is_visible: Bool? {
  plain        | ""                                      | false         | none
  faded        | `opacity="0.5" style="fill-opacity:0"`  | false         | none
  off          | `display="none"`                        | true          | none
  styled_off   | "style='fill:red;\n display :\tNone !important'" | true | none
  styled_on    | `display="none" style="display:inline"` | false         | none
  clear        | `opacity="0.0"`                         | true          | none
  styled_clear | `style="opacity: 0"`                    | true          | none
  hidden       | `visibility="hidden"`                   | false         | false
  collapsed    | `style="visibility:collapse"`           | false         | false
  visible      | `visibility="visible"`                  | false         | true
}

type Wrappers = List<(Element, Look)> where it.size <= 3

test "a line is traced just if a browser would show it, whatever it's inside" (
  wrappers: Wrappers,
  own: Look,
) {
  var file = "<line x2='9' {own.attributes}/>"
  for (element, look) in reverse wrappers {
    file = "<{element.tag} {look.attributes}>{file}</{element.tag}>"
  }

  looks = wrappers.map(it => it.1) + [own]
  is_shown = wrappers.all(it => it.0.shows_inside)
    and looks.all(look => not look.is_gone)
    and (looks.filter_map(look => look.is_visible).last() else true)
  expect boxes(file + "<line y2='5'/>")
    == if is_shown { [(0, 0, 9, 0), (0, 0, 0, 5)] } else { [(0, 0, 0, 5)] }
}

// Ways to give an element's fill or its stroke, and whether that's paint. With none it's inherited.
table Painting | attribute: Str? | style: Str?        | is_paint: Bool? {
  unset        | none            | none               | none
  inherited    | "inherit"       | none               | none
  off          | "none"          | none               | false
  white        | "white"         | none               | true
  styled_off   | "red"           | " None !important" | false
  styled_on    | "none"          | "url(#shading)"    | true
  handed_down  | "none"          | "inherit"          | none
  blank_style  | "red"           | ""                 | true
}

data Paints { fill: Painting, stroke: Painting }

fn Paints.attributes(self) -> Text {
  var attributes = "", style = "stroke-width:2"
  for (name, paint) in [("fill", @fill), ("stroke", @stroke)] {
    if paint.attribute is some(value) { attributes.add("{name}='{value}' ") }
    if paint.style is some(value) { style.add(";{name}:{value}") }
  }

  "{attributes}style='{style}'"
}

type Groups = List<Paints> where it.size <= 3

test "a shape is traced just if it has a fill or a stroke, wherever they're set" (
  root: Paints,
  groups: Groups,
  own: Paints,
) {
  var shape = "<rect width='9' height='5' {own.attributes()}/>"
  for group in reverse groups { shape = "<g {group.attributes()}>{shape}</g>" }
  imported = read("<svg {root.attributes()}>{shape}<line x2='4' stroke='black'/></svg>")

  all = [root] + groups + [own]
  has_fill = all.filter_map(it => it.fill.is_paint).last() else true
  has_stroke = all.filter_map(it => it.stroke.is_paint).last() else false
  expect imported.drawing.strokes.map(stroke => Int(stroke.points.size))
    == if has_fill or has_stroke { [5, 2] } else { [2] }
}

// The grid is small, so corners are often in a row or in the same place.
type Step = Int where 0 <= it <= 3
type Corners = List<(Step, Step)> where 2 <= it.size <= 5
data Piece { corners: Corners, is_curved: Bool, ends_in_z: Bool }

// A curved piece has each corner as the control point of a curve to the next.
fn Piece.written(self) -> Text {
  places = @corners.map(((x, y)) => "{x}.1,{y}.7")
  curves = List.filled_by(places.size - 1, i => "Q{places[i]} {places[i + 1]}")
  "M{places[0]} {if @is_curved { curves.join("") } else { places[1..].join(" ") }}"
}

fn Piece.is_straight(self) -> Bool {
  (x, y) = @corners[0]
  ways = @corners.map(it => (Int(it.0) - x, Int(it.1) - y))
  ways.all(a => ways.all(b => a.0 * b.1 == a.1 * b.0))
}

fn path_of(pieces: [Piece], is_closed: fn(Piece) -> Bool) -> Text {
  pieces.map(piece => piece.written() + if is_closed(piece) { "z" } else { "" }).join("")
}

test "a shape that's only filled has the whole edge of its fill, and any other just its own lines" (
  pieces: List<Piece>,
  group: Paints,
  own: Paints,
) {
  (sheet, is_polyline) = (each("", "<style/>"), each(false, true))
  drawn: List<Piece> = if is_polyline {
    [Piece { ..pieces.first() else return, is_curved: false, ends_in_z: false }]
  } else {
    pieces
  }

  has_fill = own.fill.is_paint else group.fill.is_paint else true
  has_stroke = own.stroke.is_paint else group.stroke.is_paint else false
  is_only_filled = has_fill and not has_stroke and sheet == ""
  seen = path_of(drawn, it => it.ends_in_z or (is_only_filled and not it.is_straight()))

  data = path_of(drawn, it => it.ends_in_z)
  shape = if is_polyline { "polyline points='{data[1..]}'" } else { "path d='{data}'" }
  expect outcome_of("{sheet}<g {group.attributes()}><{shape} {own.attributes()}/></g>")
    == outcome_of("<path d='{seen}' stroke='black'/>")
}

// Each of these would move the drawing, be counted as left out or be refused, if it had paint.
table Shape | markup: Str {
  frame     | "path d='M-50-50h200v200h-200z'"
  line      | "line x1='-70' y2='300'"
  circle    | "circle r='400'"
  ellipse   | "ellipse rx='90' ry='500'"
  polygon   | "polygon points='0,0 600,0 0,9'"
  polyline  | "polyline points='0,0 0,-600 9,9'"
  backdrop  | "rect width='100%' height='100%'"
  placed    | "rect width='9' height='9' transform='scale(2)' transform-origin='3 3'"
  damaged   | "path d='M0 0L'"
  spun      | "line x2='9' transform='spin(1)'"
  vast      | "line x2='1e300'"
}

// The pieces of a file, each of which is a shape that has a fill or not, or else some text.
type Pieces = List<(Shape?, Bool)> where it.size <= 5

fn markup_of(pieces: [(Shape?, Bool)]) -> Text {
  pieces
    .map(((shape, has_fill)) => match shape {
      some(it) => "<{it.markup} fill='{if has_fill { "black" } else { "none" }}'/>"
      none => "<text fill='none'><tspan fill='black'>A</tspan></text>"
    })
    .join("")
}

type Outcome = imported(Imported) | refused(Text)

fn outcome_of(shapes: Str) -> Outcome {
  :imported(read("<svg>{shapes}</svg>") catch problem { return :refused(problem.reason) })
}

const oblong = "<path d='M6 9h12v6H6z'/>"

test "adding unpainted shapes to a file that has lines changes nothing" (
  before: Pieces,
  after: Pieces,
) {
  expect outcome_of(markup_of(before) + oblong + markup_of(after)) == outcome_of(
    markup_of(without_unpainted(before)) + oblong + markup_of(without_unpainted(after))
  )
}

fn without_unpainted(pieces: [(Shape?, Bool)]) -> List<(Shape?, Bool)> {
  pieces.filter(((shape, has_fill)) => shape is none or has_fill)
}

fn stroked(shapes: Str) -> Text { "<g stroke='black'>{shapes}</g>" }

test "paint makes no difference in a file with a style sheet, wherever that is" (pieces: Pieces) {
  sheet = each("<style/>", "<defs><style><![CDATA[.a\{stroke:red}]]></style></defs>")
  painted = outcome_of(stroked(markup_of(pieces)) + oblong)
  expect outcome_of(sheet + markup_of(pieces) + oblong) == painted
  expect outcome_of(markup_of(pieces) + oblong + sheet) == painted
}

test "paint makes no difference in a file that would give no lines" (shapes: List<Shape?>) {
  rest = each("", "<path d='M5 5z'/>", "<line x2='9' display='none'/>")
  expect outcome_of(rest + markup_of(shapes.map(shape => (shape, false))))
    == outcome_of(rest + stroked(markup_of(shapes.map(shape => (shape, true)))))
}

test "a style sheet that's commented out doesn't bring unpainted shapes back" {
  expect outcome_of("<!-- <style/> --><circle r='99' fill='none'/>{oblong}") == outcome_of(oblong)
}

test "unpainted curves don't count toward the limits" {
  expect outcome_of("<circle r='9' fill='none'/>".repeat(8000) + oblong) == outcome_of(oblong)
}

type Length = Int where -2 <= it <= 5

test "a box or an oval is traced just if it has a size both ways" (a: Length, b: Length) {
  expect boxes("<rect x='9' y='9' width='{2 * a}' height='{2 * b}' rx='{b}'/>")
    == box_round(9 + a, 9 + b, a, b)
  expect boxes("<rect x='4' y='4' width='10' height='10' rx='{a}' ry='{b}'/>")
    == box_round(9, 9, 5, 5)
  expect boxes("<circle cx='9' cy='9' r='{a}'/>") == box_round(9, 9, a, a)

  // A radius that's missing or negative is taken from the other one.
  expect boxes("<ellipse cx='9' cy='9' ry='{a}'/>") == box_round(9, 9, a, a)
  expect boxes("<ellipse cx='9' cy='9' rx='{a}' ry='{b}'/>")
    == box_round(9, 9, if a < 0 { b } else { a }, if b < 0 { a } else { b })
}

fn box_round(x: Int, y: Int, across: Int, down: Int) -> List<(Int, Int, Int, Int)> {
  if across > 0 and down > 0 { [(x - across, y - down, x + across, y + down)] } else { [] }
}

test "what can't be traced is counted" {
  shapes =
    `<text>A<tspan>B</tspan></text><rect width="100%" height="9"/><use href="#a"/><line x2="9"/>`
  imported = read("<svg>{shapes}</svg>")
  expect imported.left_out == 3 and imported.drawing.strokes.size == 1
}

// Ways to set an element's markers, and whether that puts one at its start, middle and end. With
// none it's inherited. Chromium agrees with this table.
table Marking | attributes: Str                            | start: Bool? | middle: Bool? | end: Bool? {
  unset       | ""                                         | none         | none          | none
  at_start    | `marker-start="url(#a)"`                   | true         | none          | none
  in_middle   | `style="marker-mid: url(#a)"`              | none         | true          | none
  at_ends     | `marker-start="url(#a)" marker-end="url(#b)"` | true      | none          | true
  not_start   | `marker-start="none"`                      | false        | none          | none
  not_middle  | `marker-mid="none"`                        | none         | false         | none
  styled_off  | `marker-end="url(#a)" style="marker-end: None"` | none    | none          | false
  styled_on   | `marker-end="none" style="marker-end:url(#a)"` | none     | none          | true
  handed_down | `marker-end="url(#a)" style="marker-end:inherit"` | none  | none          | none
  all_on      | `style="marker-end:none;marker:url(#a)"`   | true         | true          | true
  all_off     | `marker-mid="url(#a)" style="marker:none"` | false        | false         | false
  all_but_end | `style="marker:url(#a);marker-end:none"`   | true         | true          | false
  no_property | `marker="url(#a)"`                         | none         | none          | none
}

// How many items a shape leaves out without markers, and with them.
table Bearer | markup: Str                       | bare: Int | marked: Int {
  path       | "path d='M0 0h9v5M2 2h3v1'"       | 0         | 1
  line       | "line x2='9'"                     | 0         | 1
  polyline   | "polyline points='0,0 9,0 9,5'"   | 0         | 1
  polygon    | "polygon points='0,0 9,0 9,5'"    | 0         | 1
  box        | "rect width='9' height='5'"       | 0         | 0
  circle     | "circle r='9'"                    | 0         | 0
  empty      | "path d=''"                       | 0         | 0
  hidden     | "line x2='9' visibility='hidden'" | 0         | 0
  unpainted  | "line x2='9' fill='none'"         | 0         | 0
  untraced   | "line x2='50%'"                   | 1         | 1
}

// Hundreds of circles would be refused for their points.
type Bearers = List<(Bearer, Marking)> where it.size <= 20

test "each traced shape that has markers is one item left out, and its lines are the same" (
  outer: Marking,
  inner: Marking,
  shapes: Bearers,
) {
  marked = shapes.map(((bearer, own)) => "<{bearer.markup} {own.attributes}/>").join("")
  imported = read("<svg {outer.attributes}><g {inner.attributes}>{marked}</g><circle r='4'/></svg>")
  left_out = shapes.sum(((bearer, own)) => {
    has_markers = (own.start else inner.start else outer.start else false)
      or (own.middle else inner.middle else outer.middle else false)
      or (own.end else inner.end else outer.end else false)
    if has_markers { bearer.marked } else { bearer.bare }
  })

  bare = shapes.map(it => "<{it.0.markup}/>").join("")
  expect imported.left_out == left_out
  expect imported.drawing == read("<svg>{bare}<circle r='4'/></svg>").drawing
}

test "a shape that's placed by its style is left out and counted, and not put in the wrong place" {
  imported =
    read(`<svg><line x2="9"/><line y2="9" style="transform: translate(20px, 20px)"/></svg>`)
  expect imported.left_out == 1 and imported.drawing.strokes.size == 1
}

test "a file that's all text says that the text was left out" {
  expect read("<svg><text>A</text><text>B</text></svg>") fails Unreadable {
    reason: "2 items are left out. Convert text, clones and arrowheads to paths first.",
  }
}

// Where a browser puts the line from (10, 0) to (20, 0), and whether we're expected to follow.
table Placing   | attributes: Str                                        | box: (Int, Int, Int, Int) | is_traced: Bool {
  still         | `style="transform: none" transform-origin="30 30"`     | (10, 0, 20, 0)            | true
  turned        | `transform="rotate(90)"`                               | (0, 10, 0, 20)            | true
  about_zero    | `transform="rotate(90)" style="transform-origin: 0px 0px"` | (0, 10, 0, 20)        | true
  about_a_point | `transform="rotate(90)" transform-origin="30 30"`      | (60, 10, 60, 20)          | false
  about_itself  | `transform="scale(2)" style="transform-box: fill-box"` | (10, 0, 30, 0)            | false
  styled        | `style="transform: translate(20px, 20px)"`             | (30, 20, 40, 20)          | false
  overruled     | `transform="rotate(90)" style="transform: none"`       | (10, 0, 20, 0)            | true
}

test "each shape is either traced where a browser puts it, or counted as left out" (
  shapes: List<(Placing, Bool)>,
) {
  marked_up = shapes
    .map(((placing, is_grouped)) => {
      if is_grouped {
        "<g {placing.attributes}><line x1='10' x2='20'/></g>"
      } else {
        "<line x1='10' x2='20' {placing.attributes}/>"
      }
    })
    .join("")

  traced = shapes.filter(it => it.0.is_traced).map(it => it.0.box)
  expect boxes(marked_up) == traced

  // The count reaches the student even if there's nothing else.
  left_out = shapes.size - traced.size
  imported = read("<svg>{marked_up}</svg>") catch problem {
    expect traced.is_empty() and (left_out == 0 or problem.reason.starts_with("{left_out} item"))
    return
  }

  expect imported.left_out == left_out
}

test "a style that moves the whole picture doesn't stop it from being traced" {
  expect read(`<svg style="transform: rotate(360deg)"><line x2="9"/></svg>`).left_out == 0
}

test "how an SVG's rows end makes no difference" {
  file = "<g|transform='translate(5|5)|scale(2|1)'|style='fill:|none;|stroke:|red'|>|<path|d='M0|0|h9|v5'|/></g|><polyline|points='|1,1|9,1|5,7|'/>"
  outcome = outcome_of(file.replace("|", each("\n", "\r", "\r\n")))
  expect outcome is :imported(_) and outcome == outcome_of(file.replace("|", " "))
}

test "a file with nothing to trace is refused" {
  expect read(
    each("<svg/>", "<svg><path d='M0 0 L'/></svg>", "<svg><g transform='spin(1)'/></svg>")
  ) fails Unreadable { .. }
}

test "no numbers are a crash" (a: F64, b: F64, c: F64) {
  shapes =
    "<rect width='{a}' height='{b}' rx='{c}' transform='skewX({a}) rotate({b})'/><circle r='{c}'/>"
  _ = read("<svg>{shapes}<path d='M0 0A{a} {b} {c} 0 1 {b} {a}'/></svg>") catch _ { return }
}

test "a file that would be millions of places is refused, in one shape or in many" {
  for shapes in ["<path d='M0 0{"a9 9 0 111 1".repeat(8000)}'/>", "<circle r='9'/>".repeat(8000)] {
    expect read("<svg>{shapes}</svg>") fails Unreadable {
      reason: "That SVG has too many curves to trace.",
    }
  }
}

test "a long zigzag is refused for its points without a long wait" {
  set_time_limit(30s)
  expect read("<svg><path d='M0 0{"l1 9000l1-9000".repeat(50_000)}'/></svg>") fails Unreadable {
    ..,
  }
}
