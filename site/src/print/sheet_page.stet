// One sheet of the poster: its part of the drawing, its number, its marks and what to do with it.
import /site/src/rules/cell { Cell, Side, opposite }
import /site/src/rules/geometry { Point, Rect, Segment }
import /site/src/rules/poster { Poster }
import /site/src/rules/sheet { edge, ink, mark_radius, marks }
import /site/src/rules/units { System, inch, mm }
import ./page_rules { is_cut_line, is_layered, is_page_for, may_go_over, may_go_under, shows_edge }
import ./printout { Label, Printout, Ring, Shape, Strokes, hairline, line, text }

const small_print = 2400

pub fn sheet_page(poster: Poster, number: Int, units: System) -> Printout {
  require 1 <= number <= poster.sheets.size
  claim is_page_for(result, poster, poster.sheets[number - 1])

  cell = poster.sheets[number - 1]
  drawing: Shape =
    :lines(Strokes { segments: ink(poster, cell), tone: :ink, weight: 2 * poster.artwork.reach })

  // The big number and the glue are under the drawing. What has to be read exactly is over it.
  under = underlay(poster, cell, number)
  over = overlay(poster, cell, number, units)
  spec at = under.size
  shapes = under + [drawing] + over
  prove is_layered(shapes, at, poster, cell)
  Printout { format: poster.grid.format, shapes }
}

fn underlay(poster: Poster, cell: Cell, number: Int) -> List<Shape> {
  claim every shape in result { may_go_under(shape) }

  frame = Frame(poster, cell)
  glued = Side.all.filter(side => edge(poster, cell, side) is :glue(_))
  [text(frame.seams.left + 4 * mm, frame.seams.top + 12 * mm, "{number}", 11 * mm, :faint)]
    + glued.map(side => Shape.patch(frame.strip(side), :glue))
}

fn overlay(poster: Poster, cell: Cell, number: Int, units: System) -> List<Shape> {
  proved require poster.grid.has(cell)
  claim every shape in result { may_go_over(shape, poster, cell) }
  claim every side: Side { shows_edge(result, poster, cell, side) }

  along_edge(poster, cell, :top)
    + along_edge(poster, cell, :left)
    + along_edge(poster, cell, :right)
    + along_edge(poster, cell, :bottom)
    + captions(poster, cell, number, units)
}

fn along_edge(poster: Poster, cell: Cell, side: Side) -> List<Shape> {
  proved require poster.grid.has(cell)
  claim every shape in result { may_go_over(shape, poster, cell) }
  claim shows_edge(result, poster, cell, side)

  notes = instruction(poster, cell, side)
  [first, second] = marks(poster, cell, side) else return notes
  notes + mark(first, mark_radius(poster.grid)) + mark(second, mark_radius(poster.grid))
}

fn captions(poster: Poster, cell: Cell, number: Int, units: System) -> List<Shape> {
  claim every shape in result { may_go_over(shape, poster, cell) }

  frame = Frame(poster, cell)
  place = "Sheet {number} of {poster.sheets.size} · row {cell.row + 1}, column {cell.column + 1}"
  [frame.note(:bottom, frame.last_free() - 45 * mm, place)] + scale_bar(frame, units)
}

// Notes go in the strips between the seams and the edge of the printable area, which are cut off
// or covered wherever there's a neighbour.
data Frame { seams: Rect, printable: Rect }

fn Frame.new(poster: Poster, cell: Cell) -> Frame {
  Frame {
    seams: poster.grid.seams_round(cell).measured_from(poster.grid.corner(cell)),
    printable: poster.grid.format.printable(),
  }
}

fn Frame.strip(self, side: Side) -> Rect {
  match side {
    :top => Rect { ..@printable, bottom: @seams.top }
    :left => Rect { ..@printable, right: @seams.left }
    :right => Rect { ..@printable, left: @seams.right }
    :bottom => Rect { ..@printable, top: @seams.bottom }
  }
}

// The seam, carried on to the ends of the printable area so that a ruler can be laid along it.
fn Frame.seam(self, side: Side) -> Segment { @strip(side).side(opposite(side)) }

// Notes keep between the two marks of their strip. These are measured the way that they read.
fn Frame.first_free(self, side: Side) -> Int {
  if side is :top | :bottom {
    @seams.left + @seams.width() / 8 + 7 * mm
  } else {
    @seams.bottom - @seams.height() / 8 - 7 * mm
  }
}

fn Frame.last_free(self) -> Int { @seams.right - @seams.width() / 8 - 7 * mm }

fn Frame.note(self, side: Side, start: Int, words: Str) -> Shape {
  middle = @strip(side).middle()
  is_turned = side is :left | :right
  drop = small_print / 3
  at = if is_turned {
    Point { x: middle.x + drop, y: start }
  } else {
    Point { x: start, y: middle.y + drop }
  }

  :label(Label { at, text: words, size: small_print, tone: :guide, is_turned })
}

fn instruction(poster: Poster, cell: Cell, side: Side) -> List<Shape> {
  claim every shape in result { may_go_over(shape, poster, cell) }
  claim if edge(poster, cell, side) is :cut(_) {
    result.size > 0 and is_cut_line(result[0], poster, cell, side)
  }

  frame = Frame(poster, cell)
  Segment { from, to } = frame.seam(side)
  (seam_line, words) = match edge(poster, cell, side) {
    :outer => return []
    :cut(none) => (line(from, to, :cut, weight: 300, is_dashed: true), "cut")
    :cut(some(other)) => (line(from, to, :cut, weight: 300, is_dashed: true), "cut · over {other}")
    :glue(other) => (line(from, to, :faint), "glue · under {other}")
  }

  [seam_line, frame.note(side, frame.first_free(side), words)]
}

// A seam halves the mark, so its cross is slanted to leave something to line up on both sides.
fn mark(middle: Point, radius: Int) -> List<Shape> {
  box = middle.square(radius * 7 / 10)
  [
    :ring(Ring { middle, radius, tone: :guide, weight: hairline }),
    line(box.top_left(), box.bottom_right(), :guide),
    line(box.side(:top).to, box.side(:bottom).from, :guide),
  ]
}

fn scale_bar(frame: Frame, units: System) -> List<Shape> {
  length = if units == :metric { 50 * mm } else { 2 * inch }
  y = frame.strip(:top).middle().y
  bar = Rect {
    left: frame.last_free() - length,
    top: y - mm,
    right: frame.last_free(),
    bottom: y + mm,
  }

  segments: List<Segment> = [
    Segment { from: Point { x: bar.left, y }, to: Point { x: bar.right, y } },
    bar.side(:left),
    bar.side(:right),
  ]

  [
    :lines(Strokes { segments, tone: :guide, weight: hairline }),
    frame.note(:top, bar.left - 9 * mm, units.small.show(length)),
  ]
}
