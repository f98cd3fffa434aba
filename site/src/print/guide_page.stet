// The first page, which has the assembly map, the instructions and the scale check.
import /site/src/rules/geometry { Point, Rect, Segment }
import /site/src/rules/paper { Format }
import /site/src/rules/poster { Poster }
import /site/src/rules/units { System, inch, mm }
import ./assembly_map { Miniature, assembly_map, cut_sign, glue_sign }
import ./printout { Printout, Shape, Strokes, hairline, text }

// Each fits on a line of the narrowest printable area.
pub const instructions: List<Text> = [
  "Print at 100% (Actual size), on one side, and measure the scale check on the first page.",
  "Cut along every dashed line, straight through the round marks.",
  "Lay the sheets out as on the map, and glue them in the order of their numbers.",
  "Put each cut edge over a glue strip, so that its half marks complete the ones underneath.",
]

const body_size = 3300
const line_height = 5500

pub fn guide_page(poster: Poster, units: System) -> Printout {
  format = Format { ..poster.grid.format, orientation: :portrait }
  room = format.printable().grown(-4 * mm)
  check_top = room.bottom - 42 * mm
  steps_top = check_top - 30 * mm
  legend_top = steps_top - 10 * mm
  map_room = Rect { ..room, top: room.top + 22 * mm, bottom: legend_top - 5 * mm }
  shapes = heading(poster, units, room.top_left())
    + assembly_map(poster, Miniature(poster, map_room))
    + legend(poster, Point { x: room.left, y: legend_top })
    + steps(Point { x: room.left, y: steps_top })
    + scale_check(units, Point { x: room.left, y: check_top })
  Printout { format, shapes }
}

fn heading(poster: Poster, units: System, corner: Point) -> List<Shape> {
  (enlargement, format) = (poster.artwork.enlargement, poster.grid.format)
  facts = [
    units.large.show_size(enlargement.width(), enlargement.height()),
    "{poster.sheets.size.with_noun("sheet", "sheets")} of {format.paper.label}, {format.orientation.name}",
    "{units.small.show(2 * poster.grid.bleed())} overlap",
  ]

  [
    text(corner.x, corner.y + 7 * mm, "Assembly map", 8 * mm),
    text(corner.x, corner.y + 14 * mm, facts.join(" · "), 4 * mm, :guide),
  ]
}

fn legend(poster: Poster, corner: Point) -> List<Shape> {
  sample = Rect { left: 0, top: 0, right: 9 * mm, bottom: 0 }.moved(corner.plus(Point {
    x: mm,
    y: 2 * mm,
  }))

  second = sample.moved(Point { x: 36 * mm, y: 0 })
  third = sample.moved(Point { x: 76 * mm, y: 0 })
  var shapes: List<Shape> = [cut_sign(sample.side(:top), 2 * mm), caption(sample, "Cut this edge")]
  shapes.extend([glue_sign(second.side(:top), 2 * mm), caption(second, "Glue this edge")])
  if not poster.blanks.is_empty() {
    words = if poster.is_by_hand { "Blank" } else { "Blank, but holds the poster together" }
    shapes.extend([:patch(third.grown(2 * mm), :blank), caption(third, words)])
  }

  shapes
}

fn caption(sample: Rect, words: Str) -> Shape {
  text(sample.right + 3 * mm, sample.top + body_size / 3, words, body_size)
}

fn steps(corner: Point) -> List<Shape> {
  List.filled_by(instructions.size, i => {
    text(corner.x, corner.y + (i + 1) * line_height, "{i + 1}.  {instructions[i]}", body_size)
  })
}

// It's a box and not a line, since a printer can stretch one direction more than the other.
fn scale_check(units: System, corner: Point) -> List<Shape> {
  (width, height, tick) = match units {
    :metric => (100 * mm, 40 * mm, 10 * mm)
    :imperial => (4 * inch, 3 * inch / 2, inch / 2)
  }

  box = Rect { left: 0, top: 0, right: width, bottom: height }.moved(corner)
  var ticks = List<Segment>()
  for x in box.left + tick..box.right by tick {
    ticks.push(Segment { from: Point { x, y: box.top }, to: Point { x, y: box.top + 3 * mm } })
  }

  for y in box.top + tick..box.bottom by tick {
    ticks.push(Segment { from: Point { x: box.left, y }, to: Point { x: box.left + 3 * mm, y } })
  }

  (x, y) = (box.left + 10 * mm, box.top + 16 * mm)
  [
    :lines(Strokes { segments: box.sides() + ticks, tone: :ink, weight: hairline }),
    text(x, y, "Scale check", 5 * mm),
    text(
      x,
      y + 7 * mm,
      "This box should measure {units.small.show_size(width, height)}.",
      body_size,
    ),
    text(
      x,
      y + 7 * mm + line_height,
      "If it doesn't, turn off Fit to page and print again.",
      body_size,
    ),
  ]
}
