// A small picture of the whole poster, which shows each sheet's number and the edges to cut and
// glue.
import /site/src/rules/cell { Cell, Side }
import /site/src/rules/geometry { Point, Rect, Segment }
import /site/src/rules/poster { Poster }
import /site/src/rules/sheet { edge }
import /site/src/rules/units { mm }
import ./printout { Shape, Strokes, hairline, line, text }

// Every digit of Helvetica is this many thousandths of its size wide.
const digit_width = 556

// Where the poster's extent is shrunk to.
pub type Miniature { extent: Rect, pub readonly box: Rect }

// As large as fits, in the middle of the room.
pub fn Miniature.new(poster: Poster, room: Rect) -> Miniature {
  extent = poster.extent()
  width = min(room.width(), room.height() * extent.width() / extent.height())
  height = width * extent.height() / extent.width()
  corner = room.middle().minus(Point { x: width / 2, y: height / 2 })
  Miniature { extent, box: Rect { left: 0, top: 0, right: width, bottom: height }.moved(corner) }
}

fn Miniature.length(self, length: Int) -> Int { length * @box.width() / @extent.width() }

fn Miniature.point(self, point: Point) -> Point {
  offset = point.minus(@extent.top_left())
  @box.top_left().plus(Point { x: @length(offset.x), y: @length(offset.y) })
}

pub fn Miniature.rect(self, box: Rect) -> Rect {
  Rect.between(@point(box.top_left()), @point(box.bottom_right()))
}

pub fn assembly_map(poster: Poster, miniature: Miniature) -> List<Shape> {
  tile_side = miniature.length(min(poster.grid.across.step, poster.grid.down.step))
  var under = List<Shape>(), over = List<Shape>()
  for index, cell in poster.sheets {
    tile = miniature.rect(poster.grid.tile(cell))
    under.push(:patch(tile, if poster.blanks.has(cell) { :blank } else { :paper }))
    over.push(:lines(Strokes { segments: tile.sides(), tone: :sketch, weight: hairline / 2 }))
    under.extend(edge_signs(poster, cell, tile, min(tile_side / 14, 2 * mm)))
    over.push(centred_number(index + 1, tile.middle(), min(tile_side / 3, 9 * mm)))
  }

  drawing = poster.artwork.segments.map(it => Segment {
    from: miniature.point(it.from),
    to: miniature.point(it.to),
  })

  under + [:lines(Strokes { segments: drawing, tone: :sketch, weight: hairline })] + over
}

// Each sign is just inside its own sheet, so the two sheets at a seam can be told apart.
fn edge_signs(poster: Poster, cell: Cell, tile: Rect, thickness: Int) -> List<Shape> {
  Side.all.filter_map(side => {
    along = tile.grown(-thickness).side(side)
    match edge(poster, cell, side) {
      :outer => none
      :cut(_) => cut_sign(along, thickness)
      :glue(_) => glue_sign(along, thickness)
    }
  })
}

pub fn cut_sign(along: Segment, thickness: Int) -> Shape {
  line(along.from, along.to, :cut, weight: thickness / 4, is_dashed: true)
}

pub fn glue_sign(along: Segment, thickness: Int) -> Shape {
  :patch(Rect.between(along.from, along.to).grown(thickness / 2), :glue)
}

fn centred_number(number: Int, middle: Point, size: Int) -> Shape {
  width = "{number}".size * size * digit_width / 1000
  text(middle.x - width / 2, middle.y + size / 3, "{number}", size, :guide)
}
