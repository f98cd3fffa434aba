// What a sheet's page has to be, since the student follows that and never sees the plan.
import /site/src/rules/cell { Cell, Side }
import /site/src/rules/geometry { Point, Segment }
import /site/src/rules/grid { Grid }
import /site/src/rules/poster { Poster }
import /site/src/rules/sheet { edge, is_ink_for, mark_radius, marks }
import /site/src/rules/units { mm }
import ./printout { Printout, Ring, Shape, hairline }

// Whether a page is right for this sheet of the poster. It has the sheet's lines, with nothing that
// would hide them, and has just the dashed lines and the marks that it should.
pub spec fn is_page_for(page: Printout, poster: Poster, cell: Cell) -> Bool {
  page.format == poster.grid.format
    and any at in 0..page.shapes.size { is_layered(page.shapes, at, poster, cell) }
}

// Whether the shape at this position is the drawing, with the right things under and over it.
pub spec fn is_layered(shapes: [Shape], at: Int, poster: Poster, cell: Cell) -> Bool {
  0 <= at < shapes.size
    and is_drawing(shapes[at], poster, cell)
    and (every shape in shapes[..at] { may_go_under(shape) })
    and (every shape in shapes[at + 1..] { may_go_over(shape, poster, cell) })
    and (every side: Side { shows_edge(shapes[at + 1..], poster, cell, side) })
}

// Whether a shape is the sheet's part of the drawing, in ink that's as thick as the pen.
spec fn is_drawing(shape: Shape, poster: Poster, cell: Cell) -> Bool {
  shape is :lines(it)
    and it.tone == :ink
    and not it.is_dashed
    and it.weight == 2 * poster.artwork.reach
    and is_ink_for(it.segments, poster, cell)
}

// Only what's pale may, so that the ink shows against it.
pub spec fn may_go_under(shape: Shape) -> Bool {
  shape is :patch(_, :glue) or (shape is :label(it) and it.tone == :faint)
}

// Only small print and fine lines may, and no dashed line or mark that shouldn't be there. They're
// blue, since black would pass for the drawing and white would rub it out.
pub spec fn may_go_over(shape: Shape, poster: Poster, cell: Cell) -> Bool {
  match shape {
    :lines(it) if it.is_dashed => any side: Side { is_cut_line(shape, poster, cell, side) }
    :lines(it) => it.tone is :guide | :faint and it.weight <= mm / 4
    :ring(it) => shape == ring_round(it.middle, mark_radius(poster.grid))
      and any side: Side { marks(poster, cell, side).has(it.middle) }
    :label(it) => it.tone == :guide and it.size <= 3 * mm
    :patch(_, _) => false
  }
}

// Whether the shapes have an edge's marks, and its dashed line if it's to be cut.
pub spec fn shows_edge(shapes: [Shape], poster: Poster, cell: Cell, side: Side) -> Bool {
  (every middle in marks(poster, cell, side) {
    shapes.has(ring_round(middle, mark_radius(poster.grid)))
  })
    and if edge(poster, cell, side) is :cut(_) {
      any shape in shapes { is_cut_line(shape, poster, cell, side) }
    }
}

spec fn ring_round(middle: Point, radius: Int) -> Shape {
  :ring(Ring { middle, radius, tone: :guide, weight: hairline })
}

// Whether a shape is a dashed line along the seam of an edge that's to be cut.
pub spec fn is_cut_line(shape: Shape, poster: Poster, cell: Cell, side: Side) -> Bool {
  shape is :lines(it)
    and it.is_dashed
    and it.tone == :cut
    and 0 < it.weight <= mm / 2
    and it.segments is [along]
    and edge(poster, cell, side) is :cut(_)
    and is_along_seam(poster.grid, cell, side, along)
}

// Whether a line that's measured from a sheet's corner is its seam on this side, carried on to both
// ends of the printable area. That's where `nothing_is_hidden` has the paper cut.
spec fn is_along_seam(grid: Grid, cell: Cell, side: Side, line: Segment) -> Bool {
  (corner, seams, area) = (grid.corner(cell), grid.seams_round(cell), grid.format.printable())
  (from, to) = (line.from, line.to)
  is_level = from.y == to.y and from.x == area.left and to.x == area.right
  is_upright = from.x == to.x and from.y == area.top and to.y == area.bottom
  match side {
    :top => is_level and corner.y + from.y == seams.top
    :bottom => is_level and corner.y + from.y == seams.bottom
    :left => is_upright and corner.x + from.x == seams.left
    :right => is_upright and corner.x + from.x == seams.right
  }
}
