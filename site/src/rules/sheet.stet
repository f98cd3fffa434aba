// What each sheet of a poster has on it, and what to do with its edges.
//
// The sheets are glued in the order of their numbers. Each is cut along its top and left seams,
// through the middle of the matching marks, and laid over the sheets that are already there.
import ./cell { Cell, Side, opposite }
import ./geometry { Point, Rect, Segment }
import ./grid { Grid }
import ./poster { Poster }
import ./units { mm }

// An edge may have to be cut with no sheet to go over, if its corner would cover one.
pub type Edge = outer | cut(over: Int?) | glue(under: Int)

pub fn edge(poster: Poster, cell: Cell, side: Side) -> Edge {
  // An edge names a sheet just if it has a neighbour, and then it names that one.
  claim if result is :cut(some(number)) | :glue(number) {
    1 <= number <= poster.sheets.size and poster.sheets[number - 1] == cell.beside(side)
  }

  claim (result is :outer | :cut(none)) == not poster.sheets.has(cell.beside(side))

  neighbour = poster.number_of(cell.beside(side))
  if is_cut(poster, cell, side) { return :cut(neighbour) }
  :glue(neighbour else return :outer)
}

fn is_cut(poster: Poster, cell: Cell, side: Side) -> Bool {
  next = cell.beside(side)
  match side {
    :top => poster.sheets.has(next)
      or poster.sheets.has(next.beside(:left))
      or poster.sheets.has(next.beside(:right))
    :left => poster.sheets.has(next)
    :right | :bottom => false
  }
}

// Wherever two sheets meet, the later is cut and goes over the earlier, which has the glue.
pub proof fn edges_agree(poster: Poster, earlier: Int, later: Int, side: Side) {
  require 0 <= earlier < later < poster.sheets.size
  require poster.sheets[earlier].beside(side) == poster.sheets[later]
  claim edge(poster, poster.sheets[earlier], side) == :glue(later + 1)
  claim edge(poster, poster.sheets[later], opposite(side)) == :cut(earlier + 1)
}

// The part of the poster that a sheet's paper covers once it's cut, margins and all.
spec fn trimmed_paper(poster: Poster, cell: Cell) -> Rect {
  (corner, seams) = (poster.grid.corner(cell), poster.grid.seams_round(cell))
  (width, height) = (poster.grid.format.width(), poster.grid.format.height())
  Rect {
    left: if edge(poster, cell, :left) is :cut(_) { seams.left } else { corner.x },
    top: if edge(poster, cell, :top) is :cut(_) { seams.top } else { corner.y },
    right: if edge(poster, cell, :right) is :cut(_) { seams.right } else { corner.x + width },
    bottom: if edge(poster, cell, :bottom) is :cut(_) { seams.bottom } else { corner.y + height },
  }
}

// Following the instructions loses none of the drawing. No sheet's tile is cut away, or covered by
// a sheet that's glued on later.
pub proof fn nothing_is_hidden(poster: Poster, earlier: Int, later: Int) {
  require 0 <= earlier <= later < poster.sheets.size
  claim trimmed_paper(poster, poster.sheets[later]).holds(poster.grid.tile(poster.sheets[later]))
  claim if earlier < later {
    are_apart(trimmed_paper(poster, poster.sheets[later]), poster.grid.tile(poster.sheets[earlier]))
  }
}

spec fn are_apart(a: Rect, b: Rect) -> Bool {
  a.right <= b.left or b.right <= a.left or a.bottom <= b.top or b.bottom <= a.top
}

pub fn mark_radius(grid: Grid) -> Int {
  claim 2500 <= result < grid.bleed()

  min(grid.bleed() - mm / 2, 4 * mm)
}

// Whether the seam on this side runs through the middle of a mark, and the two seams that cross it
// miss the mark. The seams are a sheet's, and the mark is measured from that sheet's corner.
spec fn is_halved(grid: Grid, cell: Cell, side: Side, mark: Point) -> Bool {
  (seams, radius) = (grid.seams_round(cell), mark_radius(grid))
  (x, y) = (grid.corner(cell).x + mark.x, grid.corner(cell).y + mark.y)
  match side {
    :top => y == seams.top and seams.left + radius < x < seams.right - radius
    :bottom => y == seams.bottom and seams.left + radius < x < seams.right - radius
    :left => x == seams.left and seams.top + radius < y < seams.bottom - radius
    :right => x == seams.right and seams.top + radius < y < seams.bottom - radius
  }
}

// Whether two marks on a seam have at least three quarters of its length between them.
spec fn are_far_apart(grid: Grid, side: Side, first: Point, second: Point) -> Bool {
  match side {
    :top | :bottom => 4 * (second.x - first.x) >= 3 * grid.across.step
    :left | :right => 4 * (second.y - first.y) >= 3 * grid.down.step
  }
}

// The middles of the matching marks on one side of a sheet, measured from its paper's corner.
// There are two, far apart, so that the sheet can't be glued at a slant.
pub fn marks(poster: Poster, cell: Cell, side: Side) -> List<Point> {
  proved require poster.grid.has(cell)
  claim result.size == if poster.sheets.has(cell.beside(side)) { 2 } else { 0 }
  claim every mark in result {
    poster.grid.format.printable().holds(mark.square(mark_radius(poster.grid)))
  }

  claim every mark in result { is_halved(poster.grid, cell, side, mark) }
  claim if result is [first, second] { are_far_apart(poster.grid, side, first, second) }

  if not poster.sheets.has(cell.beside(side)) { return [] }
  Segment { from, to } = poster.grid.seams_round(cell).side(side)
  inset = Point { x: (to.x - from.x) / 8, y: (to.y - from.y) / 8 }
  corner = poster.grid.corner(cell)
  [from.plus(inset).minus(corner), to.minus(inset).minus(corner)]
}

// When two neighbours are placed so that their parts of the drawing line up, so do their marks.
pub proof fn marks_coincide(poster: Poster, cell: Cell, side: Side, index: Int) {
  require poster.sheets.has(cell) and poster.sheets.has(cell.beside(side)) and 0 <= index < 2
  claim marks(poster, cell, side)[index].plus(poster.grid.corner(cell))
    == marks(poster, cell.beside(side), opposite(side))[index]
      .plus(poster.grid.corner(cell.beside(side)))
}

// The lines that reach a sheet's printable area, measured from its paper's corner. They're moved
// there and nothing more, so every sheet has the artwork's scale.
pub fn ink(poster: Poster, cell: Cell) -> List<Segment> {
  claim is_ink_for(result, poster, cell)

  near = poster.grid.printable(cell).grown(poster.artwork.reach)
  corner = poster.grid.corner(cell)
  poster.artwork.segments.filter(line => line.touches(near)).map(line => line.measured_from(corner))
}

// Whether these are the artwork's lines and no others, moved to a sheet, with each that reaches it.
pub spec fn is_ink_for(printed: [Segment], poster: Poster, cell: Cell) -> Bool {
  (lines, corner) = (poster.artwork.segments, poster.grid.corner(cell))
  near = poster.grid.printable(cell).grown(poster.artwork.reach)
  (every line in lines {
    if line.touches(near) { printed.has(line.measured_from(corner)) }
  })
    and (every moved in printed {
      any line in lines { moved == line.measured_from(corner) }
    })
}

// Whichever blanks are chosen, every sheet that has drawing on it is still printed, and no sheet's
// lines change.
pub proof fn blanks_change_no_drawing(poster: Poster, blanks: [Cell], cell: Cell) {
  require poster.sheets.has(cell)
  claim if poster.with_blanks(blanks) returns chosen {
    (chosen.sheets.has(cell) or poster.blanks.has(cell)) and ink(chosen, cell) == ink(poster, cell)
  }
}
