// A poster is artwork, a grid over it, and the sheets of that grid that are printed.
import ./artwork { Artwork, ink_is_in_area }
import ./cell { Cell }
import ./geometry { Fraction, Point, Rect, painting_touches }
import ./grid { Grid }
import ./piece { Piece, join }

part proofs/poster

pub type Poster {
  pub readonly artwork: Artwork,
  pub readonly grid: Grid,
  // The sheets in the order of their numbers, and those of them that are only there to join others.
  pub readonly sheets: List<Cell>,
  pub readonly blanks: List<Cell>,
  piece: Piece,
}
  // Every spot of ink is in the tile of a printed sheet, which is inside its printable area.
  claim every point: Point {
    if @artwork.inks(point) {
      any cell in @sheets { @grid.tile(cell).has(point) }
    }
  }
  // The printed sheets join into one piece, and they're numbered in reading order.
  claim is_permutation(@sheets, @piece.cells)
  claim every later in 0..@sheets.size {
    every earlier in 0..later { @sheets[earlier] <= @sheets[later] }
  }
  claim every cell in @sheets { @grid.has(cell) }

pub fn Poster.new(artwork: Artwork, grid: Grid) -> Poster {
  require grid.across.length == artwork.area.right and grid.down.length == artwork.area.bottom
  claim result.artwork == artwork and result.grid == grid

  inked = inked_cells(artwork, grid)
  piece = join(inked, grid)
  sheets = piece.cells.sorted()
  prove every point: Point {
    if artwork.inks(point) {
      any cell in inked { grid.tile(cell).has(point) }
    }
  } by {
    ink_is_in_a_tile(artwork, grid, inked, point)
  }

  Poster { artwork, grid, sheets, blanks: sheets.filter(cell => not inked.has(cell)), piece }
}

// The cells whose tiles have any ink, counting the thickness of the pen.
fn inked_cells(artwork: Artwork, grid: Grid) -> List<Cell> {
  claim has_all_ink(result, artwork, grid)
  claim every cell in result { grid.has(cell) }

  grid.cells().filter(cell => {
    near = grid.tile(cell).grown(artwork.reach)
    artwork.segments.any(line => line.touches(near))
  })
}

spec fn has_all_ink(cells: [Cell], artwork: Artwork, grid: Grid) -> Bool {
  every cell: Cell {
    every line in artwork.segments {
      if grid.has(cell) and line.touches(grid.tile(cell).grown(artwork.reach)) { cells.has(cell) }
    }
  }
}

// A sheet's number, counting from 1, or none if that cell isn't printed.
pub fn Poster.number_of(self, cell: Cell) -> Int? {
  claim (result is none) == not @sheets.has(cell)
  claim if result is some(number) { 1 <= number <= @sheets.size and @sheets[number - 1] == cell }

  (try @sheets.find(cell)) + 1
}

pub fn Poster.skipped_count(self) -> Int { @grid.across.count * @grid.down.count - @sheets.size }

// The box round every tile of the grid.
pub fn Poster.extent(self) -> Rect {
  last = Cell { row: @grid.down.count - 1, column: @grid.across.count - 1 }
  Rect.between(@grid.tile(Cell { row: 0, column: 0 }).top_left(), @grid.tile(last).bottom_right())
}
