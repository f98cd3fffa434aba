// A poster is artwork, a grid over it, and the sheets of that grid that are printed.
import ./artwork { Artwork, ink_is_in_area }
import ./cell { Cell, share_an_edge }
import ./geometry { Point, Rect }
import ./grid { Grid }
import ./piece { Piece, are_one_piece, has_all, is_needed, join, piece_of }

part proofs/poster

pub type Poster {
  pub readonly artwork: Artwork,
  pub readonly grid: Grid,
  // The sheets in the order of their numbers, and those of them that have no ink.
  pub readonly sheets: List<Cell>,
  pub readonly blanks: List<Cell>,
  // Whether the student has changed which blanks are printed.
  pub readonly is_by_hand: Bool = false,
  piece: Piece,
}
  // Every spot of ink is in the tile of a printed sheet, which is inside its printable area.
  claim every point: Point {
    if @artwork.inks(point) {
      any cell in @sheets { @grid.tile(cell).has(point) }
    }
  }
  // The printed sheets join into one piece, and they're numbered in reading order.
  claim is_permutation(@sheets, @piece.cells)
  claim every later in 0..@sheets.size {
    every earlier in 0..later { @sheets[earlier] <= @sheets[later] }
  }
  claim every cell in @sheets { @grid.has(cell) }
  // A cell is printed if its tile has ink. The sheets that have none are the blanks.
  claim every cell: Cell {
    if @grid.has(cell) and @artwork.has_ink_in(@grid.tile(cell)) { @sheets.has(cell) }
  }
  claim every cell: Cell {
    @blanks.has(cell) == (@sheets.has(cell) and not @artwork.has_ink_in(@grid.tile(cell)))
  }
  // Unless they're chosen by hand, every blank is needed. Leave out any of them, and the sheets
  // that remain aren't a piece.
  claim @is_by_hand or every fewer: Piece {
    if leaves_out_only(fewer.cells, @sheets, @blanks) { has_all(fewer.cells, @sheets) }
  }

spec fn leaves_out_only(kept: [Cell], sheets: [Cell], blanks: [Cell]) -> Bool {
  has_all(sheets, kept) and every cell in sheets { kept.has(cell) or blanks.has(cell) }
}

pub fn Poster.new(artwork: Artwork, grid: Grid) -> Poster {
  require grid.across.length == artwork.area.right and grid.down.length == artwork.area.bottom
  claim result.artwork == artwork and result.grid == grid and not result.is_by_hand

  inked = inked_cells(artwork, grid)
  piece = join(inked, grid)
  sheets = piece.cells.sorted()
  prove every point: Point {
    if artwork.inks(point) {
      any cell in inked { grid.tile(cell).has(point) }
    }
  } by {
    ink_is_in_a_tile(artwork, grid, inked, point)
  }

  blanks = sheets.filter(cell => not inked.has(cell))
  prove every fewer: Piece {
    if leaves_out_only(fewer.cells, sheets, blanks) { has_all(fewer.cells, sheets) }
  } by {
    every_blank_is_needed(inked, piece, sheets, blanks, fewer)
  }

  Poster { artwork, grid, sheets, blanks, piece }
}

// The cells whose tiles have any ink, counting the thickness of the pen.
fn inked_cells(artwork: Artwork, grid: Grid) -> List<Cell> {
  claim are_the_inked_cells(result, artwork, grid)

  grid.cells().filter(cell => artwork.reaches(grid.tile(cell)))
}

spec fn are_the_inked_cells(cells: [Cell], artwork: Artwork, grid: Grid) -> Bool {
  every cell: Cell {
    cells.has(cell) == (grid.has(cell) and artwork.has_ink_in(grid.tile(cell)))
  }
}

// Why a sheet can't be added or skipped.
pub type Refusal = detached | has_drawing | would_split

pub fn Poster.adding(self, cell: Cell) -> Poster fails Refusal {
  require @grid.has(cell)
  claim succeeds == (@sheets.has(cell) or any sheet in @sheets { share_an_edge(sheet, cell) })
  claim if succeeds { result.artwork == @artwork and result.grid == @grid }
  claim if succeeds {
    every place: Cell {
      result.sheets.has(place) == (@sheets.has(place) or place == cell)
    }
  }

  if @sheets.has(cell) { return self }
  @with_sheets(@piece.joined_by(cell) else fail Refusal.detached)
}

pub fn Poster.skipping(self, cell: Cell) -> Poster fails Refusal {
  require @grid.has(cell)
  spec is_blank = not @artwork.has_ink_in(@grid.tile(cell))
  claim succeeds == (is_blank and are_one_piece(@sheets.filter(sheet => sheet != cell)))
  claim if succeeds { result.artwork == @artwork and result.grid == @grid }
  claim if succeeds {
    every place: Cell {
      result.sheets.has(place) == (@sheets.has(place) and place != cell)
    }
  }

  if @sheets.has(cell) and not @blanks.has(cell) { fail Refusal.has_drawing }
  @with_sheets(piece_of(@sheets.filter(sheet => sheet != cell)) else fail Refusal.would_split)
}

// The poster with these blanks in place of its own. They may have been saved for another poster, so
// it stays as it is unless they fit.
pub fn Poster.with_blanks(self, chosen: [Cell]) -> Poster {
  claim result.artwork == @artwork and result.grid == @grid
  claim result.is_by_hand == (@is_by_hand or result.sheets != @sheets)
  claim if @can_have_blanks(chosen) {
    every cell: Cell { result.blanks.has(cell) == chosen.has(cell) }
  } else {
    result == self
  }

  inked = @inked_sheets()
  if chosen.any(cell => not @grid.has(cell) or inked.has(cell)) { return self }
  @with_sheets(piece_of(inked + chosen) else return self)
}

// Only the blanks are saved, and they're enough to give back just the sheets that were chosen.
pub proof fn choices_come_back(planned: Poster, chosen: Poster) {
  require chosen.artwork == planned.artwork and chosen.grid == planned.grid
  claim if planned.with_blanks(chosen.blanks) returns restored {
    every cell: Cell { restored.sheets.has(cell) == chosen.sheets.has(cell) }
  }

  spec cells = planned.inked_sheets() + chosen.blanks
  prove has_all(chosen.piece.cells, cells) and has_all(cells, chosen.piece.cells)
  prove planned.can_have_blanks(chosen.blanks)
}

spec fn Poster.can_have_blanks(self, chosen: [Cell]) -> Bool {
  (every cell in chosen {
    @grid.has(cell) and not @artwork.has_ink_in(@grid.tile(cell))
  }) and are_one_piece(@inked_sheets() + chosen)
}

fn Poster.inked_sheets(self) -> List<Cell> {
  claim are_the_inked_cells(result, @artwork, @grid)

  @sheets.filter(cell => not @blanks.has(cell))
}

// The same inked sheets on the same grid, with whatever blanks the piece has.
fn Poster.with_sheets(self, piece: Piece) -> Poster {
  proved require every cell in piece.cells { @grid.has(cell) }
  proved require every cell in @sheets { piece.cells.has(cell) or @blanks.has(cell) }
  claim result.artwork == @artwork and result.grid == @grid
  claim every cell: Cell { result.sheets.has(cell) == piece.cells.has(cell) }
  claim result.is_by_hand == (@is_by_hand or result.sheets != @sheets)

  sheets = piece.cells.sorted()
  if sheets == @sheets { return self }
  blanks = sheets.filter(cell => @blanks.has(cell) or not @sheets.has(cell))
  Poster { ..self, sheets, blanks, is_by_hand: true, piece }
}

// A sheet's number, counting from 1, or none if that cell isn't printed.
pub fn Poster.number_of(self, cell: Cell) -> Int? {
  claim (result is none) == not @sheets.has(cell)
  claim if result is some(number) { 1 <= number <= @sheets.size and @sheets[number - 1] == cell }

  (try @sheets.find(cell)) + 1
}

pub fn Poster.skipped_count(self) -> Int { @grid.across.count * @grid.down.count - @sheets.size }

// The box round every tile of the grid.
pub fn Poster.extent(self) -> Rect {
  last = Cell { row: @grid.down.count - 1, column: @grid.across.count - 1 }
  Rect.between(@grid.tile(Cell { row: 0, column: 0 }).top_left(), @grid.tile(last).bottom_right())
}
