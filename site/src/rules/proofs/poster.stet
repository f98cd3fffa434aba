part of poster

proof fn ink_is_in_a_tile(artwork: Artwork, grid: Grid, inked: [Cell], point: Point) {
  require grid.across.length == artwork.area.right and grid.down.length == artwork.area.bottom
  require are_the_inked_cells(inked, artwork, grid) and artwork.inks(point)
  claim any cell in inked { grid.tile(cell).has(point) }

  ink_is_in_area(artwork, point)
  cell = grid.cell_at(point)
  prove grid.has(cell) and grid.tile(cell).has(point)
  prove artwork.has_ink_in(grid.tile(cell))
}

proof fn every_blank_is_needed(
  inked: [Cell],
  piece: Piece,
  sheets: [Cell],
  blanks: [Cell],
  fewer: Piece,
) {
  require has_all(piece.cells, inked) and is_permutation(sheets, piece.cells)
  require every cell in piece.cells { is_needed(cell, inked, piece.cells) }
  require every cell in blanks { not inked.has(cell) }
  require leaves_out_only(fewer.cells, sheets, blanks)
  claim has_all(fewer.cells, sheets)

  prove has_all(fewer.cells, inked)
}
