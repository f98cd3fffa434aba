part of piece

proof fn stays_inside(piece: Piece, region: [Cell]) {
  require any cell in piece.cells { region.has(cell) }
  require every inside in region {
    every cell in piece.cells {
      if share_an_edge(inside, cell) { region.has(cell) }
    }
  }

  claim has_all(region, piece.cells)
}

proof fn is_beside(cell: Cell, other: Cell) {
  claim if share_an_edge(cell, other) {
    other == cell.beside(:top)
      or other == cell.beside(:left)
      or other == cell.beside(:right)
      or other == cell.beside(:bottom)
  }
}
