part of poster

proof fn ink_is_in_a_tile(artwork: Artwork, grid: Grid, inked: [Cell], point: Point) {
  require grid.across.length == artwork.area.right and grid.down.length == artwork.area.bottom
  require has_all_ink(inked, artwork, grid) and artwork.inks(point)
  claim any cell in inked { grid.tile(cell).has(point) }

  ink_is_in_area(artwork, point)
  cell = grid.cell_at(point)
  prove grid.has(cell) and grid.tile(cell).has(point)
  prove every line in artwork.segments {
    every along: Fraction {
      if line.paints(along, artwork.reach, point) { inked.has(cell) }
    }
  } by {
    painting_touches(line, along, artwork.reach, point, grid.tile(cell))
  }
}
