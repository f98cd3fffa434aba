// A sheet's place in the grid.
import json { Json }

pub data Cell is Json { row: Int, column: Int }

// Cells sort in reading order, which is also the order in which their sheets are glued.
pub Cell is Ordered

pub table Side | label: Str | rows: Int | columns: Int {
  top          | "Top"      | -1        | 0
  left         | "Left"     | 0         | -1
  right        | "Right"    | 0         | 1
  bottom       | "Bottom"   | 1         | 0
}

pub table opposite(side: Side) -> Side {
  :top    => :bottom
  :left   => :right
  :right  => :left
  :bottom => :top
}

pub fn Cell.beside(self, side: Side) -> Cell {
  Cell { row: @row + side.rows, column: @column + side.columns }
}

// How many moves across and down lead from one cell to the other. Two sheets can be glued together
// only if that's 1, since a corner alone won't hold.
pub fn Cell.steps_to(self, other: Cell) -> Int {
  (@row - other.row).abs() + (@column - other.column).abs()
}

pub spec fn share_an_edge(a: Cell, b: Cell) -> Bool {
  (a.row == b.row and (a.column == b.column + 1 or b.column == a.column + 1))
    or (a.column == b.column and (a.row == b.row + 1 or b.row == a.row + 1))
}
