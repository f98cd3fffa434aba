// Which sheets to print: all that have ink, and enough blank ones to hold those together.
import ./cell { Cell, Side, share_an_edge }
import ./grid { Grid }

part proofs/piece

// Sheets that glue into one piece. They're listed so that each shares an edge with an earlier one.
pub type Piece { pub readonly cells: List<Cell> }
  claim @cells.size > 0
  claim every later in 1..@cells.size {
    any earlier in 0..later { share_an_edge(@cells[earlier], @cells[later]) }
  }
  claim every later in 0..@cells.size {
    every earlier in 0..later { @cells[earlier] != @cells[later] }
  }

// The poster never comes apart. However its sheets are split in two, the halves share an edge.
pub proof fn holds_together(piece: Piece, half: Set<Cell>) {
  require any cell in piece.cells { half.has(cell) }
  require any cell in piece.cells { not half.has(cell) }
  claim any inside in piece.cells {
    any outside in piece.cells {
      half.has(inside) and not half.has(outside) and share_an_edge(inside, outside)
    }
  }
}

// Whether there's no doing without a cell: any piece that has all of the inked cells, and that's
// made from those on offer, has this one too.
pub spec fn is_needed(cell: Cell, inked: [Cell], offered: [Cell]) -> Bool {
  every other: Piece {
    if has_all(other.cells, inked) and has_all(offered, other.cells) { other.cells.has(cell) }
  }
}

pub spec fn has_all(cells: [Cell], wanted: [Cell]) -> Bool {
  every cell in wanted { cells.has(cell) }
}

// Whether these cells, with no more and no fewer, glue into one piece.
pub spec fn are_one_piece(cells: [Cell]) -> Bool {
  any piece: Piece { has_all(piece.cells, cells) and has_all(cells, piece.cells) }
}

pub fn piece_of(cells: [Cell]) -> Piece? {
  claim (result is not none) == are_one_piece(cells)
  claim if result is some(piece) { has_all(piece.cells, cells) and has_all(cells, piece.cells) }

  piece = reachable(try cells.first(), cells)
  reached = Set.of(piece.cells)
  if cells.all(cell => reached.has(cell)) { piece } else { none }
}

// The piece with one more cell, or none if that has no edge to be glued by.
pub fn Piece.joined_by(self, cell: Cell) -> Piece? {
  proved require not @cells.has(cell)
  claim (result is not none) == any other in @cells { share_an_edge(other, cell) }
  claim if result is some(larger) { larger.cells == @cells + [cell] }

  neighbour = try @cells.first_where(other => other.steps_to(cell) == 1)
  var larger = self
  larger.attach(cell, neighbour)
  larger
}

pub fn join(inked: [Cell], grid: Grid) -> Piece {
  require inked.size > 0
  proved require every cell in inked { grid.has(cell) }
  claim every cell in inked { result.cells.has(cell) }
  claim every cell in result.cells { grid.has(cell) }
  claim every cell in result.cells { is_needed(cell, inked, result.cells) }

  without_spare_blanks(bridged(inked, grid), inked)
}

// Grows a piece from the first inked cell, always to the nearest one that isn't in it yet.
fn bridged(inked: [Cell], grid: Grid) -> Piece {
  require inked.size > 0
  proved require every cell in inked { grid.has(cell) }
  claim every cell in inked { result.cells.has(cell) }
  claim every cell in result.cells { grid.has(cell) }

  var piece = Piece { cells: [inked[0]] }
  var waiting = inked.map(cell => Waiting { cell, gap: cell.steps_to(inked[0]) })
  while waiting.min_by(it => it.gap)?.cell is some(target) {
    invariant every it in waiting { grid.has(it.cell) }
    invariant every cell in inked {
      piece.cells.has(cell) or any it in waiting { it.cell == cell }
    }

    size_before = piece.cells.size
    piece.extend_to(target, grid)
    waiting = waiting.filter(it => it.cell != target).map(it => {
      Waiting { cell: it.cell, gap: it.gap_after(piece.cells[size_before..]) }
    })
  }

  piece
}

// An inked cell that has yet to be reached, and how far it is from the piece.
data Waiting { cell: Cell, gap: Int }

fn Waiting.gap_after(self, added: [Cell]) -> Int {
  var smallest = @gap
  for other in added { smallest = min(smallest, @cell.steps_to(other)) }
  smallest
}

// Adds the cells of a shortest path to the target.
fn Piece.extend_to(edit self, target: Cell, grid: Grid) {
  proved require grid.has(target) and every cell in @cells { grid.has(cell) }
  claim @cells.has(target) and every cell in old @cells { @cells.has(cell) }
  claim every cell in @cells { grid.has(cell) }

  var at = @cells.min_by(cell => cell.steps_to(target)) else panic("a piece is never empty")
  while at != target {
    next = at.beside(side_toward(at, target))
    if not @cells.has(next) { @attach(next, at) }
    at = next
  }
}

fn Piece.attach(edit self, cell: Cell, to: Cell) {
  proved require @cells.has(to) and share_an_edge(to, cell) and not @cells.has(cell)
  claim @cells == old @cells + [cell]

  @cells.push(cell)
}

fn side_toward(from: Cell, to: Cell) -> Side {
  if to.column > from.column { return :right }
  if to.column < from.column { return :left }
  if to.row > from.row { :bottom } else { :top }
}

// A later bridge can make an earlier one needless, so this tries doing without each blank.
fn without_spare_blanks(whole: Piece, inked: [Cell]) -> Piece {
  require inked.size > 0
  proved require every cell in inked { whole.cells.has(cell) }
  claim every cell in inked { result.cells.has(cell) }
  claim every cell in result.cells { whole.cells.has(cell) }
  claim every cell in result.cells { is_needed(cell, inked, result.cells) }

  needed = Set.of(inked)
  var piece = whole
  for done, blank in whole.cells {
    invariant has_all(piece.cells, inked) and has_all(whole.cells, piece.cells)
    invariant every cell in whole.cells[..done] {
      if piece.cells.has(cell) { is_needed(cell, inked, piece.cells) }
    }

    if needed.has(blank) { continue }
    rest = reachable(inked[0], piece.cells.filter(cell => cell != blank))
    reached = Set.of(rest.cells)
    if inked.all(cell => reached.has(cell)) { piece = rest }
  }

  piece
}

// All that can be reached from the start without leaving the allowed cells.
fn reachable(start: Cell, allowed: [Cell]) -> Piece {
  claim every cell in result.cells { cell == start or allowed.has(cell) }
  claim every other: Piece {
    if other.cells.has(start) and has_all(allowed, other.cells) {
      has_all(result.cells, other.cells)
    }
  }

  var piece = Piece { cells: [start] }
  var unreached = Set.of(allowed.filter(cell => cell != start))
  var index = 0
  while index < piece.cells.size {
    invariant every cell in piece.cells { cell == start or allowed.has(cell) }
    invariant every cell in unreached { allowed.has(cell) and not piece.cells.has(cell) }
    invariant piece.cells.has(start) and 0 <= index <= piece.cells.size
    invariant every cell in allowed { piece.cells.has(cell) or unreached.has(cell) }
    invariant every earlier in 0..index {
      every cell in unreached { not share_an_edge(piece.cells[earlier], cell) }
    }

    from = copy piece.cells[index]
    for tried, side in Side.all {
      invariant index < piece.cells.size and piece.cells[index] == from
      invariant every earlier in 0..index {
        every cell in unreached { not share_an_edge(piece.cells[earlier], cell) }
      }

      invariant every done in Side.all[..tried] { not unreached.has(from.beside(done)) }

      next = from.beside(side)
      if unreached.has(next) {
        unreached.swap_remove(next)
        piece.attach(next, from)
      }
    }

    prove every side: Side { not unreached.has(from.beside(side)) }
    prove every cell in unreached { not share_an_edge(from, cell) } by { is_beside(from, cell) }
    index += 1
  }

  // No allowed cell is next to the piece, so any other that begins in it has to stay in it.
  prove every other: Piece {
    if other.cells.has(start) and has_all(allowed, other.cells) {
      has_all(piece.cells, other.cells)
    }
  } by {
    stays_inside(other, piece.cells)
  }

  piece
}
