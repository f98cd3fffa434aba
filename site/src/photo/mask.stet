// A set of a picture's pixels.
import /site/src/input/vector { Vector }
import /site/src/rules/geometry { Point }

// A pixel's index among a mask's cells.
pub type Spot = Int

// The cells are 1 for a pixel that's in the set. They have an empty border all round, so that every
// pixel has eight neighbours to look at.
pub data Mask { width: Size, height: Size, cells: List<u8> }

pub fn Mask.empty(width: Size, height: Size) -> Mask {
  Mask { width, height, cells: List.filled((width + 2) * (height + 2), u8(0)) }
}

pub fn Mask.stride(self) -> Int { @width + 2 }
pub fn Mask.spot(self, x: Int, y: Int) -> Spot { (y + 1) * @stride() + x + 1 }

pub fn Mask.pixel(self, spot: Spot) -> Point {
  Point { x: spot % @stride() - 1, y: spot / @stride() - 1 }
}

pub fn Mask.middle_of(self, spot: Spot) -> Vector {
  Vector.of(@pixel(spot)) + Vector { x: 0.5, y: 0.5 }
}

pub fn Mask.covers(self, pixel: Point) -> Bool { 0 <= pixel.x < @width and 0 <= pixel.y < @height }
pub fn Mask.has(self, spot: Spot) -> Bool { @cells[spot] != 0 }
pub fn Mask.add(edit self, spot: Spot) { @cells[spot] = 1 }
pub fn Mask.remove(edit self, spot: Spot) { @cells[spot] = 0 }

pub spec fn Mask.includes(self, pixel: Point) -> Bool {
  spot = (pixel.y + 1) * (@width + 2) + pixel.x + 1
  0 <= pixel.x < @width and 0 <= pixel.y < @height and 0 <= spot < @cells.size and @cells[spot] != 0
}

pub fn Mask.has_pixel(self, pixel: Point) -> Bool {
  claim result == @includes(pixel)

  @covers(pixel) and @has(@spot(pixel.x, pixel.y))
}

pub spec fn Mask.is_within(self, other: Mask) -> Bool {
  @width == other.width
    and @height == other.height
    and @cells.size == other.cells.size
    and every spot in 0..@cells.size { @cells[spot] == 0 or other.cells[spot] != 0 }
}

pub fn Mask.spots(self) -> List<Spot> {
  var found = List<Spot>()
  for spot, cell in @cells {
    if cell != 0 { found.push(spot) }
  }

  found
}

// What to add to a spot to reach each neighbour, clockwise from the one above.
pub fn Mask.steps(self) -> [Int; 8] {
  down = @stride()
  [-down, 1 - down, 1, down + 1, down, down - 1, -1, -down - 1]
}

pub fn Mask.side_steps(self) -> [Int; 4] { [-@stride(), @stride(), -1, 1] }

// The pixels that aren't in the set.
pub fn Mask.inverted(self) -> Mask {
  var others = Mask.empty(@width, @height)
  for y in 0..@height {
    for spot in @spot(0, y)..@spot(@width, y) { others.cells[spot] = 1 - @cells[spot] }
  }

  others
}

// These two take a mask of the same size.
pub fn Mask.intersection(self, other: Mask) -> Mask {
  Mask { ..self, cells: List.filled_by(@cells.size, i => @cells[i] & other.cells[i]) }
}

pub fn Mask.difference(self, other: Mask) -> Mask {
  Mask { ..self, cells: List.filled_by(@cells.size, i => @cells[i] & ~other.cells[i]) }
}

// How many pixels in a row are in the set, counting from one by the same step each time.
pub fn Mask.run_from(self, start: Spot, step: Int, most: Int = Int.max_value()) -> Int {
  var count = 0
  while count < most and @has(start + count * step) { count += 1 }
  count
}

// Removes a pixel and all that's joined to it, even at a corner, and returns those.
pub fn Mask.take_patch(edit self, start: Spot) -> List<Spot> { @take_by(@steps(), start) }

// The same, where only these steps join pixels.
pub fn Mask.take_by(edit self, steps: [Int], start: Spot) -> List<Spot> {
  var patch: List<Spot> = [start], done = 0
  @remove(start)
  while done < patch.size {
    spot = patch[done]
    done += 1
    for step in steps {
      if @has(spot + step) {
        @remove(spot + step)
        patch.push(spot + step)
      }
    }
  }

  patch
}
