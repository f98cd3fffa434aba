// Which of a picture's pixels are ink.
import /site/src/rules/geometry { Point }
import ./frame { Frame }
import ./mask { Mask, Spot }
import ./picture { Picture }

pub const least_contrast = 5
pub const most_contrast = 80
pub const least_specks = 0
pub const most_specks = 40

// How much darker than its paper ink is, as a percentage of the paper's brightness.
pub type Contrast = Int where least_contrast <= it <= most_contrast

// The side of the square that a speck fits in.
pub type Specks = Int where least_specks <= it <= most_specks

// The paper's brightness is judged in squares of this many pixels.
const square = 8

fn is_dark(grey: u8, paper: u8, contrast: Contrast) -> Bool {
  claim result == (grey < paper and (Int(paper) - grey) * 100 >= paper * Int(contrast))

  paper > 0 and Int(grey) * 100 <= Int(paper) * (100 - contrast)
}

pub fn ink_in(picture: Picture, frame: Frame, contrast: Contrast) -> Mask {
  claim every pixel: Point {
    if result.includes(pixel) { frame.has(pixel) }
  }

  paper = paper_of(picture, frame, contrast)
  columns = picture.width.ceil_div(square)
  var ink = Mask.empty(picture.width, picture.height)
  for y in 0..picture.height {
    invariant is_framed(ink, frame)

    for x in 0..picture.width {
      if is_dark(picture.grey_at(x, y), paper[y / square * columns + x / square], contrast)
          and frame.has(Point { x, y }) {
        prove ink.pixel(ink.spot(x, y)) == Point { x, y }
        ink.add(ink.spot(x, y))
      }
    }
  }

  prove every pixel: Point {
    if ink.covers(pixel) { ink.pixel(ink.spot(pixel.x, pixel.y)) == pixel }
  }

  ink
}

spec fn is_framed(ink: Mask, frame: Frame) -> Bool {
  every spot in 0..ink.cells.size { ink.cells[spot] == 0 or frame.has(ink.pixel(spot)) }
}

// The paper's brightness in each square, which is that of the brightest square there or next to it.
// It spreads out from the brightest tenth of the squares, and so follows a soft shadow down. A
// square that's as dark as ink takes the nearest paper's, so a filled shape is ink right through.
fn paper_of(picture: Picture, frame: Frame, contrast: Contrast) -> List<u8> {
  (columns, rows) = (picture.width.ceil_div(square), picture.height.ceil_div(square))
  own = List.filled_by(columns * rows, i => brightness(picture, frame, i % columns, i / columns))
  ranked = own.filter(it => it > 0).sorted()
  bright = ranked.get(ranked.size * 9 / 10) else return own
  nearby = List.filled_by(own.size, i => around(i, columns, rows).map(it => own[it]).max() else 0)

  var paper = List.filled_by(own.size, i => if own[i] >= bright { nearby[i] } else { 0 })
  var waiting = Deque.of(List.filled_by(own.size, i => i).filter(i => paper[i] > 0))
  while waiting.pop_front() is some(from) {
    for next in around(from, columns, rows) {
      if paper[next] > 0 { continue }
      if is_dark(own[next], paper[from], contrast) {
        paper[next] = max(paper[from], nearby[next])
        waiting.push_back(next)
      } else {
        paper[next] = nearby[next]
        waiting.push_front(next)
      }
    }
  }

  paper
}

// A square, and those that touch it.
fn around(index: Int, columns: Int, rows: Int) -> List<Int> {
  (column, row) = (index % columns, index / columns)
  var found = List<Int>()
  for y in max(row - 1, 0)..min(row + 2, rows) {
    for x in max(column - 1, 0)..min(column + 2, columns) { found.push(y * columns + x) }
  }

  found
}

// The grey that a quarter of a square's pixels reach, which neither a line nor a glint changes.
// What's outside the frame has no say, so a square that isn't all inside counts as black.
fn brightness(picture: Picture, frame: Frame, column: Int, row: Int) -> u8 {
  (left, top) = (column * square, row * square)
  (right, bottom) = (min(left + square, picture.width) - 1, min(top + square, picture.height) - 1)
  corners = [(left, top), (right, top), (right, bottom), (left, bottom)]
  if not corners.all(((x, y)) => frame.has(Point { x, y })) { return 0 }

  var counts = [u8(0); 256], grey: u8 = 0
  for y in top..=bottom {
    for x in left..=right {
      counts[picture.grey_at(x, y)] += 1
      grey = max(grey, picture.grey_at(x, y))
    }
  }

  var wanted = ((right - left + 1) * (bottom - top + 1)).ceil_div(4)
  while counts[grey] < wanted {
    wanted -= counts[grey]
    grey -= 1
  }

  grey
}

// Returns how many there were.
pub fn remove_specks(edit ink: Mask, specks: Specks) -> Int {
  claim ink.is_within(old ink)

  var unseen = copy ink, count = 0
  for start in 0..unseen.cells.size {
    if not unseen.has(start) { continue }
    patch = unseen.take_patch(start)
    if patch.size <= specks * specks and span_of(patch, ink) <= specks {
      for spot in patch { ink.remove(spot) }
      count += 1
    }
  }

  count
}

// The side of the smallest square that a patch fits in.
fn span_of(patch: [Spot], ink: Mask) -> Int {
  (xs, ys) = (patch.map(spot => ink.pixel(spot).x), patch.map(spot => ink.pixel(spot).y))
  max(spread(xs), spread(ys)) + 1
}

fn spread(numbers: [Int]) -> Int { (numbers.max() else 0) - (numbers.min() else 0) }
