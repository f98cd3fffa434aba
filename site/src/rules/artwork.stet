// The first stage, which trims the empty space round a drawing and enlarges what's left.
import ./drawing { Drawing, bounds_of, is_tight_round }
import ./geometry { Fraction, Point, Rect, Segment, painting_touches, touching_paints }
import ./units { cm, mm }

part proofs/artwork

pub const shortest_side = 5 * cm
pub const longest_side = 500 * cm

// The thickest pen spreads a little past the longest side.
pub const longest_area = longest_side + thickest_pen

pub type SideLength = Int where shortest_side <= it <= longest_side

// The student gives one side of the finished drawing, and the other follows from its shape.
pub type FinishedSize = wide(SideLength) | tall(SideLength)

pub const thinnest_pen = mm / 5
pub const thickest_pen = 10 * mm

// How thick the printed lines are.
pub type Pen = Int where thinnest_pen <= it <= thickest_pen

pub type Unusable = empty | no_width | no_height | too_wide | too_tall

// `on_board` units of the drawing become `on_paper` micrometres, both across and down.
pub data Scale { on_paper: Int, on_board: Int } where on_paper > 0 and on_board > 0

// Whether a length on the board becomes this one on paper, rounded down to a micrometre.
pub spec fn Scale.turns(self, length: Int, scaled: Int) -> Bool {
  scaled * @on_board <= length * @on_paper < (scaled + 1) * @on_board
}

pub fn Scale.of_length(self, length: Int) -> Int {
  claim @turns(length, result)

  (length * @on_paper).floor_div(@on_board)
}

// Where the board's points go on the poster. Ink spreads `reach` to each side of a line, so the
// trimmed drawing begins that far from the poster's corner.
pub data Enlargement { crop: Rect, scale: Scale, reach: Int } where 0 < reach <= thickest_pen / 2

pub fn Enlargement.width(self) -> Int { @scale.of_length(@crop.width()) }
pub fn Enlargement.height(self) -> Int { @scale.of_length(@crop.height()) }

// The box that holds all of the ink.
pub fn Enlargement.area(self) -> Rect {
  Rect { left: 0, top: 0, right: @width() + 2 * @reach, bottom: @height() + 2 * @reach }
}

// Whether a point of the board goes to this one on the poster, by the same scale across and down.
pub spec fn Enlargement.moves(self, drawn: Point, placed: Point) -> Bool {
  @scale.turns(drawn.x - @crop.left, placed.x - @reach)
    and @scale.turns(drawn.y - @crop.top, placed.y - @reach)
}

pub spec fn Enlargement.moves_line(self, drawn: Segment, placed: Segment) -> Bool {
  @moves(drawn.from, placed.from) and @moves(drawn.to, placed.to)
}

pub fn Enlargement.point(self, point: Point) -> Point {
  claim @moves(point, result)

  // Scaling keeps lengths in order, so what was inside the crop stays inside the area.
  claim if @crop.has(point) and @area() returns area { has_room(area, @reach, result) }

  offset = point.minus(@crop.top_left())
  Point { x: @reach + @scale.of_length(offset.x), y: @reach + @scale.of_length(offset.y) }
}

pub fn Enlargement.segment(self, line: Segment) -> Segment {
  claim result.from == @point(line.from) and result.to == @point(line.to)

  Segment { from: @point(line.from), to: @point(line.to) }
}

pub fn Enlargement.rect(self, box: Rect) -> Rect {
  Rect.between(@point(box.top_left()), @point(box.bottom_right()))
}

// A drawing at its finished size.
pub type Artwork {
  pub readonly enlargement: Enlargement,
  pub readonly area: Rect,
  pub readonly reach: Int,
  pub readonly segments: List<Segment>,
  pub readonly zones: List<Rect>,
}
  claim @reach == @enlargement.reach
  claim @area.left == 0 and @area.top == 0 and 0 < @reach <= thickest_pen / 2
  claim 0 < @area.right <= longest_area and 0 < @area.bottom <= longest_area
  claim every line in @segments { has_room(@area, @reach, line.from) }
  claim every line in @segments { has_room(@area, @reach, line.to) }

pub spec fn has_room(area: Rect, reach: Int, point: Point) -> Bool {
  reach <= point.x <= area.right - reach and reach <= point.y <= area.bottom - reach
}

// Whether there's ink at this point, from anywhere along any line.
pub spec fn Artwork.inks(self, point: Point) -> Bool {
  any line in @segments {
    any along: Fraction { line.paints(along, @reach, point) }
  }
}

pub spec fn Artwork.has_ink_in(self, box: Rect) -> Bool {
  any point: Point { box.has(point) and @inks(point) }
}

// Whether any of the ink is in a box, counting the thickness of the pen.
pub fn Artwork.reaches(self, box: Rect) -> Bool {
  require box.left <= box.right and box.top <= box.bottom
  claim result == @has_ink_in(box)

  near = box.grown(@reach)
  for line in @segments {
    if line.touches(near) {
      proof touching_inks(self, line, box)
      return true
    }
  }

  proof ink_is_touching(self, box)
  false
}

pub proof fn ink_is_in_area(artwork: Artwork, point: Point) {
  require artwork.inks(point)
  claim artwork.area.has(point)
}

// Whether a drawing with these bounds has the side that's given, and its other isn't then too long.
pub spec fn can_have(crop: Rect, size: FinishedSize) -> Bool {
  (across, down) = (crop.right - crop.left, crop.bottom - crop.top)
  match size {
    :wide(width) => across > 0 and down * width < (longest_side + 1) * across
    :tall(height) => down > 0 and across * height < (longest_side + 1) * down
  }
}

// Whether this is the whole of a drawing and nothing more, at one scale, and at this size and pen.
// The crop is tight, so the size is that of the lines themselves.
pub spec fn Artwork.is_of(self, drawing: Drawing, size: FinishedSize, pen: Pen) -> Bool {
  lines = drawing.segments()
  @segments.size == lines.size
    and (every i, line in lines { @enlargement.moves_line(line, @segments[i]) })
    and is_tight_round(@enlargement.crop, lines)
    and @enlargement.has_size(size)
    and pen <= 2 * @reach <= pen + 1
}

pub spec fn Enlargement.has_size(self, size: FinishedSize) -> Bool {
  match size {
    :wide(width) => @scale.turns(@crop.right - @crop.left, width)
    :tall(height) => @scale.turns(@crop.bottom - @crop.top, height)
  }
}

// Each of the drawing's lines is in the artwork, where the enlargement moves it to.
pub proof fn line_is_in_artwork(
  artwork: Artwork,
  drawing: Drawing,
  size: FinishedSize,
  pen: Pen,
  drawn: Segment,
  placed: Segment,
) {
  require artwork.is_of(drawing, size, pen) and drawing.segments().has(drawn)
  require artwork.enlargement.moves_line(drawn, placed)
  claim artwork.segments.has(placed)

  // An enlargement moves a line to just one place.
  prove every line in artwork.segments {
    if artwork.enlargement.moves_line(drawn, line) { line == placed }
  }
}

pub fn enlarge(drawing: Drawing, size: FinishedSize, pen: Pen) -> Artwork fails Unusable {
  claim if succeeds { result.is_of(drawing, size, pen) }
  claim if succeeds and size is :wide(width) { result.enlargement.width() == width }
  claim if succeeds and size is :tall(height) { result.enlargement.height() == height }

  // A drawing is only refused if it's empty, or can't have that size.
  claim succeeds == (bounds_of(drawing.segments()) is some(crop) and can_have(crop, size))

  lines = drawing.segments()
  crop = bounds_of(lines) else fail Unusable.empty
  enlargement = enlargement_to(size, crop, pen)
  area = enlargement.area()

  Artwork {
    enlargement,
    area,
    reach: enlargement.reach,
    segments: lines.map(line => enlargement.segment(line)),
    zones: drawing.zones.map(zone => enlargement.rect(zone)).filter(zone => zone.overlaps(area)),
  }
}

fn enlargement_to(size: FinishedSize, crop: Rect, pen: Pen) -> Enlargement fails Unusable {
  claim succeeds == can_have(crop, size)
  claim if succeeds { result.crop == crop and pen <= 2 * result.reach <= pen + 1 }
  claim if succeeds {
    result.width() <= longest_side and result.height() <= longest_side
  }

  claim if succeeds { result.has_size(size) }

  enlargement = Enlargement { crop, scale: scale_for(crop, size), reach: pen.ceil_div(2) }
  if enlargement.width() > longest_side { fail Unusable.too_wide }
  if enlargement.height() > longest_side { fail Unusable.too_tall }
  enlargement
}

fn scale_for(crop: Rect, size: FinishedSize) -> Scale fails Unusable {
  match size {
    :wide(_) if crop.width() <= 0 => fail Unusable.no_width
    :tall(_) if crop.height() <= 0 => fail Unusable.no_height
    :wide(width) => Scale { on_paper: width, on_board: crop.width() }
    :tall(height) => Scale { on_paper: height, on_board: crop.height() }
  }
}
