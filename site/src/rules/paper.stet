// The paper, and how much of it the printer can reach.
import json { Json }
import ./cell { Side }
import ./geometry { Point, Rect }
import ./units { mm }

// Each size is as the paper goes into the printer, which is upright.
pub table Paper | label: Str  | width: Int | height: Int {
  a4            | "A4"        | 210_000    | 297_000
  a3            | "A3"        | 297_000    | 420_000
  letter        | "US Letter" | 215_900    | 279_400
  legal         | "US Legal"  | 215_900    | 355_600
  tabloid       | "Tabloid"   | 279_400    | 431_800
}

pub table Orientation | label: Str {
  portrait            | "Portrait"
  landscape           | "Landscape"
}

pub const widest_margin = 26 * mm

// Half of an overlap has to hold half of a matching mark, and a line of small print.
pub const narrowest_overlap = 6 * mm
pub const widest_overlap = 30 * mm

pub type Margin = Int where 0 <= it <= widest_margin
pub type Overlap = Int where narrowest_overlap <= it <= widest_overlap

pub data Margins is Json { left: Margin, top: Margin, right: Margin, bottom: Margin }

pub fn Margins.all(margin: Margin) -> Margins {
  Margins { left: margin, top: margin, right: margin, bottom: margin }
}

pub fn Margins.at(self, side: Side) -> Margin {
  match side {
    :top => @top
    :left => @left
    :right => @right
    :bottom => @bottom
  }
}

pub fn Margins.changed(self, side: Side, margin: Margin) -> Margins {
  claim every other: Side {
    result.at(other) == if other == side { margin } else { @at(other) }
  }

  match side {
    :top => Margins { ..self, top: margin }
    :left => Margins { ..self, left: margin }
    :right => Margins { ..self, right: margin }
    :bottom => Margins { ..self, bottom: margin }
  }
}

// A sheet, the way up that it hangs in the poster.
pub data Format { paper: Paper, orientation: Orientation, printer_margins: Margins }

// Where a point of the hanging sheet is while the paper is upright in the printer. Both are
// measured from their own top left corner.
pub spec fn Format.in_printer(self, x: Int, y: Int) -> (Int, Int) {
  if @orientation == :portrait { (x, y) } else { (@paper.width - y, x) }
}

// Whether a point of the hanging sheet is on the paper, and clear of the printer's four margins.
pub spec fn Format.can_print(self, x: Int, y: Int) -> Bool {
  (across, down) = @in_printer(x, y)
  @printer_margins.left <= across <= @paper.width - @printer_margins.right
    and @printer_margins.top <= down <= @paper.height - @printer_margins.bottom
}

// The sheet that's `width` by `height` is the whole of the paper, and no more.
pub proof fn sheet_is_the_paper(format: Format, point: Point) {
  spec place = format.in_printer(point.x, point.y)
  claim (0 <= point.x <= format.width() and 0 <= point.y <= format.height())
    == (0 <= place.0 <= format.paper.width and 0 <= place.1 <= format.paper.height)
}

pub fn Format.width(self) -> Int {
  if @orientation == :portrait { @paper.width } else { @paper.height }
}

pub fn Format.height(self) -> Int {
  if @orientation == :portrait { @paper.height } else { @paper.width }
}

// A landscape sheet is printed upright like any other, and then turned a quarter anticlockwise. Its
// margins turn with it, so the printer's top margin ends up on the left.
pub fn Format.margins(self) -> Margins {
  if @orientation == :portrait { return @printer_margins }
  Margins { left, top, right, bottom } = @printer_margins
  Margins { left: top, top: right, right: bottom, bottom: left }
}

// The printable area, measured from the sheet's top left corner.
pub fn Format.printable(self) -> Rect {
  // It has all that the printer can reach, and nothing else.
  claim every point: Point { result.has(point) == @can_print(point.x, point.y) }

  margins = @margins()
  Rect {
    left: margins.left,
    top: margins.top,
    right: @width() - margins.right,
    bottom: @height() - margins.bottom,
  }
}
