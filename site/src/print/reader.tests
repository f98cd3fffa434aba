// Reads a PDF as a printer would, sharing no code with the writer.
import /site/src/input/vector { Vector }

// Every place is in millimetres from the top left of the upright paper.
pub data Area { low: Vector = Vector {}, high: Vector = Vector {} }
pub data Line { from: Vector, to: Vector }

// `layer` counts up as a page is painted, so a higher one covers a lower.
pub data Ink { line: Line, width: F64, layer: Int }
pub data Fill { area: Area, layer: Int }

pub data Printed {
  paper: Area,
  clip: Area = Area {},
  // Solid black lines with round ends, without which a dot wouldn't show.
  ink: List<Ink> = [],
  dashed: List<Line> = [],
  fills: List<Fill> = [],
  marks: List<Vector> = [],
  words: List<Text> = [],
}

pub fn Area.round(places: [Vector]) -> Area {
  var area = Area { low: places[0], high: places[0] }
  for place in places {
    area.low = Vector { x: min(area.low.x, place.x), y: min(area.low.y, place.y) }
    area.high = Vector { x: max(area.high.x, place.x), y: max(area.high.y, place.y) }
  }

  area
}

pub fn Area.has(self, place: Vector) -> Bool {
  @low.x <= place.x <= @high.x and @low.y <= place.y <= @high.y
}

pub fn Area.middle(self) -> Vector { (@low + @high) / 2.0 }

const point_in_mm = 25.4 / 72.0

pub fn read_pages(file: Str) -> List<Printed> {
  file.split_text("/Type /Page ").list()[1..].map(read_page)
}

fn between(text: Str, start: Str, end: Str) -> Str {
  (text.cut_text(start).1 else panic("there's no {start}")).cut_text(end).0
}

fn read_page(page: Str) -> Printed {
  box = between(page, "/MediaBox [", "]").words().list().filter_map(word => word.to_float())
  size = Vector { x: box[2], y: box[3] } * point_in_mm
  var printer = Printer { page: Printed { paper: Area { high: size } } }
  for row in between(page, "stream\n", "\nendstream").lines() {
    if row.ends_with(" Tj ET") {
      printer.page.words.push(between(row, "(", ")"))
    } else {
      for word in row.words() { printer.read(word) }
    }
  }

  printer.page
}

data Printer {
  page: Printed,
  numbers: List<F64> = [],
  matrix: List<F64> = [1.0, 0.0, 0.0, 1.0, 0.0, 0.0],
  // The path so far: every place that it has been, and its straight lines.
  places: List<Vector> = [],
  lines: List<Line> = [],
  is_curved: Bool = false,
  is_black: Bool = true,
  is_round: Bool = false,
  is_dashed: Bool = false,
  width: F64 = 0.0,
  layer: Int = 0,
}

fn Printer.on_paper(self, x: F64, y: F64) -> Vector {
  across = @matrix[0] * x + @matrix[2] * y + @matrix[4]
  up = @matrix[1] * x + @matrix[3] * y + @matrix[5]
  Vector { x: across * point_in_mm, y: @page.paper.high.y - up * point_in_mm }
}

fn Printer.read(edit self, word: Str) {
  if word.to_float() is some(number) { return @numbers.push(number) }
  n = replace(edit @numbers, [])
  match word {
    "cm" => @matrix = n
    "RG" => @is_black = n.sum() == 0.0
    "J" => @is_round = n[0] == 1.0
    "w" => @width = (@on_paper(n[0], 0.0) - @on_paper(0.0, 0.0)).length()
    "m" => @places.push(@on_paper(n[0], n[1]))
    "l" => {
      @lines.push(Line { from: @places[@places.size - 1], to: @on_paper(n[0], n[1]) })
      @places.push(@on_paper(n[0], n[1]))
    }
    "c" => {
      @is_curved = true
      @places.push(@on_paper(n[4], n[5]))
    }
    "re" => @places.extend([@on_paper(n[0], n[1]), @on_paper(n[0] + n[2], n[1] + n[3])])
    "W" => @page.clip = Area.round(@places)
    "f" => @page.fills.push(Fill { area: Area.round(@places), layer: @layer })
    "S" => @stroke()
    "n" | "d" | "j" | "rg" => {}
    _ if word.starts_with("[") => @is_dashed = word != "[]"
    else => panic("the reader doesn't know {word}")
  }

  if word is "n" | "f" | "S" {
    (@places, @lines, @is_curved) = ([], [], false)
    @layer += 1
  }
}

fn Printer.stroke(edit self) {
  if @is_dashed {
    @page.dashed.extend(@lines)
  } else if @is_curved {
    @page.marks.push(Area.round(@places).middle())
  } else if @is_black and @is_round {
    @page.ink.extend(@lines.map(line => Ink { line, width: @width, layer: @layer }))
  }
}
