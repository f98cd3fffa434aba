// Writes printouts as a PDF, which unlike a browser's own printing keeps their exact size.
//
// The file is plain ASCII. Its pages are drawn in millimetres, with y pointing down.
import /site/src/rules/geometry { Point, Rect }
import /site/src/rules/paper { Format }
import /site/src/rules/units { inch, mm, plain_number }
import ./printout { Label, Printout, Ring, Shape, Strokes, Tone, dash_length }

// The catalog, the list of pages and the font come first. Each page then has two objects.
const first_page_object = 4

// How far a Bézier curve's control points reach to make a quarter of a unit circle.
const circle_handle = 0.5523

pub fn document(pages: [Printout]) -> Text {
  references = List.filled_by(pages.size, i => "{first_page_object + 2 * i} 0 R")
  var objects: List<Text> = [
    "<< /Type /Catalog /Pages 2 0 R /ViewerPreferences << /PrintScaling /None /Duplex /Simplex >> >>",
    "<< /Type /Pages /Count {pages.size} /Kids [{references.join(" ")}] >>",
    "<< /Type /Font /Subtype /Type1 /BaseFont /Helvetica /Encoding /WinAnsiEncoding >>",
  ]

  for page in pages {
    paper = page.format.paper
    objects.push(
      "<< /Type /Page /Parent 2 0 R /MediaBox [0 0 {points(paper.width)} {points(paper.height)}]"
        + " /Resources << /Font << /F1 3 0 R >> >> /Contents {objects.size + 2} 0 R >>"
    )

    stream = contents(page)
    objects.push("<< /Length {stream.size} >>\nstream\n{stream}\nendstream")
  }

  with_index(objects)
}

// Numbers the objects from 1, and adds the table of where each one begins.
fn with_index(objects: [Text]) -> Text {
  var file = "%PDF-1.7\n", index = "xref\n0 {objects.size + 1}\n0000000000 65535 f \n"
  for i, object in objects {
    index.add("{file.size.zero_pad(10)} 00000 n \n")
    file.add("{i + 1} 0 obj\n{object}\nendobj\n")
  }

  "{file}{index}trailer\n<< /Size {objects.size + 1} /Root 1 0 R >>\nstartxref\n{file.size}\n%%EOF\n"
}

fn contents(page: Printout) -> Text {
  clip = "{rectangle(page.format.printable())} W n"
  "{placement(page.format)} cm\n{clip}\n1 j\n{page.shapes.map(operators).join("\n")}"
}

// Every page is upright, and a landscape sheet is drawn on its side. If the printer were left to
// turn it, there would be no knowing which of its margins went where.
fn placement(format: Format) -> Text {
  (unit, width, height) = (points(mm), points(format.paper.width), points(format.paper.height))
  match format.orientation {
    :portrait => "{unit} 0 0 -{unit} 0 {height}"
    :landscape => "0 -{unit} -{unit} 0 {width} {height}"
  }
}

fn operators(shape: Shape) -> Text {
  match shape {
    :lines(strokes) => lines(strokes)
    :ring(ring) => circle(ring)
    :patch(box, tone) => "{colour(tone)} rg {rectangle(box)} f"
    :label(label) => words(label)
  }
}

fn lines(strokes: Strokes) -> Text {
  if strokes.segments.is_empty() { return "" }

  // Round ends are what make a dot show, but they would close up the gaps between dashes.
  ends = if strokes.is_dashed {
    "0 J [{number(strokes.weight * dash_length)}] 0 d"
  } else {
    "1 J [] 0 d"
  }

  var path = "", pen: Point? = none
  for line in strokes.segments {
    if pen != line.from { path.add("{place(line.from)} m\n") }
    path.add("{place(line.to)} l\n")
    pen = line.to
  }

  "{colour(strokes.tone)} RG {number(strokes.weight)} w {ends}\n{path}S"
}

fn circle(ring: Ring) -> Text {
  handle = (F64(ring.radius) * circle_handle).round().to_int_clamped()
  var path = "{place(ring.middle.plus(Point { x: ring.radius, y: 0 }))} m"
  var quarter = [
    Point { x: ring.radius, y: handle },
    Point { x: handle, y: ring.radius },
    Point { x: 0, y: ring.radius },
  ]
  for _ in 0..4 {
    path.add(" {quarter.map(offset => place(ring.middle.plus(offset))).join(" ")} c")
    for edit offset in quarter { offset = Point { x: -offset.y, y: offset.x } }
  }

  "{colour(ring.tone)} RG {number(ring.weight)} w [] 0 d {path} S"
}

fn words(label: Label) -> Text {
  facing = if label.is_turned { "0 -1 -1 0" } else { "1 0 0 -1" }
  "{colour(label.tone)} rg BT /F1 {number(label.size)} Tf {facing} {place(label.at)} Tm ({escaped(label.text)}) Tj ET"
}

// The labels only use Latin-1, for which the font's encoding has Unicode's numbers.
fn escaped(text: Str) -> Text {
  var out = ""
  for char in text.chars {
    code = Int(char)
    if char is '(' | ')' | '\\' or code > 126 {
      out.add("\\{code / 64}{code / 8 % 8}{code % 8}")
    } else {
      out.push_char(char)
    }
  }

  out
}

fn points(length: Int) -> Text { plain_number(F64(length) * 72.0 / F64(inch), 7) }
fn number(length: Int) -> Text { plain_number(F64(length) / F64(mm), 3) }
fn place(point: Point) -> Text { "{number(point.x)} {number(point.y)}" }

fn rectangle(box: Rect) -> Text {
  "{place(box.top_left())} {number(box.width())} {number(box.height())} re"
}

fn colour(tone: Tone) -> Text {
  [tone.red, tone.green, tone.blue].map(part => plain_number(F64(part) / 255.0, 3)).join(" ")
}
