// All that's printed for a poster: the guide, and then each sheet.
import /site/src/rules/artwork { line_is_in_artwork }
import /site/src/rules/drawing { Drawing }
import /site/src/rules/geometry { Fraction, Point, Segment, painting_touches }
import /site/src/rules/plan { is_as_asked }
import /site/src/rules/poster { Poster }
import /site/src/rules/settings { Settings }
import /site/src/rules/units { System }
import ./guide_page { guide_page }
import ./page_rules { is_page_for }
import ./pdf
import ./printout { Printout }
import ./sheet_page { sheet_page }

// Page 0 is the guide, so every other page has its sheet's number.
pub fn page_of(poster: Poster, number: Int, units: System) -> Printout {
  claim if number > 0 {
    number <= poster.sheets.size and is_page_for(result, poster, poster.sheets[number - 1])
  }

  if number == 0 { guide_page(poster, units) } else { sheet_page(poster, number, units) }
}

pub fn as_pdf(poster: Poster, units: System) -> Text {
  claim before pdf.document(pages) { are_pages_for(pages, poster) }
  claim any pdf.document(_) returned file { result == file }

  pdf.document(pages_of(poster, units))
}

fn pages_of(poster: Poster, units: System) -> List<Printout> {
  claim are_pages_for(result, poster)

  List.filled_by(poster.sheets.size + 1, number => page_of(poster, number, units))
}

// Whether the guide is followed by a page for each sheet, in order, and by nothing else.
pub spec fn are_pages_for(pages: [Printout], poster: Poster) -> Bool {
  opaque

  pages.size == poster.sheets.size + 1
    and every index, cell in poster.sheets { is_page_for(pages[index + 1], poster, cell) }
}

// The first rule, from the student's drawing and settings to the pages. Wherever the pen marks the
// poster along one of their lines, some page draws that line, and their printer can reach that
// spot.
pub proof fn drawing_is_printed(
  drawing: Drawing,
  settings: Settings,
  poster: Poster,
  pages: [Printout],
  drawn: Segment,
  line: Segment,
  along: Fraction,
  point: Point,
) {
  require is_as_asked(poster, drawing, settings) and are_pages_for(pages, poster)
  require drawing.segments().has(drawn) and poster.artwork.enlargement.moves_line(drawn, line)
  require line.paints(along, poster.artwork.reach, point)
  claim any index, cell in poster.sheets {
    pages[index + 1].format.paper == settings.paper
      and pages[index + 1].format.printer_margins == settings.margins
      and pages[index + 1].format.can_print(
        point.x - poster.grid.corner(cell).x,
        point.y - poster.grid.corner(cell).y,
      )
      and draws(pages[index + 1], line.measured_from(poster.grid.corner(cell)), settings.pen)
  }

  line_is_in_artwork(poster.artwork, drawing, settings.size, settings.pen, drawn, line)
  prove poster.artwork.inks(point)
  prove every index, cell in poster.sheets {
    if poster.grid.tile(cell).has(point) {
      poster.grid.can_print(cell, point)
        and draws(pages[index + 1], line.measured_from(poster.grid.corner(cell)), settings.pen)
    }
  } by {
    painting_touches(line, along, poster.artwork.reach, point, poster.grid.printable(cell))
  }
}

spec fn draws(page: Printout, line: Segment, pen: Int) -> Bool {
  any shape in page.shapes {
    shape is :lines(it)
      and it.tone == :ink
      and pen <= it.weight <= pen + 1
      and it.segments.has(line)
  }
}
