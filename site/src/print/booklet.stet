// All that's printed for a poster: the guide, and then each sheet.
import /site/src/rules/poster { Poster }
import /site/src/rules/units { System }
import ./guide_page { guide_page }
import ./pdf
import ./printout { Printout }
import ./sheet_page { sheet_page }

// Page 0 is the guide, so every other page has its sheet's number.
pub fn page_of(poster: Poster, number: Int, units: System) -> Printout {
  if number == 0 { guide_page(poster, units) } else { sheet_page(poster, number, units) }
}

pub fn as_pdf(poster: Poster, units: System) -> Text {
  pdf.document(List.filled_by(poster.sheets.size + 1, number => page_of(poster, number, units)))
}
