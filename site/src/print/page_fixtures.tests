// What the tests of the printed pages share.
import /site/src/rules/fixtures { poster_of }
import ./printout { Printout }

// It takes 8 sheets, round the edge of 3 by 3.
pub const ring = poster_of([[(0, 0), (500, 0), (500, 700), (0, 700), (0, 0)]])

pub fn words(page: Printout) -> List<Text> {
  page.shapes.filter_map(shape => if shape is :label(label) { label.text } else { none })
}
