import ./ink { ink_of }
import ./sketch { at, drawn, line }

fn passes(places: [Vector]) -> Bool {
  ink = ink_of(drawn([line([(100, 100), (300, 100)]), line([(311, 100), (500, 100)])]))
  keeps_to(line_through(places), ink, leeway)
}

test "a line may run just beside ink, but not 2 pixels off it or across a gap" {
  expect passes([at(100.0, 100.0), at(300.0, 104.0)]) and passes([at(400.0, 96.0)])
  expect not passes([at(100.0, 100.0), at(300.0, 105.0)]) and not passes([at(400.0, 95.0)])
  expect not passes([at(100.0, 100.0), at(500.0, 100.0)]) and not passes([at(-9.0, -9.0)])
}
