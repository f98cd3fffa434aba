import /site/src/rules/drawing { bounds_of }
import /site/src/rules/fixtures { poster_of }
import ./page_fixtures { ring, words }

test "the guide gives the poster's facts, and every sheet's number" {
  expect words(guide_page(ring, :metric))[1..10] == [
    "50 × 70 cm · 8 sheets of A4, portrait · 10 mm overlap",
    "1",
    "2",
    "3",
    "4",
    "5",
    "6",
    "7",
    "8",
  ]
}

test "the scale check is the size that it says" {
  for (units, size, said) in [
    (System.metric, (100_000, 40_000), "This box should measure 100 × 40 mm."),
    (System.imperial, (101_600, 38_100), "This box should measure 4 × 1.5 in."),
  ] {
    page = guide_page(ring, units)
    :lines(check) = page.shapes[page.shapes.size - 4] else panic("the box is before its words")
    box = bounds_of(check.segments) else panic("the box has sides")
    expect (box.width(), box.height()) == size and words(page).has(said)
    expect page.format.printable().holds(box)
  }
}

test "the map marks the edges to cut and glue, inside their own sheets" {
  // At a tenth of its size, the map's seams are at 19.5 and 38.5 mm across, and 28.2 and 55.9 down.
  room = Rect { left: 0, top: 0, right: 58_000, bottom: 84_100 }
  shapes = assembly_map(ring, Miniature(ring, room))
  cuts = shapes.filter_map(shape => if shape is :lines(it) and it.tone == :cut {
    bounds_of(it.segments)
  } else {
    none
  })

  glues = shapes.filter_map(shape => if shape is :patch(box, :glue) { box } else { none })
  expect cuts.map(edge_at)
    == ["2 left", "3 left", "4 top", "5 top", "6 top", "7 top", "7 left", "8 top", "8 left"]
  expect glues.map(edge_at)
    == ["1 right", "1 bottom", "2 right", "3 bottom", "4 bottom", "5 bottom", "6 right", "7 right"]
}

// Which sheet of the ring a sign is on, and which of its edges.
fn edge_at(sign: Rect) -> Text {
  Point { x, y } = sign.middle()
  (column, row) = ((x - 500) / 19_000, (y - 500) / 27_700)
  number = [[1, 2, 3], [4, 0, 5], [6, 7, 8]][row][column]
  side = if sign.width() > sign.height() {
    if (y - 500) % 27_700 < 5000 { "top" } else { "bottom" }
  } else {
    if (x - 500) % 19_000 < 5000 { "left" } else { "right" }
  }

  "{number} {side}"
}

test "the map has the drawing, shrunk with the sheets" {
  room = Rect { left: 0, top: 0, right: 58_000, bottom: 84_100 }
  sides = Rect { left: 100, top: 100, right: 50_100, bottom: 70_100 }
  expect assembly_map(ring, Miniature(ring, room)).any(shape => {
    shape is :lines(it)
      and it.segments.has(sides.side(:top))
      and it.segments.has(sides.side(:right))
  })
}

test "the map shades just the blank that joins two dots" {
  poster = poster_of([[(0, 0)], [(500, 0)]])
  shapes =
    assembly_map(poster, Miniature(poster, Rect { left: 0, top: 0, right: 58_000, bottom: 28_700 }))
  expect shapes.filter_map(shape => if shape is :patch(box, :blank) { box } else { none })
    == [Rect { left: 19_500, top: 0, right: 38_500, bottom: 28_700 }]
}
