import ./fixtures { drawing_of }

const wedge = drawing_of([[(1000, 2000), (5000, 2000), (5000, 4000)]])

test "the empty space is trimmed, and the rest gets the width that was asked for" {
  artwork = enlarge(wedge, :wide(100 * cm), 2 * mm)
  expect artwork.enlargement.crop == Rect { left: 1000, top: 2000, right: 5000, bottom: 4000 }
  expect artwork.enlargement.height() == 50 * cm
  expect artwork.segments.map(line => (line.to.x, line.to.y))
    == [(1 * mm, 1 * mm), (1001 * mm, 1 * mm), (1001 * mm, 501 * mm)]
  expect artwork.area == Rect { left: 0, top: 0, right: 1002 * mm, bottom: 502 * mm }
}

test "a height can be given instead" {
  expect enlarge(wedge, :tall(100 * cm), mm).enlargement.width() == 200 * cm
}

test "a protected area is enlarged with the lines" {
  drawing = Drawing { ..wedge, zones: [Rect { left: 0, top: 2000, right: 2000, bottom: 3000 }] }
  expect enlarge(drawing, :wide(100 * cm), 2 * mm).zones
    == [Rect { left: -249 * mm, top: 1 * mm, right: 251 * mm, bottom: 251 * mm }]
}

test "a protected area that's all in the trimmed space is dropped" {
  drawing = Drawing { ..wedge, zones: [Rect { left: 2000, top: 0, right: 3000, bottom: 1000 }] }
  expect enlarge(drawing, :wide(100 * cm), 2 * mm).zones.is_empty()
}

test "a drawing that can't have the size says why" {
  upright = drawing_of([[(7, 0), (7, 900)]])
  level = drawing_of([[(0, 7), (900, 7)]])
  expect enlarge(Drawing {}, :wide(100 * cm), mm) fails Unusable.empty
  expect enlarge(upright, :wide(100 * cm), mm) fails Unusable.no_width
  expect enlarge(level, :tall(100 * cm), mm) fails Unusable.no_height
  expect enlarge(upright, :tall(100 * cm), mm).enlargement.width() == 0
  expect enlarge(wedge, :tall(251 * cm), mm) fails Unusable.too_wide
  expect enlarge(wedge, :tall(250 * cm), mm).enlargement.width() == longest_side
  expect enlarge(drawing_of([[(0, 0), (1, 900)]]), :wide(5 * cm), mm) fails Unusable.too_tall
}
