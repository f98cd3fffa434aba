import ./units { inch }

test "each paper has its standard size" {
  expect Paper.all.map(paper => (paper.name, paper.width, paper.height)) == [
    ("a4", 210 * mm, 297 * mm),
    ("a3", 297 * mm, 420 * mm),
    ("letter", 17 * inch / 2, 11 * inch),
    ("legal", 17 * inch / 2, 14 * inch),
    ("tabloid", 11 * inch, 17 * inch),
  ]
}
