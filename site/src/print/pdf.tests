import /site/src/rules/fixtures { upright_a4 }
import ./printout { text }

const page = Printout { format: upright_a4, shapes: [text(10 * mm, 20_500, "5 × 7 (cm)", 4 * mm)] }

test "the index gives where each object begins, and each stream gives its length" {
  file = document([page, page])
  start = file.cut_text("startxref\n").1?.cut('\n').0.to_int() else panic("there's no startxref")
  rows = file.bytes[start..].utf8_lossy().lines()
  expect rows[0] == "xref" and rows[1] == "0 8"
  for number in 1..=7 {
    offset = rows[number + 2].first_bytes(10).to_int() else panic("there's no offset")
    expect file.bytes[offset..].starts_with("{number} 0 obj\n")
  }

  expect file.contains("/Length {contents(page).size} >>\nstream\n{contents(page)}\nendstream")
  expect file.contains("/Count 2 /Kids [4 0 R 6 0 R]") and file.contains("/Contents 7 0 R")
}

test "a page is the size of its paper, and is clipped to the printable area" {
  expect document([page]).contains("/MediaBox [0 0 595.2755906 841.8897638]")
  expect contents(page).lines()[..2]
    == ["2.8346457 0 0 -2.8346457 0 841.8897638 cm", "5 5 200 287 re W n"]
}

test "text is escaped" {
  expect contents(page).ends_with(`/F1 4 Tf 1 0 0 -1 10 20.5 Tm (5 \327 7 \050cm\051) Tj ET`)
}

test "the file asks to be printed at its actual size, on one side" {
  expect document([page]).contains("/ViewerPreferences << /PrintScaling /None /Duplex /Simplex >>")
}
