test "lengths are shown with no needless digits" {
  expect Unit.centimetres.show_size(150 * cm, 964_449) == "150 × 96.4 cm"
  expect Unit.inches.show(6350) == "0.25 in"
  expect Unit.millimetres.show(0) == "0 mm"
  expect plain_number(-0.001, 2) == "0"
}

test "lengths can be typed in several ways" {
  expect Unit.millimetres.read(each("12.5", " 12,5 ", "12.5mm", "25 / 2 mm")) == 12_500
}

test "anything else isn't a length" {
  expect Unit.millimetres.read(each("", "wide", "1/0", "0/0", "2 cm", "4 8", "4 8/", "1 1/0"))
    is none
  expect Unit.inches.read(each("1.5 1/2", "1 -1/2", "1 1/-2", "1 2 3/4", "1/2 1", `4""`, `4in"`))
    is none
}

test "a length can be too long for any field" {
  expect Unit.inches.read(each("1e99", "99999999999999999999 1/2")) is some(length)
    and length > 500 * cm
}

test "the ends of a range are inside it" {
  expect Unit.inches.show_range(5 * cm, 500 * cm) == "1.97 to 196.85 in"
  expect Unit.inches.show_range(mm / 5, 10 * mm) == "0.01 to 0.39 in"
}

type Whole = Int where 0 <= it <= 6000
type Below = Int where 1 <= it <= 64

test "a whole number and a fraction are their sum, to the nearest micrometre" (
  unit: Unit,
  whole: Whole,
  above: u8,
  below: Below,
  is_negative: Bool,
) {
  sum =
    "{if is_negative { "-" } else { "" }}{whole}{each(" ", "  ")}{above}{each("/", " / ")}{below}"
  length = unit.read(sum + each("", unit.symbol, " {unit.symbol} ")) else panic("it isn't read")
  exact = (if is_negative { -1 } else { 1 }) * (Int(whole) * below + above) * unit.length
  expect 2 * (length * below - exact).abs() <= below
}

table Scrap | text: Str {
  whole     | "48"
  decimal   | "2.5"
  fraction  | "1/2"
  space     | " "
  minus     | "-"
  word      | "in"
  mark      | `"`
}

type Scraps = List<Scrap> where it.size <= 4

test "an inch mark closes just the lengths that “in” does, and only in inches" (scraps: Scraps) {
  text = scraps.map(it => it.text).join("")
  expect Unit.inches.read(text + `"`) == Unit.inches.read(text + "in")
  expect each(Unit.millimetres, Unit.centimetres).read(text + `"`) is none
}
