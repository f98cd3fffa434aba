// Every length on paper is a whole number of micrometres. Only what people read and type isn't.

pub const mm = 1000
pub const cm = 10_000
pub const inch = 25_400

pub table Unit | symbol: Str | length: Int | places: Int {
  millimetres  | "mm"        | mm          | 2
  centimetres  | "cm"        | cm          | 1
  inches       | "in"        | inch        | 2
}

// The large unit is for the poster, and the small one is for margins and the like.
pub table System | label: Str | large: Unit  | small: Unit {
  metric         | "cm"       | :centimetres | :millimetres
  imperial       | "inches"   | :inches      | :inches
}

pub fn Unit.number(self, length: Int) -> Text { plain_number(F64(length) / F64(@length), @places) }
pub fn Unit.show(self, length: Int) -> Text { "{@number(length)} {@symbol}" }

pub fn Unit.show_size(self, width: Int, height: Int) -> Text {
  "{@number(width)} × {@show(height)}"
}

// Both ends are rounded inward, so that either can be typed just as it's shown.
pub fn Unit.show_range(self, least: Int, most: Int) -> Text {
  last_digit = @length / 10.pow(@places)
  "{@number(least.ceil_div(last_digit) * last_digit)} to {@show(most / last_digit * last_digit)}"
}

// Reads a length such as "12.5", "12,5", "12.5 mm", "1/4" or "48 1/2". One that's too long for an
// Int is still a length, which is outside every field's range.
pub fn Unit.read(self, text: Str) -> Int? {
  marked = if self == :inches { text.trim().strip_suffix(`"`) } else { none }
  number = (marked else text.trim().strip_suffix(@symbol) else text).replace(",", ".")
  ((try value_of(number)) * F64(@length)).round().to_int_clamped()
}

fn value_of(number: Str) -> F64? {
  (above, rest) = number.cut('/')
  below = (rest else return above.trim().to_float()).trim()
  divisor = try below.to_float()
  if divisor == 0.0 { return none }
  match above.words().list() {
    [part] => (try part.to_float()) / divisor
    [whole, part] if [whole.strip_prefix("-") else whole, part, below].all(it => is_digits(it)) => {
      sum = (try whole.to_float()).abs() + (try part.to_float()) / divisor
      if whole.starts_with("-") { -sum } else { sum }
    }
    else => none
  }
}

fn is_digits(text: Str) -> Bool { text.bytes.all(byte => byte.is_digit()) }

// A number with at most this many decimal places, and no zeros at the end of them.
pub fn plain_number(value: F64, places: Int) -> Text {
  (value.round_to(places) + 0.0).without_exponent()
}
