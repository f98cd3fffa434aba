import ./outline { Unreadable }
import ./svg_path
import ./vector { Vector }

// An SVG transform, as where it takes a step across, a step down and the origin.
pub data Transform {
  across: Vector = Vector { x: 1.0 },
  down: Vector = Vector { y: 1.0 },
  origin: Vector = Vector {},
}

pub fn Transform.apply(self, place: Vector) -> Vector {
  @origin + @across * place.x + @down * place.y
}

pub fn Transform.after(self, inner: Transform) -> Transform {
  Transform {
    across: @across * inner.across.x + @down * inner.across.y,
    down: @across * inner.down.x + @down * inner.down.y,
    origin: @apply(inner.origin),
  }
}

// Reads a list such as "translate(5 5) rotate(30)".
pub fn Transform.read(text: Str) -> Transform fails Unreadable {
  var whole = Transform {}
  for call in text.split(')') {
    (name, some(arguments)) = call.cut('(') else continue
    whole = whole.after(named(name.replace(",", "").trim(), svg_path.numbers(arguments)))
  }

  whole
}

fn named(name: Str, numbers: [F64]) -> Transform fails Unreadable {
  match (name, numbers) {
    ("matrix", [a, b, c, d, e, f]) => Transform {
      across: Vector { x: a, y: b },
      down: Vector { x: c, y: d },
      origin: Vector { x: e, y: f },
    }
    ("translate", [x]) => Transform { origin: Vector { x } }
    ("translate", [x, y]) => Transform { origin: Vector { x, y } }
    ("scale", [both]) => Transform { across: Vector { x: both }, down: Vector { y: both } }
    ("scale", [x, y]) => Transform { across: Vector { x }, down: Vector { y } }
    ("rotate", [degrees]) => rotation(degrees.to_radians(), Vector {})
    ("rotate", [degrees, x, y]) => rotation(degrees.to_radians(), Vector { x, y })
    ("skewX", [degrees]) => Transform { down: Vector { x: slope(degrees), y: 1.0 } }
    ("skewY", [degrees]) => Transform { across: Vector { x: 1.0, y: slope(degrees) } }
    else => fail Unreadable { reason: "That SVG has a transform that can't be read." }
  }
}

fn slope(degrees: F64) -> F64 { degrees.floor_mod(180.0).to_radians().tan() }

fn rotation(angle: F64, pivot: Vector) -> Transform {
  Transform {
    across: Vector { x: 1.0 }.turned(angle),
    down: Vector { y: 1.0 }.turned(angle),
    origin: pivot - pivot.turned(angle),
  }
}
