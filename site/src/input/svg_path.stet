// Reads SVG's path data, such as "M 0 0 h 10 q 5 5 0 10 z".
import ./curves { Arc, cubic, quadratic }
import ./outline { Outline, Unreadable, check_room }
import ./vector { Vector }

const separators = ascii_set(" \t\r\n,")
const digits = ascii_set("0123456789")
const signs = ascii_set("+-")

pub fn outlines(data: Str) -> List<Outline> fails Unreadable {
  var reader = Reader { text: data }, pen = Pen {}
  var command: u8? = none
  while reader.has_more() {
    letter = reader.letter() else command else fail damaged()
    pen.follow(letter, edit reader)
    check_room(pen.places_drawn)

    // More numbers repeat the command, except that a move goes on as lines.
    command = match letter {
      'M' => 'L'
      'm' => 'l'
      'Z' | 'z' => none
      else => letter
    }
  }

  pen.lift()
  pen.finished
}

// Reads a list of numbers, as a polygon or a transform has.
pub fn numbers(text: Str) -> List<F64> fails Unreadable {
  var reader = Reader { text }, found = List<F64>()
  while reader.has_more() { found.push(reader.number()) }
  found
}

fn damaged() -> Unreadable {
  Unreadable { reason: "A shape in that SVG has numbers that can't be read." }
}

// The last control point of the curve that has just been drawn, which S and T carry on from.
type Control = absent | cubic(Vector) | quadratic(Vector)

type Pen {
  at: Vector = Vector {},
  control: Control = :absent,
  current: Outline = [],
  finished: List<Outline> = [],
  places_drawn: Int = 0,
}

fn Pen.follow(edit self, letter: u8, edit reader: Reader) fails Unreadable {
  origin = if letter is 'a'..='z' { copy @at } else { Vector {} }
  control = replace(edit @control, :absent)
  match letter {
    'M' | 'm' => {
      @lift()
      @at = origin + reader.pair()
    }
    'L' | 'l' => @draw([origin + reader.pair()])
    'H' | 'h' => @draw([Vector { x: origin.x + reader.number(), y: @at.y }])
    'V' | 'v' => @draw([Vector { x: @at.x, y: origin.y + reader.number() }])
    'C' | 'c' => @draw_cubic(origin + reader.pair(), origin + reader.pair(), origin + reader.pair())
    'S' | 's' => {
      first = if control is :cubic(last) { @at * 2.0 - last } else { copy @at }
      @draw_cubic(first, origin + reader.pair(), origin + reader.pair())
    }
    'Q' | 'q' => @draw_quadratic(origin + reader.pair(), origin + reader.pair())
    'T' | 't' => {
      mirrored = if control is :quadratic(last) { @at * 2.0 - last } else { copy @at }
      @draw_quadratic(mirrored, origin + reader.pair())
    }
    'A' | 'a' => @draw(reader.arc().between(@at, origin + reader.pair()))
    'Z' | 'z' => {
      @draw([@current.first() else @at])
      @lift()
    }
    else => fail damaged()
  }
}

fn Pen.draw_cubic(edit self, first: Vector, second: Vector, to: Vector) {
  @draw(cubic(@at, first, second, to))
  @control = :cubic(second)
}

fn Pen.draw_quadratic(edit self, control: Vector, to: Vector) {
  @draw(quadratic(@at, control, to))
  @control = :quadratic(control)
}

fn Pen.draw(edit self, places: [Vector]) {
  if @current.is_empty() { @current.push(@at) }
  @current.extend(places)
  @places_drawn += places.size
  @at = places[places.size - 1]
}

fn Pen.lift(edit self) {
  if not @current.is_empty() { @finished.push(replace(edit @current, [])) }
}

type Reader { text: [u8], at: Size = 0 }

fn Reader.has_more(edit self) -> Bool {
  @at = @text.skip(@at, separators)
  @at < @text.size
}

// Steps over the next byte if it's one of these.
fn Reader.eat(edit self, choices: AsciiSet) -> u8? {
  byte = try @text.get(@at)
  if not choices.has(byte) { return none }
  @at += 1
  byte
}

const letters = ascii_set_where(c => c is 'a'..='z' | 'A'..='Z')
const decimal_point = ascii_set(".")
const exponent = ascii_set("eE")
const flags = ascii_set("01")

fn Reader.letter(edit self) -> u8? { @eat(letters) }

// Numbers needn't have anything between them, so "1.5.5-2" is three.
fn Reader.number(edit self) -> F64 fails Unreadable {
  if not @has_more() { fail damaged() }
  start = @at
  _ = @eat(signs)
  @at = @text.skip(@at, digits)
  if @eat(decimal_point) is not none { @at = @text.skip(@at, digits) }
  if @eat(exponent) is not none {
    _ = @eat(signs)
    @at = @text.skip(@at, digits)
  }

  @text[start..@at].utf8()?.to_float() else fail damaged()
}

fn Reader.pair(edit self) -> Vector fails Unreadable { Vector { x: @number(), y: @number() } }

fn Reader.flag(edit self) -> Bool fails Unreadable {
  if not @has_more() { fail damaged() }
  (@eat(flags) else fail damaged()) == '1'
}

fn Reader.arc(edit self) -> Arc fails Unreadable {
  radii = Vector { x: @number().abs(), y: @number().abs() }
  Arc { radii, tilt: @number().to_radians(), is_large: @flag(), is_clockwise: @flag() }
}
