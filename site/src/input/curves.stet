// Curves become runs of short straight lines, which is all that a drawing holds.
import math { pi, tau }
import ./outline { Outline }
import ./vector { Vector }

const steps_in_a_curve = 32
const steps_in_a_turn = 160.0

// The places along a cubic Bézier curve, after its start.
pub fn cubic(from: Vector, first: Vector, second: Vector, to: Vector) -> Outline {
  List.filled_by(steps_in_a_curve, i => {
    t = F64(i + 1) / F64(steps_in_a_curve)
    u = 1.0 - t
    from * (u * u * u) + first * (3.0 * u * u * t) + second * (3.0 * u * t * t) + to * (t * t * t)
  })
}

pub fn quadratic(from: Vector, control: Vector, to: Vector) -> Outline {
  cubic(from, (from + control * 2.0) / 3.0, (to + control * 2.0) / 3.0, to)
}

pub fn ellipse(middle: Vector, radii: Vector, tilt: F64 = 0.0) -> Outline {
  part_of_ellipse(middle, radii, tilt, 0.0, tau)
}

fn part_of_ellipse(middle: Vector, radii: Vector, tilt: F64, start: F64, turn: F64) -> Outline {
  // An arc that hardly turns can still be as long as the drawing.
  steps = (turn.abs() / tau * steps_in_a_turn).ceil().to_int_clamped(steps_in_a_curve, 1000)
  List.filled_by(steps + 1, i => {
    middle + (Vector.polar(1.0, start + turn * F64(i) / F64(steps)) * radii).turned(tilt)
  })
}

// An arc as SVG describes one, by its ends and which of the four possible arcs it is.
pub data Arc { radii: Vector, tilt: F64, is_large: Bool, is_clockwise: Bool }

pub fn Arc.between(self, from: Vector, to: Vector) -> Outline {
  if from == to or @radii.x == 0.0 or @radii.y == 0.0 { return [to] }

  // This works with the ellipse squeezed to a unit circle. Radii that are too short are stretched.
  half_chord = ((from - to) / 2.0).turned(-@tilt)
  radii = @radii * max((half_chord / @radii).length(), 1.0)
  start = half_chord / radii
  way = if @is_large == @is_clockwise { -1.0 } else { 1.0 }
  reach = way * max(1.0 / start.dot(start) - 1.0, 0.0).sqrt()
  centre = Vector { x: start.y, y: -start.x } * reach
  clockwise_turn = ((-start - centre).angle() - (start - centre).angle()).floor_mod(tau)
  turn = if @is_clockwise { clockwise_turn } else { clockwise_turn - 2.0 * pi }
  middle = (from + to) / 2.0 + (centre * radii).turned(@tilt)
  part_of_ellipse(middle, radii, @tilt, (start - centre).angle(), turn)
}

// Drops the places that a line can do without, if it may stray by this much. It's the method of
// Douglas and Peucker.
pub fn simplified(outline: [Vector], tolerance: F64) -> Outline {
  if outline.is_empty() { return [] }
  var kept: List<Size> = [0]
  var ends: List<Size> = if outline.size > 1 { [outline.size - 1] } else { [] }
  while ends.last() is some(end) {
    start = kept[kept.size - 1]
    var furthest = start, distance = tolerance
    for i in start + 1..end {
      strayed = outline[i].distance_to_line(outline[start], outline[end])
      if strayed > distance { (furthest, distance) = (i, strayed) }
    }

    if furthest == start {
      kept.push(end)
      _ = ends.pop()
    } else {
      // Taking just a place or two off a long run each time would square the work.
      margin = (end - start) / 32
      ends.push(furthest.clamp(start + margin, end - margin))
    }
  }

  kept.map(i => outline[i])
}
