// Takes the staircase out of a line of pixels.
import /site/src/input/curves { simplified }
import /site/src/input/outline { Outline }
import /site/src/input/vector { Vector }

// These are in pixels.
const spacing = 1.5
const unseen_error = 0.12

// `play` is how far the line may be moved. Its ends stay where they are, unless it's a ring.
pub fn smooth(places: [Vector], is_ring: Bool, play: F64) -> Outline {
  if places.size < 3 { return places }
  rough = evened(places)
  steady = evened(unshrunk_blur(rough, 1, is_ring))
  (first, last) = (steady[0], steady[steady.size - 1])

  // A long line that's nearly level has steps too far apart for any blur to reach.
  slack = min(2.0 * play, play + (last - first).length() / 200.0)
  if not is_ring and steady.all(place => place.distance_to_line(first, last) <= slack) {
    return [first, last]
  }

  // Each part takes the widest blur that doesn't move it too far, so tight bends keep their shape.
  var line = copy steady, reach = 2
  while reach <= 32 and 4 * reach < line.size {
    wider = unshrunk_blur(line, reach, is_ring)
    strays = List.filled_by(line.size, i => aside(wider, i, steady[i]) > play)
    shares = shares_clear_of(strays, reach, is_ring)
    for i, share in shares { line[i] += (wider[i] - line[i]) * share }
    reach *= 2
  }

  if is_ring { line[line.size - 1] = line[0] }
  simplified(line, unseen_error)
}

// The same line, with its places evenly spaced.
fn evened(places: [Vector]) -> Outline {
  lengths = List.filled_by(places.size - 1, i => (places[i + 1] - places[i]).length())
  whole = lengths.sum()
  steps = max((whole / spacing).ceil().to_int_clamped(), 2)
  var even: Outline = [places[0]], passed = 0.0
  for i, length in lengths {
    while even.size < steps and whole * F64(even.size) / F64(steps) < passed + length {
      share = (whole * F64(even.size) / F64(steps) - passed) / length
      even.push(places[i] + (places[i + 1] - places[i]) * share)
    }

    passed += length
  }

  even.grow_to(steps + 1, places[places.size - 1])
  even
}

// A blur pulls a curve inward, so what it took away is blurred too, and put back.
fn unshrunk_blur(line: [Vector], reach: Int, is_ring: Bool) -> Outline {
  once = blurred(blurred(line, reach, is_ring), reach, is_ring)
  twice = blurred(blurred(once, reach, is_ring), reach, is_ring)
  var line_back = List.filled_by(line.size, i => once[i] * 2.0 - twice[i])
  last = line.size - 1
  if is_ring {
    line_back[last] = line_back[0]
  } else {
    (line_back[0], line_back[last]) = (line[0], line[last])
  }

  line_back
}

// Each place becomes the mean of those within reach of it.
fn blurred(line: [Vector], reach: Int, is_ring: Bool) -> Outline {
  var sum = Vector {}, means = List<Vector>()
  for i in -reach..reach { sum += continued(line, i, is_ring) }
  for i in 0..line.size {
    sum += continued(line, i + reach, is_ring)
    means.push(sum / F64(2 * reach + 1))
    sum -= continued(line, i - reach, is_ring)
  }

  means
}

// Beyond its end a line goes on as if it had been turned half round there, which holds the end
// still.
fn continued(line: [Vector], index: Int, is_ring: Bool) -> Vector {
  last = line.size - 1
  if 0 <= index <= last { return line[index] }
  if is_ring { return line[index.floor_mod(last)] }
  end = if index < 0 { 0 } else { last }
  line[end] * 2.0 - line[2 * end - index]
}

// How far a place is to one side of a line. A blur also slides places along it, which does no harm.
fn aside(line: [Vector], index: Int, place: Vector) -> F64 {
  place.distance_to_line(line[max(index - 1, 0)], line[min(index + 1, line.size - 1)])
}

// Shares that are 0 at each marked place, and rise gently to 1 away from those.
fn shares_clear_of(marks: [Bool], reach: Int, is_ring: Bool) -> List<F64> {
  var gaps = marks.map(is_marked => if is_marked { 0 } else { 3 * reach })
  last = gaps.size - 1
  for _ in 0..if is_ring { 2 } else { 1 } {
    for i in 1..=last { gaps[i] = min(gaps[i], gaps[i - 1] + 1) }
    if is_ring { gaps[0] = min(gaps[0], gaps[last]) }
    for i in reverse 0..last { gaps[i] = min(gaps[i], gaps[i + 1] + 1) }
    if is_ring { gaps[last] = gaps[0] }
  }

  gaps.map(gap => {
    share = F64(gap) / F64(3 * reach)
    share * share * (3.0 - 2.0 * share)
  })
}
