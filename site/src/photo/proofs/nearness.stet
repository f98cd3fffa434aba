part of nearness

spec fn stop_on(from: Int, to: Int, step: Int, steps: Int) -> Int {
  if steps > 0 { from + ((to - from) * step).floor_div(steps) } else { from }
}

spec fn has_ink_at_stop(
  from: Point,
  to: Point,
  step: Int,
  steps: Int,
  ink: Mask,
  reach: Reach,
) -> Bool {
  has_ink_at(
    stop_on(from.x, to.x, step, steps),
    stop_on(from.y, to.y, step, steps),
    ink,
    reach - pace - 1,
  )
}

// Any place along a part is within a pace of the last stop before it, so that stop's ink will do.
proof fn stops_cover(from: Point, to: Point, steps: Int, ink: Mask, reach: Reach) {
  require steps > 0 and max((to.x - from.x).abs(), (to.y - from.y).abs()) <= pace * steps
  require every step in 0..steps + 1 { has_ink_at_stop(from, to, step, steps, ink, reach) }
  claim has_ink_all_along(from, to, ink, reach)

  prove every along: Fraction { has_ink_by(from, to, along, ink, reach) } by {
    step = along.part * steps / along.whole
    prove every pixel: Point {
      if ink.includes(pixel)
          and is_by(stop_on(from.x, to.x, step, steps), pixel.x, reach - pace - 1)
          and is_by(stop_on(from.y, to.y, step, steps), pixel.y, reach - pace - 1) {
        has_ink_by(from, to, along, ink, reach)
      }
    } by {
      is_within_a_pace(from.x, to.x, along, steps, pixel.x, reach)
      is_within_a_pace(from.y, to.y, along, steps, pixel.y, reach)
    }
  }
}

proof fn is_within_a_pace(from: Int, to: Int, along: Fraction, steps: Int, pixel: Int, reach: Int) {
  require steps > 0 and (to - from).abs() <= pace * steps
  require is_by(stop_on(from, to, along.part * steps / along.whole, steps), pixel, reach - pace - 1)
  claim passes_by(from, to, along, pixel, reach)

  run = to - from
  step = along.part * steps / along.whole
  moved = (run * step).floor_div(steps)

  // This is how far the place is past its stop, as a share of one step.
  rest = along.part * steps - step * along.whole
  prove 0 <= rest < along.whole
  prove (moved - pace) * along.whole <= run * along.part <= (moved + pace + 1) * along.whole
}
