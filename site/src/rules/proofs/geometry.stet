part of geometry

// A line from the origin that has a place in a box passes both of the tests in `touches`.
proof fn is_not_missed(
  along: Fraction,
  dx: Int,
  dy: Int,
  left: Int,
  top: Int,
  right: Int,
  bottom: Int,
) {
  require is_between(along, dx, left, right) and is_between(along, dy, top, bottom)
  claim left <= max(dx, 0) and min(dx, 0) <= right and top <= max(dy, 0) and min(dy, 0) <= bottom
  claim min(dx * top, dx * bottom) <= max(dy * left, dy * right)
  claim min(dy * left, dy * right) <= max(dx * top, dx * bottom)
}

// How far along a line from the origin it enters a box, if it passes both tests in `touches`.
spec fn first_inside(dx: Int, dy: Int, left: Int, top: Int, right: Int, bottom: Int) -> Fraction {
  require dx.abs() <= Int.max_value() and dy.abs() <= Int.max_value()
  require left <= right and top <= bottom
  require left <= max(dx, 0) and min(dx, 0) <= right and top <= max(dy, 0) and min(dy, 0) <= bottom
  require min(dx * top, dx * bottom) <= max(dy * left, dy * right)
  require min(dy * left, dy * right) <= max(dx * top, dx * bottom)
  claim is_between(result, dx, left, right) and is_between(result, dy, top, bottom)

  (across, down) = (first_between(dx, left, right), first_between(dy, top, bottom))
  if across.part * down.whole >= down.part * across.whole { across } else { down }
}

// The least share of a run that's from `low` to `high`.
spec fn first_between(run: Int, low: Int, high: Int) -> Fraction {
  require run.abs() <= Int.max_value() and low <= max(run, 0) and min(run, 0) <= high

  if low > 0 { return Fraction { part: low, whole: run } }
  if high < 0 { Fraction { part: -high, whole: -run } } else { Fraction { part: 0, whole: 1 } }
}

// A whole number from `low` to `high` that's within reach of this share of a run.
spec fn nearest_whole(share: Fraction, run: Int, low: Int, high: Int, reach: Int) -> Int {
  require reach > 0 and low <= high and is_between(share, run, low - reach, high + reach)
  claim low <= result <= high and is_between(share, run, result - reach, result + reach)

  (run * share.part).floor_div(share.whole).clamp(low, high)
}
