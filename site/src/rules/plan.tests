import ./fixtures { drawing_of }
import ./units { cm }

const banner = drawing_of([[(0, 0), (1000, 0), (1000, 150), (0, 150), (0, 0)]])
const tower = drawing_of([[(0, 0), (150, 0), (150, 1000), (0, 1000), (0, 0)]])

test "a long, low banner is better on landscape sheets" {
  plan = Plan(banner, Settings { size: :wide(100 * cm) })
  expect plan.best(:portrait).sheets.size == 6 and plan.best(:landscape).sheets.size == 4
  expect plan.better == :landscape and plan.poster(none, none).sheets.size == 4
}

test "a tower is better on portrait sheets" {
  expect Plan(tower, Settings { size: :tall(100 * cm) }).better == :portrait
}

test "the student can overrule the orientation and the slide" {
  plan = Plan(banner, Settings { size: :wide(100 * cm) })
  expect plan.poster(:portrait, none).sheets.size == 6
  expect plan.poster(none, Point { x: 20 * cm, y: 0 }).sheets.size == 5
}

test "any settings give a poster" (settings: Settings) {
  set_time_limit(120s)
  cross = drawing_of([[(0, 0), (90, 90)], [(0, 90), (90, 0)]])
  expect Plan(cross, settings).poster(settings.orientation, none).sheets.size >= 1
}

test "a slide by hand that puts a seam along a line is said to have more detail" {
  // A plain portrait grid's seam is at 192 mm, and this slide brings it to the upright line.
  plan = Plan(drawing_of([[(0, 0), (300, 0)], [(150, 0), (150, 200)]]), Settings {
    size: :wide(30 * cm),
  })

  expect plan.detail_change(plan.poster(:portrait, Point { x: 41_000, y: 0 }).grid) == :more
  expect plan.detail_change(plan.poster(:portrait, Point { x: 0, y: 0 }).grid) == :same
}
