import ./ink { ink_of }
import ./runs { runs_in }
import ./sketch { at, drawn }

const middle = at(300.0, 300.0)

// How many ends meet at each place, when lines of these lengths and directions leave one point.
fn meetings(rays: [(F64, F64)], thickness: F64) -> List<Int> {
  lines = rays.map(((length, angle)) => [middle, middle + Vector.polar(length, angle)].list())
  skeleton = Skeleton.of(ink_of(drawn(lines, thickness: thickness)))
  runs = with_points(with_crossings(runs_in(skeleton), skeleton), skeleton)
  ends_of(runs).values().map(ends => ends.size).sorted()
}

test "lines that cross have one junction" {
  (tilt, between) = (each(0.0, 0.3, 0.785), each(1.1, 1.571))
  rays = [0.0, between, 3.142, 3.142 + between].map(angle => (200.0, tilt + angle))
  expect meetings(rays, each(2.0, 6.0, 16.0)) == [1, 1, 1, 1, 4]
}

test "a sharp V has no junction, but a Y has" {
  (tilt, between, thickness) = (each(0.0, 0.6, 2.0), each(0.3, 0.5, 0.9), each(2.0, 6.0, 16.0))
  arms = [(250.0, tilt - between / 2.0), (250.0, tilt + between / 2.0)].list()
  expect meetings(arms, thickness).all(count => count < 3)
  expect meetings(arms + [(40.0, tilt + 3.142)], thickness) == [1, 1, 1, 3]
}
