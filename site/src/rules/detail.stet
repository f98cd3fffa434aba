// How much fine detail a seam would run through, wherever it's put.
//
// A seam that crosses one lone line costs about 1. It costs more where the lines are crowded, and
// much more to run along a line, since any slip in the gluing shows there.
import ./artwork { Artwork }
import ./geometry { Point, Rect, Segment }
import ./grid { Axis, Grid }
import ./units { mm }

// Ink this near a seam counts against it, less and less with distance.
const seam_reach_mm = 8

const patches_along_a_side = 40
const most_fragments = 20_000.0

// A short piece of a line.
pub data Fragment { at: Point, length: F64 }

// A square of the artwork. Its crowding is roughly how many lines run through it.
pub data Patch { box: Rect, crowding: F64 }

pub type Detail {
  pub readonly fragments: List<Fragment>,
  pub readonly patches: List<Patch>,
  // The detail in each millimetre of the artwork's width, and of its height.
  across: List<F64>,
  down: List<F64>,
}

pub fn Detail.new(artwork: Artwork) -> Detail {
  fragments = fragments_of(artwork.segments)
  side = max(max(artwork.area.right, artwork.area.bottom) / patches_along_a_side, 1)
  var crowding = Map<Point, F64>()
  for fragment in fragments {
    crowding.get_or_insert(patch_corner(fragment.at, side), 0.0) += fragment.length / F64(side)
  }

  var across = List.filled(artwork.area.right / mm + 1, 0.0)
  var down = List.filled(artwork.area.bottom / mm + 1, 0.0)
  for fragment in fragments {
    crowd = crowding.get(patch_corner(fragment.at, side)) else panic("each fragment is in a patch")
    weight = fragment.length / F64(mm) * max(crowd, 1.0)
    across[fragment.at.x / mm] += weight
    down[fragment.at.y / mm] += weight
  }

  patches = crowding.map((corner, crowd) => {
    Patch { box: Rect.between(corner, corner.plus(Point { x: side, y: side })), crowding: crowd }
  })

  Detail { fragments, patches, across, down }
}

fn patch_corner(point: Point, side: Int) -> Point {
  Point { x: point.x - point.x % side, y: point.y - point.y % side }
}

fn fragments_of(lines: [Segment]) -> List<Fragment> {
  spacing = max(F64(2 * mm), lines.sum(line => line.length()) / most_fragments)
  var fragments = List<Fragment>()
  for line in lines {
    count = max((line.length() / spacing).ceil().to_int_clamped(), 1)

    // A dot has no length, but it's detail all the same.
    length = if line.from == line.to { F64(mm) } else { line.length() / F64(count) }
    run = line.to.minus(line.from)
    for half_steps in 1..2 * count by 2 {
      offset = Point { x: run.x * half_steps / (2 * count), y: run.y * half_steps / (2 * count) }
      fragments.push(Fragment { at: line.from.plus(offset), length })
    }
  }

  fragments
}

pub fn Detail.on_upright_seams(self, axis: Axis) -> F64 { on_seams(@across, axis) }
pub fn Detail.on_level_seams(self, axis: Axis) -> F64 { on_seams(@down, axis) }

pub fn Detail.on_all_seams(self, grid: Grid) -> F64 {
  @on_upright_seams(grid.across) + @on_level_seams(grid.down)
}

// What square tiles of this size would cut, on average, if they were put down at random.
pub fn Detail.on_typical_seams(self, tile_side: F64) -> F64 {
  2.0 * @across.sum() * F64(mm) / tile_side
}

fn on_seams(profile: [F64], axis: Axis) -> F64 {
  var total = 0.0
  for seam in axis.seams() {
    middle = seam / mm
    for at in max(middle - seam_reach_mm, 0)..min(middle + seam_reach_mm, profile.size) {
      total += profile[at] * F64(seam_reach_mm - (at - middle).abs())
    }
  }

  total / F64(seam_reach_mm * seam_reach_mm)
}
