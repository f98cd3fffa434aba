import random
import ./drawing { Drawing, Zone }
import ./fixtures { artwork_in_mm, drawing_of, in_mm, upright_a4 }
import ./units { mm }

fn plain_grid(artwork: Artwork) -> Grid {
  Grid(artwork.area, upright_a4, 10 * mm, Point { x: 0, y: 0 })
}

fn best(drawing: Drawing, priority: Priority = :balanced) -> Poster {
  artwork = artwork_in_mm(drawing)
  best_poster(artwork, Detail(artwork), plain_grid(artwork), priority)
}

// A line of this length, with close hatching across it between two places.
fn hatched(length: Int, from: Int, to: Int) -> Drawing {
  var strokes: List<List<(Int, Int)>> = [[(0, 50), (length, 50)]]
  for x in from..to by 2 { strokes.push([(x, 0), (x + 2, 100)]) }
  drawing_of(strokes)
}

test "the seam slides off the hatching that a plain grid would cut" {
  poster = best(hatched(300, 150, 250))
  expect poster.sheets.size == 2
  expect poster.grid.across.seams().all(seam => seam < 145 * mm)
}

test "a clean seam is worth another sheet, unless paper comes first" {
  drawing = hatched(380, 150, 240)
  expect best(drawing, priority: :paper).sheets.size == 2
  expect best(drawing, priority: :seams).sheets.size == 3
  expect best(drawing, priority: :seams).grid.across
    .seams()
    .all(seam => not (145 * mm < seam < 245 * mm))
}

test "a small drawing is in the middle of its sheet" {
  poster = best(drawing_of([[(0, 0), (98, 85)]]))
  expect poster.sheets.size == 1 and poster.grid.shift() == Point { x: 50 * mm, y: 100 * mm }
}

test "a protected area that only just fits a tile is kept whole, whatever that costs" {
  zone = Rect { left: 101, top: 0, right: 291, bottom: 100 }
  poster = best(Drawing { ..hatched(380, 0, 100), zones: [zone] }, priority: :paper)
  expect poster.grid.across.seams() == [102 * mm, 292 * mm]
}

test "an area that's too big to spare doesn't stop a small one from being spared" {
  large = Rect { left: 0, top: 0, right: 380, bottom: 100 }
  small = Rect { left: 170, top: 0, right: 220, bottom: 100 }
  poster = best(Drawing { ..hatched(380, 0, 4), zones: [large, small] }, priority: :paper)
  expect poster.artwork.zones.map(zone => cuts_zone(poster.grid, zone)) == [true, false]
}

test "areas that are too wide to spare don't bring a level seam through a small one" {
  bands = [
    Rect { left: 0, top: 0, right: 700, bottom: 270 },
    Rect { left: 0, top: 5, right: 700, bottom: 272 },
  ]
  small = Rect { left: 10, top: 250, right: 60, bottom: 320 }
  cross = drawing_of([[(0, 0), (700, 700)], [(700, 0), (0, 700)]])
  poster = best(Drawing { ..cross, zones: [bands[0], bands[1], small] })
  expect poster.artwork.zones.map(zone => cuts_zone(poster.grid, zone)) == [true, true, false]

  // With nothing else to spare, they're still kept clear of the level seams.
  banded = best(Drawing { ..cross, zones: [bands[0], bands[1]] })
  expect banded.grid.down.seams().all(seam => seam >= 273 * mm)
}

test "a column of areas that can't be spared together doesn't bring a seam through a row that can" {
  column = [(0, 200), (370, 570), (739, 939)].map(((top, bottom)) => Rect {
    left: 10,
    top,
    right: 180,
    bottom,
  })

  row = [(290, 460), (480, 650)].map(((left, right)) => Rect { left, top: 105, right, bottom: 372 })
  cross = drawing_of([[(0, 0), (1000, 1000)], [(1000, 0), (0, 1000)]])
  poster = best(Drawing { ..cross, zones: (column + row).filter_map(box => Zone.of(box)) })
  expect poster.artwork.zones.map(zone => cuts_zone(poster.grid, zone))
    == [true, true, true, false, false]
}

type Place = Int where 0 <= it <= 700
type Extent = Int where 1 <= it <= 200

test "if any slide spares every protected area, the search finds one" (
  areas: List<(Place, Extent)>,
) {
  var zones = List<Zone>()
  for (left, width) in areas {
    zones.push(Rect { left, top: 0, right: left + width, bottom: 60 })
  }

  poster = best(Drawing { ..hatched(700, 300, 310), zones })
  can_spare = List.filled_by(190, i => i).any(shift => {
    grid = poster.grid.slid_to(Point { x: shift * mm, y: 0 })
    poster.artwork.zones.all(zone => not cuts_zone(grid, zone))
  })

  expect poster.artwork.zones.all(zone => not cuts_zone(poster.grid, zone)) == can_spare
}

test "the quick tally counts the tiles that have a fragment" (dots: List<(Place, Place)>) {
  artwork = artwork_in_mm(drawing_of([[(0, 0)], [(700, 700)]] + dots.map(((x, y)) => [(x, y)])))
  (plain, fragments) = (plain_grid(artwork), Detail(artwork).fragments)
  across_choices = slides(plain.across, []).map(slide => slide.axis)
  tally = Tally(fragments, across_choices, slides(plain.down, []).map(slide => slide.axis))
  for across in across_choices {
    grid = plain.slid_to(Point { x: across.shift, y: plain.down.step / 2 })
    expect tally.inked_tiles(grid.across, grid.down)
      == Set.of(fragments.map(fragment => grid.cell_at(fragment.at))).size
  }
}

test "with paper first, no even slide takes fewer sheets, counting the blanks that join dots" (
  dots: List<(Place, Place)>,
) {
  set_time_limit(120s)
  drawing = drawing_of([[(0, 0)], [(700, 700)]] + dots.map(((x, y)) => [(x, y)]))
  poster = best(drawing, priority: :paper)
  for across in 0..8 {
    for down in 0..8 {
      shift = Point { x: poster.grid.across.step * across / 8, y: poster.grid.down.step * down / 8 }
      expect poster.sheets.size <= Poster(poster.artwork, poster.grid.slid_to(shift)).sheets.size
    }
  }
}

test "the grid with the fewest inked sheets loses if it needs more blanks" {
  dots = drawing_of([[(0, 0)], [(700, 700)], [(193, 421)], [(0, 557)]])
  expect best(dots, priority: :paper).sheets.size == 6
}

test "protected areas that one slide leaves whole are left whole by the search, across and down" (
  areas: List<(Place, Place, Extent, Extent)>,
  slide: (Place, Place),
  priority: Priority,
) {
  set_time_limit(120s)
  lines = drawing_of([[(0, 0), (700, 700)], [(700, 0), (0, 700)]])
  known = plain_grid(artwork_in_mm(lines)).slid_to(Point { x: slide.0 * mm, y: slide.1 * mm })
  var zones = List<Zone>()
  for (left, top, width, height) in areas {
    zone = Rect { left, top, right: left + width, bottom: top + height }
    if is_in_one_tile(known, artwork_in_mm(lines).enlargement.rect(zone)) { zones.push(zone) }
  }

  poster = best(Drawing { ..lines, zones }, priority: priority)
  expect poster.artwork.zones.all(zone => is_in_one_tile(poster.grid, zone))
    and zones_cut(poster) == 0
}

// Drawn numbers lean to small ones, which seldom compete for a slide, so a seed places these.
test "no slide leaves more protected areas whole than the search does" (
  seed: u64,
  priority: Priority,
) {
  set_time_limit(120s)
  var rng = random.new(seed), zones = List<Zone>()
  for _ in 0..2 + rng.below(10) {
    (left, top) = (rng.below(500), rng.below(430))
    (width, height) = (100 + rng.below(100), 150 + rng.below(135))
    zones.push(Rect { left, top, right: left + width, bottom: top + height })
  }

  cross = drawing_of([[(0, 0), (700, 700)], [(700, 0), (0, 700)]])
  poster = best(Drawing { ..cross, zones }, priority: priority)

  // Areas that some slide leaves whole stay whole as it's slid on, until a seam meets one of them.
  (areas, bleed) = (poster.artwork.zones, poster.grid.bleed())
  for x in [0] + areas.map(area => bleed - area.left) {
    for y in [0] + areas.map(area => bleed - area.top) {
      other = poster.grid.slid_to(Point { x, y })
      expect areas.count(area => is_in_one_tile(poster.grid, area))
        >= areas.count(area => is_in_one_tile(other, area))
    }
  }
}

// It leaves out any part of the area that's off the sheets.
fn is_in_one_tile(grid: Grid, zone: Rect) -> Bool {
  grid.cells().count(cell => grid.tile(cell).overlaps(zone)) <= 1
}

test "an area counts as cut just if it's on more than one tile" (
  area: (Place, Place, Extent, Extent),
  slide: (Place, Place),
) {
  plain = plain_grid(artwork_in_mm(drawing_of([[(0, 0), (700, 700)]])))
  grid = plain.slid_to(Point { x: slide.0 * mm, y: slide.1 * mm })
  zone = in_mm(area.0, area.1, area.0 + area.2, area.1 + area.3)
  expect cuts_zone(grid, zone) == not is_in_one_tile(grid, zone)
}

// Each guess is rated cell by cell, after every change to the drawing and whenever the page opens.
fn guess_count(zones: List<Zone>) -> Int {
  cross = drawing_of([[(0, 0), (2000, 2000)], [(2000, 0), (0, 2000)]])
  artwork = artwork_in_mm(Drawing { ..cross, zones })
  guesses(artwork.zones, Detail(artwork), plain_grid(artwork), :balanced).size
}

test "areas that every slide cuts give the search no more to do" {
  large = List.filled_by(60, i => Rect { left: 7 * i, top: 5 * i, right: 900 + i, bottom: 900 + i })
  expect guess_count(large.filter_map(box => Zone.of(box))) == guess_count([])
}

type Reach = Int where 1 <= it <= 1000

test "however large or crowded sixty areas are, they don't double the search's work" (
  seed: u64,
  spread: Reach,
  side: Reach,
) {
  set_time_limit(120s)
  var rng = random.new(seed), zones = List<Zone>()
  for _ in 0..60 {
    (left, top) = (rng.below(spread), rng.below(spread))
    (width, height) = (side + rng.below(40), side + rng.below(40))
    zones.push(Rect { left, top, right: left + width, bottom: top + height })
  }

  expect guess_count(zones) <= 2 * guess_count([])
}
