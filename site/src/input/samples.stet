// Drawings to start from. Each shows off a different stage.
import math { pi, tau }
import /site/src/rules/drawing { Drawing, Stroke, Zone, bounds_of }
import ./curves { ellipse, simplified }
import ./outline { Outline, fitted }
import ./svg_path
import ./vector { Vector }

pub table Sample | label: Str  | purpose: Str {
  moth           | "Moon moth" | "Has eyespots to protect"
  fern           | "Fern"      | "Leaves many sheets blank"
  sky            | "Night sky" | "Has islands to join"
}

pub fn Sample.drawing(self) -> Drawing {
  match self {
    :moth => moth()
    :fern => Drawing { strokes: on_board(fern()) }
    :sky => Drawing { strokes: on_board(sky()) }
  }
}

fn on_board(outlines: [Outline]) -> List<Stroke> {
  fitted(outlines.map(outline => simplified(outline, 0.015))) catch e { panic("{e.reason}") }
}

fn paths(data: Str) -> List<Outline> {
  svg_path.outlines(data) catch e { panic("{e.reason}") }
}

fn path(data: Str) -> Outline { paths(data)[0] }
fn at(x: F64, y: F64) -> Vector { Vector { x, y } }
fn circle(middle: Vector, radius: F64) -> Outline { ellipse(middle, at(radius, radius)) }

// The place that's this share of the way through an outline's list.
fn along(outline: [Vector], share: F64) -> Vector {
  position = share * F64(outline.size - 1)
  index = position.floor().to_int_clamped(0, outline.size - 2)
  outline[index] + (outline[index + 1] - outline[index]) * (position - F64(index))
}

fn heading(outline: [Vector], share: F64) -> F64 {
  (along(outline, share + 0.01) - along(outline, share)).angle()
}

// Numbers that are evenly spread between 0 and 1.
fn shares(count: Int) -> List<F64> { List.filled_by(count, i => (F64(i) + 0.5) / F64(count)) }

data Eyespot { middle: Vector, radius: F64 }

const eyespots = [
  Eyespot { middle: at(150.0, -44.0), radius: 20.0 },
  Eyespot { middle: at(92.0, 78.0), radius: 17.0 },
]

fn moth() -> Drawing {
  // The eyespots' rims come first, so that they can be found and protected once they're fitted.
  rims = mirrored(eyespots.map(spot => circle(spot.middle, spot.radius)))
  half = wings() + eyespots.flat_map(iris) + antenna() + body()
  strokes = on_board(rims + mirrored(half))
  zones =
    strokes[..rims.size].filter_map(rim => Zone.of((try bounds_of(rim.segments())).grown(500)))
  Drawing { strokes, zones }
}

fn mirrored(half: List<Outline>) -> List<Outline> {
  half + half.map(outline => outline.map(place => place * at(-1.0, 1.0)))
}

fn wings() -> List<Outline> {
  fore_edge = path("M268-110C284-100 268-76 252-54C234-28 230 8 198 26")
  fore_band = path("M248-104C254-94 246-78 233-58C218-34 212-4 181 28.7")
  hind_edge = path("M174 29.5C192 72 164 116 126 138C100 156 102 206 128 250")
  hind_band = path("M157 31C172 70 148 106 114 126C86 146 92 204 116 254")
  edges = paths("""
    M12-28C60-82 176-130 268-110 M15-20C70-70 170-116 248-104
    M198 26C140 36 60 20 15-2 M128 250C136 268 112 280 102 262C80 218 68 168 48 130C30 96 20 56 14 10
    """)

  edges
    + [fore_edge, fore_band, hind_edge, hind_band]
    + hatching(fore_edge, fore_band, 26)
    + hatching(hind_edge, hind_band, 30)
    + veins(at(16.0, -12.0), fore_band, 6, -0.09)
    + veins(at(16.0, 8.0), hind_band[..40], 5, -0.04)
}

fn hatching(outer: [Vector], inner: [Vector], count: Int) -> List<Outline> {
  shares(count).map(share => [along(outer, share), along(inner, share)])
}

// Bowed lines from a wing's root to its band, which pass behind the eyespots.
fn veins(root: Vector, band: [Vector], count: Int, bow: F64) -> List<Outline> {
  var found = List<Outline>()
  for end in shares(count).map(share => along(band, share)) {
    var vein = List<Vector>()
    for step in 24..=200 {
      share = F64(step) / 200.0
      place = root + (end - root).turned(bow * (1.0 - share) * 2.0) * share
      if eyespots.any(spot => (place - spot.middle).length() < spot.radius) {
        found.push(replace(edit vein, []))
      } else {
        vein.push(place)
      }
    }

    found.push(vein)
  }

  found
}

fn iris(spot: Eyespot) -> List<Outline> {
  rays: List<Outline> = shares(22).map(share => {
    ray = Vector.polar(spot.radius, share * tau)
    [spot.middle + ray * 0.52, spot.middle + ray * 0.84]
  })

  rays + [
    circle(spot.middle, spot.radius * 0.52),
    ellipse(spot.middle, at(0.14, 0.34) * spot.radius, 0.4),
  ]
}

fn antenna() -> List<Outline> {
  stem = path("M4-53C10-84 28-112 58-128")
  barbs: List<Outline> = shares(13).map(share => {
    (root, length) = (along(stem, 0.16 + share * 0.82), 3.0 + 10.0 * (share * pi).sin())
    turn = heading(stem, 0.16 + share * 0.82)
    [root + Vector.polar(length, turn - 1.0), root, root + Vector.polar(length, turn + 1.0)]
  })

  barbs + [stem]
}

fn body() -> List<Outline> {
  paths("""
    M0-55C12-55 14-40 6-36C18-28 19 2 10 12C18 40 12 80 0 96 M0-33Q4-33 6-36 M0 16Q6 16 10 12
    M0 31Q8 31 13 27 M0 45Q8 45 13 41 M0 59Q8 59 12 55 M0 72Q6 72 10 69 M0 84Q4 84 6 82
    M0-18L8-24 M0-8L10-15 M0 2L9-5
    """)
}

fn fern() -> List<Outline> {
  stem = path("M0 330C50 170 190 40 440 30")
  var outlines = [stem] + paths("M0 330C-6 350-34 346-30 326C-27 314-12 318-15 328")
  for share in shares(17) {
    place = 0.14 + share * 0.85
    length = 118.0 * (1.02 - share).pow(0.8) * min(0.7 + share * 2.0, 1.0)
    for side in [-1.0, 1.0] {
      turn = heading(stem, place) + side * (1.3 - 0.5 * share)
      for part in leaflet(length, side) {
        outlines.push(part.map(offset => along(stem, place) + offset.turned(turn)))
      }
    }
  }

  outlines
}

const steps_in_a_tooth = 16

// A toothed leaflet and its rib, which point to the right and curl toward the tip of the frond.
fn leaflet(length: F64, side: F64) -> List<Outline> {
  rib = path("M0 0Q{length * 0.6} 0 {length} {-side * length * 0.16}")
  teeth = (length / 9.0).round().to_int_clamped(2, 20)
  edges: List<Outline> = [-1.0, 1.0].map(way => {
    List.filled_by(teeth * steps_in_a_tooth + 1, i => {
      share = F64(i) / F64(teeth * steps_in_a_tooth)
      width = min(length * 0.2, 10.5) * (1.0 - share * share)
        * (F64(i % steps_in_a_tooth) / F64(steps_in_a_tooth) * pi).sin().sqrt()
      along(rib, share) + at(0.35, way) * width
    })
  })

  edges + [rib]
}

fn sky() -> List<Outline> {
  moon = paths("""
    M110 10A84 84 0 1 0 166 140A70 70 0 0 1 110 10 M38 78a9 9 0 1 0 .1 0 M66 132a12 12 0 1 0 .1 0
    M58 48a5 5 0 1 0 .1 0 M104 156a5 5 0 1 0 .1 0
    """)

  stars = [
    (at(440.0, 40.0), 24.0), (at(290.0, 110.0), 14.0), (at(70.0, 300.0), 20.0),
    (at(220.0, 320.0), 10.0),
  ]
  moon + planet(at(420.0, 270.0), 46.0) + stars.map(((middle, radius)) => star(middle, radius))
}

// The ring passes behind the top of the globe, and the globe behind the front of the ring.
fn planet(middle: Vector, radius: F64) -> List<Outline> {
  globe = paths("M.951 .309A1 1 0 1 0-.951 .309 M.893 .45A1 1 0 0 1-.893 .45")
  bands = paths("M-.8-.6Q0-.4 .8-.6 M-.97-.24Q0 0 .97-.24")
  rings = paths("M-.951-.309A1.7 .373 0 1 0 .951-.309 M-.893-.45A2.1 .497 0 1 0 .893-.45")
  (globe + bands + rings).map(outline => outline.map(place => middle + place.turned(-0.3) * radius))
}

fn star(middle: Vector, radius: F64) -> Outline {
  List.filled_by(11, i => {
    middle
      + Vector.polar(if i % 2 == 0 { radius } else { radius * 0.42 }, F64(i) * pi / 5.0 - pi / 2.0)
  })
}
