import /site/src/rules/plan { Plan }
import /site/src/rules/poster { Poster }
import /site/src/rules/search { cuts_zone }
import /site/src/rules/settings { Settings }

fn poster_of(sample: Sample) -> Poster { Plan(sample.drawing(), Settings {}).poster(none, none) }

test "the moth's four eyespots are protected, and no seam cuts them" {
  poster = poster_of(:moth)
  expect poster.artwork.zones.map(zone => cuts_zone(poster.grid, zone))
    == [false, false, false, false]
}

test "the fern leaves many sheets blank" { expect poster_of(:fern).skipped_count() >= 8 }

test "the sky needs blanks to join it" { expect poster_of(:sky).blanks.size >= 2 }
