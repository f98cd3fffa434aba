part of artwork

proof fn touching_inks(artwork: Artwork, line: Segment, box: Rect) {
  require box.left <= box.right and box.top <= box.bottom
  require artwork.segments.has(line) and line.touches(box.grown(artwork.reach))
  claim artwork.has_ink_in(box)

  touching_paints(line, artwork.reach, box)
}

proof fn ink_is_touching(artwork: Artwork, box: Rect) {
  claim if artwork.has_ink_in(box) {
    any line in artwork.segments { line.touches(box.grown(artwork.reach)) }
  }

  prove every line in artwork.segments {
    every along: Fraction {
      every point: Point {
        if box.has(point) and line.paints(along, artwork.reach, point) {
          line.touches(box.grown(artwork.reach))
        }
      }
    }
  } by {
    painting_touches(line, along, artwork.reach, point, box)
  }
}
