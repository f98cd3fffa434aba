// A picture as it's traced: upright, no larger than it need be, and in greys.
const longest_side = 2000

// The greys are in rows, from 0 for black to 255 for white.
pub data Picture { width: Size, height: Size, greys: List<u8> }
  where width > 0 and height > 0 and greys.size == width * height

pub fn Picture.grey_at(self, x: Int, y: Int) -> u8 { @greys[y * @width + x] }

// Each pixel is four bytes, of which the first three are its red, green and blue.
pub fn Picture.of_colours(width: Size, height: Size, bytes: [u8]) -> Picture {
  greys = List.filled_by(width * height, i => {
    (red, green, blue) = (Int(bytes[4 * i]), Int(bytes[4 * i + 1]), Int(bytes[4 * i + 2]))
    u8((299 * red + 587 * green + 114 * blue + 500) / 1000)
  })

  Picture { width, height, greys }
}

pub fn reduced_size(width: Size, height: Size) -> (Size, Size) {
  longer = max(width, height)
  if longer <= longest_side { return (width, height) }
  (reduced(width, longer), reduced(height, longer))
}

fn reduced(side: Size, longer: Size) -> Size { max((side * longest_side + longer / 2) / longer, 1) }

test reduced_size {
  2000, 1999 => (2000, 1999)
  4000, 3000 => (2000, 1500)
  1001, 2001 => (1000, 2000)
  9000, 1    => (2000, 1)
}

expect Picture.of_colours(3, 1, [255, 255, 255, 255, 191, 191, 191, 255, 255, 0, 0, 255]).greys
  == [255, 191, 76]
