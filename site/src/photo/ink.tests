import random
import ./frame { tilted_page }
import ./sketch { at, blank, draw, fill_box, line, oblong, oblong_on_fading_paper, shaded }

pub fn ink_of(picture: Picture, contrast: Contrast = 25) -> Mask {
  ink_in(picture, Frame.round(picture.width, picture.height), contrast)
}

fn blacks(picture: Picture) -> List<Spot> {
  ink = Mask.empty(picture.width, picture.height)
  List
    .filled_by(picture.greys.size, i => i)
    .filter(i => picture.greys[i] == 0)
    .map(i => ink.spot(i % picture.width, i / picture.width))
}

test "ink is darker than its paper by at least the contrast, whatever the tint" {
  (paper, grey, contrast) = each((255, 191, 25), (200, 150, 25), (100, 95, 5), (250, 50, 80))
  var picture = blank(width: 99, height: 45, grey: u8(paper))
  fill_box(edit picture, at(20.0, 20.0), at(10.0, 10.0), grey: u8(grey))
  fill_box(edit picture, at(70.0, 20.0), at(12.0, 12.0), grey: u8(grey + 1))
  expect ink_of(picture, contrast: contrast).spots().size == 100
}

test "a picture that's all one grey has no ink" (grey: u8) {
  expect ink_of(blank(width: 20, height: 9, grey: grey)).spots().is_empty()
}

test "paper that fades isn't ink, and the lines on it are" {
  expect ink_of(oblong_on_fading_paper(), contrast: each(5, 25, 50)).spots() == blacks(oblong())
  expect ink_of(oblong_on_fading_paper(), contrast: 70).spots().is_empty()
}

test "a filled shape is ink right through, and a soft shadow across it isn't" {
  var shapes = oblong()
  fill_box(edit shapes, at(250.0, 300.0), at(400.0, 500.0))
  middle = each(at(430.0, 300.0), at(700.0, 150.0))
  var rng = random.new(1)
  picture = shaded(shapes, (x, y, grey) => {
    light = (((at(F64(x), F64(y)) - middle).length() - 60.0) / 100.0).clamp(0.0, 1.0) + 1.0
    u8(((if grey == 0 { 25.0 } else { 115.0 }) * light).to_int_clamped() + rng.below(12))
  })

  expect ink_of(picture).spots() == blacks(shapes)
}

test "a glint doesn't make ink of tinted paper" {
  var picture = blank(grey: 150)
  fill_box(edit picture, at(100.0, 100.0), at(3.0, 3.0), grey: 255)
  expect ink_of(picture).spots().is_empty()
}

test "what's outside the frame is neither ink nor paper" {
  outside = each(u8(0), u8(255))
  picture = shaded(oblong(), (x, y, grey) => {
    if tilted_page.has(Point { x, y }) { grey / 2 } else { outside }
  })

  ink = ink_in(picture, tilted_page, 25)
  expect ink.spots() == blacks(oblong()).filter(spot => tilted_page.has(ink.pixel(spot)))
}

test "a speck fits in a square, and pixels that touch at a corner are one patch" {
  var picture = blank(width: 80, height: 40)
  fill_box(edit picture, at(2.0, 2.0), at(4.0, 4.0))
  fill_box(edit picture, at(20.0, 20.0), each(at(1.0, 5.0), at(5.0, 1.0)))
  draw(edit picture, line([(50, 10), (56, 16)]), thickness: 0.5)
  (specks, count, left) = each((0, 0, 27), (3, 0, 27), (4, 1, 11), (5, 2, 6), (6, 3, 0))
  var ink = ink_of(picture)
  expect remove_specks(edit ink, specks) == count and ink.spots().size == left
}
