// Small pieces of SVG that the pictures share. Those of a poster are measured in millimetres.
import /site/src/rules/geometry { Point, Rect, Segment }
import /site/src/rules/units { mm }

pub fn in_mm(length: Int) -> F64 { F64(length) / F64(mm) }

pub fn view_box(box: Rect) -> Text {
  "{in_mm(box.left)} {in_mm(box.top)} {in_mm(box.width())} {in_mm(box.height())}"
}

// A line that carries on from the one before needs no move of its own.
pub fn path_data(lines: [Segment]) -> Text {
  var data = "", pen: Point? = none
  for line in lines {
    if pen != line.from { data.add("M{line.from.x} {line.from.y}") }
    data.add("L{line.to.x} {line.to.y}")
    pen = line.to
  }

  data
}

pub view Box(box: Rect, ...rect) {
  <rect
    x={in_mm(box.left)}
    y={in_mm(box.top)}
    width={in_mm(box.width())}
    height={in_mm(box.height())}
    ...
  />
}

pub view Lines(lines: [Segment], ...path) {
  <path d={path_data(lines)} transform="scale(0.001)" .../>
}
