// Draws what the PDF will have, as SVG.
import /site/src/print/printout { Printout, Shape, dash_length }
import /site/src/rules/geometry { Rect }
import ./shapes { Box, Lines, in_mm, view_box }

pub view PrintoutView(page: Printout, label: Str) {
  live paper = Rect { left: 0, top: 0, right: page.format.width(), bottom: page.format.height() }
  live printable = page.format.printable()

  <svg
    class="printout {page.format.orientation.name}"
    viewBox={view_box(@paper)}
    role="img"
    aria-label={label}
  >
    <Box box={@paper} fill="white"/>
    // An inner <svg> clips what's in it.
    <svg
      x={in_mm(@printable.left)}
      y={in_mm(@printable.top)}
      width={in_mm(@printable.width())}
      height={in_mm(@printable.height())}
      viewBox={view_box(@printable)}
    >
      <Shapes shapes={page.shapes}/>
    </svg>
  </svg>
}

pub view Shapes(shapes: [Shape]) {
  <g class="printed" fill="none" stroke-linejoin="round">
    for i, shape in shapes key i { <OneShape shape={shape}/> }
  </g>
}

view OneShape(shape: Shape) {
  match shape {
    :lines(strokes) => <Lines
      class="tone-{strokes.tone.name}"
      lines={strokes.segments}
      stroke="rgb({strokes.tone.red} {strokes.tone.green} {strokes.tone.blue})"
      stroke-width={strokes.weight}
      stroke-linecap={if strokes.is_dashed { "butt" } else { "round" }}
      stroke-dasharray={if strokes.is_dashed { strokes.weight * dash_length } else { 0 }}
    />
    :ring(ring) => <circle
      cx={in_mm(ring.middle.x)}
      cy={in_mm(ring.middle.y)}
      r={in_mm(ring.radius)}
      stroke="rgb({ring.tone.red} {ring.tone.green} {ring.tone.blue})"
      stroke-width={in_mm(ring.weight)}
    />
    :patch(box, tone) => <Box box={box} fill="rgb({tone.red} {tone.green} {tone.blue})"/>
    :label(label) => <text
      transform="translate({in_mm(label.at.x)} {in_mm(label.at.y)}) rotate({if label.is_turned { -90 } else { 0 }})"
      font-size={in_mm(label.size)}
      fill="rgb({label.tone.red} {label.tone.green} {label.tone.blue})"
    >
      {label.text}
    </text>
  }
}
