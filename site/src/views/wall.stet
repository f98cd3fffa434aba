// The finished drawing beside a person, to give a feel for its size.
import /site/src/rules/artwork { Artwork }
import /site/src/rules/geometry { Point, Rect }
import /site/src/rules/units { cm }
import /site/src/studio
import ./shapes { Box, Lines, in_mm, view_box }

const person_height = 170 * cm
const eye_level = 150 * cm
const paper_border = 4 * cm

// In millimetres, standing at the origin.
const person = """
  M0-1700a105 115 0 1 0 1 0Z
  M-120-1440Q-215-1430-225-1330L-250-830Q-215-780-185-830L-160-1230-150-800-135 0H-35L0-760 35 0H135
  L150-800 160-1230 185-830Q215-780 250-830L225-1330Q215-1430 120-1440Z
  """

pub view Wall(artwork: Artwork) {
  // The floor is at 0, and the poster hangs at eye level if it's short enough.
  live lift = max(eye_level - artwork.area.height() / 2, 15 * cm)
  live corner = Point { x: 55 * cm, y: -@lift - artwork.area.height() }
  live scene = Rect {
    left: -40 * cm,
    top: min(@corner.y, -person_height) - 15 * cm,
    right: @corner.x + artwork.area.width() + 20 * cm,
    bottom: 0,
  }

  <svg
    class="wall"
    viewBox={view_box(@scene)}
    preserveAspectRatio="xMidYMax"
    role="img"
    aria-label="The poster beside a person who is {studio.settings.units.large.show(person_height)} tall"
  >
    <path class="person" d={person}/>
    <g transform="translate({in_mm(@corner.x)} {in_mm(@corner.y)})">
      <Box class="tile" box={artwork.area.grown(paper_border)}/>
      <Lines class="ink" lines={artwork.segments}/>
    </g>
  </svg>
}
