// The second step: the poster with its seams, which can be slid by hand, and what each stage did.
import /site/src/input/vector { Vector }
import /site/src/rules/detail { Patch }
import /site/src/rules/geometry { Point }
import /site/src/rules/plan { Plan }
import /site/src/rules/poster { Poster }
import /site/src/rules/search { Priority, cuts_zone }
import /site/src/rules/settings { Settings }
import /site/src/rules/units { mm }
import /site/src/studio
import ./shapes { Box, Lines, view_box }
import ./stages { Stages }
import ./tiles { Seams, Skipped, Tiles }

const key_step = 5 * mm

var shows_crowding = true

pub view SeamsStep(plan: Plan, poster: Poster) {
  <div class="toolbar">
    <div class="segmented" role="group" aria-label="What matters most">
      for priority in Priority.all {
        <button
          aria-pressed={studio.settings.priority == priority}
          on.click={studio.set_settings(Settings { ..studio.settings, priority })}
        >
          {priority.label}
        </button>
      }
    </div>
    <label class="end">
      <input type="checkbox" role="switch" checked={edit @shows_crowding}/>
      "Shade busy areas"
    </label>
  </div>
  <div class="mat">
    <SlidingGrid poster={poster} patches={plan.detail.patches}/>
    <p class="mat-note">"Drag the sheets, or use the arrow keys, to slide the seams yourself."</p>
  </div>
  <Stages plan={plan} poster={poster}/>
}

// The grid's shift when it was taken hold of, and where which pointer was.
data Grip { pointer: Int, x: F64, y: F64, shift: Point }

view SlidingGrid(poster: Poster, patches: [Patch]) {
  var grip: Grip? = none

  // The frame doesn't depend on the shift, so the drawing holds still while the sheets move.
  live frame =
    poster.artwork.area.grown(max(poster.grid.across.step, poster.grid.down.step) * 3 / 5)

  fn take_hold(event: PointerEvent) {
    if event.button != 0 or @grip is not none { return }
    @grip = Grip { pointer: event.id, x: event.x, y: event.y, shift: poster.grid.shift() }
  }

  fn follow(event: PointerEvent) {
    held = @grip else return
    if event.id != held.pointer or (event.x, event.y) == (held.x, held.y) { return }
    pixel = max(F64(@frame.width()) / event.width, F64(@frame.height()) / event.height)
    moved = Vector { x: event.x - held.x, y: event.y - held.y } * pixel
    studio.try_slide(held.shift.minus(moved.rounded()))
  }

  fn let_go(event: PointerEvent, is_kept: Bool) {
    if @grip?.pointer != event.id { return }
    @grip = none
    if is_kept { studio.keep_slide() } else { studio.drop_slide() }
  }

  fn nudge(across: Int, down: Int) {
    :planned(_, newest) = studio.outcome else return
    studio.try_slide(newest.grid.shift().minus(Point { x: across * key_step, y: down * key_step }))
    studio.keep_slide()
  }

  <svg
    class="sliding-grid"
    viewBox={view_box(@frame)}
    role="application"
    aria-label="The poster's seams. The arrow keys slide them."
    tabindex="0"
    on.pointerdown={take_hold(event)}
    on.pointermove={follow(event)}
    on.pointerup={let_go(event, true)}
    on.pointercancel={let_go(event, false)}
    on.keydown.left.prevent={nudge(-1, 0)}
    on.keydown.right.prevent={nudge(1, 0)}
    on.keydown.up.prevent={nudge(0, -1)}
    on.keydown.down.prevent={nudge(0, 1)}
  >
    <Skipped poster={poster}/>
    <Tiles poster={poster}/>
    if @shows_crowding { <Crowding patches={patches}/> }
    for i, zone in poster.artwork.zones key i {
      <Box class="zone" class.crossed={cuts_zone(poster.grid, zone)} box={zone}/>
    }
    <Lines class="ink" lines={poster.artwork.segments}/>
    <Seams poster={poster}/>
  </svg>
}

// A patch with one line through it isn't shaded, and one with seven is as dark as any.
view Crowding(patches: [Patch]) {
  <g class="crowding">
    for i, patch in patches key i {
      if patch.crowding > 1.5 {
        <Box box={patch.box} opacity={min(patch.crowding / 7.0, 1.0)}/>
      }
    }
  </g>
}
