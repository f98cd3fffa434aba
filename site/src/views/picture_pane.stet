// The picture that's being traced, with its frame and its other controls.
import /site/src/input/vector { Vector }
import /site/src/photo/frame { Corner, Frame, PageShape }
import /site/src/photo/ink { least_contrast, least_specks, most_contrast, most_specks }
import /site/src/photo/tracing { Controls }
import /site/src/rules/geometry { Point }

// The corner keeps its distance from the pointer, so that it doesn't jump, or hide under a finger.
data Grip { pointer: Int, corner: Corner, offset: Vector? = none }

pub view PicturePane(file: File, frame: Frame, on.move: Frame) {
  var grip: Grip? = none

  fn move(corner: Corner, to: Point) {
    var moved = copy frame
    moved.move(corner, to)
    if moved != frame { on.move(moved) }
  }

  // The first event is the press, which has come up from the corner's handle.
  fn follow(event: PointerEvent) {
    held = @grip else return
    if event.id != held.pointer { return }
    scale = Vector.of(frame.bounds.bottom_right()) / Vector { x: event.width, y: event.height }
    place = Vector { x: event.x, y: event.y } * scale
    if held.offset is some(offset) {
      move(held.corner, (place + offset).rounded())
    } else {
      @grip = Grip { ..held, offset: Vector.of(frame.place_of(held.corner)) - place }
    }
  }

  fn release(event: PointerEvent) {
    if @grip?.pointer == event.id { @grip = none }
  }

  fn nudge(corner: Corner, event: KeyEvent) {
    step = if event.shift { 10 } else { 1 }
    (x, y) = match event.key {
      "ArrowLeft" => (-step, 0)
      "ArrowRight" => (step, 0)
      "ArrowUp" => (0, -step)
      "ArrowDown" => (0, step)
      else => return
    }

    event.prevent_default()
    move(corner, frame.place_of(corner).plus(Point { x, y }))
  }

  (width, height) = (F64(frame.bounds.right), F64(frame.bounds.bottom))
  sides = "M{frame.corners.map(corner => "{corner.x} {corner.y}").join("L")}Z"

  <div class="picture-pane">
    <div
      class="framed"
      class.flawed={frame.flaw() is not none}
      style.--shape={width / height}
      on.pointerdown={follow(event)}
      on.pointermove={follow(event)}
      on.pointerup={release(event)}
      on.pointercancel={release(event)}
    >
      <img file={file} alt="Your picture"/>
      <svg viewBox="0 0 {width} {height}" preserveAspectRatio="none" aria-hidden="true">
        <path class="outside" d="M0 0H{width}V{height}H0Z{sides}"/>
        <path class="sides" d={sides}/>
      </svg>
      for corner in Corner.all {
        place = frame.place_of(corner)
        <button
          type="button"
          class="plain handle"
          aria-label={corner.label}
          aria-description="{place.x} across, {place.y} down. The arrow keys move it."
          style.left="{100.0 * F64(place.x) / width}%"
          style.top="{100.0 * F64(place.y) / height}%"
          on.pointerdown={if event.button == 0 { @grip = Grip { pointer: event.id, corner } }}
          on.pointermove={}
          on.keydown={nudge(corner, event)}
        ></button>
      }
    </div>
  </div>
}

pub view PictureControls(controls: Controls, on.adjust: Controls, on.remove) {
  <div class="picture-controls">
    <label>
      "Page shape"
      <select
        aria-label="Page shape"
        value={controls.shape}
        on.change={on.adjust(Controls { ..controls, shape: value })}
      >
        for shape in PageShape.all {
          <option value={shape.name}>{shape.label}</option>
        }
      </select>
    </label>
    <label>
      <span>"Contrast " <b>"{controls.contrast}%"</b></span>
      <input
        type="range"
        aria-label="Contrast"
        min={least_contrast}
        max={most_contrast}
        value={controls.contrast}
        on.input={on.adjust(Controls { ..controls, contrast: value })}
      />
      <small>"Lower it for faint lines."</small>
    </label>
    <label>
      <span>"Specks " <b>{controls.specks.with_noun("pixel", "pixels")}</b></span>
      <input
        type="range"
        aria-label="Specks"
        min={least_specks}
        max={most_specks}
        value={controls.specks}
        on.input={on.adjust(Controls { ..controls, specks: value })}
      />
      <small>"Smaller marks are left out."</small>
    </label>
    <button type="button" on.click={on.remove()}>"Remove picture"</button>
  </div>
}
