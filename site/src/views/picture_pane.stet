// The picture that's being traced, and its controls.
import /site/src/photo/frame { Frame, PageShape }
import /site/src/photo/ink { Contrast, Specks }
import /site/src/photo/tracing { Controls }

pub view PicturePane(file: File, frame: Frame) {
  <div class="picture-pane">
    <div class="framed" style.--shape={F64(frame.bounds.right) / F64(frame.bounds.bottom)}>
      <img file={file} alt="Your picture"/>
    </div>
  </div>
}

pub view PictureControls(controls: Controls, on.adjust: Controls, on.remove) {
  <div class="picture-controls">
    <label>
      <span>"Contrast " <b>"{controls.contrast}%"</b></span>
      <input
        type="range"
        aria-label="Contrast"
        min="5"
        max="80"
        value={controls.contrast}
        on.input={on.adjust(Controls { ..controls, contrast: value })}
      />
      <small>"Lower it for faint lines."</small>
    </label>
    <label>
      <span>"Specks " <b>{controls.specks.with_noun("pixel", "pixels")}</b></span>
      <input
        type="range"
        aria-label="Specks"
        min="0"
        max="40"
        value={controls.specks}
        on.input={on.adjust(Controls { ..controls, specks: value })}
      />
      <small>"Smaller marks are left out."</small>
    </label>
    <button type="button" on.click={on.remove()}>"Remove picture"</button>
  </div>
}
