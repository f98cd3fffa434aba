// The finished size, the paper and the printer.
import /site/src/rules/artwork { longest_side, shortest_side, thickest_pen, thinnest_pen }
import /site/src/rules/cell { Side }
import /site/src/rules/paper { Paper, narrowest_overlap, widest_margin, widest_overlap }
import /site/src/rules/settings { Settings }
import /site/src/rules/units { System }
import /site/src/studio
import ./length_field { LengthField }

live units = studio.settings.units

pub view SettingsPanel() {
  <section class="settings" aria-label="Finished size">
    <header>
      <h2>"Finished size"</h2>
      <div class="segmented" role="group" aria-label="Units">
        for system in System.all {
          <button
            class="small"
            aria-pressed={@units == system}
            on.click={studio.set_settings(Settings { ..studio.settings, units: system })}
          >
            {system.label}
          </button>
        }
      </div>
    </header>
    <SizeFields/>
  </section>
  <section class="settings" aria-label="Paper">
    <h2>"Paper"</h2>
    <PaperFields/>
  </section>
  <section class="settings" aria-label="Printer margins">
    <h2>"Printer margins"</h2>
    <MarginFields/>
    <small class="muted">"The border that your printer can't reach, with the sheet upright."</small>
  </section>
}

view SizeFields() {
  // If the drawing can't be enlarged, only the side that was entered is known.
  live size: (Int?, Int?) = if studio.outcome is :planned(_, poster) {
    (poster.artwork.enlargement.width(), poster.artwork.enlargement.height())
  } else {
    match studio.settings.size {
      :wide(width) => (width, none)
      :tall(height) => (none, height)
    }
  }

  <div class="fields">
    <LengthField
      label="Width"
      length={@size.0}
      unit={@units.large}
      least={shortest_side}
      most={longest_side}
      on.enter={studio.set_settings(Settings { ..studio.settings, size: :wide(value) })}
    />
    <LengthField
      label="Height"
      length={@size.1}
      unit={@units.large}
      least={shortest_side}
      most={longest_side}
      on.enter={studio.set_settings(Settings { ..studio.settings, size: :tall(value) })}
    />
    <LengthField
      label="Line weight"
      length={studio.settings.pen}
      unit={@units.small}
      least={thinnest_pen}
      most={thickest_pen}
      on.enter={studio.set_settings(Settings { ..studio.settings, pen: value })}
    />
  </div>
}

view PaperFields() {
  <div class="fields">
    <label class="double">
      "Sheet size"
      <select
        value={studio.settings.paper}
        on.change={studio.set_settings(Settings { ..studio.settings, paper: value })}
      >
        for paper in Paper.all { <option value={paper.name}>{paper.label}</option> }
      </select>
    </label>
    <LengthField
      label="Overlap"
      length={studio.settings.overlap}
      unit={@units.small}
      least={narrowest_overlap}
      most={widest_overlap}
      on.enter={studio.set_settings(Settings { ..studio.settings, overlap: value })}
    />
  </div>
}

view MarginFields() {
  live margins = studio.settings.margins

  <div class="fields four">
    for side in [Side.top, Side.bottom, Side.left, Side.right] {
      <LengthField
        label={side.label}
        length={@margins.at(side)}
        unit={@units.small}
        least={0}
        most={widest_margin}
        on.enter={studio.set_settings(Settings {
          ..studio.settings,
          margins: @margins.changed(side, value),
        })}
      />
    }
  </div>
}
