// A card for each stage, which says what it did to this poster.
import /site/src/rules/drawing { board }
import /site/src/rules/paper { Orientation }
import /site/src/rules/plan { Plan }
import /site/src/rules/poster { Poster }
import /site/src/rules/search { zones_cut }
import /site/src/rules/settings { Settings }
import /site/src/studio
import ./shapes { Box, Lines, view_box }

const against_plain = "on the seams, against a grid that starts in the corner"

pub view Stages(plan: Plan, poster: Poster) {
  <ol class="stages">
    <li class="trim-stage"><Trimming poster={poster}/></li>
    <li class="turn-stage"><Turning plan={plan} chosen={poster.grid.format.orientation}/></li>
    <li class="slide-stage"><Sliding plan={plan} poster={poster}/></li>
    <li class="skip-stage"><Skipping poster={poster}/></li>
  </ol>
}

view Trimming(poster: Poster) {
  crop = poster.artwork.enlargement.crop
  empty = 100 - 100 * crop.width() * crop.height() / (board.width() * board.height())

  <h3>"Trim empty space"</h3>
  <svg class="trimmed" viewBox={view_box(board)} aria-hidden="true">
    <Box class="tile" box={crop}/>
    <Lines class="ink" lines={studio.drawing.segments()}/>
  </svg>
  <p>"{empty}% of the board is trimmed away."</p>
}

view Turning(plan: Plan, chosen: Orientation) {
  <h3>"Compare orientations"</h3>
  for orientation in Orientation.all {
    best = plan.best(orientation)
    <button
      class="plain option"
      aria-label={orientation.label}
      aria-pressed={orientation == chosen}
      on.click={choose(if orientation == plan.better { none } else { orientation })}
    >
      <svg viewBox={view_box(best.extent())} aria-hidden="true">
        for cell in best.sheets key (cell.row, cell.column) {
          <Box class="tile" box={best.grid.tile(cell)}/>
        }
      </svg>
      <span>
        <b>
          {orientation.label} if orientation == plan.better {
            " " <span class="badge success">"best"</span>
          }
        </b>
        <small>
          {best.sheets.size.with_noun("sheet", "sheets")}
          if zones_cut(best) > 0 {
            <span class="warning">"cuts {zones_cut(best)} protected"</span>
          }
        </small>
      </span>
    </button>
  }
}

// Choosing the better orientation goes back to following whichever is better.
fn choose(orientation: Orientation?) {
  studio.set_settings(Settings { ..studio.settings, orientation })
}

view Sliding(plan: Plan, poster: Poster) {
  live zones = poster.artwork.zones.size

  <h3>"Slide the grid"</h3>
  match plan.detail_change(poster.grid) {
    :no_detail => <Figure figure="No detail">"is on any seam"</Figure>
    :same => <Figure figure="The same detail">{against_plain}</Figure>
    :less(percent) => <Figure figure="{percent}% less detail">{against_plain}</Figure>
    :more => <Figure figure="More detail">{against_plain}</Figure>
  }
  if @zones > 0 {
    <Figure figure="{@zones - zones_cut(poster)} of {@zones}">"protected areas left whole"</Figure>
  }
  if studio.is_slid_by_hand {
    <button class="small" on.click={studio.go_back_to_best_slide()}>
      "Back to the best slide"
    </button>
  }
}

view Skipping(poster: Poster) {
  (across, down) = (poster.grid.across.count, poster.grid.down.count)

  <h3>"Skip blank sheets"</h3>
  <Figure figure="{poster.skipped_count()} of {across * down}">
    "skipped, in a grid of {across} by {down}"
  </Figure>
  if not poster.blanks.is_empty() {
    <Figure figure={poster.blanks.size.with_noun("blank", "blanks")}>
      <span class="swatch"></span>
      if poster.is_by_hand { "printed, after your changes" } else { "kept to hold it in one piece" }
    </Figure>
  }
}

view Figure(figure: Str, children: view()) {
  <p class="figure"><b>{figure}</b> " " <span>children()</span></p>
}
