// The third step: the assembly map, a preview of each page, and how to put the poster together.
import icons { Icon }
import extra/zoomable { Zoomable }
import /site/src/print/booklet { page_of }
import /site/src/print/guide_page { instructions }
import /site/src/rules/poster { Poster }
import /site/src/studio
import ./printout_view { PrintoutView }
import ./sheet_map { SheetMap }
import ./sheet_table { SheetTable }

pub view PrintStep(poster: Poster) {
  // Page 0 is the guide. A change of settings can leave fewer sheets than the one that was chosen.
  var chosen = 1
  live page = min(@chosen, poster.sheets.size)

  <div class="mat spread">
    <section aria-label="Assembly map">
      <ul class="legend">
        <li><span class="sign cut"></span>"Cut"</li>
        <li><span class="sign glue"></span>"Glue"</li>
        if not poster.blanks.is_empty() {
          <li>
            <span class="swatch"></span>
            if poster.is_by_hand { "Blank" } else { "Blank, but needed" }
          </li>
        }
      </ul>
      <SheetMap poster={poster} page={@page} on.pick={@chosen = value}/>
      <div class="choice">
        <button class="small" disabled={not poster.is_by_hand} on.click={studio.reset_blanks()}>
          "Reset blanks"
        </button>
        if poster.skipped_count() > 0 {
          <p>
            "Choose a plus to add a blank sheet there."
            <span class="wide-only">" On the map, the arrow keys move and Enter chooses."</span>
          </p>
        }
      </div>
    </section>
    <section aria-label="Preview">
      <Preview poster={poster} page={@page} on.pick={@chosen = value}/>
      <SkipButton poster={poster} page={@page}/>
    </section>
  </div>
  <div class="assembly">
    <section>
      <h2>"Putting it together"</h2>
      <ol>
        for step in instructions { <li>{step}</li> }
      </ol>
    </section>
    <section>
      <h2>"Edges to cut and glue"</h2>
      <SheetTable poster={poster}/>
    </section>
  </div>
}

view Preview(poster: Poster, page: Int, on.pick: Int) {
  live title: Text = if page == 0 { "Guide page" } else { "Sheet {page} of {poster.sheets.size}" }

  <div class="pager">
    <button
      class="icon small"
      aria-label="Previous page"
      disabled={page == 0}
      on.click={on.pick(page - 1)}
    >
      <Icon name={icons.chevron_left}/>
    </button>
    <span aria-live="polite">{@title}</span>
    <button
      class="icon small"
      aria-label="Next page"
      disabled={page == poster.sheets.size}
      on.click={on.pick(page + 1)}
    >
      <Icon name={icons.chevron_right}/>
    </button>
  </div>
  <div class="preview">
    <Zoomable
      label="Page preview"
      fills
      index={page}
      count={poster.sheets.size + 1}
      on.swipe={on.pick(value)}
    >
      <PrintoutView page={page_of(poster, page, studio.settings.units)} label={@title}/>
    </Zoomable>
  </div>
}

// It's never `disabled`, which would drop the keyboard's focus when the next sheet has drawing.
view SkipButton(poster: Poster, page: Int) {
  live obstacle = obstacle_to_skipping(poster, page)

  <div class="choice">
    <button
      class="small"
      aria-disabled={@obstacle is not none}
      aria-describedby="obstacle"
      on.click={if page > 0 { studio.skip_sheet(poster.sheets[page - 1]) }}
    >
      "Skip this sheet"
    </button>
    <p id="obstacle">{@obstacle else ""}</p>
  </div>
}

fn obstacle_to_skipping(poster: Poster, page: Int) -> Text? {
  if page == 0 { return "The guide page is always printed." }
  _ = poster.skipping(poster.sheets[page - 1]) catch refusal { return studio.reason_for(refusal) }
  none
}
