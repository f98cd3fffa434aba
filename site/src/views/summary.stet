// What the poster comes to, or why there isn't one.
import icons { Icon }
import widgets/toasts
import /site/src/print/booklet { as_pdf }
import /site/src/rules/artwork { Unusable, longest_side }
import /site/src/rules/poster { Poster }
import /site/src/rules/search { zones_cut }
import /site/src/studio
import ./wall { Wall }

pub view Summary() {
  <section class="summary" role="status">
    match studio.outcome {
      :planned(_, poster) => <Totals poster={poster}/>
      :unusable(problem) => {
        <h2>"No sheets yet"</h2>
        <p>{advice(problem)}</p>
      }
    }
  </section>
}

view Totals(poster: Poster) {
  live format = poster.grid.format
  live crossed = zones_cut(poster)

  enlargement = poster.artwork.enlargement
  size = studio.settings.units.large.show_size(enlargement.width(), enlargement.height())

  <h2>"{poster.sheets.size.with_noun("sheet", "sheets")} of {@format.paper.label}"</h2>
  <p>"{size} on {@format.orientation.name} sheets"</p>
  <Wall artwork={poster.artwork}/>
  if @crossed > 0 {
    <p class="alert warning">
      "Seams cross {@crossed.with_noun("protected area", "protected areas")}."
    </p>
  }
}

pub view DownloadButton() {
  <button class="primary download" disabled={studio.outcome is :unusable(_)} on.click={download()}>
    <Icon name={icons.download}/>
    "Download PDF"
  </button>
}

fn download() {
  :planned(_, poster) = studio.outcome else return
  name = "poster-{poster.sheets.size}-{poster.grid.format.paper.name}.pdf"
  Files.download(Files.from_bytes(name, "application/pdf", as_pdf(poster, studio.settings.units)))
  toasts.show("Print it at 100% (Actual size), and measure the scale check first.", duration: 8s)
}

pub fn advice(problem: Unusable) -> Text {
  longest = studio.settings.units.large.show(longest_side)
  match problem {
    :empty => "Draw something, or paste its coordinates."
    :no_width => "The drawing has no width. Draw more, or give it a height instead."
    :no_height => "The drawing has no height. Draw more, or give it a width instead."
    :too_wide => "At this height it would be over {longest} wide. Give it a width instead."
    :too_tall => "At this width it would be over {longest} tall. Give it a height instead."
  }
}
