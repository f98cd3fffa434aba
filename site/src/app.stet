import widgets/shortcuts
import widgets/tabs
import widgets/toasts
import widgets/tooltips
import ./studio
import ./views/draw_step { DrawStep }
import ./views/print_step { PrintStep }
import ./views/seams_step { SeamsStep }
import ./views/settings_panel { SettingsPanel }
import ./views/summary { DownloadButton, Summary, advice }

table Step | label: Str {
  draw     | "Draw"
  seams    | "Place the seams"
  print    | "Print and glue"
}

var step = Step.draw

view Page() {
  var listener = shortcuts.Listener()

  fn hear(key: KeyEvent) {
    if @step != :draw { return }
    if @listener.press(key, draw_step.commands) is some(action) { draw_step.run(action) }
  }

  <div class="app" on.keydown={hear(event)}>
    <header class="top">
      <hgroup>
        <h1>"Broadsheet"</h1>
        <p>"Wall-sized templates from a desktop printer"</p>
      </hgroup>
      <tabs.Tabs
        id="steps"
        aria-label="Steps"
        items={Step.all}
        selected={@step}
        on.select={@step = value}
      >
        view label(choice) {
          <span class="step-number" aria-hidden="true">"{Int(choice) + 1}"</span>
          {choice.label}
        }
      </tabs.Tabs>
      <DownloadButton/>
    </header>
    <main><tabs.Panel id="steps"><CurrentStep/></tabs.Panel></main>
    <aside>
      <Summary/>
      <SettingsPanel/>
    </aside>
    <toasts.ToastList/>
    <tooltips.Tooltips/>
  </div>
}

view CurrentStep() {
  if @step == :draw {
    <DrawStep/>
  } else {
    match studio.outcome {
      :planned(plan, poster) => if @step == :seams {
        <SeamsStep plan={plan} poster={poster}/>
      } else {
        <PrintStep poster={poster}/>
      }
      :unusable(problem) => <div class="empty">
        <p>{advice(problem)}</p>
        <button on.click={@step = :draw}>"Back to the drawing"</button>
      </div>
    }
  }
}
