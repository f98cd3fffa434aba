import widgets/shortcuts
import widgets/toasts
import widgets/tooltips
import ./views/draw_step { DrawStep }
import ./views/settings_panel { SettingsPanel }
import ./views/summary { Summary }

view Page() {
  var listener = shortcuts.Listener()

  <div
    class="app"
    on.keydown={
      if @listener.press(event, draw_step.commands) is some(command) { draw_step.run(command) }
    }
  >
    <header class="top">
      <hgroup>
        <h1>"Broadsheet"</h1>
        <p>"Wall-sized templates from a desktop printer"</p>
      </hgroup>
    </header>
    <main>
      <DrawStep/>
    </main>
    <aside>
      <Summary/>
      <SettingsPanel/>
    </aside>
    <toasts.ToastList/>
    <tooltips.Tooltips/>
  </div>
}
