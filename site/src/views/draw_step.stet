// The first step: the board, and the tools to draw on it.
import icons { Icon }
import uploads
import widgets/menus
import widgets/shortcuts { Command }
import /site/src/importer
import /site/src/input/coordinates
import /site/src/input/gesture { Tool }
import /site/src/input/samples { Sample }
import /site/src/rules/drawing { Drawing }
import /site/src/studio
import ./board { Board }
import ./import_dialog { ImportDialog }

var tool = Tool.pen
var is_mirrored = false

pub type Action = pick(Tool) | mirror | undo | redo

pub const commands: List<Command<Action>> = [
  Command { id: :pick(:pen), label: "Pen", keys: "p" },
  Command { id: :pick(:line), label: "Line", keys: "l" },
  Command { id: :pick(:oval), label: "Oval", keys: "o" },
  Command { id: :pick(:eraser), label: "Eraser", keys: "e" },
  Command { id: :pick(:protect), label: "Protect", keys: "k" },
  Command { id: :mirror, label: "Mirror", keys: "m" },
  Command { id: :undo, label: "Undo", keys: "mod+z" },
  Command { id: :redo, label: "Redo", keys: "mod+shift+z" },
]

pub fn run(action: Action) {
  match action {
    :pick(chosen) => @tool = chosen
    :mirror => @is_mirrored = not @is_mirrored
    :undo => studio.undo_change()
    :redo => studio.redo_change()
  }
}

fn save_coordinates() {
  Files.download(Files.from_bytes("drawing.txt", "text/plain", coordinates.write(studio.drawing)))
}

pub view DrawStep() {
  <div class="toolbar">
    <div class="segmented" role="group" aria-label="Tools">
      for choice in Tool.all {
        <CommandButton action={:pick(choice)} aria-pressed={@tool == choice}>
          <ToolIcon tool={choice}/>
          <span class="tool-name">{choice.label}</span>
        </CommandButton>
      }
    </div>
    <CommandButton action={:mirror} class="ghost icon" aria-pressed={@is_mirrored}>
      <Icon name={icons.flip_vertical_2}/>
    </CommandButton>
    <CommandButton action={:undo} class="ghost icon" disabled={not studio.can_undo}>
      <Icon name={icons.undo_2}/>
    </CommandButton>
    <CommandButton action={:redo} class="ghost icon" disabled={not studio.can_redo}>
      <Icon name={icons.redo_2}/>
    </CommandButton>
    <NewMenu/>
    <button on.click={importer.move_on(:open)}>"Paste or open"</button>
    <button
      class="icon"
      aria-label="Save coordinates"
      data-tip="Save coordinates"
      disabled={studio.drawing.strokes.is_empty()}
      on.click={save_coordinates()}
    >
      <Icon name={icons.save}/>
    </button>
  </div>
  <uploads.DropZone on.files={importer.open_files(value)}>
    <div class="mat"><Board tool={@tool} is_mirrored={@is_mirrored}/></div>
  </uploads.DropZone>
  <div class="hints">
    <p class="hint">{@tool.hint}</p>
    <p>"Drawn it on paper? " <b>"Paste or open"</b> " traces a photo of it."</p>
  </div>
  if importer.is_open { <ImportDialog/> }
}

view CommandButton(action: Action, children: view(), ...button) {
  command = commands.first_where(it => it.id == action) else return
  <button
    aria-label={command.label}
    data-tip={command.label}
    data-tip-keys={command.keys.replace("mod", "ctrl").upper_ascii()}
    on.click={run(action)}
    ...
  >
    children()
  </button>
}

view ToolIcon(tool: Tool) {
  match tool {
    :pen => <Icon name={icons.pencil}/>
    :line => <Icon name={icons.slash}/>
    :oval => <Icon name={icons.circle}/>
    :eraser => <Icon name={icons.eraser}/>
    :protect => <Icon name={icons.shield}/>
  }
}

view NewMenu() {
  <menus.Menu class="end">
    view label() { "New" <Icon name={icons.chevron_down}/> }
    <menus.MenuItem on.click={studio.replace_drawing(Drawing {})}>"Empty board"</menus.MenuItem>
    for sample in Sample.all {
      <menus.MenuItem aria-label={sample.label} on.click={studio.replace_drawing(sample.drawing())}>
        {sample.label}
        <small class="muted">{sample.purpose}</small>
      </menus.MenuItem>
    }
    <menus.MenuItem disabled={not studio.has_previous} on.click={studio.bring_back_previous()}>
      "Previous drawing"
    </menus.MenuItem>
  </menus.Menu>
}
