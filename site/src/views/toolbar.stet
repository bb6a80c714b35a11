// The commands at the top of the page, and their keys.
import icons { Icon }
import widgets/shortcuts { Command }
import ../desk

type Action = undo | redo

const commands = [
  Command { id: Action.undo, label: "Undo", keys: "mod+z" },
  Command { id: Action.redo, label: "Redo", keys: "mod+shift+z" },
]

var listener = shortcuts.Listener()

pub fn press(event: KeyEvent) {
  if event.key == "Escape" { desk.cancel_drag() }
  chosen = @listener.press(event, commands) else return
  match chosen {
    :undo => desk.go_back()
    :redo => desk.go_forward()
  }
}

pub view Toolbar(on.open_sheet) {
  <div class="row">
    <button
      class="ghost icon"
      aria-label="Undo"
      data-tip="Undo"
      disabled={not desk.can_undo}
      on.click={desk.go_back()}
    >
      <Icon name={icons.undo_2}/>
    </button>
    <button
      class="ghost icon"
      aria-label="Redo"
      data-tip="Redo"
      disabled={not desk.can_redo}
      on.click={desk.go_forward()}
    >
      <Icon name={icons.redo_2}/>
    </button>
    <button on.click={on.open_sheet()}><Icon name={icons.clipboard_list}/>"Pinning sheet"</button>
  </div>
}
