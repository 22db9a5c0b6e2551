// The keyboard's shortcuts.
import icons { Icon }
import widgets/dialog { Dialog }
import widgets/shortcuts { Command }
import ../state/player
import ../state/recorder
import ../state/stand
import ../state/studio

type Action = play | ride | tap | undo | redo | help

// The space bar isn't here, since it has to press whichever button has the focus.
const commands: List<Command<Action>> = [
  Command { id: :play, label: "Play or stop", keys: "p" },
  Command { id: :ride, label: "Step on or off the shoes", keys: "s" },
  Command { id: :tap, label: "Tap your own lilt", keys: "t" },
  Command { id: :undo, label: "Undo a change to her steps", keys: "mod+z" },
  Command { id: :redo, label: "Redo it", keys: "mod+shift+z" },
  Command { id: :help, label: "Show these keys", keys: "?" },
]

var listener = shortcuts.Listener()
var is_showing = false

pub fn press(event: KeyEvent) {
  // A key that's held down shouldn't flick the band on and off.
  if event.repeat and not (event.ctrl or event.meta) { return }
  chosen = @listener.press(event, commands) else return
  match chosen {
    :play => player.toggle()
    :ride => studio.set_riding(not studio.is_riding)
    :tap => recorder.open()
    // Nobody would see her steps change while a song is in their place.
    :undo => if stand.song is none { studio.undo_edit() }
    :redo => if stand.song is none { studio.redo_edit() }
    :help => @is_showing = true
  }
}

pub view KeysButton() {
  <button class="ghost wide-only" on.click={@is_showing = true}>
    <Icon name={icons.keyboard}/>"Keys"
  </button>
  if @is_showing {
    <Dialog aria-label="Keys" on.close={@is_showing = false}>
      <div class="stack">
        <h2>"Keys"</h2>
        <shortcuts.Sheet commands={commands}/>
        <p class="hint">
          "In the grid, the arrow keys move about, and Enter adds or removes a note."
        </p>
        <button on.click={@is_showing = false}>"Done"</button>
      </div>
    </Dialog>
  }
}
