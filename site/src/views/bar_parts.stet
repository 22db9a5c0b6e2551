// The parts that the grid and a song's panel have in common.
import icons { Icon }
import uploads { FileButton }
import ../rules/bar { count_mark, is_beat }
import ../state/stand
import ./wording { signed }

// What's printed over a step. It's lit while that step is being heard.
pub view Count(step: Int, is_now: Bool) {
  <span class="count" class.beat={is_beat(step)} class.now={is_now}>{count_mark(step)}</span>
}

pub view RowName(name: Str) { <span class="voice">{name}</span> }

pub view LeanRowName() { <span class="voice unit">"Lean"</span> }

pub view LeanFigure(ms: F64) { <span class="lean">{signed(ms)}</span> }

// It has a hint, and the button that opens a song.
pub view PanelFooter(open_label: Str, children: view()) {
  <footer>
    <p class="hint">children()</p>
    <FileButton
      class="small"
      accept=".mid,.midi,.kar,audio/midi"
      multiple={false}
      on.files={for file in value { stand.open(file) }}
    >
      <Icon name={icons.file_music}/>{open_label}
    </FileButton>
  </footer>
}
