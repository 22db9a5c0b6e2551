// Leads someone through tapping a take.
import widgets/dialog { AlertDialog }
import ../rules/takes { Pace }
import ../state/recorder
import ./review { Review }
import ./tap_pad { TapPad }

// A click outside doesn't close it, since that may only be a tap that missed.
pub view TapDialog() {
  if recorder.phase != :closed {
    <AlertDialog
      class="tap-dialog"
      class.roomy={recorder.phase is :reviewing(_)}
      aria-label="Tap your own lilt"
      on.close={recorder.close()}
      on.keydown={if recorder.phase == :tapping { tap_by_key(event) }}
    >
      <div class="sheet">
        match recorder.phase {
          :ready(was_interrupted) => <Instructions was_interrupted={was_interrupted}/>
          :tapping => {
            <TapPad/>
            <footer>
              <button on.keydown={event.stop_propagation()} on.click={recorder.start_over()}>
                "Start over"
              </button>
            </footer>
          }
          :reviewing(tapped) => <Review tapped={tapped}/>
          :closed => {}
        }
      </div>
    </AlertDialog>
  }
}

// Tab, Escape and the browser's own shortcuts keep their jobs.
fn tap_by_key(event: KeyEvent) {
  is_plain = event.key.char_count() == 1 or event.key == "Enter" or event.key.starts_with("Arrow")
  if not is_plain or event.ctrl or event.meta or event.alt { return }
  event.prevent_default()
  if not event.repeat { recorder.tap(event.time_stamp) }
}

view Instructions(was_interrupted: Bool) {
  <h2>"Tap your own lilt"</h2>
  if was_interrupted {
    <p class="alert warning" role="alert">"That take was dropped, because you left the page."</p>
  }
  <p>
    "You’ll hear four clicks to count you in, and then four bars. Tap "
    <strong>"on each click, and once in between"</strong>
    ", wherever it feels right. Try a skip: long, short, long, short."
  </p>
  <Example/>
  <p class="hint">
    "Don’t worry about a stumble, or about being a little behind. Only what you do again and again is kept."
  </p>
  <div class="segmented" role="group" aria-label="Speed of the click">
    for pace in Pace.all {
      <button aria-pressed={recorder.pace == pace} on.click={recorder.set_pace(pace)}>
        "{pace.label} " <small>{pace.beats_a_minute}</small>
      </button>
    }
  </div>
  <footer>
    <button on.click={recorder.close()}>"Cancel"</button>
    <button class="primary" autofocus on.click={recorder.begin()}>"Start the click"</button>
  </footer>
}

view Example() {
  <svg
    viewBox="0 0 400 84"
    role="img"
    aria-label="Four clicks, with a tap on each and a late tap after each"
  >
    <text x="0" y="26" class="side">"Click"</text>
    <text x="0" y="58" class="side">"You"</text>
    for beat in 0..4 {
      x = 70 + beat * 84
      <path d="M{x} 12 V62"/>
      <circle cx={x} cy="21" r="9" class="click"/>
      <circle cx={x} cy="53" r="7"/>
      <circle cx={x + 56} cy="53" r="5"/>
      <text x={x} y="80">{beat + 1}</text>
      <text x={x + 56} y="80">"&"</text>
    }
  </svg>
}
