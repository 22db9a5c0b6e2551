// Shows someone the take that they've just tapped.
import ../rules/bar { is_beat }
import ../rules/character { character_of }
import ../rules/reading { least_matched, read_take }
import ../rules/takes { Take }
import ../state/recorder
import ./take_report { TakeReport }

pub view Review(tapped: Take) {
  live reading = read_take(tapped)
  live has_only_beats = @reading.verdicts.all(it => is_beat(it.step) or not it.is_matched())

  // The focus starts here, where one more tap on the space bar can't press anything.
  <h2 tabindex="-1" autofocus>
    if @reading.feel is some(feel) { {character_of(feel)} } else { "Not enough to go on" }
  </h2>
  if tapped.taps.is_empty() {
    <p>"No taps came through. Once the click starts, tap the green pad or any letter key."</p>
  } else {
    if @reading.feel is none {
      <p>"It takes {least_matched} matched taps to find a habit. A slower click may help."</p>
    } else if @has_only_beats {
      <p>
        "You tapped only on the clicks. Most of a lilt is in between them, so try tapping there too."
      </p>
    }
    <TakeReport tapped={tapped} leather={:green}/>
  }
  <footer>
    <button on.click={recorder.close()}>"Close"</button>
    <button on.click={recorder.start_over()}>"Tap again"</button>
  </footer>
}
