// The dancers, and the controls for playing the dance.
import icons { Icon }
import ../rules/dance { fastest_tempo, slowest_tempo }
import ../scene/picture { Picture }
import ../state/player
import ../state/stand
import ../state/studio
import ./slider { Slider }

pub view Stage() {
  <section class="stage" aria-label="The dance floor">
    <Picture/>
    <div class="controls">
      <button class="primary play" on.click={player.toggle()}>
        if player.is_playing {
          <Icon name={icons.square}/>
          "Stop"
        } else {
          <Icon name={icons.play}/>
          "Play"
        }
      </button>
      <div class="segmented" role="group" aria-label="Where she dances">
        <button aria-pressed={not studio.is_riding} on.click={studio.set_riding(false)}>
          "On her own"
        </button>
        <button aria-pressed={studio.is_riding} on.click={studio.set_riding(true)}>
          "On the shoes"
        </button>
      </div>
      <TempoSlider/>
    </div>
  </section>
}

// A song keeps its own tempos, so then the slider only shows them.
view TempoSlider() {
  live own_tempo = stand.song.map(song => song.beats_a_minute(player.step_reached))
  live tempo = @own_tempo else studio.dance.tempo

  <Slider
    label="Tempo"
    words={if @own_tempo is none { "{@tempo} beats a minute" } else { "{@tempo}, the song’s own" }}
    low={slowest_tempo}
    high={fastest_tempo}
    at={@tempo}
    is_disabled={@own_tempo is not none}
    on.slide={studio.set_tempo(value)}
  />
}

// On a narrow screen, the main Play button is out of sight of the notes.
pub view ListenButton() {
  <button class="small listen" on.click={player.toggle()}>
    if player.is_playing { "Hush" } else { "Listen" }
  </button>
}
