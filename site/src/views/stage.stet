// The dancers, and the controls for playing the dance.
import icons { Icon }
import ../rules/dance { fastest_tempo, slowest_tempo }
import ../scene/picture { Picture }
import ../state/player
import ../state/studio
import ./slider { Slider }

pub view Stage() {
  <section class="stage" aria-label="The dance floor">
    <Picture/>
    <div class="controls">
      <button class="primary play" on.click={player.toggle()}>
        if player.is_playing {
          <Icon name={icons.square}/>
          "Stop"
        } else {
          <Icon name={icons.play}/>
          "Play"
        }
      </button>
      <div class="segmented" role="group" aria-label="Where she dances">
        <button aria-pressed={not studio.is_riding} on.click={studio.set_riding(false)}>
          "On her own"
        </button>
        <button aria-pressed={studio.is_riding} on.click={studio.set_riding(true)}>
          "On the shoes"
        </button>
      </div>
      <Slider
        label="Tempo"
        words="{studio.dance.tempo} beats a minute"
        low={slowest_tempo}
        high={fastest_tempo}
        at={studio.dance.tempo}
        on.slide={studio.set_tempo(value)}
      />
    </div>
  </section>
}
