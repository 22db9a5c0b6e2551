// Ways to take the dance away, and to get one's own back after opening someone else's.
import icons { Icon }
import widgets/dialog { Dialog }
import widgets/toasts
import ../sound/mixdown { mix_down, wav_file }
import ../state/links
import ../state/stand
import ../state/studio

pub view BackToMine() {
  if links.can_go_back {
    <button data-tip="A dance of yours was set aside for a link" on.click={links.go_back()}>
      "Back to mine"
    </button>
  }
}

pub view Share() {
  var link: Text? = none

  <button on.click={@link = links.link_to_dance()}><Icon name={icons.share_2}/>"Share"</button>
  if @link is some(link) {
    <Dialog aria-label="Share this dance" on.close={@link = none}>
      <div class="stack">
        <h2>"Share this dance"</h2>
        <p>
          "The link holds the steps, and the names and taps of the shoes that they’re danced on."
        </p>
        if stand.song is not none {
          <p class="alert">
            "The link and the WAV hold her steps, and nothing of your song. To keep that, use “Save with the lilt”."
          </p>
        }
        <div class="link-row">
          <input aria-label="Link" readonly value={link}/>
          <button class="primary" autofocus on.click={await copy_link(link)}>"Copy"</button>
        </div>
        <footer>
          <button on.click={save_sound()}>
            <Icon name={icons.download}/>"Save eight bars as a WAV"
          </button>
          <button on.click={@link = none}>"Done"</button>
        </footer>
      </div>
    </Dialog>
  }
}

fn save_sound() {
  samples = mix_down(studio.dance.pattern, studio.groove, studio.dance.tempo)
  Files.download(Files.from_bytes("dance.wav", "audio/wav", wav_file(samples)))
}

fn copy_link(link: Str) {
  if await Clipboard.write(link) {
    toasts.show("The link is copied.", kind: :success)
  } else {
    toasts.show("This browser wouldn’t copy it. Select the link and copy it by hand.", kind: :error)
  }
}
