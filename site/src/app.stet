import site
import widgets/dialog { ConfirmDialog }
import widgets/toasts { ToastList }
import widgets/tooltips { Tooltips }
import ./sound/speaker { Speaker }
import ./sound/web_audio { WebAudio }
import ./state/closet
import ./state/links
import ./state/stand
import ./state/studio
import ./views/keys { KeysButton }
import ./views/origin { Origin }
import ./views/rack { Rack }
import ./views/share { BackToMine, Share }
import ./views/song_panel { SongPanel }
import ./views/stage { Stage }
import ./views/step_grid { StepGrid }
import ./views/tap_dialog { TapDialog }

// The site works from any folder.
const config = site.Config { base: "./" }

with Speaker = WebAudio {}

// A visitor's taps can't be had again.
claim before closet.remove(_) { dialog.confirm returned true }

// Nor can a dance that has been saved over.
claim before studio.load(_) { links.set_aside_for returned some(_) }

view Page() {
  <div class="page" on.keydown={keys.press(event)}>
    <header class="masthead">
      <hgroup>
        <h1>"Dancing on Grandfather’s Shoes"</h1>
        <p>
          "Tap a few bars with your own lilt, and lend that feel to any stiff pattern you write."
        </p>
      </hgroup>
      <div class="row"><BackToMine/><KeysButton/><Share/></div>
    </header>
    <main>
      <Stage/>
      <div class="bench">
        <Rack/>
        if stand.song is some(song) { <SongPanel song={song}/> } else { <StepGrid/> }
        <Origin/>
      </div>
    </main>
    <TapDialog/>
    <ConfirmDialog/>
    <ToastList/>
    <Tooltips/>
  </div>
}
