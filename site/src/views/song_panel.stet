// The song that's open, which takes the grid's place.
import icons { Icon }
import ../song/song { Song }
import ../state/stand
import ./bar_parts { PanelFooter }
import ./song_bars { SongBars }
import ./stage { ListenButton }

pub view SongPanel(song: Frozen<Song>) {
  <section class="panel" aria-labelledby="song-title">
    <header>
      <hgroup>
        <h2 id="song-title" tabindex="-1" autofocus>{song.name}</h2>
        <p class="hint extent">
          "{song.bars.with_noun("bar", "bars")}, {song.notes.size.with_noun("note", "notes")}"
        </p>
      </hgroup>
      <div class="tools">
        <button class="primary small" on.click={stand.save()}>
          <Icon name={icons.download}/>"Save with the lilt"
        </button>
        <ListenButton/>
      </div>
      <button
        class="ghost icon small close"
        aria-label="Close the song"
        data-tip="Close the song, and go back to her steps"
        on.click={
          stand.close()
          Window.focus("steps-title")
        }
      >
        <Icon name={icons.x}/>
      </button>
    </header>
    if not song.triplets.is_empty() {
      <label class="even">
        <input
          type="checkbox"
          role="switch"
          checked={stand.is_even}
          on.change={stand.set_even(checked)}
        />
        "Keep triplets even"
      </label>
    }
    <SongBars song={song}/>
    <PanelFooter open_label="Open another">
      "A peg is where a note was written. The figures say how many milliseconds each step leans."
    </PanelFooter>
  </section>
}
