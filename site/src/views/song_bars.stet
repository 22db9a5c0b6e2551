// The two bars of a song that are being played. As in the grid, each note has a peg where it was
// written, and is drawn where the groove moves it.
import ../rules/bar { bar_of, is_beat, steps_per_bar, ticks_per_bar }
import ../rules/pattern { Voice }
import ../song/roll { Compass, Mark, compass_of, lean_in_ms, mark_of, notes_shown }
import ../song/song { Song }
import ../state/player
import ../state/stand
import ../state/studio
import ./bar_parts { Count, LeanFigure, LeanRowName, RowName }

live step_heard = player.position?.step

pub view SongBars(song: Frozen<Song>) {
  live first = bar_of(player.step_reached) / 2 * 2
  live voices = Voice.all.filter(voice => song.notes.any(note => note.voice == voice))
  live compass = compass_of(song)

  <div class="bars">
    for side in 0..min(song.bars, 2) {
      if @first + side < song.bars {
        <Bar song={song} bar={@first + side} voices={@voices} compass={@compass}/>
      } else {
        <p class="again hint">"Then round again"</p>
      }
    }
  </div>
}

view Bar(song: Frozen<Song>, bar: Int, voices: List<Voice>, compass: Compass) {
  live steps = List.filled_by(steps_per_bar, place => bar * steps_per_bar + place)
  live title = "Bar {(bar + 1).with_commas()}"

  <div class="bar" role="group" aria-label={@title}>
    <span class="title">{@title}</span>
    <div class="figures">
      for place, step in @steps key place { <Count step={step} is_now={@step_heard == step}/> }
    </div>
    for voice in voices {
      <RowName name={if voice == :piano { "" } else { voice.label }}/>
      <div class="lane {voice.name}" style.--keys={compass.high - compass.low}>
        for place, step in @steps key place {
          <span
            class="step tinted"
            class.beat={is_beat(step)}
            class.now={@step_heard == step}
          ></span>
        }
        <div class="staff">
          if voice == :piano {
            for pitch in compass.low..=compass.high if pitch % 12 == 0 {
              <span class="octave" style.top="{compass.depth(pitch)}%">"C{pitch / 12 - 1}"</span>
            }
          }
          <Notes song={song} bar={bar} voice={voice} compass={compass}/>
        </div>
      </div>
    }
    <LeanRowName/>
    <div class="figures">
      for place, step in @steps key place {
        <LeanFigure ms={lean_in_ms(song, step, studio.groove)}/>
      }
    </div>
  </div>
}

// A bar can have thousands of notes, so they share four paths and don't have elements of their own.
data Strokes { lengths: Text = "", tails: Text = "", pegs: Text = "", heads: Text = "" }

view Notes(song: Frozen<Song>, bar: Int, voice: Voice, compass: Compass) {
  live triplets = song.kept_even(stand.is_even)
  live notes = notes_shown(song, bar, voice, @triplets)
  live strokes =
    strokes_of(@notes.map(it => mark_of(song, bar, it, studio.groove, @triplets)), voice, compass)

  <svg
    viewBox="0 0 {ticks_per_bar} 100"
    preserveAspectRatio="none"
    role="img"
    aria-label="{voice.label} notes"
  >
    <path class="lengths" d={@strokes.lengths}/>
    <path class="tails" d={@strokes.tails}/>
    <path class="pegs" d={@strokes.pegs}/>
    <path class="heads" d={@strokes.heads}/>
  </svg>
}

fn strokes_of(marks: [Mark], voice: Voice, compass: Compass) -> Strokes {
  var strokes = Strokes {}
  for mark in marks {
    y = if voice == :piano { "{compass.depth(mark.pitch)}" } else { "50" }
    if voice == :piano { strokes.lengths.add("M{mark.from} {y}H{mark.to}") }
    if mark.is_tied { continue }
    strokes.tails.add("M{mark.written} {y}H{mark.from}")
    strokes.pegs.add("M{mark.written} {y}v0")
    strokes.heads.add(if voice == :piano { "M{mark.from} {y}v0" } else { "M{mark.from} 0v100" })
  }

  strokes
}
