// A song's own tempos, which no feel moves.
import ./lilt { grains_per_tick }
import ./midi { Division, Midi, QuarterLength }

// A tempo that holds from this grain on, which is `ms` milliseconds into the song.
data Stretch { grain: Int, ms: F64, quarter: QuarterLength }

pub type Tempos { division: Division, stretches: List<Stretch> }

pub fn Tempos.new(file: Midi) -> Tempos {
  // It's 120 beats a minute until the song says otherwise.
  var stretches: List<Stretch> = [Stretch { grain: 0, ms: 0.0, quarter: 500_000 }]
  for track in file.tracks {
    for event in track.events {
      if event.message is :tempo(quarter) {
        stretches.push(Stretch { grain: event.tick * grains_per_tick, ms: 0.0, quarter })
      }
    }
  }

  stretches.sort_by(stretch => stretch.grain)
  for i in 1..stretches.size {
    stretches[i].ms = stretches[i - 1].ms_at(stretches[i].grain, file.division)
  }

  Tempos { division: file.division, stretches }
}

fn Stretch.ms_at(self, grain: Int, division: Division) -> F64 {
  @ms + F64(grain - @grain) * F64(@quarter) / F64(1000 * grains_per_tick * division)
}

fn Tempos.stretch_at(self, grain: Int) -> Stretch {
  @stretches[@stretches.partition_point(stretch => stretch.grain <= grain) - 1]
}

// How many milliseconds into the song a grain is heard.
pub fn Tempos.ms_at(self, grain: Int) -> F64 { @stretch_at(grain).ms_at(grain, @division) }

pub fn Tempos.beats_a_minute(self, grain: Int) -> Int {
  quarter = @stretch_at(grain).quarter
  (60_000_000 + quarter / 2) / quarter
}
