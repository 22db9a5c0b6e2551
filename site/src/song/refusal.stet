// Why a file can't be opened as a song.
import ./midi { most_bars, most_bytes }

pub type Refusal =
  | too_large
  | not_midi
  | wrong_format(Int)
  | timed_in_frames
  | cut_off
  | bad_header
  | wrong_track_count
  | bad_track(number: Int)
  | wrong_meter(beats: Int, note: Int, bar: Int)
  | no_notes
  | too_long(bars: Int)

pub fn Refusal.reason(self) -> Text {
  match self {
    :too_large => "It’s over {most_bytes.with_commas()} bytes."
    :not_midi => "It isn’t a standard MIDI file."
    :wrong_format(format) => "It’s MIDI format {format}, and only formats 0 and 1 will do."
    :timed_in_frames => "It’s timed in frames, and not in ticks to a quarter note."
    :cut_off => "It’s damaged: it has been cut off before its end."
    :bad_header => "It’s damaged: its header can’t be read."
    :wrong_track_count => "It’s damaged: it has the wrong number of tracks."
    :bad_track(number) => "It’s damaged: track {number} can’t be read."
    :wrong_meter(beats, note, 1) => "It’s in {beats}/{note}, and the shoes only fit 4/4 and 2/2."
    :wrong_meter(beats, note, bar) =>
      "It turns to {beats}/{note} in bar {bar.with_commas()}, and the shoes only fit 4/4 and 2/2."
    :no_notes => "It has no notes."
    :too_long(bars) =>
      "It has {bars.with_commas()} bars, and the most is {most_bars.with_commas()}."
  }
}
