// The whole tune as a sound file.
import ../rules/bar { steps_per_bar, ticks_per_bar, ticks_per_step }
import ../rules/dance { Tempo }
import ../rules/groove { Groove }
import ../rules/pattern { Pattern }
import ./band { bars_per_tune, sounds_on }
import ./synth { Sound, band_volume, render, sample_rate }

// It's exactly eight bars long. What rings on past the end, or leans in ahead of the start, wraps
// around, so that it loops without a join.
pub fn mix_down(pattern: Pattern, groove: Groove, tempo: Tempo) -> List<F32> {
  claim is_nearest_sample(result.size, 64_000, tempo)

  var mixed = List.filled(sample_at(bars_per_tune * ticks_per_bar, tempo), F32(0.0))
  var rendered = Map<Sound, List<F32>>()
  for step, onset in onsets(groove, tempo) {
    for sound in sounds_on(step, pattern) {
      if not rendered.has(sound) { rendered[sound] = render(sound) }
      for i, sample in rendered[sound] {
        mixed[(onset + i).floor_mod(mixed.size)] += sample * F32(band_volume)
      }
    }
  }

  mixed
}

// The sample at which each step of the tune begins.
fn onsets(groove: Groove, tempo: Tempo) -> List<Int> {
  // All eight bars have the feel.
  claim result.size == 64
  claim every step, onset in result {
    is_nearest_sample(onset, step * 1000 + groove.leans[step % 8], tempo)
  }

  // Rounding to samples reorders no notes, even across the loop's join, and moves no bar line by
  // more than a sample.
  claim every step in 1..64 { result[step - 1] < result[step] }
  claim result[63] < result[0] + sample_at(64_000, tempo)
  claim every step in 8..64 {
    ((result[step] - result[step - 8]) * tempo - 44_100 * 60 * 4).abs() <= tempo
  }

  List.filled_by(bars_per_tune * steps_per_bar, step => sample_at(groove.moment(step), tempo))
}

// There are two steps to a beat, so `tempo` steps last 30 seconds.
fn sample_at(tick: Int, tempo: Tempo) -> Int {
  claim is_nearest_sample(result, tick, tempo)

  ticks_in_30s = ticks_per_step * tempo
  (tick * 30 * sample_rate + ticks_in_30s / 2).floor_div(ticks_in_30s)
}

// At one beat a minute, a tick would last 30 milliseconds, which is 1,323 samples.
spec fn is_nearest_sample(sample: Int, tick: Int, tempo: Int) -> Bool {
  2 * (sample * tempo - tick * 1323).abs() <= tempo
}

// One channel of 16-bit samples.
pub fn wav_file(samples: [F32]) -> List<u8> {
  (format_size, pcm, channels, sample_size) = (16, 1, 1, 2)
  data_size = samples.size * sample_size
  var file = List<u8>()
  file.extend("RIFF")
  file.put_le32(u32(20 + format_size + data_size))
  file.extend("WAVEfmt ")
  file.put_le32(u32(format_size))
  file.put_le16(u16(pcm))
  file.put_le16(u16(channels))
  file.put_le32(sample_rate)
  file.put_le32(u32(sample_rate * sample_size))
  file.put_le16(u16(sample_size))
  file.put_le16(u16(sample_size * 8))
  file.extend("data")
  file.put_le32(u32(data_size))
  for sample in samples {
    file.put_le16(u16.wrap((F64(sample) * 32_767.0).to_int_clamped(-32_767, 32_767)))
  }

  file
}
