// The whole tune as a sound file.
import ../rules/bar { steps_per_bar, ticks_per_bar }
import ../rules/dance { Tempo, ticks_to_ms }
import ../rules/groove { Groove }
import ../rules/pattern { Pattern }
import ./band { bars_per_tune, sounds_on }
import ./synth { Sound, band_volume, render, sample_rate }

// It's exactly eight bars long. What rings on past the end, or leans in ahead of the start, wraps
// around, so that it loops without a join.
pub fn mix_down(pattern: Pattern, groove: Groove, tempo: Tempo) -> List<F32> {
  var mixed = List.filled(sample_at(bars_per_tune * ticks_per_bar, tempo), F32(0.0))
  var rendered = Map<Sound, List<F32>>()
  for step in 0..bars_per_tune * steps_per_bar {
    onset = sample_at(groove.moment(step), tempo)
    for sound in sounds_on(step, pattern) {
      if not rendered.has(sound) { rendered[sound] = render(sound) }
      for i, sample in rendered[sound] {
        mixed[(onset + i).floor_mod(mixed.size)] += sample * F32(band_volume)
      }
    }
  }

  mixed
}

fn sample_at(tick: Int, tempo: Tempo) -> Int {
  (ticks_to_ms(tick, tempo) * F64(sample_rate) / 1000.0).round().to_int_clamped()
}

// One channel of 16-bit samples.
pub fn wav_file(samples: [F32]) -> List<u8> {
  (format_size, pcm, channels, sample_size) = (16, 1, 1, 2)
  data_size = samples.size * sample_size
  var file = List<u8>()
  file.extend("RIFF")
  file.put_le32(u32(20 + format_size + data_size))
  file.extend("WAVEfmt ")
  file.put_le32(u32(format_size))
  file.put_le16(u16(pcm))
  file.put_le16(u16(channels))
  file.put_le32(sample_rate)
  file.put_le32(u32(sample_rate * sample_size))
  file.put_le16(u16(sample_size))
  file.put_le16(u16(sample_size * 8))
  file.extend("data")
  file.put_le32(u32(data_size))
  for sample in samples {
    file.put_le16(u16.wrap((F64(sample) * 32_767.0).to_int_clamped(-32_767, 32_767)))
  }

  file
}
