// A slider under its label, with its value in words.
pub view Slider(
  label: Str,
  words: Str,
  low: Int,
  high: Int,
  at: Int,
  on.slide: Int,
  is_disabled: Bool = false,
) {
  <label class.disabled={is_disabled}>
    <span class="caption">{label} <span class="words">{words}</span></span>
    <input
      type="range"
      aria-label={label}
      aria-valuetext={words}
      min={low}
      max={high}
      disabled={is_disabled}
      value={at}
      on.input={on.slide(value)}
    />
  </label>
}
