// A take's taps, a bar to a row, above the habit that was found in them.
import ../rules/bar { count_mark, is_beat, place_of, steps_per_bar, ticks_per_step }
import ../rules/feel { Feel }
import ../rules/marks { Mark, Row }
import ../rules/shoes { Leather }
import ../rules/takes { Pace, Shift }
import ./wording { bar_name, signed }

// In the first reading, a tap can be most of a step before the first of its bar, or a little over a
// step after the last. Another reading needs a step more on one side.
table margins(shift: Shift) -> (F64, F64) {
  :step_before => (0.9, 2.2)
  :unshifted   => (0.9, 1.2)
  :step_after  => (1.9, 1.2)
}

pub data Scale { pace: Pace, shift: Shift }

// How far across the chart a time is, as a percentage.
fn Scale.across(self, place: Int, offset: Int) -> F64 {
  (left, right) = margins(@shift)
  steps = left + F64(place) + F64(offset) / F64(@pace.step_ms)
  (steps * 100.0 / (left + F64(steps_per_bar - 1) + right)).round_to(2)
}

pub view TakeChart(rows: [Row], delay: Int, feel: Feel?, scale: Scale, leather: Leather) {
  <div class="chart" role="img" aria-label="The taps, bar by bar" style.--leather={leather.color}>
    <span></span>
    <div class="track counts">
      for place in 0..steps_per_bar {
        <span class.beat={is_beat(place)} style.left="{scale.across(place, 0)}%">
          {count_mark(place)}
        </span>
      }
    </div>
    for row in rows {
      <span class="name">{bar_name(row.bar)}</span>
      <div class="track" data-bar={row.bar}>
        <Rulings delay={delay} scale={scale}/>
        for i, mark in row.marks key i { <TapMark mark={mark} delay={delay} scale={scale}/> }
      </div>
    }
    if feel is some(found) { <Habit feel={found} scale={scale}/> }
  </div>
  <ul class="legend hint" style.--leather={leather.color}>
    <li><i class="dot"></i>"Matched tap"</li>
    <li><i class="cross"></i>"Rejected tap"</li>
    <li><i class="delay"></i>"Steady delay"</li>
    <li><i class="leaning"></i>"Lean"</li>
  </ul>
}

view Rulings(delay: Int, scale: Scale) {
  for place in 0..steps_per_bar {
    <Stretch kind="delay" from={scale.across(place, 0)} to={scale.across(place, delay)}/>
    <i class="ruling" class.beat={is_beat(place)} style.left="{scale.across(place, 0)}%"></i>
  }
}

view TapMark(mark: Mark, delay: Int, scale: Scale) {
  at = scale.across(place_of(mark.step), mark.offset)

  if mark.rejection is some(reason) {
    <i class="cross" style.left="{at}%" data-tip="Rejected: {reason.explanation}"></i>
  } else {
    <Stretch kind="leaning" from={scale.across(place_of(mark.step), delay)} to={at}/>
    <i class="dot" style.left="{at}%"></i>
  }
}

// The habit is drawn without the steady delay, just as it's lent.
view Habit(feel: Feel, scale: Scale) {
  <strong class="name">"Habit"</strong>
  <div class="track habit">
    <Rulings delay={0} scale={scale}/>
    for place, lean in feel.leans key place {
      ms = (F64(lean * scale.pace.step_ms) / F64(ticks_per_step)).round()
      at = scale.across(place, ms.to_int_clamped())
      <Stretch kind="leaning" from={scale.across(place, 0)} to={at}/>
      <i class="dot" style.left="{at}%"></i>
      <span class="figure" style.left="{scale.across(place, 0)}%">{signed(ms)}</span>
    }
  </div>
}

view Stretch(kind: Literal, from: F64, to: F64) {
  <i class={kind} style.left="{min(from, to)}%" style.width="{(to - from).abs().round_to(2)}%"></i>
}
