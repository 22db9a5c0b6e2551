// A take's taps, a bar to a row, above the habit that was found in them.
import ../rules/bar { count_mark, is_beat, place_of, steps_per_bar, ticks_per_step }
import ../rules/feel { Feel }
import ../rules/marks { Mark, Row }
import ../rules/shoes { Leather }
import ../rules/takes { Pace }
import ./wording { bar_name, signed }

// A tap can be most of a step before the first of its bar, or a little over a step after the last.
const left_margin = 0.9
const steps_across = 9.1

// How far across the chart a time is, as a percentage.
fn across(place: Int, offset: Int, pace: Pace) -> F64 {
  ((left_margin + F64(place) + F64(offset) / F64(pace.step_ms)) * 100.0 / steps_across).round_to(2)
}

pub view TakeChart(rows: [Row], delay: Int, feel: Feel?, pace: Pace, leather: Leather) {
  <div class="chart" role="img" aria-label="The taps, bar by bar" style.--leather={leather.color}>
    <span></span>
    <div class="track counts">
      for place in 0..steps_per_bar {
        <span class.beat={is_beat(place)} style.left="{across(place, 0, pace)}%">
          {count_mark(place)}
        </span>
      }
    </div>
    for row in rows {
      <span class="name">{bar_name(row.bar)}</span>
      <div class="track" data-bar={row.bar}>
        <Rulings delay={delay} pace={pace}/>
        for i, mark in row.marks key i { <TapMark mark={mark} delay={delay} pace={pace}/> }
      </div>
    }
    if feel is some(found) { <Habit feel={found} pace={pace}/> }
  </div>
  <ul class="legend hint" style.--leather={leather.color}>
    <li><i class="dot"></i>"Matched tap"</li>
    <li><i class="cross"></i>"Rejected tap"</li>
    <li><i class="delay"></i>"Steady delay"</li>
    <li><i class="leaning"></i>"Lean"</li>
  </ul>
}

view Rulings(delay: Int, pace: Pace) {
  for place in 0..steps_per_bar {
    <Stretch kind="delay" from={across(place, 0, pace)} to={across(place, delay, pace)}/>
    <i class="ruling" class.beat={is_beat(place)} style.left="{across(place, 0, pace)}%"></i>
  }
}

view TapMark(mark: Mark, delay: Int, pace: Pace) {
  at = across(place_of(mark.step), mark.offset, pace)

  if mark.rejection is some(reason) {
    <i class="cross" style.left="{at}%" data-tip="Rejected: {reason.explanation}"></i>
  } else {
    <Stretch kind="leaning" from={across(place_of(mark.step), delay, pace)} to={at}/>
    <i class="dot" style.left="{at}%"></i>
  }
}

// The habit is drawn without the steady delay, just as it's lent.
view Habit(feel: Feel, pace: Pace) {
  <strong class="name">"Habit"</strong>
  <div class="track habit">
    <Rulings delay={0} pace={pace}/>
    for place, lean in feel.leans key place {
      ms = (F64(lean * pace.step_ms) / F64(ticks_per_step)).round()
      at = across(place, ms.to_int_clamped(), pace)
      <Stretch kind="leaning" from={across(place, 0, pace)} to={at}/>
      <i class="dot" style.left="{at}%"></i>
      <span class="figure" style.left="{across(place, 0, pace)}%">{signed(ms)}</span>
    }
  </div>
}

view Stretch(kind: Literal, from: F64, to: F64) {
  <i class={kind} style.left="{min(from, to)}%" style.width="{(to - from).abs().round_to(2)}%"></i>
}
