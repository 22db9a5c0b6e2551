// All that was made of a take, with a delay to try on it.
import ../rules/bar { bar_of, count_name }
import ../rules/marks { RejectedTap, marks_of, rejected_taps, rows_of }
import ../rules/pulse { room_for_delay }
import ../rules/reading { read_take }
import ../rules/shoes { Leather }
import ../rules/takes { Take }
import ./slider { Slider }
import ./take_chart { Scale, TakeChart }
import ./wording { bar_name, early_or_late, signed }

const least_trial_delay = -50
const most_trial_delay = 100

pub view TakeReport(tapped: Take, leather: Leather) {
  var trial_delay = 0

  live room = room_for_delay(tapped)
  live shown = tapped.delayed(i16(@trial_delay)) else tapped
  live reading = read_take(@shown)
  live marks = marks_of(@shown, @reading.verdicts)

  <div class="report">
    <div class="drawing">
      <TakeChart
        rows={rows_of(@marks)}
        delay={@reading.delay}
        feel={@reading.feel}
        scale={Scale { pace: tapped.pace, shift: tapped.shift }}
        leather={leather}
      />
    </div>
    <div class="findings">
      <dl>
        <div>
          <dt>"Taps matched"</dt><dd>"{@reading.matched_count()} of {tapped.taps.size}"</dd>
        </div>
        if @reading.feel is not none {
          <div><dt>"Steady delay"</dt><dd>{early_or_late(@reading.delay)}</dd></div>
        }
      </dl>
      if not tapped.taps.is_empty() { <Rejected taps={rejected_taps(@reading.verdicts)}/> }
      if @reading.feel is not none {
        <div>
          <Slider
            label="Delay every tap"
            words="{signed(F64(@trial_delay))} ms"
            low={max(@room.0, least_trial_delay)}
            high={min(@room.1, most_trial_delay)}
            at={@trial_delay}
            on.slide={@trial_delay = value}
          />
          <p class="hint">"The taps move, and the habit stays put."</p>
        </div>
      }
    </div>
  </div>
}

view Rejected(taps: [RejectedTap]) {
  if taps.is_empty() {
    <p class="hint">"Not a single tap was rejected."</p>
  } else {
    <ul class="rejected" aria-label="Rejected taps" tabindex="0">
      for i, tap in taps key i {
        <li>
          <b>"{bar_name(bar_of(tap.step))}, {count_name(tap.step)}:"</b>" {tap.reason.explanation}"
        </li>
      }
    </ul>
  }
}
