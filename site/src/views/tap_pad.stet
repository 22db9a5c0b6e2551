// What someone taps on, which shows the count and their taps so far.
import ../rules/bar { count_mark, is_beat, place_of, steps_per_bar }
import ../rules/takes { bars_per_take, steps_per_take }
import ../scene/shoe { Shoe }
import ../state/recorder

live step = recorder.elapsed.map(it => it.floor().to_int_clamped()) else (-steps_per_bar - 1)
live is_over = recorder.is_full or @step >= steps_per_take
live is_clicking = @step >= -steps_per_bar and not @is_over

live progress = if @is_over {
  "That’s it. You can stop."
} else if @step < -steps_per_bar {
  "Get ready…"
} else if @step < 0 {
  "Counting in…"
} else {
  "Bar {@step / steps_per_bar + 1} of {bars_per_take}"
}

pub view TapPad() {
  <div
    class="pad"
    role="button"
    tabindex="0"
    aria-label="Tap here"
    autofocus
    on.pointerdown={recorder.tap(event.time_stamp)}
    on.contextmenu.prevent={}
  >
    <p class="progress" role="status">{@progress}</p>
    <div class="counts" class.count-in={@step < 0} aria-hidden="true">
      for place in 0..steps_per_bar {
        is_now = @is_clicking and is_beat(place) and place / 2 == place_of(@step) / 2
        <span class.beat={is_beat(place)} class.now={is_now}>{count_mark(place)}</span>
      }
    </div>
    <svg key={recorder.taps.size} class="shoe" viewBox="-12 -50 100 54" aria-hidden="true">
      <Shoe leather={:chestnut}/>
    </svg>
    <Tape/>
    <p>"Tap here, on the space bar or on any letter"</p>
  </div>
}

// The count-in and the four bars, from left to right.
view Tape() {
  <div class="tape" aria-hidden="true">
    for bar in 0..bars_per_take {
      <i class="bar-line" style.left="{along(F64(bar * steps_per_bar))}%"></i>
    }
    <i class="played" style.width="{along(recorder.elapsed else -F64(steps_per_bar))}%"></i>
    for i, tap in recorder.taps key i {
      <i class="tapped" style.left="{along(F64(tap) / F64(recorder.pace.step_ms))}%"></i>
    }
  </div>
}

fn along(steps: F64) -> F64 {
  share = (steps + F64(steps_per_bar)) / F64(steps_per_take + steps_per_bar)
  (share * 100.0).clamp(0.0, 100.0)
}
