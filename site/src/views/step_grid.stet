// The pattern, with each note drawn as far from its peg as the groove moves it.
import icons { Icon }
import widgets/list_keys
import ../rules/bar { bar_of, count_name, is_beat, steps_per_bar, ticks_per_step }
import ../rules/dance { ticks_to_ms }
import ../rules/pattern { Column, Voice, bars_per_pattern, pattern_steps, silence }
import ../rules/presets { Preset }
import ../state/player
import ../state/studio
import ./bar_parts { Count, LeanFigure, LeanRowName, PanelFooter, RowName }
import ./stage { ListenButton }

// The one cell that the Tab key stops at. The arrow keys move it.
var cursor: (Voice, Column) = (:bell, 0)

pub view StepGrid() {
  <section class="panel" aria-labelledby="steps-title">
    <header>
      <h2 id="steps-title" tabindex="-1">"Write her steps"</h2>
      <Tools/>
    </header>
    <div class="bars" on.keydown={move_cursor(event)}>
      for bar in 0..bars_per_pattern { <Bar bar={bar}/> }
    </div>
    <PanelFooter open_label="Open a MIDI file">
      if studio.dance.pattern == silence {
        "She has no steps yet. Click a peg to put a note on it."
      } else {
        "Click a peg to add or remove a note. The figures say how many milliseconds each step leans."
      }
    </PanelFooter>
  </section>
}

view Tools() {
  <div class="segmented" role="group" aria-label="Patterns to start from">
    for preset in Preset.all {
      <button
        class="small"
        aria-pressed={studio.dance.pattern == preset.pattern()}
        on.click={studio.set_pattern(preset.pattern())}
      >
        {preset.label}
      </button>
    }
  </div>
  <div class="tools">
    <ListenButton/>
    <button
      class="ghost icon small"
      aria-label="Undo"
      data-tip="Undo"
      disabled={not studio.can_undo}
      on.click={studio.undo_edit()}
    >
      <Icon name={icons.undo_2}/>
    </button>
    <button
      class="ghost icon small"
      aria-label="Redo"
      data-tip="Redo"
      disabled={not studio.can_redo}
      on.click={studio.redo_edit()}
    >
      <Icon name={icons.redo_2}/>
    </button>
    <button
      class="ghost small"
      disabled={studio.dance.pattern == silence}
      on.click={studio.set_pattern(silence)}
    >
      "Clear"
    </button>
  </div>
}

view Bar(bar: Int) {
  live columns = List.filled_by(steps_per_bar, place => Column(bar * steps_per_bar + place))

  <div class="bar" role="group" aria-label="Bar {bar + 1}">
    <RowName name=""/>
    <span class="margin before"></span>
    for column in @columns { <Count step={column} is_now={player.column == column}/> }
    <span class="margin after"></span>
    for voice in Voice.all {
      <RowName name={voice.label}/>
      <span class="margin before {voice.name}"></span>
      for column in @columns { <Cell voice={voice} column={column}/> }
      <span class="margin after {voice.name}"></span>
    }
    <LeanRowName/>
    <span class="margin before"></span>
    for column in @columns {
      <LeanFigure ms={ticks_to_ms(studio.groove.lean(column), studio.dance.tempo)}/>
    }
  </div>
}

view Cell(voice: Voice, column: Column) {
  live has_note = studio.dance.pattern.has(voice, column)
  live percent = F64(studio.groove.lean(column)) * 100.0 / F64(ticks_per_step)

  <button
    id="cell-{voice.name}-{column}"
    class="plain cell tinted {voice.name}"
    class.beat={is_beat(column)}
    class.now={player.column == column}
    aria-label="{voice.label}, bar {bar_of(column) + 1}, {count_name(column)}"
    aria-pressed={@has_note}
    tabindex={if @cursor == (voice, column) { 0 } else { -1 }}
    on.focus={@cursor = (voice, column)}
    on.click={studio.toggle_note(voice, column)}
  >
    if @has_note {
      <span
        class="tail"
        style.left="{50.0 + min(@percent, 0.0)}%"
        style.width="{@percent.abs()}%"
      ></span>
      <span class="note" style.left="{50.0 + @percent}%"></span>
    }
  </button>
}

fn move_cursor(event: KeyEvent) {
  var (voice, column) = @cursor
  if list_keys.move_for(event.key, :row) is some(move) {
    column = list_keys.item_after(move, column, pattern_steps, :wrap, _ => true) else column
  } else if list_keys.move_for(event.key, :column) is some(move) {
    row = list_keys.item_after(move, Int(voice), Voice.all.size, :wrap, _ => true) else return
    voice = Voice.all[row]
  } else {
    return
  }

  event.prevent_default()
  Window.focus("cell-{voice.name}-{column}")
}
