// Shows someone the take that they've just tapped, and lets them keep it.
import page
import unicode
import ../rules/bar { is_beat }
import ../rules/character { character_of }
import ../rules/reading { least_matched, read_take }
import ../rules/shoes { Leather, Name, Shoes, guest_name, longest_name, spare_leather }
import ../rules/step_out { better_shift }
import ../rules/takes { Shift, Take }
import ../state/closet
import ../state/player
import ../state/recorder
import ../state/studio
import ./take_report { TakeReport }

pub view Review(tapped: Take) {
  live reading = read_take(tapped)
  live has_only_beats = @reading.verdicts.all(it => is_beat(it.step) or not it.is_matched())

  // These outlast the form, which goes while a reading with too few matched taps is showing.
  var typed = ""
  var leather = spare_leather(closet.rack)

  <div class="account">
    // The focus starts here, where one more tap on the space bar can't press anything.
    <h2 id="review-title" tabindex="-1" autofocus>
      if @reading.feel is some(feel) { {character_of(feel)} } else { "Not enough to go on" }
    </h2>
    if tapped.taps.is_empty() {
      <p>"No taps came through. Once the click starts, tap the green pad or any letter key."</p>
    } else {
      if @reading.feel is none {
        <p>
          "It takes {least_matched} matched taps to find a habit. Aim for two taps to each click."
        </p>
      } else if @reading.matched_count() * 2 < tapped.taps.size {
        <p>"Most of these taps were rejected, so this habit may be only chance."</p>
      } else if @has_only_beats {
        <p>
          "You tapped only on the clicks. Most of a lilt is in between them, so try tapping there too."
        </p>
      }
      <Readings tapped={tapped}/>
      <TakeReport tapped={tapped} leather={@leather}/>
    }
  </div>
  if @reading.feel is none {
    <footer>
      <button on.click={recorder.close()}>"Close"</button>
      <button class="primary" on.click={recorder.start_over()}>"Tap again"</button>
    </footer>
  } else {
    <KeepForm typed={edit @typed} leather={edit @leather} on.keep={keep(value, @leather, tapped)}/>
  }
}

// Lets the person say which steps they meant.
view Readings(tapped: Take) {
  live suggested = if tapped.shift == :unshifted { better_shift(tapped) } else { none }

  <div class="readings">
    <p id="readings-hint">"Not how it felt? Try giving every tap to the step before or after."</p>
    <div class="segmented" role="group" aria-labelledby="readings-hint">
      for shift in Shift.all {
        <button aria-pressed={tapped.shift == shift} on.click={recorder.choose_reading(shift)}>
          {shift.label}
        </button>
      }
    </div>
  </div>
  if @suggested is some(shift) { <StepOut offered={tapped.with_shift(shift)}/> }
}

view StepOut(offered: Take) {
  live name = read_take(offered).feel.map(feel => character_of(feel)) else offered.shift.label

  fn accept() {
    recorder.choose_reading(offered.shift)

    // The button is about to go, and the heading says what came of pressing it.
    Window.focus("review-title")
  }

  <div class="alert warning step-out" role="alert">
    <p>"Your taps may be a step out. More of them fit another way."</p>
    <button on.click={accept()}>"Try “{@name}”"</button>
  </div>
}

view KeepForm(edit typed: Text, edit leather: Leather, on.keep: Name) {
  live guest = guest_name(closet.rack)

  <form on.submit={on.keep(Name.of(unicode.trim(@typed)) else @guest)}>
    <label>
      "Who tapped?"
      <input value={edit @typed} maxlength={longest_name} placeholder={@guest} autocomplete="off"/>
    </label>
    <div class="swatches" role="group" aria-label="Color of the shoes">
      for choice in Leather.all {
        <button
          type="button"
          class="plain swatch"
          style.background-color={choice.color}
          aria-label={choice.label}
          aria-pressed={@leather == choice}
          on.click={@leather = choice}
        ></button>
      }
    </div>
    <footer>
      <button type="button" class="ghost" on.click={recorder.close()}>"Discard"</button>
      <button type="button" on.click={recorder.start_over()}>"Tap again"</button>
      <button class="primary">"Dance on these shoes"</button>
    </footer>
  </form>
}

fn keep(name: Name, leather: Leather, tapped: Take) {
  id = page.uuid()
  closet.add(Shoes { id, name, leather, tapped })
  studio.wear_alone(id)
  recorder.close()
  player.start()
}
