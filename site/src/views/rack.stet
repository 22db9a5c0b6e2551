// The shoes that there are to choose from.
import icons { Icon }
import ../rules/bar { steps_per_bar, ticks_per_step }
import ../rules/character { character_of }
import ../rules/feel { Feel, stiff }
import ../rules/shoes { Shoes }
import ../scene/shoe { Shoe }
import ../state/closet
import ../state/recorder
import ../state/studio
import ./mixer { Mixer }

pub view Rack() {
  <section class="panel" aria-labelledby="rack-title">
    <header><h2 id="rack-title">"Borrow a lilt"</h2></header>
    <div class="rack" role="group" aria-label="Shoes">
      for shoes in closet.rack { <Pair shoes={shoes}/> }
      <button class="plain add" on.click={recorder.open()}>
        <Icon name={icons.pointer}/>
        "Tap your own"
      </button>
    </div>
    <Mixer/>
  </section>
}

view Pair(shoes: Shoes) {
  live feel = shoes.feel() else stiff

  <button
    class="plain pair"
    class.partner={studio.cast.partner?.id == shoes.id}
    style.--leather={shoes.leather.color}
    aria-label={shoes.name}
    aria-description={character_of(@feel)}
    aria-pressed={studio.cast.lead.id == shoes.id}
    on.click={studio.wear(shoes.id)}
  >
    <svg class="shoe" viewBox="-2 -34 82 36" aria-hidden="true">
      <Shoe leather={shoes.leather}/>
    </svg>
    <span class="label">
      <strong>{shoes.name}</strong>
      <small>{character_of(@feel)}</small>
    </span>
    <Footprints feel={@feel}/>
  </button>
}

// One bar, with a line where each step would be if it were stiff, and a dot where it falls.
// There's room at each end for a dot that leans by a whole step.
view Footprints(feel: Feel) {
  <svg class="footprints" viewBox="-24 0 188 14" aria-hidden="true">
    for place in 0..steps_per_bar {
      <path d="M{place * 20} 0 v14"/>
      <circle cx={place * 20 + feel.leans[place] * 20 / ticks_per_step} cy="7" r="3.6"/>
    }
  </svg>
}
