// Where the lilt that she's riding on came from.
import ../state/studio
import ./take_report { TakeReport }

pub view Origin() {
  live shoes = studio.cast.lead

  <section class="panel" aria-labelledby="origin-title">
    <header>
      <h2 id="origin-title">"How {@shoes.name} tapped"</h2>
      <p class="hint">"Milliseconds, at {@shoes.tapped.pace.beats_a_minute} beats a minute"</p>
    </header>
    <TakeReport key={@shoes.id} tapped={@shoes.tapped} leather={@shoes.leather}/>
  </section>
}
