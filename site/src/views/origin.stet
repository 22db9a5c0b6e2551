// Where the lilt that she's riding on came from.
import ../state/closet
import ../state/studio
import ./take_report { TakeReport }

pub view Origin() {
  live shoes = studio.cast.lead

  <section class="panel" aria-labelledby="origin-title">
    <header>
      <h2 id="origin-title">"How {@shoes.name} tapped"</h2>
      <p class="hint">"Milliseconds, at {@shoes.tapped.pace.beats_a_minute} beats a minute"</p>
      if closet.is_own(@shoes.id) {
        <button class="small" on.click={closet.throw_out(@shoes)}>"Throw these out"</button>
      }
    </header>
    <TakeReport key={@shoes.id} tapped={@shoes.tapped} leather={@shoes.leather}/>
  </section>
}
