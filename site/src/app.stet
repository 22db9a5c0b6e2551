import widgets/tooltips { Tooltips }
import ./views/step_grid { StepGrid }

view Page() {
  <div class="page">
    <header class="masthead">
      <hgroup>
        <h1>"Dancing on Grandfather’s Shoes"</h1>
        <p>
          "Tap a few bars with your own lilt, and lend that feel to any stiff pattern you write."
        </p>
      </hgroup>
    </header>
    <main>
      <div class="bench">
        <StepGrid/>
      </div>
    </main>
    <Tooltips/>
  </div>
}
