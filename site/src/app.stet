// A step sequencer that's performed by a drummer with two hands and two feet.
import ./views/grid { Grid }
import ./views/notes { Notes }
import ./views/stage { Stage }
import ./views/tempo { TempoSlider, TopTempo }

view Page() {
  <main class="dark page">
    <header class="masthead">
      <h1>"Drum Grid " <span>"With Limbs"</span></h1>
      <p>"Write a beat, and see whether two hands and two feet can play it."</p>
    </header>
    <Stage/>
    <section class="panel loop" aria-label="Loop">
      <div class="tools">
        <TempoSlider/>
      </div>
      <Grid/>
      <TopTempo/>
    </section>
    <Notes/>
  </main>
}
