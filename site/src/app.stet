// A step sequencer that's performed by a drummer with two hands and two feet.
import widgets/tooltips
import ./sound/speaker { Speaker, WebAudio }
import ./views/grid { Grid }
import ./views/notes { Notes }
import ./views/stage { Stage }
import ./views/tempo { TopTempo }
import ./views/tools { Tools }

with Speaker = WebAudio {}

view Page() {
  <main class="dark page">
    <header class="masthead">
      <h1>"Drum Grid " <span>"With Limbs"</span></h1>
      <p>"Write a beat, and see whether two hands and two feet can play it."</p>
    </header>
    <Stage/>
    <section class="panel loop" aria-label="Loop">
      <Tools/>
      <Grid/>
      <TopTempo/>
    </section>
    <Notes/>
    <tooltips.Tooltips/>
  </main>
}
