// A step sequencer that's performed by a drummer with two hands and two feet.
import ./views/grid { Grid }

view Page() {
  <main class="dark page">
    <header class="masthead"><h1>"Drum Grid " <span>"With Limbs"</span></h1></header>
    <section class="panel loop" aria-label="Loop"><Grid/></section>
  </main>
}
