// A step sequencer that's performed by a drummer with two hands and two feet.
import widgets/shortcuts { Command }
import widgets/toasts
import widgets/tooltips
import ./player
import ./rules/transport { Transport }
import ./sound/performer
import ./sound/speaker { Speaker, WebAudio }
import ./studio
import ./views/grid { Grid }
import ./views/masthead { Masthead }
import ./views/notes { Notes }
import ./views/setup { Setup }
import ./views/stage { Stage }
import ./views/tempo { TopTempoPanel }
import ./views/tools { Tools }

with Speaker = WebAudio {}

// Every tone is a stroke of the performance, or the preview of a hit that's just been written.
claim never uses Speaker.play except [performer.play_step, performer.preview]
claim never uses performer.preview except [player.audition]

// One task plays the loop, on one transport, and no tick goes unheard.
claim never uses player.play_loop except [player.perform]
claim never uses performer.play_step except [player.play_loop]
claim never uses Transport.advance except [performer.play_step]

type Shortcut = play | undo | redo | cancel

const commands: List<Command<Shortcut>> = [
  Command { id: :play, label: "Play or stop", keys: "space" },
  Command { id: :undo, label: "Undo", keys: "mod+z" },
  Command { id: :redo, label: "Redo", keys: "mod+shift+z" },
  Command { id: :cancel, label: "Call off a drag", keys: "escape" },
]

var listener = shortcuts.Listener()

fn press(event: KeyEvent) {
  shortcut = @listener.press(event, commands) else return
  match shortcut {
    :play => if not event.repeat { player.play_or_stop() }
    :undo => studio.undo_change()
    :redo => studio.redo_change()
    :cancel => studio.revert()
  }
}

view Page() {
  <main class="dark page" on.keydown={press(event)}>
    <Masthead/>
    <Setup/>
    <Stage/>
    <section class="panel loop" aria-label="Loop">
      <Tools/>
      <Grid/>
      <TopTempoPanel/>
    </section>
    <Notes/>
    <toasts.ToastList/>
    <tooltips.Tooltips/>
  </main>
}
