// Writing in the grid: by a click, by dragging the mouse along it, or from the keyboard.
import ../player
import ../rules/kit { Piece }
import ../rules/pattern { Force, Hit, Step }
import ../studio
import ./arrows
import ./dragging

pub var brush = Force.normal

// A drag does to every square what a click would have done to its first.
data Paint { start: Hit, force: Force? }

live drag = dragging.drag<Paint>()
var has_dragged = false

// One with no piece is the count at the top of its step.
pub data Square { step: Step, piece: Piece? }

pub fn Square.id(self) -> HtmlName { "cell-{@piece?.name else "count"}-{@step}" }

// The one square that Tab stops at.
var last_focused = Square { step: 0, piece: :crash }

pub live cursor = Square {
  ..@last_focused,
  step: min(@last_focused.step, studio.current.pattern.length() - 1),
}

pub fn choose_brush(force: Force) { @brush = force }

fn force_after_click(hit: Hit) -> Force? {
  if studio.current.pattern.hits.get(hit) == @brush { none } else { @brush }
}

pub fn click(hit: Hit, event: PointerEvent) {
  // A drag that comes back to its first square ends in a click there.
  if @has_dragged and event.click_count > 0 { return }
  studio.write(hit, force_after_click(hit))
  studio.settle()
  player.audition(hit)
}

// A finger scrolls the grid, so it doesn't paint.
pub fn press(hit: Hit, event: PointerEvent) {
  @has_dragged = false
  if event.button == 0 and not event.touch {
    @drag.begin(Paint { start: hit, force: force_after_click(hit) })
  }
}

pub fn enter(hit: Hit) {
  Paint { start, force } = @drag.active else return
  if hit == start { return }
  @has_dragged = true

  // A quick drag along a row skips some of its squares.
  if hit.piece == start.piece {
    for step in min(start.step, hit.step)..max(start.step, hit.step) {
      studio.write(Hit { ..hit, step }, force)
    }
  }

  studio.write(start, force)
  studio.write(hit, force)
}

task finish_drag {
  run while @drag.active is not none

  await dragging.release()
  @drag.end()
  studio.settle()
}

pub fn note_focus(square: Square) { @last_focused = square }

pub fn move_cursor(event: KeyEvent) {
  (across, down) = arrows.direction(event.key) else return
  event.prevent_default()
  step = (@cursor.step + across).floor_mod(studio.current.pattern.length())
  row = (@cursor.piece.map(piece => Int(piece)) else -1) + down
  if -1 <= row < Piece.all.size {
    Window.focus(Square { step, piece: Piece.all.get(row) }.id())
  }
}
