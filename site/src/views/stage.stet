// The kit from above. Its pieces can be dragged, or moved with the arrow keys.
import ../player
import ../rules/body { Limb }
import ../rules/kit { Build, Piece }
import ../rules/motion { Pose }
import ../rules/point { Point }
import ../shown
import ../studio
import ./arrows
import ./dragging
import ./drummer
import ./drums
import ./marks

const width = 300.0
const height = 186.0
const nudge_cm = 4.0
const fine_nudge_cm = 1.0

// `start` is where the piece was when it was picked up, and `press` is where the pointer was.
data Carried { piece: Piece, pointer: Int, start: Point, press: Point }

live drag = dragging.drag<Carried>()

// The piece that the keys have moved, for as long as it has the focus.
var nudged: Piece? = none

live setup = studio.current.kit
live nod = player.position.map(at => motion.nod_at(shown.song, at)) else 0.0
live is_sweating = player.step is some(step) and shown.awkward_steps.has(step)

fn on_screen(event: PointerEvent) -> Point { Point { x: event.client_x, y: event.client_y } }

fn pick_up(piece: Piece, event: PointerEvent) {
  if event.button != 0 or @drag.active is not none { return }
  start = point.at(@setup.spot(piece))
  @drag.begin(Carried { piece, pointer: event.id, start, press: on_screen(event) })
}

fn carry(event: PointerEvent) {
  held = @drag.active else return
  if event.id != held.pointer { return }

  // The drawing is scaled to fit inside its element, which may have another shape.
  cm_per_pixel = max(width / event.width, height / event.height)
  studio.move_piece(held.piece, held.start + (on_screen(event) - held.press) * cm_per_pixel)
}

fn put_down(event: PointerEvent) {
  if @drag.active?.pointer != event.id { return }
  @drag.end()
  studio.settle()
}

fn nudge(piece: Piece, event: KeyEvent) {
  (x, y) = arrows.direction(event.key) else return
  event.prevent_default()
  @nudged = piece
  distance = if event.shift { fine_nudge_cm } else { nudge_cm }
  studio.move_piece(piece, point.at(@setup.spot(piece)) + Point { x: F64(x), y: F64(y) } * distance)
  studio.settle()
}

fn pose_of(limb: Limb) -> Pose {
  position = player.position else return motion.resting_pose(@setup, limb)
  motion.pose_at(shown.sticking, limb, position)
}

pub view Stage() {
  <section class="panel stage" aria-label="Kit">
    <svg
      id="stage"
      viewBox="-150 -144 {width} {height}"
      on.pointermove={carry(event)}
      on.pointerup={put_down(event)}
      on.pointercancel={put_down(event)}
    >
      <drums.Paints/>
      <Floor/>
      if (@drag.active?.piece else @nudged) is some(moving) { <Reach piece={moving}/> }
      if @setup.has_double_pedal { <SecondPedal/> }
      <Pieces build={:pedal}/>
      <g class="drummer" aria-hidden="true">
        <circle class="stool" cy="7" r="18"/>
        <drummer.Leg limb={:left_foot} pose={pose_of(:left_foot)}/>
        <drummer.Leg limb={:right_foot} pose={pose_of(:right_foot)}/>
      </g>
      <Pieces build={:drum}/>
      <Pieces build={:cymbal}/>
      <g class="drummer" role="img" aria-label="The drummer">
        <marks.Ripples/>
        <drummer.UpperBody
          left={pose_of(:left_hand)}
          right={pose_of(:right_hand)}
          on_top={shown.song.crossing_hand() else :right_hand}
          nod={@nod}
          is_sweating={@is_sweating}
        />
        <marks.Troubles/>
      </g>
    </svg>
    <p>"Drag any drum, cymbal or pedal"</p>
  </section>
}

view Floor() {
  live pedal = point.at(@setup.spot(:hat_pedal))

  <rect class="rug" x="-122" y="-128" width="244" height="162" rx="7"/>
  <rect class="rug-border" x="-116" y="-122" width="232" height="150" rx="4"/>
  <rect class="rug-stitch" x="-116" y="-122" width="232" height="150" rx="4"/>
  <path class="linkage" d="M {point.svg(@pedal)} L {point.svg(point.at(@setup.spot(:hi_hat)))}"/>
}

// It mirrors the kick's pedal, so it isn't dragged by itself.
view SecondPedal() {
  live first = @setup.spot(:kick)

  <g class="second-pedal" transform="translate({-@first.x} {@first.y})">
    <path class="linkage" d="M 0 -12 H {2 * @first.x}"/>
    <drums.Pedal/>
  </g>
}

// How far the limbs that could play a piece can get.
view Reach(piece: Piece) {
  for limb in Limb.all.filter(limb => limb.pair == piece.pair()) {
    root = kit.root_of(limb)
    <circle class="reach limb-{limb.name}" cx={root.x} cy={root.y} r={kit.reach_of(limb.pair)}/>
  }
}

view Pieces(build: Build) {
  for piece in Piece.all.filter(piece => piece.build == build) { <Movable piece={piece}/> }
}

// An element that has both `on.pointerdown` and `on.pointermove` keeps the pointer until it's let
// go, even off the stage. That's all that the empty handler is for, since the moves bubble to
// `carry`.
view Movable(piece: Piece) {
  live spot = @setup.spot(piece)
  live is_too_far = not Limb.all.any(limb => @setup.can_reach(limb, piece))

  <g
    class="piece"
    class.held={@drag.active?.piece == piece}
    role="button"
    tabindex="0"
    aria-label="Move {piece.label}"
    aria-keyshortcuts="ArrowUp ArrowDown ArrowLeft ArrowRight"
    transform="translate({@spot.x} {@spot.y})"
    on.pointerdown={pick_up(piece, event)}
    on.pointermove={}
    on.keydown={nudge(piece, event)}
    on.blur={@nudged = none}
  >
    if piece == :kick { <drums.BassDrum/> }
    match piece.build {
      :cymbal => <drums.Cymbal piece={piece}/>
      :drum => <drums.Drum piece={piece}/>
      :pedal => <drums.Pedal/>
    }
    <circle class="outline" class.too-far={@is_too_far} r={max(piece.radius, 13) + 2}/>
    if @is_too_far { <text class="too-far-label" y="9">"Out of reach"</text> }
  </g>
}
