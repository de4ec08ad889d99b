// The drummer from above. The legs go under the drums and the rest goes over them, so they're two
// views.
import ../rules/body { Limb }
import ../rules/kit
import ../rules/motion { Pose }
import ../rules/point { Point, heading, svg }

const stick_length = 29.0
const arm_length = 66.0

pub view Leg(limb: Limb, pose: Pose) {
  live hip = point.at(kit.root_of(limb))
  live forward = (pose.tip - Point { x: pose.tip.x * 0.8, y: @hip.y }).normalize_or_zero()
  live ankle = pose.tip - @forward * (11.0 + 2.0 * pose.lift)
  live knee = @hip.mix(@ankle, 0.72 - 0.1 * pose.lift)
    + Point { x: 5.0 * F64(limb.side.sign), y: 0.0 }

  <g class="limb-{limb.name}">
    <g
      class="foot"
      transform="translate({svg(pose.tip)}) rotate({heading(@forward)}) scale({1.0 + 0.25 * pose.lift} {1.0 - 0.15 * pose.lift})"
    >
      <ellipse class="shadow" cx={3.0 * pose.lift} cy={3.0 + 3.0 * pose.lift} rx="5.2" ry="12"/>
      <path class="shoe" d="M 0 -9 C 7 -9 5.5 4 4 12 Q 0 16 -4 12 C -5.5 4 -7 -9 0 -9 Z"/>
      <path class="laces" d="M -4 -4.5 Q 0 -6.5 4 -4.5 M -2 0 h 4 M -2 2.5 h 4 M -2 5 h 4"/>
    </g>
    <path class="shin" d="M {svg(@knee)} L {svg(@ankle)}"/>
    <path class="thigh" d="M {svg(@hip)} L {svg(@knee)}" stroke-width={14.0 + 1.5 * pose.lift}/>
  </g>
}

// The body turns and leans toward the sticks. `nod` goes from 0 to 1. `on_top` is the hand whose
// arm passes over the other.
pub view UpperBody(left: Pose, right: Pose, on_top: Limb, nod: F64, is_sweating: Bool) {
  live focus = left.tip.mix(right.tip, 0.5)
  live lean = Point { x: @focus.x * 0.07, y: (@focus.y + 50.0) * 0.16 + 2.0 }
  live turn = heading(@focus) * 0.35
  live to_shoulder = Point { x: @turn.to_radians().cos(), y: @turn.to_radians().sin() } * 18.0

  for limb in [on_top.partner(), on_top] {
    <Arm
      limb={limb}
      shoulder={@lean + @to_shoulder * F64(limb.side.sign)}
      pose={if limb == :left_hand { left } else { right }}
    />
  }
  <g transform="translate({svg(@lean)}) rotate({@turn})">
    <ellipse class="shadow" cx="2" cy="6" rx="23" ry="12"/>
    <path class="shirt" d="M -22 -4 Q 0 -14 22 -4 Q 26 5 16 11 Q 0 17 -16 11 Q -26 5 -22 -4 Z"/>
    <g transform="translate(0 {-2.0 - 2.5 * nod}) rotate({@turn})">
      <Head is_sweating={is_sweating}/>
    </g>
  </g>
}

view Head(is_sweating: Bool) {
  <circle class="shadow" cx="1" cy="2.5" r="11.5"/>
  <ellipse class="skin" cy="-11.8" rx="1.8" ry="2.4"/>
  <ellipse class="skin" cy="-1.5" rx="9" ry="10.5"/>
  for curl in 0..11 {
    <circle class="hair" cy="-7" r="3.4" transform="translate(0 1.2) rotate({curl * 33})"/>
  }
  <circle class="hair" cy="1.2" r="8"/>
  <path class="headband" d="M -11 -1 Q 0 2 11 -1"/>
  <rect class="earphone limb-left_hand" x="-13.5" y="-5.5" width="4.5" height="9" rx="2.2"/>
  <rect class="earphone limb-right_hand" x="9" y="-5.5" width="4.5" height="9" rx="2.2"/>
  if is_sweating {
    for angle in [-48, -22, 30, 54] {
      <path class="sweat" d="M 0 -15 c -4 -7 4 -7 0 0" transform="rotate({angle})"/>
    }
  }
}

view Arm(limb: Limb, shoulder: Point, pose: Pose) {
  live sign = F64(limb.side.sign)
  live aim = (pose.tip - shoulder - Point { x: 8.0 * @sign, y: 0.0 }).normalize_or_zero()
  live hand = pose.tip - @aim * (stick_length + 3.0 * pose.lift)
  live elbow = elbow_between(shoulder, @hand, @sign)
  live forearm = (@hand - @elbow).normalize_or_zero()

  // A stick that's raised looks shorter, swings outward and leaves its shadow behind.
  live tip = pose.tip + (@aim.perpendicular() * (9.0 * @sign) - @aim * 13.0) * pose.lift
  live butt = @hand.mix(@tip, -0.28)
  live shadow = Point { x: 2.5, y: 4.0 }

  <g class="limb-{limb.name}">
    <path
      class="stick-shadow"
      d="M {svg(@hand + @shadow)} L {svg(pose.tip + @shadow * pose.lift)}"
    />
    <path class="arm-edge" d="M {svg(shoulder)} L {svg(@elbow)} L {svg(@hand)}"/>
    <path class="arm" d="M {svg(shoulder)} L {svg(@elbow)} L {svg(@hand)}"/>
    <path class="sleeve" d="M {svg(shoulder)} L {svg(shoulder.mix(@elbow, 0.45))}"/>
    <path class="wristband" d="M {svg(@hand - @forearm * 8.5)} L {svg(@hand - @forearm * 4.5)}"/>
    <path class="stick-edge" d="M {svg(@butt)} L {svg(@tip)}"/>
    <path class="stick" d="M {svg(@butt)} L {svg(@tip)}"/>
    <circle class="bead" cx={@tip.x} cy={@tip.y} r={1.5 + pose.lift}/>
    <ellipse
      class="skin fist"
      rx="4.2"
      ry="5"
      transform="translate({svg(@hand)}) rotate({heading(@tip - @hand)})"
    />
  </g>
}

// A bent elbow mostly drops, so only part of the bend shows from above.
fn elbow_between(shoulder: Point, hand: Point, sign: F64) -> Point {
  line = hand - shoulder
  bend = max(arm_length * arm_length - line.length_squared(), 0.0).sqrt() / 2.0
  shoulder.mix(hand, 0.4) + line.normalize_or_zero().perpendicular() * (bend * 0.45 * sign)
}
