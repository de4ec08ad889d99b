// Where each limb is at any moment of the loop, between its strokes as well as on them.
import ./body { Limb }
import ./kit { Kit, Piece }
import ./pattern { Force }
import ./point { Point }
import ./song { Song }
import ./sticking { Sticking }

// `tip` is the end of the stick or the ball of the foot. `lift` is 0 as it strikes, and at most 1.
pub data Pose { tip: Point, lift: F64 }

// In a long gap, a limb takes this long to get to where it waits, and as long to leave again.
const drift_ms = 320.0
const rebound_ms = 110.0
const fall_ms = 70.0
const waiting_lift = 0.35

// `position` is in steps from the start of the loop.
pub fn pose_at(sticking: Sticking, limb: Limb, position: F64) -> Pose {
  song = sticking.song
  step = position.floor().to_int_clamped()
  before = sticking.latest_hit(limb, step) else return resting_pose(song.kit, limb)
  part = sticking.part_of(limb)
  after = part.first_where(hit => hit.step > step) else part[0]

  length = F64(song.pattern.length())
  now = song.time_at(position)
  (left_at, due_at) = (song.time_at(F64(before.step)), song.time_at(F64(after.step)))
  since_ms = (now - left_at).floor_mod(length) * song.step_ms()
  until_ms = (length - (now - due_at).floor_mod(length)) * song.step_ms()

  // The sum of those two is rounded differently on each frame, so it can't choose the path.
  gap_ms = (length - (left_at - due_at).floor_mod(length)) * song.step_ms()
  from = strike_point(song.kit, limb, before.piece)
  to = strike_point(song.kit, limb, after.piece)
  force = song.pattern.hits.get(after) else panic("only written hits are played")

  // A crossed hand stays over the hi-hat, however slow the time that it keeps.
  stays = before.piece == after.piece and song.is_keeping_time(limb, after)
  tip = if stays { to } else { travel(limb, from, to, since_ms, gap_ms) }
  Pose { tip, lift: lift(force, since_ms, until_ms) }
}

pub fn resting_pose(setup: Kit, limb: Limb) -> Pose {
  if limb.pair == :hands {
    return Pose { tip: Point { x: 9.0 * F64(limb.side.sign), y: -52.0 }, lift: waiting_lift }
  }

  pedal = Piece.all.first_where(piece => setup.can_reach(limb, piece))
  on_floor = Point { x: 28.0 * F64(limb.side.sign), y: -44.0 }
  Pose { tip: pedal.map(piece => strike_point(setup, limb, piece)) else on_floor, lift: 0.0 }
}

// The head is furthest forward, at 1, on each beat.
pub fn nod_at(song: Song, position: F64) -> F64 {
  meter = song.pattern.meter
  beats = song.time_at(position).floor_mod(F64(meter.steps_per_bar)) / F64(meter.steps_per_beat)
  ease((2.0 * beats.floor_mod(1.0) - 1.0).abs())
}

// Each stick lands a little to its own side of the middle, and toward the drummer.
pub fn strike_point(setup: Kit, limb: Limb, piece: Piece) -> Point {
  middle = point.at(setup.target(limb, piece))
  if limb.pair == :feet { return middle }

  shoulder = point.at(kit.root_of(limb))
  offset = middle + Point { x: 3.0 * F64(limb.side.sign), y: 0.0 } - shoulder
  short_by = if piece.build == :cymbal { F64(piece.radius) * 0.4 } else { 0.0 }
  shoulder
    + offset.normalize_or_zero() * min(offset.length() - short_by, F64(kit.reach_of(:hands) + 2))
}

fn travel(limb: Limb, from: Point, to: Point, since_ms: F64, gap_ms: F64) -> Point {
  if gap_ms <= 2.0 * drift_ms { return from.mix(to, ease(since_ms / gap_ms)) }

  // It waits on its own side, out of the other's way.
  sign = F64(limb.side.sign)
  waiting = Point { x: max(to.x * sign, 2.0) * sign, y: to.y }
  from.mix(waiting, ease(since_ms / drift_ms)).mix(to, ease(1.0 - (gap_ms - since_ms) / drift_ms))
}

table windup(force: Force) -> F64 {
  :ghost  => 0.25
  :normal => 0.65
  :accent => 1.0
}

fn lift(next: Force, since_ms: F64, until_ms: F64) -> F64 {
  height = windup(next) + (waiting_lift - windup(next)) * ease((until_ms - fall_ms) / drift_ms)
  nearness = 1.0 - min(min(since_ms / rebound_ms, until_ms / fall_ms), 1.0)
  height * (1.0 - nearness * nearness)
}

fn ease(fraction: F64) -> F64 {
  bounded = fraction.clamp(0.0, 1.0)
  bounded * bounded * (3.0 - 2.0 * bounded)
}
