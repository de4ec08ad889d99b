// All that decides whether a beat can be played, and the rule for a limb's travel time.
import ./body { Limb }
import ./drummer { Drummer, ns_per_ms }
import ./kit { Kit, Piece, Spot }
import ./pattern { Hit, Pattern, Step }

pub const min_tempo = 40
pub const max_tempo = 300
pub type Tempo = Int where min_tempo <= it <= max_tempo

// The percentage of each eighth that its first sixteenth lasts.
pub const straight = 50
pub const max_swing = 75
pub type Swing = Int where straight <= it <= max_swing

// Swing moves a step by whole slices. Among sixteenths, each is one percent of an eighth.
pub const slices_per_step = 50

pub const ms_per_minute = 60_000
pub const ns_per_minute = ms_per_minute * ns_per_ms

pub data Song {
  pattern: Pattern,
  kit: Kit,
  tempo: Tempo,
  swing: Swing = straight,
  drummer: Drummer = Drummer(:gigging),
}

pub fn Song.steps_per_minute(self) -> Int { @tempo * @pattern.meter.steps_per_beat }

pub fn Song.slices_per_minute(self) -> Int { @steps_per_minute() * slices_per_step }

pub fn Song.step_ms(self) -> F64 { F64(ms_per_minute) / F64(@steps_per_minute()) }

// How many slices late a step comes. Every bar has an even number of steps, so the odd ones are
// the "e"s and the "a"s.
pub fn Song.lateness(self, step: Int) -> Int {
  if step % 2 == 1 and @pattern.meter.can_swing() { @swing - straight } else { 0 }
}

// The playhead crosses one square in each step, however long that lasts. This gives the time at
// which it gets to a position, in straight steps from the start of the loop.
pub fn Song.time_at(self, position: F64) -> F64 {
  step = position.floor().to_int_clamped()
  (from, to) = (F64(@lateness(step)), F64(@lateness(step + 1)))
  position + (from + (to - from) * (position - F64(step))) / F64(slices_per_step)
}

// The hand that crosses over to the hi-hat, if the drummer plays that way.
pub fn Song.crossing_hand(self) -> Limb? {
  if @drummer.grip == :crossed { body.limb_on(:hands, @kit.kick_side()) } else { none }
}

// Whether this is that hand on the hi-hat.
pub fn Song.is_keeping_time(self, limb: Limb, hit: Hit) -> Bool {
  hit.piece == :hi_hat and @crossing_hand() == limb
}

// The full time from a limb's stroke on one piece to its stroke on another, or on the same one.
pub fn Song.travel_ns(self, limb: Limb, from: Piece, to: Piece) -> Int {
  trip_ns(@drummer, limb, @kit.target(limb, from), @kit.target(limb, to))
}

// The same, between two places on the floor. A double shortens the recovery, but not the move.
pub fn trip_ns(drummer: Drummer, limb: Limb, from: Spot, to: Spot, is_double: Bool = false) -> Int {
  claim result >= 60_000_000

  moving_ms = from.distance_to(to) * body.ms_per_meter(drummer.pace(), limb.pair) / 100
  (if is_double { drummer.double_ns(limb) } else { drummer.recovery_ns(limb) })
    + moving_ms * ns_per_ms
}

// Counts forward, through the loop's seam if need be.
pub fn Song.steps_between(self, from: Step, to: Step) -> Int {
  if from <= to { to - from } else { to + @pattern.length() - from }
}

// Whether two steps are less than a beat apart, either way round.
pub fn Song.is_within_a_beat(self, a: Step, b: Step) -> Bool {
  min(@steps_between(a, b), @steps_between(b, a)) < @pattern.meter.steps_per_beat
}

// The time from one step to another, as it's swung.
pub fn Song.slices_between(self, from: Step, to: Step) -> Int {
  @steps_between(from, to) * slices_per_step + @lateness(to) - @lateness(from)
}

// The least time that so many steps take, which is when they start on a late one.
pub fn Song.least_slices(self, steps: Int) -> Int { steps * slices_per_step - @lateness(steps) }

// The fewest steps that take at least this long, wherever they start.
pub fn Song.steps_to_last(self, slices: Int) -> Int {
  steps = slices.ceil_div(slices_per_step)
  if @least_slices(steps) < slices { steps + 1 } else { steps }
}

// Whether a limb that plays `from` can be at `to` when that next comes round.
pub fn Song.has_time(self, limb: Limb, from: Hit, to: Hit) -> Bool {
  @travel_ns(limb, from.piece, to.piece) * @slices_per_minute()
    <= @slices_between(from.step, to.step) * ns_per_minute
}

// Whether one limb has its full time for both hits. In a loop, it has to get there and back again.
pub fn Song.can_play_both(self, limb: Limb, a: Hit, b: Hit) -> Bool {
  claim result == (@has_time(limb, a, b) and @has_time(limb, b, a))

  // The trip is as long either way, so only the shorter gap matters.
  is_b_sooner = @slices_between(a.step, b.step) <= @slices_between(b.step, a.step)
  if is_b_sooner { @has_time(limb, a, b) } else { @has_time(limb, b, a) }
}

// Whether it could play the two as a double, if it had longer gaps on either side.
pub fn Song.has_double_time(self, limb: Limb, from: Hit, to: Hit) -> Bool {
  from.piece == to.piece
    and @drummer.double_ns(limb) * @slices_per_minute()
      <= @slices_between(from.step, to.step) * ns_per_minute
}
