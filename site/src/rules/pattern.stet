// The beat as it's written in the grid, whether or not anyone can play it.
import ./kit { Piece }

// A beat is a quarter note.
pub table Meter | label: Str     | steps_per_beat: Int | steps_per_bar: Int {
  four_four     | "4/4"          | 4                   | 16
  triplets      | "4/4 triplets" | 3                   | 12
  three_four    | "3/4"          | 4                   | 12
  seven_eight   | "7/8"          | 4                   | 14
}

pub const max_bars = 2
pub const max_steps = 32
pub type Bars = Int where 1 <= it <= max_bars
pub type Step = Int where 0 <= it < max_steps

pub data Hit { step: Step, piece: Piece }

pub table Force | label: Str | symbol: Char {
  normal        | "Hit"      | 'x'
  accent        | "Accent"   | 'X'
  ghost         | "Ghost"    | 'o'
}

pub type Pattern {
  pub readonly meter: Meter,
  pub readonly bars: Bars,
  pub readonly hits: Map<Hit, Force>,
}
  // Nothing is written beyond the end of the loop.
  claim every hit, _ in @hits { hit.step < @bars * @meter.steps_per_bar }

pub fn Pattern.new(meter: Meter, bars: Bars) -> Pattern { Pattern { meter, bars, hits: Map() } }

// The number of steps in the loop.
pub fn Pattern.length(self) -> Int {
  claim 12 <= result <= max_steps

  @bars * @meter.steps_per_bar
}

// Writes a hit, or a rest if `force` is none. A step beyond the loop is ignored.
pub fn Pattern.set(edit self, hit: Hit, force: Force?) {
  if hit.step >= @length() { return }
  if force is some(chosen) { @hits[hit] = chosen } else { _ = @hits.swap_remove(hit) }
}

pub fn Pattern.hits_at(self, step: Step) -> List<Hit> {
  Piece.all.map(piece => Hit { step, piece }).filter(hit => @hits.has(hit))
}

// A new bar starts as a copy of the first.
pub fn Pattern.with_bars(self, bars: Bars) -> Pattern {
  var resized = Pattern(@meter, bars)
  for step in 0..resized.length() {
    for hit in @hits_at(step % @length()) { resized.set(Hit { ..hit, step }, @hits.get(hit)) }
  }

  resized
}

// Each hit keeps its bar, and goes to the step that's nearest in time, if the new bar has one.
pub fn Pattern.with_meter(self, meter: Meter) -> Pattern {
  var recounted = Pattern(meter, @bars)
  for step in 0..@length() {
    scaled = step % @meter.steps_per_bar * meter.steps_per_beat
    in_bar = (scaled + @meter.steps_per_beat / 2) / @meter.steps_per_beat
    if in_bar >= meter.steps_per_bar { continue }
    moved = step / @meter.steps_per_bar * meter.steps_per_bar + in_bar
    for hit in @hits_at(step) { recounted.set(Hit { ..hit, step: moved }, @hits.get(hit)) }
  }

  recounted
}

// Writes a row from drum tab, such as "X.o.x...". Any other character is a rest.
pub fn Pattern.write_row(edit self, piece: Piece, tab: Str) {
  for index, symbol in tab.bytes {
    step = Step.of(index) else return
    @set(Hit { step, piece }, Force.all.first_where(force => force.symbol == Char(symbol)))
  }
}

pub fn Pattern.row(self, piece: Piece) -> Text {
  var tab = ""
  for step in 0..@length() {
    tab.push_char(@hits.get(Hit { step, piece })?.symbol else '.')
  }

  tab
}

// A step as a drummer counts it, such as the "e" in "2 e & a".
pub fn Meter.syllable(self, step: Step) -> Text {
  in_bar = step % @steps_per_bar
  match (in_bar % @steps_per_beat, @steps_per_beat) {
    (0, _) => "{in_bar / @steps_per_beat + 1}"
    (1, 4) => "e"
    (1, 3) | (2, 4) => "&"
    else => "a"
  }
}

// Only sixteenths swing.
pub fn Meter.can_swing(self) -> Bool { @steps_per_beat == 4 }

pub fn Meter.starts_beat(self, step: Step) -> Bool { step % @steps_per_bar % @steps_per_beat == 0 }

// The bar, the beat and the syllable, as in "2.4&".
pub fn Meter.step_name(self, step: Step) -> Text {
  beat = "{step / @steps_per_bar + 1}.{step % @steps_per_bar / @steps_per_beat + 1}"
  if @starts_beat(step) { beat } else { beat + @syllable(step) }
}
