// A song as a line of text that's safe in a link. It's also how a song is saved, so codes that have
// been written must always go on being read.
import ./body { Skill }
import ./drummer { Drummer, Figures, Grip, Speed, Speeds }
import ./kit { Across, Along, Kit, Piece, Spot, piece_count }
import ./pattern { Bars, Meter, Pattern }
import ./song { Song, Swing, Tempo, straight }

pub fn write(song: Song) -> Text {
  rows = Piece.all.map(piece => song.pattern.row(piece)).join("_")
  spots = song.kit.spots.map(spot => "{spot.x}.{spot.y}").join("_")
  pedal = if song.kit.has_double_pedal { "double" } else { "single" }
  swing = if song.swing == straight { "" } else { "_{song.swing}" }
  counting = "{song.tempo}{swing}~{song.pattern.meter.name}~{song.pattern.bars}"
  "{counting}~{rows}~{spots}~{pedal}~{write_drummer(song.drummer)}"
}

// The name of the one who's playing comes last, so a code that's been cut short is never whole.
fn write_drummer(drummer: Drummer) -> Text {
  var words = List<Text>()
  if drummer.figures() is some(figures) {
    speeds = figures.speeds.map(it => "{it.run}.{it.double}").join("_")
    words.push("{speeds}_{figures.pace.name}")
  }

  if drummer.grip == :crossed { words.push("crossed") }
  words.push(drummer.skill()?.name else "own")
  words.join("~")
}

// Returns none for anything that `write` couldn't have written.
pub fn parse(code: Str) -> Song? {
  words = code.split('~').list()
  [timing, meter, bars, rows, spots, pedal, ..] = words else return none
  (tempo, swing) = timing.cut('_')
  song = Song {
    pattern: try parse_pattern(meter, bars, rows),
    kit: try parse_kit(spots, pedal),
    tempo: try Tempo.of(try tempo.to_int()),
    swing: if swing is some(percent) { try Swing.of(try percent.to_int()) } else { straight },
    drummer: try parse_drummer(words[6..]),
  }

  if write(song) == code { song } else { none }
}

fn parse_pattern(meter: Str, bars: Str, rows: Str) -> Pattern? {
  var written = Pattern(try Meter.from_name(meter), try Bars.of(try bars.to_int()))
  for index, row in rows.split('_').list() { written.write_row(try Piece.all.get(index), row) }
  written
}

fn parse_kit(spots: Str, pedal: Str) -> Kit? {
  var setup = Kit { spots: [Spot { x: 0, y: 0 }; piece_count], has_double_pedal: pedal == "double" }
  for index, spot in spots.split('_').list() {
    if index >= piece_count { return none }
    (x, some(y)) = spot.cut('.') else return none
    setup.spots[index] = Spot { x: try Across.of(try x.to_int()), y: try Along.of(try y.to_int()) }
  }

  setup
}

fn parse_drummer(words: [Str]) -> Drummer? {
  name = try words.last()
  figures = parse_figures(words[0])
  grip = if words.has("crossed") { Grip.crossed } else { :open_handed }
  if name == "own" { return Drummer { profile: :own(try figures), grip } }
  Drummer { profile: :ready_made(try Skill.from_name(name), figures), grip }
}

fn parse_figures(word: Str) -> Figures? {
  (limbs, some(pace)) = word.cut_last('_') else return none
  [a, b, c, d] = limbs.split('_').list().filter_map(parse_speeds) else return none
  Figures { speeds: [a, b, c, d], pace: try Skill.from_name(pace) }
}

fn parse_speeds(word: Str) -> Speeds? {
  (first, some(second)) = word.cut('.') else return none
  (run, double) = (try Speed.of(try first.to_int()), try Speed.of(try second.to_int()))
  if run <= double { Speeds { run, double } } else { none }
}
