// Beats to start from.
import ./kit { Piece }
import ./pattern { Meter, Pattern }
import ./song { Tempo }

pub table Groove | label: Str               | meter: Meter | tempo: Tempo {
  demo           | "Songwriter's demo"      | :four_four   | 104
  backbeat       | "Plain backbeat"         | :four_four   | 112
  funk           | "Ghost-note funk"        | :four_four   | 92
  disco          | "Disco sixteenths"       | :four_four   | 122
  shuffle        | "Half-time shuffle"      | :triplets    | 128
  seven          | "Tom groove in seven"    | :seven_eight | 116
  metal          | "Double-kick metal"      | :four_four   | 165
  octopus        | "Written for an octopus" | :four_four   | 140
}

pub fn Groove.pattern(self) -> Pattern {
  var written = Pattern(@meter, 2)
  for piece in Piece.all { written.write_row(piece, tab(self, piece).replace(" ", "")) }
  written
}

table tab(groove: Groove, piece: Piece) -> Str {
  :demo     | :crash     => "X... .... .... x... .... .... .... ...."
  :demo     | :hi_hat    => "..x. x.x. x.x. x.x. x.x. x.x. x... ...."
  :demo     | :high_tom  => ".... .... .... .... .... .... ..xx ...."
  :demo     | :mid_tom   => ".... .... .... .... .... .... .... xx.."
  :demo     | :snare     => ".... X... .... X... .... X... xx.. ...."
  :demo     | :floor_tom => ".... .... .... .... .... .... .... ..xx"
  :demo     | :kick      => "x... ...x x.x. .... x.x. ..x. .... ...."

  :backbeat | :hi_hat    => "X.x. X.x. X.x. X.x. X.x. X.x. X.x. X.x."
  :backbeat | :snare     => ".... X... .... X... .... X... .... X..."
  :backbeat | :kick      => "x... .... x.x. .... x... ..x. x... ...."

  :funk     | :hi_hat    => "X.x. X.x. X.x. X.x. X.x. X.x. X.x. X.xx"
  :funk     | :snare     => ".... X..o .o.o X..o .o.. X..o .o.. X..."
  :funk     | :kick      => "x.x. ..x. ..x. .x.. x..x ..x. ..x. .x.."

  :disco    | :hi_hat    => "xxXx .xXx xxXx .xXx xxXx .xXx xxXx .xXx"
  :disco    | :snare     => ".... X... .... X... .... X... .... X..."
  :disco    | :kick      => "X... X... X... X... X... X... X... X..."

  :shuffle  | :ride      => "X.x X.x X.x X.x X.x X.x X.x X.x"
  :shuffle  | :snare     => ".o. .o. X.. .o. .o. .o. X.. .o."
  :shuffle  | :kick      => "x.. ..x ... ..x x.x ..x ... ..."
  :shuffle  | :hat_pedal => "... x.. ... x.. ... x.. ... x.."

  :seven    | :crash     => "X... .... .... .. .... .... .... .."
  :seven    | :high_tom  => ".... .... ..x. .. .... .... xx.. .."
  :seven    | :mid_tom   => ".... .... .... .. .... .... ..xx .."
  :seven    | :snare     => ".... X... .... X. .... X... .... Xx"
  :seven    | :floor_tom => "..x. x.x. x.x. x. x.x. x.x. .... .."
  :seven    | :kick      => "x... ..x. x... .. x... ..x. x... .."
  :seven    | :hat_pedal => "x... x... x... x. x... x... x... x."

  :metal    | :crash     => "X... .... .... .... .... .... .... ...."
  :metal    | :ride      => ".... X... X... X... X... X... X... X..."
  :metal    | :snare     => ".... X... .... X... .... X... .... X.X."
  :metal    | :kick      => "xxxx xxxx xxxx xxxx xxxx xxxx xxxx xxxx"

  :octopus  | :crash     => "X... ..x. .... x... X... ..x. .... ...x"
  :octopus  | :ride      => "x..x ..x. .x.. x..x x..x ..x. .x.. x..."
  :octopus  | :hi_hat    => "xxxx xxxx xxxx xxxx xxxx xxxx xxxx xxxx"
  :octopus  | :high_tom  => ".... .... ..x. .... .... .... xx.. ...."
  :octopus  | :snare     => ".... X... .... X... .... X... .... X.xx"
  :octopus  | :floor_tom => ".... ...x .... ..x. .... ...x ..xx ...."
  :octopus  | :kick      => "x.xx ..x. x..x .... x.xx ..x. x..x ..xx"

  _         | _          => ""
}
