// Follows a limb's part a stroke at a time, to tell whether any of it is rushed. That depends on
// whether a gap is a double's. The rule is that of `doubles.is_double`, but here it can't be asked
// until the gaps on both sides are known, so a gap keeps both answers until then.
import ./amber
import ./body { Limb }
import ./doubles
import ./pattern { Hit }
import ./song { Song }

// The time from one of a limb's strokes to its next, and whether that's comfortable as an ordinary
// move and as a double. If it can't be a double, those are the same.
pub data Gap { slices: Int, suits_run: Bool, suits_double: Bool } where suits_run or suits_double

// A gap that's comfortable either way is longer than any that isn't, so these are all alike.
const long = Gap { slices: Int.max_value(), suits_run: true, suits_double: true }

// Returns none if the move is rushed whatever comes before and after it.
pub fn gap(song: Song, limb: Limb, from: Hit, to: Hit) -> Gap? {
  suits_run = not amber.is_rushed(song, limb, from, to, is_double: false)
  suits_double = not amber.is_rushed(song, limb, from, to, is_double: true)
  if suits_run and suits_double { return long }
  if not (suits_run or suits_double) { return none }
  found = Gap { slices: song.slices_between(from.step, to.step), suits_run, suits_double }
  if from.piece == to.piece { found } else { found.as_run() }
}

fn Gap.as_run(self) -> Gap? {
  if @suits_run { Gap { ..self, suits_double: true } } else { none }
}

// Returns none if this neighbor rules out a double, and the gap is then sure to be rushed.
fn Gap.beside(self, neighbor: Gap) -> Gap? {
  if doubles.is_allowed_beside(@slices, neighbor.slices) { self } else { @as_run() }
}

// Whether it's comfortable, if it's already been put beside its other neighbor.
fn Gap.is_easy_beside(self, last_neighbor: Gap) -> Bool {
  @beside(last_neighbor)?.suits_double else false
}

// The gaps of a part that still lack a neighbor. None of those between them is rushed.
pub type Gaps = empty | only(Gap) | ends(first: Gap, latest: Gap)

// Returns none if that leaves a stroke rushed.
pub fn Gaps.followed_by(self, next: Gap) -> Gaps? {
  match self {
    :empty => Gaps.only(next)
    :only(first) => Gaps.ends(try first.beside(next), try next.beside(first))
    :ends(first, latest) if latest.is_easy_beside(next) => Gaps.ends(first, try next.beside(latest))
    else => none
  }
}

// Whether nothing is rushed, if this is the gap from the part's last stroke round to its first.
pub fn Gaps.can_close(self, seam: Gap) -> Bool {
  (first, latest) = match self {
    :empty => (seam, seam)
    :only(sole) => (sole, sole)
    :ends(first, latest) => (first, latest)
  }

  first.is_easy_beside(seam)
    and latest.is_easy_beside(seam)
    and (seam.beside(latest)?.is_easy_beside(first) else false)
}

// What a gap asks of its missing neighbor. That can leave out its length. A gap that doesn't suit a
// run needs long neighbors. One that does, and isn't long, takes between 85% and 86% of its time,
// and only one gap to or from a step can.
type Kind = long | double_only | either | run_only

const kind_count = Kind.all.size

fn Gap.kind(self) -> Kind {
  if self == long { return :long }
  if not @suits_run { :double_only } else if @suits_double { :either } else { :run_only }
}

// There's a position for each pair of kinds, and after those, one for a lone gap.
const lone_gap_position = kind_count * kind_count
pub const position_count = lone_gap_position + 1
pub type Position = Int where 0 <= it < position_count

// Sums up what the gaps ask of their missing neighbors.
pub fn Gaps.position(self) -> Position {
  match self {
    :empty => position_of_ends(:long, :long)

    // This gap mustn't be a double, and one neighbor that's as short sees to that, on either side.
    // Two such ends would need one each, so they aren't alike. This rests on reasoning alone: no
    // drawn beat has failed without it.
    :only(sole) if not sole.suits_double => lone_gap_position
    :only(sole) => position_of_ends(sole.kind(), sole.kind())
    :ends(first, latest) => position_of_ends(first.kind(), latest.kind())
  }
}

fn position_of_ends(first: Kind, latest: Kind) -> Position {
  claim result / kind_count == Int(first) and result % kind_count == Int(latest)

  Int(first) * kind_count + Int(latest)
}
