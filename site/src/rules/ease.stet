// Follows a limb's part a stroke at a time, to tell whether any of it is rushed. That depends on
// whether a gap is a double's, which isn't known until the gaps on both sides of it are.
import ./body { Limb }
import ./effort
import ./pattern { Hit }
import ./song { Song }

// The time from one of a limb's strokes to its next, and whether that's comfortable as an ordinary
// move and as a double. If it can't be a double, those are the same.
pub data Gap { slices: Int, suits_run: Bool, suits_double: Bool } where suits_run or suits_double

// A gap that's comfortable either way is longer than any that isn't, so these are all alike.
const long = Gap { slices: Int.max_value(), suits_run: true, suits_double: true }

// Returns none if the move is rushed whatever comes before and after it.
pub fn gap(song: Song, limb: Limb, from: Hit, to: Hit) -> Gap? {
  suits_run = not effort.is_rushed(song, limb, from, to, is_double: false)
  suits_double = not effort.is_rushed(song, limb, from, to, is_double: true)
  if suits_run and suits_double { return long }
  if not (suits_run or suits_double) { return none }
  found = Gap { slices: song.slices_between(from.step, to.step), suits_run, suits_double }
  if from.piece == to.piece { found } else { found.as_run() }
}

fn Gap.as_run(self) -> Gap? {
  if @suits_run { Gap { ..self, suits_double: true } } else { none }
}

// A double needs a longer gap on each side. Returns none if this one is then sure to be rushed.
fn Gap.beside(self, neighbor: Gap) -> Gap? {
  if neighbor.slices > @slices { self } else { @as_run() }
}

// Whether it's comfortable, if it's already been put beside its other neighbor.
fn Gap.is_easy_beside(self, last_neighbor: Gap) -> Bool {
  @beside(last_neighbor)?.suits_double else false
}

// The gaps of a part that still lack a neighbor. None of those between them is rushed.
pub type Gaps = empty | only(Gap) | ends(first: Gap, latest: Gap)

// Returns none if that leaves a stroke rushed.
pub fn Gaps.followed_by(self, next: Gap) -> Gaps? {
  match self {
    :empty => Gaps.only(next)
    :only(first) => Gaps.ends(try first.beside(next), try next.beside(first))
    :ends(first, latest) if latest.is_easy_beside(next) => Gaps.ends(first, try next.beside(latest))
    else => none
  }
}

// Whether nothing is rushed, if this is the gap from the part's last stroke round to its first.
pub fn Gaps.can_close(self, seam: Gap) -> Bool {
  (first, latest) = match self {
    :empty => (seam, seam)
    :only(sole) => (sole, sole)
    :ends(first, latest) => (first, latest)
  }

  first.is_easy_beside(seam)
    and latest.is_easy_beside(seam)
    and (seam.beside(latest)?.is_easy_beside(first) else false)
}

pub const position_count = 17

// Sums up what the gaps ask of their missing neighbors, in a number below `position_count`.
pub fn Gaps.position(self) -> Int {
  match self {
    :empty => 0

    // Here one neighbor that's as short is enough, on either side.
    :only(sole) if not sole.suits_double => 16
    :only(sole) => 4 * sole.kind() + sole.kind()
    :ends(first, latest) => 4 * first.kind() + latest.kind()
  }
}

// This can leave out the length. A gap that doesn't suit a run needs long neighbors. One that does,
// and isn't long, takes between 85% and 86% of its time, and only one gap to or from a step can.
fn Gap.kind(self) -> Int {
  if self == long { 0 } else if not @suits_run { 1 } else if @suits_double { 2 } else { 3 }
}
