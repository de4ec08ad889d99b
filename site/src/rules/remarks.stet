// The findings in the drummer's own words.
import ./body { Limb }
import ./kit { Piece }
import ./pattern { Hit }
import ./review { Finding, Trip }

// Findings that would read alike are gathered in one remark.
pub data Remark { piece: Piece, is_silent: Bool, text: Text, findings: List<Finding> }

// The remarks on silent hits come first.
pub fn gather(findings: [Finding]) -> List<Remark> {
  var remarks = Map<(Piece, Text), Remark>()
  for finding in findings {
    (piece, text) = (finding.hit.piece, explain(finding))
    blank = Remark { piece, is_silent: finding.is_silent(), text, findings: [] }
    remarks.get_or_insert((piece, text), blank).findings.push(finding)
  }

  remarks.values().sorted_by(remark => not remark.is_silent)
}

pub fn explain(finding: Finding) -> Text {
  match finding.trouble {
    :out_of_reach => "I can't reach it. Drag it closer."
    :outnumbered(busy) => explain_busy(busy)
    :no_time(trip) => explain_no_time(finding.hit, trip)
    :rushed(trip) => "{explain_trip(trip)}, and has {trip.has_ms}. {tightness(trip)}"
    :crossed(limb) => "My {limb.label} has to cross over the other."
    :stretched(limb) => "My {limb.label} only just reaches its edge."
  }
}

fn explain_busy(busy: [Limb]) -> Text {
  match busy {
    [only] => "Only my {only.label} can reach it, and that's busy."
    else => "I only have two {busy[0].pair.name}, and both are busy."
  }
}

// If the move isn't to or from the silent hit, it's the one that would have freed the other limb.
fn explain_no_time(hit: Hit, trip: Trip) -> Text {
  var late = "{explain_trip(trip)}, and has only {trip.has_ms}."
  if trip.is_double { late.add(" That's too quick.") }
  if is_in_run(trip) { late.add(" That would be a third stroke in a row.") }
  if hit == trip.from or hit == trip.to { return late }
  "My {trip.limb.partner().label} is busy. {late}"
}

fn tightness(trip: Trip) -> Str {
  if is_in_run(trip) { "That's tight for a third stroke in a row." } else { "That's tight." }
}

// Two strokes on one piece fail to be a double only if another comes close before or after them.
fn is_in_run(trip: Trip) -> Bool { trip.from.piece == trip.to.piece and not trip.is_double }

fn explain_trip(trip: Trip) -> Text {
  (from, to) = (trip.from.piece.label.lower_ascii(), trip.to.piece.label.lower_ascii())
  way = if trip.is_double {
    "for a double"
  } else if from == to {
    "between strokes"
  } else {
    "from {from} to {to}"
  }

  seam = if trip.crosses_seam() { " as the loop comes round" } else { "" }
  "My {trip.limb.label} needs {trip.needs_ms} ms {way}{seam}"
}
