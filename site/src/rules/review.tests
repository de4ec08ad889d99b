import ./grooves { Groove }
import ./helpers { Tangle, at, bar_of, phrase, strokes_of, swung, troubles, with_grip }
import ./kit { Piece, Spot }
import ./layouts { Layout }
import ./model
import ./planner
import ./remarks

test "a double on the kick is easy, then rushed, then impossible" {
  trip = Trip {
    limb: :right_foot,
    from: at(0, :kick),
    to: at(1, :kick),
    is_double: true,
    needs_ms: 100,
    has_ms: 117,
  }

  // 127.5 is 85% of 150.
  expect troubles(bar_of(127, [(:kick, "xx")])) == []
  expect troubles(bar_of(128, [(:kick, "xx")])) == [:rushed(trip)]
  expect troubles(bar_of(150, [(:kick, "xx")])) == [:rushed(Trip { ..trip, has_ms: 100 })]
  expect troubles(bar_of(151, [(:kick, "xx")])) == [:no_time(Trip { ..trip, has_ms: 99 })]
}

// Triplets at 258 bpm are as fast as sixteenths at 193.5, which is just 86% of 225.
test "a run that takes just 86% of its time is rushed, though that isn't whole nanoseconds" {
  var song = Song { ..bar_of(258, []), pattern: pattern.Pattern(:triplets, 1) }
  song.pattern.write_row(:kick, "xxx")
  song.drummer = helpers.with_speeds(song.drummer, :right_foot, 225, 225)
  expect troubles(song).count(trouble => trouble is :rushed(_)) == 2
}

test "a drum that's moved away is a stretch, and then out of reach" {
  var song = bar_of(90, [(:snare, "x")])
  song.kit.spots[Int(Piece.snare)] = Spot { x: 19, y: -110 }
  expect troubles(song) == [:stretched(:right_hand)]
  song.kit.spots[Int(Piece.snare)] = Spot { x: 19, y: -115 }
  expect troubles(song) == [:out_of_reach]
}

test "a third hit finds both hands busy" {
  song = bar_of(90, [(:ride, "x"), (:hi_hat, "x"), (:snare, "x")])
  expect troubles(song) == [:outnumbered([:left_hand, :right_hand])]
}

fn remarks_on_silence(song: Song) -> List<Text> {
  remarks.gather(findings(planner.work_out(song)))
    .filter(remark => remark.is_silent)
    .map(remark => "{remark.piece.label}: {remark.text}")
}

test "a remark tells a double that's too quick from a third stroke in a row" {
  expect remarks_on_silence(bar_of(151, [(:kick, "xx")]))
    == ["Kick: My right foot needs 100 ms for a double, and has only 99. That's too quick."]
  third = ", and has only 125. That would be a third stroke in a row."
  expect remarks_on_silence(bar_of(120, [(:kick, each("xxx", ".xxx", "..xxx"))]))
    == ["Kick: My right foot needs 135 ms between strokes{third}"]
  expect remarks_on_silence(bar_of(120, [(:kick, "xx.............x")]))
      .map(it => it.ends_with(third))
    == [true]
}

// An eighth is 300 ms at 100 bpm, and a foot's double takes 100.
test "swing makes a double into the beat rushed and then too quick, and one out of it easier" {
  (swing, remark) = each(
    (61, "My right foot needs 100 ms for a double, and has 117. That's tight."),
    (66, "My right foot needs 100 ms for a double, and has 102. That's tight."),
    (67, "My right foot needs 100 ms for a double, and has only 99. That's too quick."),
  )
  song = bar_of(100, [(:kick, each("...xx", "x..............x"))])
  expect troubles(swung(song, 60)) == []
  said = findings(planner.work_out(swung(song, swing))).map(remarks.explain)
  expect said.map(it => it.replace(" as the loop comes round", "")) == [remark]
  expect troubles(swung(bar_of(151, [(:kick, "xx")]), swing)) == []
}

test "a third stroke makes the other two rushed, where a double wasn't" {
  expect troubles(bar_of(104, [(:kick, "xx")])) == []
  expect findings(planner.work_out(bar_of(104, [(:kick, "xxx")]))).map(remarks.explain)
    == List.filled(
      2,
      "My right foot needs 135 ms between strokes, and has 144. That's tight for a third stroke in a row.",
    )
}

// It's 65 cm from the crash to the snare, which takes 201 ms. That's a step at 74 bpm.
test "a hit that's lost for lack of time says so, even if a lesser one stands in for it" {
  song = bar_of(74, [(:ride, "x"), (:hi_hat, "x"), (:snare, "x"), (:crash, "...............x")])
  expect remarks_on_silence(song) == ["Hi-hat: I only have two hands, and both are busy."]
  expect remarks_on_silence(Song { ..song, tempo: 75 }) == [
    "Ride: My right hand is busy. My left hand needs 201 ms from crash to snare"
      + " as the loop comes round, and has only 200.",
  ]
}

test "the arms cross if the other hand has only just played, even over the seam" {
  (snare_step, crossings) = each((15, 1), (8, 0))
  var song = bar_of(90, [(:hi_hat, "x")])
  song.pattern.set(at(snare_step, :snare), :normal)
  var sticking = Sticking(song)
  sticking.offer(at(0, :hi_hat), :right_hand)
  sticking.offer(at(snare_step, :snare), :left_hand)
  expect findings(sticking).count(finding => finding.trouble == :crossed(:right_hand)) == crossings
}

test "a crossed grip is at ease over the snare, but only with its own hand on the hi-hat" {
  (layout, under, crossings) =
    each((Layout.standard, Piece.snare, 0), (:standard, :mid_tom, 2), (:left_handed, :snare, 0))
  song = Song { ..bar_of(90, [(:hi_hat, "x"), (under, "x")]), kit: layout.kit() }
  hand = if layout == :standard { Limb.right_hand } else { :left_hand }
  for (gripped, expected) in [(with_grip(song, :crossed), crossings), (copy song, 2)] {
    var sticking = Sticking(gripped)
    sticking.offer(at(0, :hi_hat), hand)
    sticking.offer(at(0, under), hand.partner())
    expect findings(sticking).count(it => it.trouble is :crossed(_)) == expected
  }
}

test "an awkward passage can run over the seam" {
  song = bar_of(280, [(:kick, "x.............x.")])
  expect awkward_steps(song, findings(planner.work_out(song))) == Set<Step>.of([14, 15, 0])
}

test "just the silent hits are called silent, and a lack of time is a real one" (tangle: Tangle) {
  sticking = planner.work_out(tangle.song(12))
  found = findings(sticking)
  expect found.count(finding => finding.is_silent()) == sticking.silent_hits().size
  for finding in found {
    expect finding.is_silent() != sticking.limbs.has(finding.hit)
    if finding.trouble is :no_time(trip) { expect trip.needs_ms > trip.has_ms > 0 }
    if finding.trouble is :rushed(trip) { expect trip.needs_ms <= trip.has_ms }
    if finding.trip() is some(trip) {
      time = model.needs(sticking.song, trip.limb, trip.from, trip.to, is_double: trip.is_double)
      least_shown = if finding.is_silent() { trip.has_ms + 1 } else { 0 }
      expect trip.has_ms
        == model.time_until(sticking.song, trip.from, trip.to) * 1200
          / model.steps_per_minute(sticking.song)
      expect trip.needs_ms == max(time.ms / time.per, least_shown)
      expect not trip.is_double or trip.from.piece == trip.to.piece
      expect [trip.from, trip.to].any(hit => sticking.limbs.get(hit) == trip.limb)
    }
  }
}

// The search avoids most awkwardness, so this goes through the stickings that it passed over too.
test "a stroke is awkward just when the model finds it rushed, crossed or a stretch" {
  var seen = Set<Text>()
  for seed in 0..600 {
    song = phrase(seed, if seed % 4 == 0 { :feet } else { :hands }, 5)
    for strokes in model.stickings(song, model.attempted(song)) {
      var sticking = Sticking(song)
      for stroke in strokes { sticking.offer(stroke.hit, stroke.limb) }
      expect strokes_of(sticking) == strokes

      found = findings(sticking)
      for stroke in strokes {
        kind = kind_of(found.first_where(finding => finding.hit == stroke.hit)?.trouble)
        expect kind == model.awkwardness(song, strokes, stroke)
        seen.add(kind)
      }
    }
  }

  expect seen.size == 4
}

fn kind_of(trouble: Trouble?) -> Text {
  match trouble {
    none => "easy"
    some(:rushed(_)) => "rushed"
    some(:crossed(_)) => "crossed"
    some(:stretched(_)) => "stretched"
    else => "silent"
  }
}

test "only the grooves that are meant to be unplayable have silent hits" {
  unplayable = Groove.all.filter(groove => {
    song = Song { ..bar_of(groove.tempo, []), pattern: groove.pattern() }
    not planner.work_out(song).silent_hits().is_empty()
  })

  expect unplayable == [:demo, :metal, :octopus]
}
