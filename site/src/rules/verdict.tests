import ./body { Skill }
import ./drummer { Drummer, Grip }
import ./grooves { Groove }
import ./helpers { scattered, with_speeds }
import ./layouts { Layout }

test "every groove but the octopus is ordinary, for each ready-made drummer and kit" {
  set_time_limit(120s)
  groove = each(Groove.all)
  var song = Song { pattern: groove.pattern(), kit: Layout.standard.kit(), tempo: groove.tempo }
  if groove == :octopus {
    expect of_ordinary(song) is none
    return
  }

  for layout in Layout.all {
    for skill in Skill.all {
      for grip in Grip.all {
        (song.kit, song.drummer) = (layout.kit(), Drummer { ..Drummer(skill), grip })
        expect [50, 58, 66, 75].all(swing => of_ordinary(Song { ..song, swing }) is not none)
      }
    }
  }
}

test "a full grid is dense at any tempo, and so is a sparse beat that's hard to work out" {
  expect of_ordinary(scattered(0, 100, 40)) is none
  var song = scattered(0, 15, 280)
  song.drummer = with_speeds(song.drummer, :left_hand, 40, 250)
  expect song.pattern.hits.size < 50 and of_ordinary(song) is none
}

test "the quick verdict is the full one, if there is one" {
  var compared = 0
  for seed in 0..100 {
    song = scattered(seed, 2 + seed % 20, 40 + seed * 7 % 261)
    quick = of_ordinary(song) else continue
    expect quick == of(song)
    compared += 1
  }

  expect 30 < compared < 100
}
