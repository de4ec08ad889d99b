import ./body { Skill }
import ./drummer { Drummer }
import ./helpers { bar_of, played, troubles }
import ./kit { Piece }
import ./layouts { Layout }
import ./song { Song, Tempo }
import ./top_tempo

fn roll_on(piece: Piece, tempo: Tempo, skill: Skill = :gigging) -> Song {
  Song { ..bar_of(tempo, [(piece, "x".repeat(16))]), drummer: Drummer(skill) }
}

test "the right hand has a roll on the ride until it would be rushed, and then they take turns" {
  (tempo, hands, stretches) = each(
    (86, "RR", 0),
    (90, "RR", 0),
    (97, "RR", 0),
    (105, "RR", 0),
    (117, "RR", 0),
    (118, "RL", 8),
  )
  song = roll_on(:ride, tempo)
  expect played(song, :ride) == hands.repeat(8)
  expect troubles(song) == List.filled(stretches, :stretched(:left_hand))
  expect top_tempo.find(song).tempo == 272
}

test "an easy roll has nothing amber, on any piece and for any drummer" {
  (piece, tempo, skill, layout, hands) = each(
    (Piece.crash, 90, Skill.gigging, Layout.standard, "LL"),
    (:hi_hat, 90, :gigging, :stadium, "LL"),
    (:ride, 64, :beginner, :standard, "RR"),
    (:ride, 120, :virtuoso, :standard, "RR"),
    (:snare, 90, :gigging, :standard, "RL"),
  )
  song = Song { ..roll_on(piece, tempo, skill: skill), kit: layout.kit() }
  expect played(song, piece) == hands.repeat(8) and troubles(song) == []
}

test "a slow roll on the hi-hat isn't lopsided" {
  row = played(roll_on(:hi_hat, 40, skill: :virtuoso), :hi_hat)
  expect ["RL", "LR", "LL", "RR"].any(hands => row == hands.repeat(8))
}
