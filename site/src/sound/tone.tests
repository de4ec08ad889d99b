import ../rules/layouts { Layout }

test "the hands sound different, but by less than a semitone" (force: Force) {
  left = of(Layout.standard.kit(), :snare, :left_hand, force)
  right = of(Layout.standard.kit(), :snare, :right_hand, force)
  expect 1.01 < right.pitch / left.pitch < 1.059
  expect left.brightest_hz < right.brightest_hz
}

test "a piece is heard from where it stands" {
  expect of(Layout.standard.kit(), :ride, :right_hand, :normal).pan > 0.3
  expect of(Layout.left_handed.kit(), :ride, :right_hand, :normal).pan < -0.3
}
