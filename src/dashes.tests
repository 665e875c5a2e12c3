test "only the dash that starts a line is tied, and only to the next word that can be seen" {
  expect tie_dashes(["- a - b", "-c d", "-- e", "—", "f g"]).keys() == [1, 9]
  expect tie_dashes(["\u{200F} –\u{200F} \u{200B} a b"]).keys() == [2, 3]
  expect tie_dashes(["- \u{AD} a", "-\u{3164} b"]).keys() == [1]
}
