// Signs that are typed, erased or counted, frame by frame.
import server/scenarios
import ../helpers/command { expect_track }
import ../helpers/formats { Rows }

test "typing with a block cursor is one sign" with scenarios {
  expect_track(
    "Sign",
    [
      (7000, 7100, "R█"),
      (7100, 7200, "Re█"),
      (7200, 7300, "Rea█"),
      (7300, 7400, "Read█"),
      (7400, 7500, "Ready█"),
      (7500, 9000, "Ready"),
    ],
    [(7000, 9000, "[Ready]")],
  )
}

test "a sign that's typed in angle brackets is still one sign" with scenarios {
  expect_track(
    "Sign",
    [(0, 100, "<"), (100, 200, "<G"), (200, 300, "<Go"), (300, 900, "<Go>")],
    [(0, 900, "[‹Go›]")],
  )
}

test "a counter goes on past a comma or a minus sign" with scenarios {
  expect_track(
    "Sign",
    [
      (1000, 1100, "700 yen"),
      (1100, 1200, "900 yen"),
      (1200, 1300, "1,100 yen"),
      (1300, 3000, "1,300 yen"),
      (4000, 4100, "2°C"),
      (4100, 4200, "0°C"),
      (4200, 4300, "-2°C"),
      (4300, 6000, "-3°C"),
    ],
    [(1000, 3000, "[1,300 yen]"), (4000, 6000, "[-3°C]")],
  )
}

test "a number that's typed and at once erased is shown whole" with scenarios {
  lengths = [1, 2, 3, 4, 4, 6, 7, 8, 7, 6, 4, 4, 3, 2, 1]
  room: Rows =
    List.filled_by(lengths.size, i => (1000 + i * 100, 1100 + i * 100, "Room 123"[..lengths[i]]))
  counter: Rows = [(4000, 4100, "HP 100"), (4100, 4200, "HP 10"), (4200, 6000, "HP 1")]
  expect_track("Sign", room + counter, [(1000, 2500, "[Room 123]"), (4000, 6000, "[HP 1]")])
}

test "a sign that flickers, counts back, or is erased for the next is shown steadily"
    with scenarios {
  expect_track(
    "Sign",
    [
      (1000, 1040, "Bus"),
      (1140, 2000, "Bus"),
      (2110, 3000, "Bus"),
      (4000, 4040, "HP 1"),
      (4040, 4080, "HP 2"),
      (4080, 5000, "HP 1"),
      (6000, 7000, "Hey!"),
      (7000, 7040, "He"),
      (7040, 7080, "H"),
      (7080, 7120, "Ho"),
      (7120, 8000, "Hop"),
    ],
    [
      (1000, 2000, "[Bus]"),
      (2110, 3000, "[Bus]"),
      (4000, 5000, "[HP 1]"),
      (6000, 7040, "[Hey!]"),
      (7040, 8000, "[Hop]"),
    ],
  )
}

test "a break between wide characters keeps frames apart, unless a copy has it too" with scenarios {
  expect_track(
    "Sign",
    [
      (1000, 1100, `東京\N駅`),
      (1100, 2000, "東京駅前"),
      (3000, 3100, `東京\N駅`),
      (3100, 4000, "東京駅前"),
      (3100, 4000, `東京\N駅前`),
    ],
    [(1000, 1100, "[東京\n駅]"), (1100, 2000, "[東京駅前]"), (3000, 4000, "[東京駅前]")],
  )
}
