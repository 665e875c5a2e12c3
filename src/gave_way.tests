import ./helpers/captions { captions_of }
import ./player { Player }
import ./timeline
import ./helpers/formats { Rows }

// The list's rows, for a player with one line.
fn rows_for(dialogue: Rows, signs: Rows) -> List<Text> {
  cues = timeline.flatten(captions_of(dialogue), captions_of(signs), Player { lines: 1 })
  format(find(captions_of(signs), cues)).lines()[1..].map(row => row.replace("\t", " "))
}

test "each absence is listed, in order of time" {
  dialogue: Rows = [(1000, 2000, "a"), (2000, 3000, "b"), (5000, 7000, "c")]
  expect rows_for(dialogue, [(0, 6000, "Exit"), (1500, 2500, "Keep|out")]) == [
    "00:00:01,000 00:00:03,000 part 1 Exit",
    "00:00:01,500 00:00:02,500 whole 2 Keep out",
    "00:00:05,000 00:00:06,000 part 1 Exit",
  ]
}

test "a pause that's too short for a sign counts as part of its absence" {
  expect rows_for([(0, 1000, "a"), (1100, 2000, "b")], [(0, 2100, "Exit")])
    == ["00:00:00,000 00:00:02,100 whole 1 Exit"]
}

test "a sign isn't listed while it's shown, or while the dialogue has its words" {
  expect rows_for([(0, 1000, "Stop")], [(0, 2000, "Stop")]).is_empty()
}
