import ./helpers/captions { captions_of }
import ./timing { Span }

fn cue_of(dialogue: [Str], signs: [Str] = []) -> Cue {
  Cue {
    span: Span { start: 0, end: 9 },
    dialogue: captions_of(dialogue.map(text => (0, 9, text))),
    signs: captions_of(signs.map(text => (0, 9, text))),
  }
}

test "dialogue that doesn't fit gives up its breaks, and then shares a line" {
  cue = cue_of(["a|b", "c", "d"])
  expect lay_out(cue, Player { lines: 4 }) == ["a", "b", "c", "d"]
  expect lay_out(cue, Player { lines: 3 }) == ["a b", "c", "d"]
  expect lay_out(cue, Player { lines: 2 }) == ["a b", "c / d"]
  expect lay_out(cue, Player { lines: 1 }) == ["a b / c / d"]
}

test "a sign goes above the dialogue in brackets, and gives up its breaks first" {
  cue = cue_of(["a|b"], signs: ["Keep|out"])
  expect lay_out(cue, Player { lines: 4 }) == ["[Keep", "out]", "a", "b"]
  expect lay_out(cue, Player { lines: 3 }) == ["[Keep out]", "a", "b"]
  expect lay_out(cue_of([], signs: ["[Exit]"]), Player { lines: 2 }) == ["[Exit]"]
}

test "dialogue takes the first layout that fits the width" {
  cue = cue_of(["a|b cc", "d"])
  expect lay_out(cue, Player { lines: 4, width: 3 }) == ["a", "b", "cc", "d"]
  expect lay_out(cue, Player { lines: 3, width: 3 }) == ["a b", "cc", "d"]
  expect lay_out(cue, Player { lines: 2, width: 6 }) == ["a b cc", "d"]
  expect lay_out(cue_of(["aa bb cc dd", "e"]), Player { lines: 2, width: 9 })
    == ["aa bb cc", "dd / e"]
}

test "dialogue that fits no layout takes the first that would fit the least width" {
  player = Player { lines: 2, width: 1 }
  expect lay_out(cue_of(["a|bb ccc dd"]), player) == ["a bb", "ccc dd"]
  expect lay_out(cue_of(["aa bb|cc"]), player) == ["aa bb", "cc"]
  expect lay_out(cue_of(["aa bb cc dd", "e"]), player) == ["aa bb cc", "dd / e"]
}

test "a sign keeps its own breaks only if its wrapped lines all fit" {
  cue = cue_of(["a"], signs: ["No|way out"])
  expect lay_out(cue, Player { lines: 4, width: 7 }) == ["[No", "way", "out]", "a"]
  expect lay_out(cue, Player { lines: 3, width: 7 }) == ["[No way", "out]", "a"]
}
