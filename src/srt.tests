import ./helpers { captions_of }
import ./player { Player }
import ./timing { Span }

fn cue_of(dialogue: [Str], signs: [Str] = []) -> Cue {
  Cue {
    span: Span { start: 0, end: 9 },
    dialogue: captions_of(dialogue.map(text => (0, 9, text))),
    signs: captions_of(signs.map(text => (0, 9, text))),
  }
}

test "cues are numbered, and each ends with a blank line" {
  cues = timeline.flatten(captions_of([(1000, 2500, "a|b"), (61_000, 62_000, "c")]), [], Player {
    lines: 2,
  })

  expect format(cues, 2)
    == "1\n00:00:01,000 --> 00:00:02,500\na\nb\n\n2\n00:01:01,000 --> 00:01:02,000\nc\n\n"
}

test "dialogue that doesn't fit gives up its breaks, and then shares a line" {
  cue = cue_of(["a|b", "c", "d"])
  expect lay_out(cue, 4) == ["a", "b", "c", "d"]
  expect lay_out(cue, 3) == ["a b", "c", "d"]
  expect lay_out(cue, 2) == ["a b", "c / d"]
  expect lay_out(cue, 1) == ["a b / c / d"]
}

test "a sign goes above the dialogue in brackets, and gives up its breaks first" {
  cue = cue_of(["a|b"], signs: ["Keep|out"])
  expect lay_out(cue, 4) == ["[Keep", "out]", "a", "b"]
  expect lay_out(cue, 3) == ["[Keep out]", "a", "b"]
  expect lay_out(cue_of([], signs: ["[Exit]"]), 2) == ["[Exit]"]
}
