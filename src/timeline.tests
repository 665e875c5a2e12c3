import ./helpers { captions_of }

fn describe(cues: [Cue]) -> List<Text> {
  cues.map(cue => "{cue.span.start}-{cue.span.end} {cue.dialogue.map(one => one.words).join("|")}")
}

test "overlapping dialogue is cut into consecutive cues, with the earlier speaker first" {
  cues = flatten(captions_of([(20, 40, "a"), (10, 30, "b"), (50, 60, "c")]))
  expect describe(cues) == ["10-20 b", "20-30 b|a", "30-40 a", "50-60 c"]
}

test "dialogue keeps its shortest pause" {
  cues = flatten(captions_of([(0, 10, "No"), (0, 10, "No"), (11, 20, "No")]))
  expect describe(cues) == ["0-10 No", "11-20 No"]
}

test "no captions make no cues" { expect flatten([]).is_empty() }
