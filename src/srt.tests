import ./helpers/captions { captions_of }
import ./timeline

test "cues are numbered, and each ends with a blank line" {
  cues = timeline.flatten(captions_of([(1000, 2500, "a|b"), (61_000, 62_000, "c")]), [], Player {
    lines: 2,
  })

  expect format(cues, Player { lines: 2 }).text
    == "1\n00:00:01,000 --> 00:00:02,500\na\nb\n\n2\n00:01:01,000 --> 00:01:02,000\nc\n\n"
}
