import ./helpers/captions as helpers { captions_of }
import ./player { LineLimit }
import ./helpers/formats { Rows }
import ./wrapping { Width }

fn cues_for(
  dialogue: Rows,
  signs: Rows = [],
  max_lines: LineLimit = 2,
  width: Width? = none,
) -> List<Text> {
  flatten(captions_of(dialogue), captions_of(signs), Player { lines: max_lines, width })
    .map(cue => {
      texts = cue.signs.map(one => "[{one.words}]") + cue.dialogue.map(one => one.words)
      "{cue.span.start}-{cue.span.end} {texts.join("|")}"
    })
}

test "overlapping dialogue is cut into consecutive cues, with the earlier speaker first" {
  expect cues_for([(20, 40, "a"), (10, 30, "b"), (50, 60, "c")])
    == ["10-20 b", "20-30 b|a", "30-40 a", "50-60 c"]
}

test "dialogue keeps its shortest pause" {
  expect cues_for([(0, 10, "No"), (0, 10, "No"), (11, 20, "No")]) == ["0-10 No", "11-20 No"]
}

test "no captions make no cues" { expect cues_for([]).is_empty() }

test "a sign shares the screen with one line of dialogue, and gives way to two" {
  expect cues_for([(1000, 2000, "a"), (2000, 3000, "b|c")], [(0, 4000, "Exit")])
    == ["0-1000 [Exit]", "1000-2000 [Exit]|a", "2000-3000 b c", "3000-4000 [Exit]"]
}

test "a sign that's never shown doesn't cut the dialogue" {
  expect cues_for([(0, 3000, "a|b")], [(1000, 2000, "Exit")]) == ["0-3000 a b"]
}

test "a sign comes back only for half a second or more" {
  dialogue: Rows = [(0, 1000, "a"), (1499, 2000, "b"), (2500, 3000, "c")]
  expect cues_for(dialogue, [(0, 3000, "Exit")], max_lines: 1)
    == ["0-1000 a", "1499-2000 b", "2000-2500 [Exit]", "2500-3000 c"]
}

test "a longer sign gives way to a shorter one, but not to a flash" {
  signs: Rows = [(0, 4000, "Long"), (1000, 2000, "Short"), (3000, 3100, "No"), (5000, 5100, "Yes")]
  expect cues_for([], signs, max_lines: 1)
    == ["0-1000 [Long]", "1000-2000 [Short]", "2000-4000 [Long]", "5000-5100 [Yes]"]
}

test "a sign that repeats the dialogue isn't shown beside it" {
  expect cues_for([(0, 1000, "Stop")], [(0, 2000, "Stop")]) == ["0-1000 Stop", "1000-2000 [Stop]"]
}

test "a sign gets the lines that wrapped dialogue leaves, and none if that's too wide" {
  dialogue: Rows = [(0, 1000, "ab cde"), (1000, 2000, "abc def"), (2000, 3000, "abcdefg")]
  expect cues_for(dialogue, [(0, 3000, "Exit")], width: 6)
    == ["0-1000 [Exit]|ab cde", "1000-2000 abc def", "2000-3000 abcdefg"]
}

test "a sign that needs too many lines leaves them for the next" {
  signs: Rows = [(0, 1000, "Keep out"), (0, 2000, "Exit"), (1000, 2000, "Way in")]
  expect cues_for([(0, 1000, "a")], signs, width: 6) == ["0-1000 [Exit]|a", "1000-2000 [Way in]"]
}

test "a sign is measured with its brackets and its shortened arrows" {
  expect cues_for([], [(0, 1000, each("Exits", "abc de fgh"))], width: 6).is_empty()
  expect cues_for([], [(0, 1000, each("[Exit]", "Go--->"))], width: 6).size == 1
}
