import ./models/wrapping { widest, wrap_slowly }

fn untied(texts: [Text]) -> List<Passage> { texts.map(text => Passage { text }) }

// The text's lines with bars between them, when there are lines to spare.
fn wrapped(text: Str, width: Width) -> Text {
  fit(untied([text]), width, max_lines: 99).lines.join("|")
}

test "a text takes the fewest lines, as even as they can be, and breaks early on a tie" {
  expect wrapped("one two three", 13) == "one two three"
  expect wrapped("one two three", 12) == "one two|three"
  expect wrapped("a b c d e f", 10) == "a b c|d e f"
  expect wrapped("tick tock tick", 12) == "tick|tock tick"
  expect wrapped("a b c d e", 3) == "a|b c|d e"
}

test "a wide character takes two columns, a mark none, and a joined emoji two" {
  expect lines_needed("駅 a", 4) == 1 and lines_needed("駅 a", 3) == 2
  expect lines_needed("cafe\u{301} au", 7) == 1 and lines_needed("cafe\u{301} au", 6) == 2
  expect lines_needed("👨\u{200D}👩\u{200D}👧 a", 4) == 1
}

test "only a space, or two wide characters that aren't Hangul, allow a break" {
  expect wrapped("駅前駅", 4) == "駅|前駅"
  expect wrapped("か\u{3099}き👍🏽", 2) == "か\u{3099}|き|👍🏽"
  expect lines_needed(each("감사", "駅감", "감駅", "駅a", "[駅", "a-b", "กำกำ", "ｶﾞｶﾞ"), 2) is none
}

test "some marks stay with what's before them, and some with what follows" {
  gap = each("", " ")
  for closer in "/!?:;»、。，！？」』）".chars { expect lines_needed("駅{gap}{closer}", 2) is none }
  for opener in "«「『（".chars { expect lines_needed("{opener}{gap}駅", 2) is none }
  expect wrapped("駅。{gap}「駅", 4) == "駅。|「駅"
}

test "a tied word stays with the one before, but can still break between wide characters" {
  first = Passage { text: "a b" }
  expect fit([first, Passage { text: "c d e", ties: [4] }], 3, 9).lines == ["a b", "c", "d e"]
  expect fit([first, Passage { text: "c d e", ties: [2] }], 3, 9).lines == ["a b", "c d", "e"]
  expect fit([Passage { text: "- 駅前", ties: [2] }], 4, 9).lines == ["- 駅", "前"]
  expect lines_needed("- ab", 3) == 2 and lines_needed("- ab", 3, [2]) is none
}

test "texts that don't fit are wrapped for the least width at which they do" {
  expect fit(untied(["abcdef g h", "i j k l"]), 2, max_lines: 4)
    == Wrapped { lines: ["abcdef", "g h", "i j", "k l"], width: 6 }
  expect fit(untied(["abcdef g h", "i j k l"]), 2, max_lines: 3)
    == Wrapped { lines: ["abcdef", "g h", "i j k l"], width: 7 }
}

test "no line has only invisible characters" {
  blank = each("\u{200B}", "\u{FEFF}", "\u{202B}", "\u{FE0F}", "\u{34F}")
  expect wrapped("{blank} ab", 2) == "{blank}ab"
  expect wrapped("ab {blank}", 2) == "ab{blank}"
  expect wrapped("ab {blank} {blank} cd", 2) == "ab{blank}{blank}|cd"
  expect wrapped("ab {blank} cd", 3) == "ab|{blank} cd"
}

test "the width and the number of lines may be as large as any number" {
  expect fit(untied(["a b"]), Int.max_value(), 1).lines == ["a b"]
  expect fit(untied(["a b"]), 1, Int.max_value()).lines == ["a", "b"]
}

table Scrap | text: Str {
  letter    | "a"
  word      | " bc "
  long_word | " defg "
  space     | " "
  accented  | "e\u{301}"
  kanji     | "駅"
  two_kanji | "駅前"
  marked    | "前\u{301}"
  hangul    | "감"
  comma     | "、"
  question  | "?"
  slash     | " / "
  corner    | "「"
  guillemet | "«"
}

type Scraps = List<Scrap> where it.size <= 10
type Sample = List<Scraps> where it.size <= 3
type Narrow = Int where 1 <= it <= 14
type Spare = Int where 0 <= it <= 5

test "wrapping matches a model that tries every way" (sample: Sample, width: Narrow, spare: Spare) {
  texts = sample
    .map(scraps => scraps.map(scrap => scrap.text).join("").words().list().join(" "))
    .filter(text => text != "")
  for text in texts {
    expect lines_needed(text, width) == wrap_slowly([text], width, text.size)?.size
  }

  max_lines = texts.size + spare
  var least: Int = width
  while wrap_slowly(texts, least, max_lines) is none { least += 1 }
  result = fit(untied(texts), width, max_lines)
  expect result.lines == wrap_slowly(texts, least, max_lines)
  expect result.width == least == max(width, widest(result.lines))
}
