// Wraps a text by trying every way to break it. This calls none of the program's code, and only
// knows the characters that the tests use.
const wide = "駅前、。「」감사"
const hangul = "감사"
const mark = '\u{301}'

pub fn columns(line: Str) -> Int {
  line.char_list().sum(c => if c == mark { 0 } else if wide.contains("{c}") { 2 } else { 1 })
}

pub fn widest(lines: [Text]) -> Int { lines.map(line => columns(line)).max() else 0 }

fn is_break(line: Str, rest: Str, is_at_space: Bool) -> Bool {
  before = line.char_list().last_where(c => c != mark) else ' '
  after = rest.chars.first() else return false
  if "/!?:;»、。，！？」』）".contains("{after}") or "«「『（".contains("{before}") { return false }
  is_at_space or [before, after].all(c => wide.contains("{c}") and not hangul.contains("{c}"))
}

// Every way to break the text into this many lines that fit. Those that break earlier come first.
fn ways(text: Str, width: Int, count: Int) -> List<List<Text>> {
  if count == 1 {
    return if columns(text) <= width { [[text]] } else { [] }
  }

  var found = List<List<Text>>(), line = ""
  for c in text.chars {
    if columns(line) > width { break }
    rest = text[line.size..].trim_prefix(" ")
    if line != "" and not line.ends_with(" ") and is_break(line, rest, is_at_space: c == ' ') {
      for others in ways(rest, width, count - 1) { found.push([line] + others) }
    }

    line.push_char(c)
  }

  found
}

// Wraps each text separately. Returns none unless that takes at most `max_lines` lines that fit.
pub fn wrap_slowly(texts: [Text], width: Int, max_lines: Int) -> List<Text>? {
  text = texts.first() else return []
  for count in 1..=max_lines {
    if ways(text, width, count).min_by(lines => widest(lines)) is some(best) {
      return best + try wrap_slowly(texts[1..], width, max_lines - count)
    }
  }

  none
}
