// What the player can show, and how text is spelled for it.
import ./caption { are_lines, is_line }
import ./lookalikes { are_tag_free, is_tag_free }
import ./wrapping { Width }

// How many lines the player can show at once.
pub type LineLimit = Int where it >= 1

// If it has no width, a line of any length fits.
pub data Player { lines: LineLimit, width: Width? = none, dashes: Bool = false }

// What's left to compare once a text's arrows may have been shortened.
pub spec fn without_hyphens(text: [u8]) -> [u8] { text.filter(byte => byte != '-') }

pub spec fn in_brackets(words: [u8]) -> [u8] {
  if words.starts_with("[") and words.ends_with("]") { words } else { "[" + words + "]" }
}

// Square brackets tell a sign from speech. A sign that comes in brackets doesn't get a second pair.
pub fn bracket(take lines: List<Text>) -> List<Text> {
  require lines.size > 0
  proved require are_lines(lines)
  claim result.size == (old lines).size and are_lines(result)
  claim result.join(" ") == in_brackets((old lines).join(" "))
  claim if are_tag_free(old lines) { are_tag_free(result) }

  last = lines.size - 1
  if not (lines[0].starts_with("[") and lines[last].ends_with("]")) {
    proof join_with_prefix(lines, "[")
    lines[0].insert(0, "[")
    lines[last].push(']')
  }

  lines
}

// SRT has no escapes, and players take a line that has "-->" for the times of a new cue.
pub fn shorten_arrows(line: Str) -> Text {
  claim not result.contains("-->")
  claim if not line.contains("-->") { result == line }
  claim without_hyphens(result) == without_hyphens(line)
  claim if is_line(line) { is_line(result) }
  claim if is_tag_free(line) { is_tag_free(result) }

  if not line.contains("-->") { return line }

  var shortened = ""
  for c in line.chars {
    invariant _rest.size <= line.size and _rest == line[line.size - _rest.size..]
    invariant not shortened.contains("-->")
    invariant without_hyphens(shortened) == without_hyphens(line[..line.size - _rest.size])
    invariant if is_line(line) and _rest.size < line.size { is_line(shortened) }
    invariant shortened.last() == line.bytes[..line.size - _rest.size].last()

    if c == '>' {
      spec before = shortened

      while shortened.ends_with("--") {
        invariant shortened.size <= before.size and shortened == before[..shortened.size]
        invariant not shortened.contains("-->")
        invariant if not before.ends_with("--") { shortened == before }
        invariant if before.size > 0 { shortened.size > 0 }
        invariant without_hyphens(shortened) == without_hyphens(before)

        shortened.truncate(shortened.size - 1)
      }
    }

    shortened.push_char(c)
  }

  shortened
}

pub proof fn join_with_prefix(texts: [[u8]], prefix: [u8]) {
  require texts.size > 0
  claim texts.with_item_at(0, prefix + texts[0]).join(" ") == prefix + texts.join(" ")
}
