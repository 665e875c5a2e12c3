// What the player can show, and how text is spelled for it.
import unicode
import ./caption { Caption, are_lines, is_line }
import ./lookalikes { are_tag_free, is_tag_free }
import ./wrapping { Ties, Width, is_blank, lines_needed }

// How many lines the player can show at once.
pub type LineLimit = Int where it >= 1

// If it has no width, a line of any length fits.
pub data Player { lines: LineLimit, width: Width? = none, dashes: Bool = false }

// Whether a cue with this many speakers gives each of them a dash.
pub fn Player.marks(self, speaker_count: Size) -> Bool { @dashes and speaker_count >= 2 }

// How many lines dialogue takes if it keeps its own breaks, or none if those can't all fit.
pub fn Player.speech_height(self, speech: Caption, has_dash: Bool) -> Size? {
  claim if result is some(height) { height >= speech.lines.size }

  width = @width else return speech.lines.size
  if has_dash { height_of(with_dash(speech).lines, width) } else { height_of(speech.lines, width) }
}

fn height_of(lines: [Text], width: Width) -> Size? {
  claim if result is some(height) { height >= lines.size }

  var height: Size = 0
  for line in lines {
    height += try lines_needed(shorten_arrows(line), width, tie_dashes([line]))
  }

  height
}

// The same for a sign, which can do without its own breaks.
pub fn Player.sign_height(self, sign: Caption) -> Size? {
  claim result != 0

  width = @width else return 1
  lines_needed(shorten_arrows(bracket([sign.words])[0]), width)
}

// What's left to compare once a text's arrows may have been shortened.
pub spec fn without_hyphens(text: [u8]) -> [u8] { text.filter(byte => byte != '-') }

pub spec fn in_brackets(words: [u8]) -> [u8] {
  if words.starts_with("[") and words.ends_with("]") { words } else { "[" + words + "]" }
}

// Square brackets tell a sign from speech. A sign that comes in brackets doesn't get a second pair.
pub fn bracket(take lines: List<Text>) -> List<Text> {
  require lines.size > 0
  proved require are_lines(lines)
  claim result.size == (old lines).size and are_lines(result)
  claim result.join(" ") == in_brackets((old lines).join(" "))
  claim if are_tag_free(old lines) { are_tag_free(result) }

  last = lines.size - 1
  if not (lines[0].starts_with("[") and lines[last].ends_with("]")) {
    proof join_with_prefix(lines, "[")
    lines[0].insert(0, "[")
    lines[last].push(']')
  }

  lines
}

// The first thing that a viewer sees of the text is a dash.
pub fn starts_with_dash(text: Str) -> Bool {
  claim if text.starts_with("-") or text.starts_with("–") or text.starts_with("—") { result }
  claim if text.size > 0 and text[0] is '!'..='~' { result == (text[0] == '-') }

  after_dash(text) is not none
}

// Returns the rest of a text that starts with a dash.
fn after_dash(text: Str) -> Str? {
  var (_, rest) = unicode.split_prefix_where(text, c => c == ' ' or unicode.is_default_ignorable(c))
  if rest.next_char() is some('-' | '–' | '—') { rest } else { none }
}

// Ties each dash that starts one of the lines to the next word that can be seen, even if that's on
// a later line.
pub fn tie_dashes(lines: [Str]) -> Ties {
  var ties = Ties(), number: Size = 0, is_after_dash = false
  for line in lines {
    var is_before_dash = starts_with_dash(line)
    for word in line.split(' ') {
      if is_after_dash { ties.add(number) }
      if is_before_dash and after_dash(word) is some(rest) {
        is_before_dash = false
        is_after_dash = is_blank(rest)
      } else {
        is_after_dash = is_after_dash and is_blank(word)
      }

      number += 1
    }
  }

  ties
}

// It's the same speech, with a hyphen before its first line unless that has a dash already.
pub spec fn is_dashed(written: Caption, speech: Caption) -> Bool {
  dash = if starts_with_dash(speech.words) { "" } else { "-" }
  written.span == speech.span
    and written.line_number == speech.line_number
    and written.words == dash + speech.words
    and written.lines.size == speech.lines.size
    and written.lines[0] == dash + speech.lines[0]
    and written.lines[1..] == speech.lines[1..]
}

// A dash tells one speaker from the next. Speech that comes with a dash doesn't get a second.
pub fn with_dash(speech: Caption) -> Caption {
  claim is_dashed(result, speech)
  claim starts_with_dash(result.words)
  claim if is_tag_free(speech.words) { is_tag_free(result.words) }

  if starts_with_dash(speech.words) { return speech }

  var lines = copy speech.lines
  proof join_with_prefix(lines, "-")
  lines[0].insert(0, "-")
  Caption(speech.span, lines, speech.line_number)
}

// SRT has no escapes, and players take a line that has "-->" for the times of a new cue.
pub fn shorten_arrows(line: Str) -> Text {
  claim not result.contains("-->")
  claim if not line.contains("-->") { result == line }
  claim without_hyphens(result) == without_hyphens(line)
  claim if is_line(line) { is_line(result) }
  claim if is_tag_free(line) { is_tag_free(result) }

  if not line.contains("-->") { return line }

  var shortened = ""
  for c in line.chars {
    invariant _rest.size <= line.size and _rest == line[line.size - _rest.size..]
    invariant not shortened.contains("-->")
    invariant without_hyphens(shortened) == without_hyphens(line[..line.size - _rest.size])
    invariant if is_line(line) and _rest.size < line.size { is_line(shortened) }
    invariant shortened.last() == line.bytes[..line.size - _rest.size].last()

    if c == '>' {
      spec before = shortened

      while shortened.ends_with("--") {
        invariant shortened.size <= before.size and shortened == before[..shortened.size]
        invariant not shortened.contains("-->")
        invariant if not before.ends_with("--") { shortened == before }
        invariant if before.size > 0 { shortened.size > 0 }
        invariant without_hyphens(shortened) == without_hyphens(before)

        shortened.truncate(shortened.size - 1)
      }
    }

    shortened.push_char(c)
  }

  shortened
}

proof fn join_with_prefix(texts: [[u8]], prefix: [u8]) {
  require texts.size > 0
  claim texts.with_item_at(0, prefix + texts[0]).join(" ") == prefix + texts.join(" ")
}
