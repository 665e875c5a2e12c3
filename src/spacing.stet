// Which spaces matter. Chinese and Japanese have none between their words, and can break a line
// without one.
import unicode

pub spec fn without_spaces(text: [u8]) -> [u8] { text.filter(byte => byte != ' ') }

// Korean is wide too, but has spaces between its words.
pub fn needs_no_space(c: Char) -> Bool {
  unicode.char_width(c) == 2 and unicode.script(c) is not :hangul
}

// The words, without each space that stands between two characters that need none.
pub fn key_of(words: Str) -> Text {
  claim without_spaces(result) == without_spaces(words)
  claim if words.is_ascii() { result == words }

  if words.is_ascii() { return words }

  var key = "", start: Size = 0
  for at in 0..words.size {
    invariant start <= at and without_spaces(key) == without_spaces(words[..start])

    if words[at] == ' ' and is_needless(words, at) {
      key.add(words[start..at])
      start = at + 1
    }
  }

  key.add(words[start..])
  key
}

// As in wrapping, a character that has marks is as wide as it is without them.
fn is_needless(words: Str, space: Size) -> Bool {
  before = words[..space]
  words[space + 1..].chars.first() is some(next)
    and needs_no_space(next)
    and before[unicode.grapheme_start(before, max(space - 1, 0))..].chars.first() is some(previous)
    and needs_no_space(previous)
}
