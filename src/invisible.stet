// The two senses in which text is invisible. Reading a script, and finding a speaker's dash, ask
// what a viewer sees. Wrapping asks what takes no room. So a soft hyphen or a Hangul filler, which
// draws nothing but is measured as taking columns, isn't seen and yet isn't blank.
import unicode
import ./spacing { without_spaces }

// Whether it draws anything. A dash is the first thing in a text if nothing before it does.
pub fn is_seen(c: Char) -> Bool { c != ' ' and not unicode.is_default_ignorable(c) }

pub spec fn is_beyond_ascii(text: [u8]) -> Bool {
  every byte in text { byte > 127 }
}

// It has only spaces, and characters such as a zero-width space, which a player may trim. Wrapping
// joins such a part to the line beside it, which mustn't grow, so they can't take a column. A dash
// has to be tied past all such parts, or it would be left on a line with nothing else to see.
pub fn is_blank(text: Str) -> Bool {
  claim if result { is_beyond_ascii(without_spaces(text)) }
  claim if text.is_empty() { result }

  text.bytes.all(byte => byte == ' ' or byte > 127) and text.chars.all(c => {
    is_invisible = unicode.category(c) is :format or unicode.is_default_ignorable(c)
    c == ' ' or (is_invisible and unicode.char_width(c) == 0)
  })
}
