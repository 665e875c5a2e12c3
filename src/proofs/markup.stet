// The lemmas behind markup's claims.
part of markup

proof fn first_char_is(text: Str, c: Char) {
  require text.size > 0, utf8_whole(text, 0), Int(c) == utf8_point(text, 0)
  claim "{c}" == text.bytes[..utf8_width(text[0])]
}

// Bytes that start neither a block nor an escape stand for themselves.
proof fn plain_start(text: [u8], size: Int, is_drawing: Bool) {
  require 0 <= size <= text.size
  require every i in 0..size {
    not (text[i] == '{' and text.has('}')) and not text[i..].starts_with(`\{`)
  }

  claim bare_text(text, is_drawing)
    == (if is_drawing { [] } else { text[..size] }) + bare_text(text[size..], is_drawing)

  if size > 0 { plain_start(text[1..], size - 1, is_drawing) }
}
