// Text that looks like a tag, which a player may hide or act on. SRT has no way to escape it.

// There's no brace, and no < just before a slash or a letter from A to Z.
pub spec fn is_tag_free(text: [u8]) -> Bool {
  every i in 0..text.size {
    text[i] is not '{' | '}'
      and not (i > 0 and text[i - 1] == '<' and text[i] is '/' | 'a'..='z' | 'A'..='Z')
  }
}
