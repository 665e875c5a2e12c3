// Text that looks like a tag, which a player may hide or act on. SRT has no way to escape it.
part proofs/lookalikes

import ./caption { Caption, is_line }

// There's no brace, and no < just before a slash or a letter from A to Z.
pub spec fn is_tag_free(text: [u8]) -> Bool {
  every i in 0..text.size {
    text[i] is not '{' | '}'
      and not (i > 0 and text[i - 1] == '<' and text[i] is '/' | 'a'..='z' | 'A'..='Z')
  }
}

pub spec fn are_tag_free(texts: [[u8]]) -> Bool {
  every text in texts { is_tag_free(text) }
}

// Leaving out hidden letters can bring a < and a letter together, and a typed < is only the start
// of the next frame while both are spelled alike. So this comes after layers and animation.
pub fn replace_all(captions: [Caption]) -> List<Caption> {
  claim every caption in result { is_tag_free(caption.words) }
  claim result.size == captions.size
    and every i in 0..result.size { result[i].span == captions[i].span }

  // Text that no player would take for a tag is left as it is.
  claim every i in 0..captions.size {
    if is_tag_free(captions[i].words) { result[i] == captions[i] }
  }

  captions.map(caption => replace_in(caption))
}

fn replace_in(caption: Caption) -> Caption {
  claim is_tag_free(result.words) and result.span == caption.span
  claim if is_tag_free(caption.words) { result == caption }

  var lines = List<Text>(), is_open = false
  for at, line in caption.lines {
    invariant if are_tag_free(caption.lines) { lines == caption.lines[..at] and not is_open }

    lines.push(replace_in_line(line, edit is_open))
  }

  proof joined_is_tag_free(caption.lines, " ")
  Caption(caption.span, lines, caption.line_number)
}

// `is_open` is whether a ‹ has been written, and is waiting for the next >.
fn replace_in_line(line: Str, edit is_open: Bool) -> Text {
  claim is_tag_free(result)
  claim if is_line(line) { is_line(result) }
  claim if is_tag_free(line) and not old is_open { result == line and not is_open }

  var written = ""
  for c in line.chars {
    invariant _rest.size <= line.size and _rest == line[line.size - _rest.size..]
    invariant if is_line(line) and _rest.size < line.size { is_line(written) }
    invariant if _rest.size == line.size { written.is_empty() }
    invariant if is_tag_free(line) and not old is_open {
      written == line[..line.size - _rest.size] and not is_open
    }

    if written.ends_with("<") and c is '/' | 'a'..='z' | 'A'..='Z' {
      written.truncate(written.size - 1)
      written.add("‹")
      is_open = true
    }

    match c {
      '{' => written.push('(')
      '}' => written.push(')')
      '>' if is_open => {
        written.add("›")
        is_open = false
      }
      else => written.push_char(c)
    }
  }

  written
}
