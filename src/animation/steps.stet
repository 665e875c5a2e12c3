// Whether one text could be a step toward another, as it's typed, erased or counted.
import ./numbers { differ_in_numbers, zeroed }

// The text without its cursor.
spec fn typed_part(text: [u8]) -> [u8] {
  decreases text.size

  if text.last() is some('_' | '|' | ' ') { return typed_part(text[..text.size - 1]) }
  if text.ends_with("█") or text.ends_with("▌") or text.ends_with("■") {
    return typed_part(text[..text.size - 3])
  }

  text
}

// The text could be seen while the other is typed, erased or counted to.
pub spec fn is_step_toward(text: [u8], other: [u8]) -> Bool {
  text != other and (other.starts_with(typed_part(text)) or zeroed(text) == zeroed(other))
}

// The text is being typed out, or a number in it is counting.
pub fn leads_to(text: Str, next: Str) -> Bool {
  is_start_of(text, next) or differ_in_numbers(text, next)
}

pub fn is_start_of(part: Str, whole: Str) -> Bool { whole.starts_with(without_cursor(part)) }

const ascii_cursors = ascii_set("_| ")

pub fn without_cursor(text: Str) -> Str {
  claim result == typed_part(text)

  var rest = text
  loop {
    invariant typed_part(rest) == typed_part(text)

    rest = rest.trim_end_chars(ascii_cursors)
    if rest.bytes.last() is none | some(0..=0x7F) { return rest }  // This is only for speed.
    rest = rest.strip_suffix("█")
      else rest.strip_suffix("▌")
      else rest.strip_suffix("■")
      else return rest
  }
}
