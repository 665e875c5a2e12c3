// The numbers in a sign's text, which change as it counts.

spec fn is_digit_at(text: [u8], at: Int) -> Bool { text.get(at) is some('0'..='9') }

// The text, with 0 in place of each number.
pub spec fn zeroed(text: [u8]) -> [u8] {
  decreases text.size

  first = text.first() else return []
  if (first is '-' | '0'..='9') and is_digit_at(text, 1) { return zeroed(text[1..]) }
  if text.starts_with("−") and is_digit_at(text, 3) { return zeroed(text[3..]) }
  if first is not '0'..='9' { return [first] + zeroed(text[1..]) }
  if is_digit_at(text, 2) and text[1] is ',' | '.' { return zeroed(text[2..]) }
  "0" + zeroed(text[1..])
}

// Whether they're the same, apart from which number stands in each place.
pub fn differ_in_numbers(first: Str, second: Str) -> Bool {
  claim if result { zeroed(first) == zeroed(second) }

  var i: Size = 0, j: Size = 0
  while i < first.size and j < second.size {
    invariant if zeroed(first.bytes[i..]) == zeroed(second.bytes[j..]) {
      zeroed(first) == zeroed(second)
    }

    match (number_end(first, i), number_end(second, j)) {
      (some(first_end), some(second_end)) => {
        i = first_end
        j = second_end
      }
      (none, none) if first[i] == second[j] => {
        i += 1
        j += 1
      }
      else => return false
    }
  }

  i == first.size and j == second.size
}

// Where the number that starts here ends. It takes in a minus sign just before its digits, and a
// comma or a point between them.
fn number_end(text: [u8], start: Size) -> Size? {
  require start < text.size
  claim zeroed(text[start..]) == match result {
    some(end) => "0" + zeroed(text[end..])
    none => [text[start]] + zeroed(text[start + 1..])
  }

  var at = start
  if text[at] == '-' { at += 1 } else if text[at..].starts_with("−") { at += "−".size }
  if not has_digit_at(text, at) { return none }

  loop {
    invariant is_digit_at(text, at) and zeroed(text[start..]) == zeroed(text[at..])

    if has_digit_at(text, at + 1) {
      at += 1
    } else if has_digit_at(text, at + 2) and text[at + 1] is ',' | '.' {
      at += 2
    } else {
      return at + 1
    }
  }
}

pub fn has_digit(text: Str) -> Bool { text.bytes.any(byte => byte.is_digit()) }

pub fn ends_with_digit(text: Str) -> Bool { has_digit_at(text, text.size - 1) }

fn has_digit_at(text: [u8], at: Int) -> Bool { text.get(at) is some(byte) and byte.is_digit() }
