// The lemmas behind wrapping's claims.
part of wrapping

proof fn spaces_replaced(text: [u8]) { claim text.replace(" ", "") == without_spaces(text) }

proof fn trimmed_part(text: [u8], start: Int, end: Int) {
  require 0 <= start <= end <= text.size, is_line(text), not text.contains("-->")

  spec part = text[start..end].trim_chars(" ")
  claim without_spaces(text[..end]) == without_spaces(text[..start]) + without_spaces(part)
  claim part.size == 0 or is_line(part)
  claim not part.contains("-->")
  claim if is_tag_free(text) { is_tag_free(part) }

  spaces_trimmed(text[start..end])
}

proof fn spaces_added(line: [u8], part: [u8]) {
  claim without_spaces(line + without_spaces(part)) == without_spaces(line) + without_spaces(part)
}

proof fn spaces_trimmed(text: [u8]) {
  claim without_spaces(text.trim_chars(" ")) == without_spaces(text)

  spec end = text.skip_back(" ")
  spec start = text[..end].skip(0, " ")
  filter_none(text[end..], byte => byte != ' ')
  filter_none(text[..start], byte => byte != ' ')
}
