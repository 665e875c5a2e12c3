// The lemmas behind srt's claims.
part of srt

proof fn read_out_join(a: [[u8]], b: [[u8]]) { claim read_out(a + b) == read_out(a) + read_out(b) }

proof fn read_out_is_joined(texts: [[u8]]) {
  require texts.size > 0
  claim read_out(texts) == texts.join(" ") + " "
}

// A join starts with its first text, and ends with its last.
proof fn join_ends(texts: [[u8]]) {
  require texts.size > 0
  claim texts.join(" ").starts_with(texts[0]) and texts.join(" ").ends_with(texts[texts.size - 1])
}

proof fn join_with_prefix(texts: [[u8]], prefix: [u8]) {
  require texts.size > 0
  claim texts.with_item_at(0, prefix + texts[0]).join(" ") == prefix + texts.join(" ")
}

proof fn join_with_suffix(texts: [[u8]], suffix: [u8]) {
  require texts.size > 0
  claim texts.with_item_at(texts.size - 1, texts[texts.size - 1] + suffix).join(" ")
    == texts.join(" ") + suffix
}

proof fn ends_in_empty_part(text: [u8]) {
  require text.is_empty() or text.ends_with("\n")
  claim text.parts('\n') == ended_rows(text) + [""]

  if text.size > 0 { parts_join(text[..text.size - 1], '\n', "") }
}

proof fn one_more_row(text: [u8], row: [u8]) {
  require text.is_empty() or text.ends_with("\n"), not row.has('\n')
  claim (text + row + "\n").parts('\n') == ended_rows(text) + [row, ""]

  parts_join(row, '\n', "")
  if text.size > 0 {
    parts_join(text[..text.size - 1], '\n', "")
    parts_join(text[..text.size - 1], '\n', row + "\n")
    prove text + row + "\n" == text[..text.size - 1] + "\n" + (row + "\n")
  }
}

proof fn same_without_dashes(a: [[u8]], b: [[u8]]) {
  require a.size == b.size, every i in 0..a.size { without_dashes(a[i]) == without_dashes(b[i]) }
  claim without_dashes(read_out(a)) == without_dashes(read_out(b))

  if a.size > 0 { same_without_dashes(a[..a.size - 1], b[..b.size - 1]) }
}

proof fn read_out_contains(texts: [[u8]], part: [u8]) {
  claim every text in texts {
    if text.contains(part) { read_out(texts).contains(part) }
  }

  if texts.size > 0 {
    read_out_contains(texts[..texts.size - 1], part)
    contains_within("", read_out(texts[..texts.size - 1]), texts[texts.size - 1] + " ", part)
    contains_within(read_out(texts[..texts.size - 1]), texts[texts.size - 1], " ", part)
  }
}

proof fn contains_within(before: [u8], text: [u8], after: [u8], part: [u8]) {
  claim if text.contains(part) { (before + text + after).contains(part) }

  prove every at in 0..=text.size {
    if appears_at(text, part, at) { appears_at(before + text + after, part, before.size + at) }
  }
}
