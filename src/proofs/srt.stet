// The lemmas behind srt's claims.
part of srt

proof fn read_out_join(a: [[u8]], b: [[u8]]) { claim read_out(a + b) == read_out(a) + read_out(b) }

proof fn read_out_is_joined(texts: [[u8]]) {
  require texts.size > 0
  claim read_out(texts) == texts.join(" ") + " "
}

proof fn one_more_row(text: [u8], row: [u8]) {
  require text.is_empty() or text.ends_with("\n"), not row.has('\n')
  claim (text + row + "\n").parts('\n') == ended_rows(text) + [row, ""]

  if text.size > 0 { parts_join(text[..text.size - 1], '\n', "") }
}

proof fn same_without_hyphens(a: [[u8]], b: [[u8]]) {
  require a.size == b.size, every i in 0..a.size { without_hyphens(a[i]) == without_hyphens(b[i]) }
  claim without_hyphens(read_out(a)) == without_hyphens(read_out(b))

  if a.size > 0 { same_without_hyphens(a[..a.size - 1], b[..b.size - 1]) }
}

proof fn read_out_contains(texts: [[u8]], part: [u8]) {
  claim every text in texts {
    if text.contains(part) { read_out(texts).contains(part) }
  }

  if texts.size > 0 { read_out_contains(texts[..texts.size - 1], part) }
}

proof fn read_out_letters(texts: [[u8]]) {
  claim without_spaces(read_out(texts)) == letters_of(texts)
}

proof fn filters_commute(text: [u8]) {
  claim without_hyphens(without_spaces(text)) == without_spaces(without_hyphens(text))
}

proof fn still_says(lines: [[u8]], unwrapped: [[u8]], wording: [u8], player: Player) {
  require player.width is not none, letters_of(lines) == letters_of(unwrapped)
  require says(unwrapped, wording, Player { lines: player.lines })
  claim says(lines, wording, player)

  // Neither side's spaces matter, whether they go before or after its hyphens.
  read_out_letters(lines)
  read_out_letters(unwrapped)
  filters_commute(read_out(unwrapped))
  filters_commute(wording)
}
