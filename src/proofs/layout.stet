// The lemmas behind layout's claims.
part of layout

proof fn read_out_join(a: [[u8]], b: [[u8]]) { claim read_out(a + b) == read_out(a) + read_out(b) }

proof fn read_out_is_joined(texts: [[u8]]) {
  require texts.size > 0
  claim read_out(texts) == texts.join(" ") + " "
}

proof fn read_out_letters(texts: [[u8]]) {
  claim without_spaces(read_out(texts)) == letters_of(texts)
}

proof fn filters_commute(text: [u8]) {
  claim without_hyphens(without_spaces(text)) == without_spaces(without_hyphens(text))
}

proof fn still_says(lines: [[u8]], unwrapped: [[u8]], wording: [u8], player: Player) {
  require player.width is not none, letters_of(lines) == letters_of(unwrapped)
  require says(unwrapped, wording, Player { lines: player.lines })
  claim says(lines, wording, player)

  // Neither side's spaces matter, whether they go before or after its hyphens.
  read_out_letters(lines)
  read_out_letters(unwrapped)
  filters_commute(read_out(unwrapped))
  filters_commute(wording)
}
