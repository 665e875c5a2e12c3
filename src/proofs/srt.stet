// The lemma behind srt's claims.
part of srt

proof fn one_more_row(text: [u8], row: [u8]) {
  require text.is_empty() or text.ends_with("\n"), not row.has('\n')
  claim (text + row + "\n").parts('\n') == ended_rows(text) + [row, ""]
}
