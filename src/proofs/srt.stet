// The lemmas behind srt's claims.
part of srt

proof fn read_out_join(a: [[u8]], b: [[u8]]) { claim read_out(a + b) == read_out(a) + read_out(b) }

proof fn read_out_is_joined(texts: [[u8]]) {
  require texts.size > 0
  claim read_out(texts) == texts.join(" ") + " "
}

// A join starts with its first text, and ends with its last.
proof fn join_ends(texts: [[u8]]) {
  require texts.size > 0
  claim texts.join(" ").starts_with(texts[0]) and texts.join(" ").ends_with(texts[texts.size - 1])
}

proof fn join_with_prefix(texts: [[u8]], prefix: [u8]) {
  require texts.size > 0
  claim texts.with_item_at(0, prefix + texts[0]).join(" ") == prefix + texts.join(" ")
}

proof fn join_with_suffix(texts: [[u8]], suffix: [u8]) {
  require texts.size > 0
  claim texts.with_item_at(texts.size - 1, texts[texts.size - 1] + suffix).join(" ")
    == texts.join(" ") + suffix
}
