// The lemmas behind the claims that text has no tag.
part of lookalikes

pub proof fn joined_is_tag_free(texts: [[u8]], separator: [u8]) {
  require separator == " " or separator == " / "
  claim is_tag_free(texts.join(separator)) == are_tag_free(texts)

  if texts.size > 1 {
    (front, last) = (texts[..texts.size - 1], texts[texts.size - 1])
    joined_is_tag_free(front, separator)
    pair_is_tag_free(front.join(separator), separator, last)
  }
}

proof fn pair_is_tag_free(a: [u8], separator: [u8], b: [u8]) {
  require separator == " " or separator == " / "
  claim is_tag_free(a + separator + b) == (is_tag_free(a) and is_tag_free(b))

  whole = a + separator + b
  prove every i in 0..a.size { a[i] == whole[i] }
  prove every i in 0..b.size { b[i] == whole[a.size + separator.size + i] }
}
