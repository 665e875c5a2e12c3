// The lemmas behind the claims that text has no tag.
part of lookalikes

pub proof fn joined_is_tag_free(texts: [[u8]], separator: [u8]) {
  require separator == " " or separator == " / "
  claim is_tag_free(texts.join(separator)) == are_tag_free(texts)

  if texts.size > 1 {
    (front, last) = (texts[..texts.size - 1], texts[texts.size - 1])
    joined_is_tag_free(front, separator)
  }
}
