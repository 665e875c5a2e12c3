// The lemma behind animation's claims.
part of animation

// Where no two copies touch, a key that stays for a span does so in a single caption.
proof fn one_caption_stays(captions: [Caption], key: Text, span: Span) {
  require has_no_copies(captions)
  claim if stays(captions, key, span) {
    any one in captions { one.key() == key and one.span.contains(span) }
  }

  if stays(captions, key, span) {
    prove every one in captions {
      if one.key() == key and one.span.has(span.start) { span.end <= one.span.end }
    } by {
      prove if one.span.end < span.end { shows(captions, key, one.span.end) }
    }
  }
}
