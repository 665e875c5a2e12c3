// The lemmas behind animation's claims.
part of animation

// Until an animation is settled its words may be replaced, so only flashes may rely on it.
spec fn Animation.holds(self, part: Caption, signs: [Caption]) -> Bool {
  is_part_of(part, @caption, signs) and (@is_settled or part.span.is_flash())
}

spec fn Animation.is_made_of(self, signs: [Caption]) -> Bool {
  (any sign in signs { @caption.covers(sign) })
    and (any last in signs { @holds(last, signs) and last.span.end == @caption.span.end })
    and every time: Int {
      if @caption.span.has(time) {
        any sign in signs { @holds(sign, signs) and sign.span.reaches(time, 100) }
      }
    }
}

spec fn is_one_frame_on(before: Animation, frame: Caption, after: Animation) -> Bool {
  (was, now) = (before.caption, after.caption)
  is_replaced = not before.is_settled
    and now.words == frame.words
    and after.is_settled != frame.span.is_flash()
    and (was.words == frame.words or is_step_toward(was.words, frame.words))
  is_erased = frame.span.is_flash()
    and now.words == was.words
    and after.is_settled == before.is_settled
    and (was.words == frame.words or is_step_toward(frame.words, was.words))
  now.span.start == was.span.start < frame.span.start <= was.span.end + 100
    and was.span.end < frame.span.end == now.span.end
    and (is_replaced or is_erased)
}

proof fn adding_keeps_parts(before: Animation, frame: Caption, after: Animation, signs: [Caption]) {
  require is_one_frame_on(before, frame, after), before.is_made_of(signs), is_made_of(frame, signs)
  claim every part: Caption {
    if before.holds(part, signs) { after.holds(part, signs) }
  }

  claim after.holds(frame, signs)
  claim after.is_made_of(signs)
}

proof fn merging_keeps_parts(whole: Caption, copies: [Caption], signs: [Caption]) {
  require is_merged_from(whole, copies, 100), every one in copies { is_made_of(one, signs) }
  claim is_made_of(whole, signs)

  prove every one in copies {
    every sign in signs {
      if whole.covers(one) and is_part_of(sign, one, signs) { is_part_of(sign, whole, signs) }
    }
  }
}

// Where no two copies touch, words that stay for a span do so in a single caption.
proof fn one_caption_stays(captions: [Caption], words: Text, span: Span) {
  require has_no_copies(captions)
  claim if stays(captions, words, span) {
    any one in captions { one.words == words and one.span.contains(span) }
  }

  if stays(captions, words, span) {
    prove every one in captions {
      if one.words == words and one.span.has(span.start) { span.end <= one.span.end }
    } by {
      prove if one.span.end < span.end { shows(captions, words, one.span.end) }
    }
  }
}
