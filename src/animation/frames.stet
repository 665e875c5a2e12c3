// Merges the copies of each sign into frames, across the short gaps that a flicker leaves.
import ../caption { Caption, has_no_copies, merge_copies, merge_copies_across }
import ../timing { Millis, Span }
import ./neighbors { max_frame_gap }
import ./steps { is_start_of, leads_to }
import ./terms { is_made_of }

// By time, the keys of the signs that then go on with other letters shown. If such a key soon comes
// back, that's no gap to fill, or the sign would be on screen twice.
pub type Handovers = Map<Millis, Set<Text>>

fn is_handed_over(key: Str, gap: Span, handovers: Handovers) -> Bool {
  handovers.get(gap.start) is some(ended) and ended.has(key)
}

// Makes one frame of each stretch in which a sign's text stays the same. Text that changes and soon
// comes back, as in 1, 2, 1, is three frames, and not a flickering 1 beside a 2.
pub fn find_frames(signs: [Caption], handovers: Handovers) -> List<Caption> {
  claim has_no_copies(result)
  claim every sign in signs {
    any frame in result { frame.covers(sign) }
  }

  claim every frame in result { is_made_of(frame, signs) }

  unbroken = merge_copies(signs, max_gap: 0)
  merge_copies_across(unbroken, max_frame_gap, (key, gap) => {
    not is_handed_over(key, gap, handovers) and not changes_in(gap, key, unbroken)
  })
}

// Merges the copies among collapsed signs, which no longer have frames between them.
pub fn rejoin(signs: [Caption], handovers: Handovers) -> List<Caption> {
  merge_copies_across(signs, max_frame_gap, (key, gap) => not is_handed_over(key, gap, handovers))
}

// Whether the gap holds other text that the key could have turned into. The signs are in order of
// appearance.
pub fn changes_in(gap: Span, key: Str, signs: [Caption]) -> Bool {
  from = signs.partition_point(sign => sign.span.start < gap.start)
  for sign in signs[from..] {
    if sign.span.start >= gap.end { break }
    if sign.span.end <= gap.end and (leads_to(key, sign.key()) or is_start_of(sign.key(), key)) {
      return true
    }
  }

  false
}

// For each frame, whether the copies that it's made of differ in their spaces.
pub fn find_mixed_spacing(frames: [Caption], signs: [Caption]) -> List<Bool> {
  var is_mixed = List.filled(frames.size, false)
  if signs.all(sign => sign.words == sign.key()) { return is_mixed }  // This is only for speed.

  var by_key = List.filled_by(frames.size, at => at)
  by_key.sort_by(at => (frames[at].key(), frames[at].span.start))
  for sign in signs {
    place = (sign.key(), sign.span.start)
    own = by_key[by_key.partition_point(at => (frames[at].key(), frames[at].span.end) <= place)]
    if frames[own].words != sign.words { is_mixed[own] = true }
  }

  is_mixed
}
