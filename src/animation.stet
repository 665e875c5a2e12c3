// Collapses the frames of an animated sign into one caption that can be read. Signs are compared by
// their keys, so that it doesn't matter which copy of a frame is kept. Only `absorbs` also looks at
// their words.
part proofs/animation

import ./animation/erasures
import ./animation/frames { Handovers, find_frames, find_mixed_spacing, is_handed_over }
import ./animation/neighbors {
  Followers, Forerunners, are_close, follows, gap_between, max_frame_gap,
}
import ./animation/steps { is_start_of, is_step_toward, leads_to }
import ./animation/terms { is_made_of, is_part_of, stays }
import ./caption { Caption, has_no_copies, merge_copies_across, shows }
import ./timing { Span }

// The frames so far, as one caption.
type Animation {
  caption: Caption,
  is_settled: Bool,  // A frame has held its text long enough to be read, so none may replace it.
  is_erasure: Bool = false,  // It only looks like a step in a count, so it takes no part in one.
  has_mixed_spacing: Bool = false,  // Its copies differ in their spaces.
  has_counted: Bool = false,  // A number in it has changed, other than by being typed or erased.
  is_leftover: Bool = false,  // It's set between the two passes.
}

// A frame such as "He" may erase "Hello" or start "Hey", and only what follows it tells which. So
// frames are first followed forward. What leads nowhere is a leftover: an erasure, or typing whose
// next frame was taken for a copy of another sign's.
type Pass = forward | leftovers

pub fn collapse(signs: [Caption], handovers: Handovers = Map()) -> List<Caption> {
  // A sign that lasts long enough to be read is never taken for a frame of another.
  claim every sign in signs {
    every time: Int {
      if sign.span.has(time) and not sign.span.is_flash() { shows(result, sign.key(), time) }
    }
  }

  // Nor is a key that stays that long, however many events it's cut into.
  claim every key: Text, span: Span {
    if not span.is_flash() and stays(signs, key, span) { stays(result, key, span) }
  }

  // No sign vanishes, except as a frame of another.
  claim every sign in signs {
    any whole in result { is_part_of(sign, whole, signs) }
  }

  // No sign is made up or doubled, or shown without a copy or a frame.
  claim every whole in result { is_made_of(whole, signs) }
  claim has_no_copies(result)

  frames = find_frames(signs, handovers)
  is_erasure = erasures.find(frames, signs)
  has_mixed_spacing = find_mixed_spacing(frames, signs)
  singles = List.filled_by(frames.size, at => Animation {
    caption: frames[at],
    is_settled: not frames[at].span.is_flash(),
    is_erasure: is_erasure[at],
    has_mixed_spacing: has_mixed_spacing[at],
  })

  followed = chain(singles, :forward, proof_only(signs))
  animations = chain(mark_leftovers(followed, signs), :leftovers, proof_only(signs))

  // A caption that has grown may now meet a copy of itself.
  grown = animations.map(animation => animation.caption)
  wholes =
    merge_copies_across(grown, max_frame_gap, (key, gap) => not is_handed_over(key, gap, handovers))
  prove every whole in wholes { is_made_of(whole, signs) }

  prove every key: Text, span: Span {
    if not span.is_flash() and stays(signs, key, span) { stays(wholes, key, span) }
  } by {
    one_caption_stays(frames, key, span)
  }

  wholes
}

// A leftover only flashes the start of some text, just before or after a sign that has more of it.
// That's asked of the signs as the script has them, since a copy may have swallowed that one.
fn mark_leftovers(take animations: List<Animation>, signs: [Caption]) -> List<Animation> {
  claim result.size == (old animations).size and every i in 0..result.size {
    result[i].caption == (old animations)[i].caption
      and result[i].is_settled == (old animations)[i].is_settled
  }

  (followers, forerunners) = (Followers(signs), Forerunners(signs))
  for edit one in animations {
    if one.is_settled or one.has_counted { continue }
    (key, span) = (one.caption.key(), one.caption.span)
    goes_on = followers.any_of(span, sign => is_start_of(key, sign.key()))
    erases = forerunners.any_of(span, sign => is_start_of(key, sign.key()))
    one.is_leftover = goes_on or erases
  }

  animations
}

// Joins each of the parts, which are in order of appearance, to any earlier one that it continues.
fn chain(parts: [Animation], pass: Pass, signs: ProofOnly<[Caption]>) -> List<Animation> {
  proved require every part in parts { part.is_made_of(signs) }
  claim every one in result { one.is_made_of(signs) }
  claim every part in parts {
    any one in result { one.includes(part, signs) }
  }

  var animations = List<Animation>()
  var recent = List<Size>()  // The animations that aren't over yet, or only just.
  for part in parts {
    invariant every one in animations { one.is_made_of(signs) }

    recent.retain(index => are_close(animations[index].caption.span, part.caption.span))
    if find_continued(animations, recent, part, pass) is some(found) {
      earlier = animations[found]
      animations[found] = if part.absorbs(earlier, pass) {
        part.absorb(earlier, signs)
      } else {
        earlier.absorb(part, signs)
      }
    } else {
      recent.push(animations.size)
      animations.push(part)
    }
  }

  animations
}

// Of the animations that the part could continue, finds the one that ends nearest to its start. On
// a tie, that's the one that began first.
fn find_continued(animations: [Animation], recent: [Size], part: Animation, pass: Pass) -> Size? {
  claim if result is some(index) {
    index < animations.size
      and (part.absorbs(animations[index], pass) or animations[index].absorbs(part, pass))
  }

  recent
    .filter(index => part.absorbs(animations[index], pass) or animations[index].absorbs(part, pass))
    .min_by(index => gap_between(animations[index].caption.span, part.caption.span))
}

fn Animation.absorbs(self, other: Animation, pass: Pass) -> Bool {
  claim if result { may_absorb(self, other) }

  (kept, lost) = (@caption, other.caption)
  is_step = not other.is_settled and match pass {
    :forward => follows(kept.span, lost.span)
      and if @is_erasure or other.is_erasure {
        is_start_of(lost.key(), kept.key())
      } else {
        leads_to(lost.key(), kept.key())
      }
    :leftovers =>
      other.is_leftover and are_close(kept.span, lost.span) and is_start_of(lost.key(), kept.key())
  }

  // A frame is dropped with no row in the list, so its spaces have to fit too, unless they're only
  // those of one copy among several.
  is_step and (@has_mixed_spacing or other.has_mixed_spacing or leads_to(lost.words, kept.words))
}

// Returns this animation with the other's time added to its own.
fn Animation.absorb(self, other: Animation, signs: ProofOnly<[Caption]>) -> Animation {
  proved require may_absorb(self, other) and @is_made_of(signs) and other.is_made_of(signs)
  claim result.includes(self, signs) and result.includes(other, signs)
  claim result.is_made_of(signs)

  (kept, lost) = (@caption, other.caption)
  span = Span {
    start: min(kept.span.start, lost.span.start),
    end: max(kept.span.end, lost.span.end),
  }

  line_number = if lost.span.start < kept.span.start { lost.line_number } else { kept.line_number }
  is_count = not is_start_of(lost.key(), kept.key()) and not is_start_of(kept.key(), lost.key())
  Animation {
    caption: Caption(span, kept.lines, line_number),
    is_settled: @is_settled,
    is_erasure: @is_erasure,
    has_mixed_spacing: @has_mixed_spacing,
    has_counted: @has_counted or other.has_counted or is_count,
    is_leftover: @is_leftover,
  }
}
