// Joins frames into animations. The caller says which is a step toward which, and this has the
// rules that hold whatever it says.
part proofs/chain

import ../caption { Caption }
import ../timing { Span }
import ./neighbors { are_close, gap_between }
import ./steps { is_start_of, is_step_toward, leads_to }
import ./terms { is_part_of }

// What's known of the frame whose text an animation shows.
pub type Kind =
  | settled   // It stays long enough to be read, so no other text may replace it.
  | flash     // It doesn't.
  | erasure   // A flash that only looks like a step in a count. See erasures.stet.
  | leftover  // A flash that following frames forward has left over. See leftovers.stet.

// The frames so far, as one caption.
pub data Animation {
  caption: Caption,
  kind: Kind,
  has_mixed_spacing: Bool,    // The copies of that frame differ in their spaces.
  has_counted: Bool = false,  // A number in it has changed, other than by being typed or erased.
}

pub fn Animation.is_settled(self) -> Bool { @kind is :settled }

// Joins each of the parts, which are in order of appearance, to any earlier one that it continues.
// `is_step(lost, kept)` says whether the first is a step toward the second, whose text is shown.
pub fn join(
  parts: [Animation],
  signs: ProofOnly<[Caption]>,
  is_step: fn(Animation, Animation) -> Bool,
) -> List<Animation> {
  proved require every part in parts { part.is_made_of(signs) }
  claim every one in result { one.is_made_of(signs) }
  claim every part in parts {
    any one in result { one.includes(part, signs) }
  }

  var animations = List<Animation>()
  var recent = List<Size>()  // The animations that aren't over yet, or only just.
  for part in parts {
    invariant every one in animations { one.is_made_of(signs) }

    recent.retain(index => are_close(animations[index].caption.span, part.caption.span))
    if find_continued(animations, recent, part, is_step) is some(found) {
      earlier = animations[found]
      animations[found] = if part.absorbs(earlier, is_step) {
        part.absorb(earlier, signs)
      } else {
        earlier.absorb(part, signs)
      }
    } else {
      recent.push(animations.size)
      animations.push(part)
    }
  }

  animations
}

// Of the animations that the part could continue, finds the one that ends nearest to its start. On
// a tie, that's the one that began first.
fn find_continued(
  animations: [Animation],
  recent: [Size],
  part: Animation,
  is_step: fn(Animation, Animation) -> Bool,
) -> Size? {
  claim if result is some(index) {
    index < animations.size
      and (part.absorbs(animations[index], is_step) or animations[index].absorbs(part, is_step))
  }

  recent
    .filter(
      index => part.absorbs(animations[index], is_step) or animations[index].absorbs(part, is_step)
    )
    .min_by(index => gap_between(animations[index].caption.span, part.caption.span))
}

fn Animation.absorbs(self, other: Animation, is_step: fn(Animation, Animation) -> Bool) -> Bool {
  claim if result { may_absorb(self, other) }

  not other.is_settled() and is_step(other, self) and spaces_agree(other, self)
}

// A frame is dropped with no row in the list, so even the spaces that its key leaves out have to
// fit. They needn't if they're only those of one copy among several, or the choice of that copy
// could break up an animation.
fn spaces_agree(lost: Animation, kept: Animation) -> Bool {
  lost.has_mixed_spacing
    or kept.has_mixed_spacing
    or leads_to(lost.caption.words, kept.caption.words)
}

// Returns this animation with the other's time added to its own.
fn Animation.absorb(self, other: Animation, signs: ProofOnly<[Caption]>) -> Animation {
  proved require may_absorb(self, other) and @is_made_of(signs) and other.is_made_of(signs)
  claim result.includes(self, signs) and result.includes(other, signs)
  claim result.is_made_of(signs)

  (kept, lost) = (@caption, other.caption)
  span = Span {
    start: min(kept.span.start, lost.span.start),
    end: max(kept.span.end, lost.span.end),
  }

  line_number = if lost.span.start < kept.span.start { lost.line_number } else { kept.line_number }
  is_count = not is_start_of(lost.key(), kept.key()) and not is_start_of(kept.key(), lost.key())
  Animation {
    caption: Caption(span, kept.lines, line_number),
    kind: @kind,
    has_mixed_spacing: @has_mixed_spacing,
    has_counted: @has_counted or other.has_counted or is_count,
  }
}
