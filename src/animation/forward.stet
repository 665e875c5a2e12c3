// Follows text as it's typed out or counts, from each flash to the next frame.
import ../caption { Caption }
import ./chain { Animation, Kind }
import ./erasures
import ./frames { find_mixed_spacing }
import ./neighbors { follows }
import ./steps { is_start_of, leads_to }
import ./terms { is_made_of }

// The frames are in order of appearance, and were made from these signs.
pub fn follow(frames: [Caption], signs: [Caption]) -> List<Animation> {
  proved require every frame in frames { is_made_of(frame, signs) }
  claim every one in result { one.is_made_of(signs) }

  // Each frame's copies are in an animation, and a frame that can be read keeps its text.
  claim every frame in frames {
    every sign in signs {
      if frame.covers(sign) {
        any one in result { one.holds(sign, signs) }
      }
    }
  }

  claim every frame in frames {
    frame.span.is_flash() or any one in result { one.is_settled() and one.caption.covers(frame) }
  }

  is_erasure = erasures.find(frames, signs)
  has_mixed_spacing = find_mixed_spacing(frames, signs)
  singles = List.filled_by(frames.size, at => Animation {
    caption: frames[at],
    kind: kind_of(frames[at], is_erasure[at]),
    has_mixed_spacing: has_mixed_spacing[at],
  })

  chain.join(singles, proof_only(signs), is_step)
}

fn kind_of(frame: Caption, is_erasure: Bool) -> Kind {
  if not frame.span.is_flash() { :settled } else if is_erasure { :erasure } else { :flash }
}

// An erasure can be typed on from, but takes no part in a count.
fn is_step(earlier: Animation, later: Animation) -> Bool {
  if not follows(later.caption.span, earlier.caption.span) { return false }
  (from, to) = (earlier.caption.key(), later.caption.key())
  if earlier.kind is :erasure or later.kind is :erasure {
    is_start_of(from, to)
  } else {
    leads_to(from, to)
  }
}
