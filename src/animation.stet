// Collapses the frames of an animated sign into one caption that can be read. Each step of that has
// a module in animation/.
//
// Signs are compared by their keys, so that it doesn't matter which copy of a frame is kept. Their
// words only matter to one rule, which is `spaces_agree` in animation/chain.stet.
part proofs/animation

import ./animation/forward
import ./animation/frames { Handovers, find_frames, rejoin }
import ./animation/leftovers
import ./animation/terms { is_made_of, is_part_of, stays }
import ./caption { Caption, has_no_copies, shows }
import ./timing { Span }

pub fn collapse(signs: [Caption], handovers: Handovers = Map()) -> List<Caption> {
  // A sign that lasts long enough to be read is never taken for a frame of another.
  claim every sign in signs {
    every time: Int {
      if sign.span.has(time) and not sign.span.is_flash() { shows(result, sign.key(), time) }
    }
  }

  // Nor is a key that stays that long, however many events it's cut into.
  claim every key: Text, span: Span {
    if not span.is_flash() and stays(signs, key, span) { stays(result, key, span) }
  }

  // No sign vanishes, except as a frame of another.
  claim every sign in signs {
    any whole in result { is_part_of(sign, whole, signs) }
  }

  // No sign is made up or doubled, or shown without a copy or a frame.
  claim every whole in result { is_made_of(whole, signs) }
  claim has_no_copies(result)

  // The copies of a sign become one frame.
  frames = find_frames(signs, handovers)

  // A frame such as "He" may erase "Hello" or start "Hey", and only what follows it tells which. So
  // each flash first joins the next frame, if it leads to that.
  followed = forward.follow(frames, signs)

  // A flash that led nowhere joins a sign beside it that has more of its text.
  animations = leftovers.absorb(followed, signs)

  // A caption that has grown may now meet a copy of itself.
  wholes = rejoin(animations.map(animation => animation.caption), handovers)

  prove every whole in wholes { is_made_of(whole, signs) }

  prove every key: Text, span: Span {
    if not span.is_flash() and stays(signs, key, span) { stays(wholes, key, span) }
  } by {
    one_caption_stays(frames, key, span)
    prove if not span.is_flash() and stays(signs, key, span) {
      any one in animations { one.caption.key() == key and one.caption.span.contains(span) }
    }
  }

  wholes
}
