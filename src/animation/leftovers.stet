// A leftover only flashes the start of some text, just before or after a sign that has more of it.
// It's a step in erasing that sign, or typing whose next frame was taken for a copy of another's.
import ../caption { Caption }
import ./chain { Animation }
import ./neighbors { Followers, Forerunners, are_close }
import ./steps { is_start_of }

// Joins each leftover to an animation beside it that has more of its text.
pub fn absorb(take animations: List<Animation>, signs: [Caption]) -> List<Animation> {
  proved require every one in animations { one.is_made_of(signs) }
  claim every one in result { one.is_made_of(signs) }
  claim every part in old animations {
    any one in result { one.includes(part, signs) }
  }

  chain.join(mark(animations, signs), proof_only(signs), is_step)
}

// This asks the signs as the script has them, since a copy may have swallowed the one with more.
fn mark(take animations: List<Animation>, signs: [Caption]) -> List<Animation> {
  claim result.size == (old animations).size and every i in 0..result.size {
    result[i].caption == (old animations)[i].caption
      and result[i].is_settled() == (old animations)[i].is_settled()
  }

  (followers, forerunners) = (Followers(signs), Forerunners(signs))
  for edit one in animations {
    if one.is_settled() or one.has_counted { continue }
    (key, span) = (one.caption.key(), one.caption.span)
    goes_on = followers.any_of(span, sign => is_start_of(key, sign.key()))
    erases = forerunners.any_of(span, sign => is_start_of(key, sign.key()))
    if goes_on or erases { one.kind = :leftover }
  }

  animations
}

fn is_step(lost: Animation, kept: Animation) -> Bool {
  lost.kind is :leftover
    and are_close(kept.caption.span, lost.caption.span)
    and is_start_of(lost.caption.key(), kept.caption.key())
}
