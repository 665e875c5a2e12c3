// The terms of the claims about collapsing.
import ../caption { Caption, shows }
import ../timing { Span }
import ./steps { is_step_toward }

// The part is a copy of the whole, or else a flash that's a step toward another sign in its time.
pub spec fn is_part_of(part: Caption, whole: Caption, signs: [Caption]) -> Bool {
  whole.covers(part)
    or (whole.span.contains(part.span) and part.span.is_flash() and any other in signs {
      whole.span.contains(other.span) and is_step_toward(part.key(), other.key())
    })
}

// The whole has the words of one of its parts, starts and ends with a part, and is never on screen
// for more than 100 ms without one.
pub spec fn is_made_of(whole: Caption, signs: [Caption]) -> Bool {
  (any sign in signs { whole.covers(sign) and sign.words == whole.words })
    and (any last in signs {
      is_part_of(last, whole, signs) and last.span.end == whole.span.end
    })
    and every time: Int {
      if whole.span.has(time) {
        any sign in signs {
          is_part_of(sign, whole, signs) and sign.span.reaches(time, 100)
        }
      }
    }
}

// The key is on screen all through the span.
pub spec fn stays(captions: [Caption], key: Text, span: Span) -> Bool {
  every time: Int {
    if span.has(time) { shows(captions, key, time) }
  }
}
