// What holds of an animation as it grows, for chain's claims.
part of chain

// Until an animation is settled its text may be replaced, so only flashes may rely on it.
pub spec fn Animation.holds(self, part: Caption, signs: [Caption]) -> Bool {
  is_part_of(part, @caption, signs) and (@is_settled() or part.span.is_flash())
}

pub spec fn Animation.is_made_of(self, signs: [Caption]) -> Bool {
  (any sign in signs { @caption.covers(sign) and sign.words == @caption.words })
    and (any last in signs { @holds(last, signs) and last.span.end == @caption.span.end })
    and every time: Int {
      if @caption.span.has(time) {
        any sign in signs { @holds(sign, signs) and sign.span.reaches(time, 100) }
      }
    }
}

// It holds every sign that the other does, and keeps the other's key if that was settled.
pub spec fn Animation.includes(self, other: Animation, signs: [Caption]) -> Bool {
  (not other.is_settled() or (@is_settled() and @caption.covers(other.caption)))
    and every part: Caption {
      if other.holds(part, signs) { @holds(part, signs) }
    }
}

spec fn may_absorb(kept: Animation, lost: Animation) -> Bool {
  (key, span) = (lost.caption.key(), lost.caption.span)
  not lost.is_settled()
    and (key == kept.caption.key() or is_step_toward(key, kept.caption.key()))
    and span.start <= kept.caption.span.end + 100
    and kept.caption.span.start <= span.end + 100
}
