// A finished cue, and the terms of the claims about cues.
import ./caption { Caption }
import ./timing { Span }

// What's on screen for a stretch of time.
pub data Cue { span: Span, dialogue: List<Caption> = [], signs: List<Caption> = [] }

pub fn Cue.is_empty(self) -> Bool { @dialogue.is_empty() and @signs.is_empty() }

// Whether it has the caption's key, as dialogue or as a sign.
pub fn Cue.shows_copy_of(self, caption: Caption) -> Bool {
  @dialogue.any(one => one.key() == caption.key()) or @signs.any(one => one.key() == caption.key())
}

pub spec fn are_in_order(cues: [Cue]) -> Bool {
  every j in 0..cues.size {
    every i in 0..j { cues[i].span.end <= cues[j].span.start }
  }
}

pub spec fn has_key(captions: [Caption], key: Text) -> Bool {
  any caption in captions { caption.key() == key }
}

pub spec fn shows_dialogue(cues: [Cue], key: Text, time: Int) -> Bool {
  any cue in cues { cue.span.has(time) and has_key(cue.dialogue, key) }
}

pub spec fn shows_sign(cues: [Cue], key: Text, time: Int) -> Bool {
  any cue in cues { cue.span.has(time) and has_key(cue.signs, key) }
}

pub spec fn has_no_repeats(cue: Cue) -> Bool {
  all_differ(cue.dialogue)
    and all_differ(cue.signs)
    and every sign in cue.signs { not has_key(cue.dialogue, sign.key()) }
}

pub spec fn all_differ(captions: [Caption]) -> Bool {
  every j in 0..captions.size {
    every i in 0..j { captions[i].key() != captions[j].key() }
  }
}
