// Cuts overlapping captions into consecutive cues.
//
// Time is first cut into slices, wherever a caption starts or ends. Each caption is then added to
// the slices that it covers, and neighbors that show the same thing are joined into one cue.
import ./caption { Caption, merge_copies, shows }
import ./timing { Span }

// How many lines the player can show at once.
pub type LineLimit = Int where it >= 1

pub data Cue { span: Span, dialogue: List<Caption> = [] }

pub spec fn are_in_order(cues: [Cue]) -> Bool {
  every j in 0..cues.size {
    every i in 0..j { cues[i].span.end <= cues[j].span.start }
  }
}

pub spec fn has_words(captions: [Caption], words: Text) -> Bool {
  any caption in captions { caption.words == words }
}

pub spec fn shows_dialogue(cues: [Cue], words: Text, time: Int) -> Bool {
  any cue in cues { cue.span.has(time) and has_words(cue.dialogue, words) }
}

pub spec fn all_differ(captions: [Caption]) -> Bool {
  every j in 0..captions.size {
    every i in 0..j { captions[i].words != captions[j].words }
  }
}

pub fn flatten(dialogue: [Caption]) -> List<Cue> {
  // Cues never overlap.
  claim are_in_order(result)

  // Dialogue is visible for exactly its original times.
  claim every words: Text, time: Int {
    shows_dialogue(result, words, time) == shows(dialogue, words, time)
  }

  // Layered copies appear once.
  claim every cue in result { all_differ(cue.dialogue) }

  speech = merge_copies(dialogue, max_gap: 0)
  var slices = cut(speech)
  add_dialogue(edit slices, speech)
  join(slices)
}

// The slices cover the span, and none is partly inside it.
spec fn is_cut_for(slices: [Cue], span: Span) -> Bool {
  (every slice in slices { span.contains(slice.span) or span.is_apart_from(slice.span) })
    and every time: Int {
      if span.has(time) {
        any slice in slices { slice.span.has(time) }
      }
    }
}

// Returns an empty slice from each start or end of a caption to the next.
fn cut(captions: [Caption]) -> List<Cue> {
  claim are_in_order(result)
  claim every caption in captions { is_cut_for(result, caption.span) }
  claim every slice in result { slice.dialogue.is_empty() }

  var times =
    captions.map(caption => caption.span.start) + captions.map(caption => caption.span.end)
  times.sort()
  times.dedup()
  prove every caption in captions {
    times.has(caption.span.start) and times.has(caption.span.end)
  }

  var slices = List<Cue>()
  for at in 1..times.size {
    invariant slices.size == at - 1
    invariant every i in 0..slices.size {
      slices[i].span.start == times[i]
        and slices[i].span.end == times[i + 1]
        and slices[i].dialogue.is_empty()
    }

    invariant every time: Int {
      if at > 1 and times[0] <= time < times[at - 1] {
        any slice in slices { slice.span.has(time) }
      }
    }

    slices.push(Cue { span: Span { start: times[at - 1], end: times[at] } })
  }

  slices
}

// Returns the range of the slices that start inside the span.
fn find_slices(slices: [Cue], span: Span) -> (Size, Size) {
  proved require are_in_order(slices)
  claim result.0 <= result.1 <= slices.size
  claim every i in 0..slices.size { (result.0 <= i < result.1) == span.has(slices[i].span.start) }

  from = slices.partition_point(slice => slice.span.start < span.start)
  to = slices.partition_point(slice => slice.span.start < span.end)
  (from, to)
}

spec fn showing_at(captions: [Caption], time: Int) -> [Caption] {
  captions.filter(caption => caption.span.has(time))
}

fn add_dialogue(edit slices: [Cue], dialogue: [Caption]) {
  proved require are_in_order(slices)
  proved require every slice in slices { slice.dialogue.is_empty() }
  claim every i in 0..slices.size {
    slices[i].span == (old slices)[i].span
      and slices[i].dialogue == showing_at(dialogue, slices[i].span.start)
  }

  for at, caption in dialogue {
    invariant every i in 0..slices.size {
      slices[i].span == (old slices)[i].span
        and slices[i].dialogue == showing_at(dialogue[..at], slices[i].span.start)
    }

    (from, to) = find_slices(slices, caption.span)
    spec before = slices
    for index in from..to {
      invariant every i in 0..slices.size {
        slices[i].span == before[i].span
          and slices[i].dialogue
            == if from <= i < index { before[i].dialogue + [caption] } else { before[i].dialogue }
      }

      slices[index].dialogue.push(caption)
    }

    prove every time: Int {
      showing_at(dialogue[..at + 1], time)
        == if caption.span.has(time) {
          showing_at(dialogue[..at], time) + [caption]
        } else {
          showing_at(dialogue[..at], time)
        }
    }
  }
}

// Drops the empty slices, and joins neighbors that show the same thing.
fn join(slices: [Cue]) -> List<Cue> {
  proved require are_in_order(slices)
  claim are_in_order(result)
  claim every words: Text, time: Int {
    shows_dialogue(result, words, time) == shows_dialogue(slices, words, time)
  }

  claim every cue in result {
    any slice in slices { cue.dialogue == slice.dialogue }
  }

  var cues = List<Cue>()
  for at, slice in slices {
    invariant are_in_order(cues)
    invariant every cue in cues {
      every later in slices[at..] { cue.span.end <= later.span.start }
    }

    invariant every words: Text, time: Int {
      shows_dialogue(cues, words, time) == shows_dialogue(slices[..at], words, time)
    }

    invariant every cue in cues {
      any one in slices { cue.dialogue == one.dialogue }
    }

    if slice.dialogue.is_empty() { continue }
    if cues.last() is some(last)
        and last.span.end == slice.span.start
        and last.dialogue == slice.dialogue {
      cues[cues.size - 1].span = Span { start: last.span.start, end: slice.span.end }
    } else {
      cues.push(slice)
    }
  }

  cues
}
