// Plain text with a time on screen, and the merging of its copies.
//
// A caption's `lines` are its text with its own breaks, and its `words` are the same on one line.
// Those two are what's written. Its `key` is only for comparing it with others, and leaves out the
// spaces that make no difference.
import ./spacing { key_of }
import ./timing { Span }

// Text that can stand as one line of a cue, or one cell of a table. A blank line would end the cue.
pub spec fn is_line(text: [u8]) -> Bool {
  text.size > 0 and text[0] != ' ' and every byte in text { byte is not '\n' | '\r' | '\t' }
}

pub spec fn are_lines(texts: [[u8]]) -> Bool {
  every text in texts { is_line(text) }
}

pub type Caption {
  pub span: Span,
  pub readonly lines: List<Text>,
  pub readonly words: Text,       // The lines, as they're written on one.
  pub readonly short_key: Text?,  // The key, unless that's just the words, as it is for most.
  pub line_number: Int,           // Where it first appears in the script.
} where lines.size > 0
  // So what's claimed of a caption's words is true of the lines that are printed for it.
  claim @words == @lines.join(" ")
  claim are_lines(@lines) and is_line(@words)
  claim (@short_key else @words) == key_of(@words) and @short_key != @words

pub fn Caption.new(span: Span, take lines: List<Text>, line_number: Int) -> Caption {
  require lines.size > 0
  proved require are_lines(lines)
  claim result.span == span and result.lines == old lines and result.line_number == line_number

  words = lines.join(" ")
  key = key_of(words)
  Caption { span, short_key: if key == words { none } else { key }, words, lines, line_number }
}

// Captions with the same key are copies.
pub fn Caption.key(self) -> Str { @short_key else @words }

pub spec fn Caption.covers(self, other: Caption) -> Bool {
  @key() == other.key() and @span.contains(other.span)
}

// They have the same key, and are on screen together for some time.
pub spec fn Caption.meets(self, other: Caption) -> Bool {
  @key() == other.key() and not @span.is_apart_from(other.span)
}

pub spec fn shows(captions: [Caption], key: Text, time: Int) -> Bool {
  any caption in captions { caption.key() == key and caption.span.has(time) }
}

// The caption is written just as one of these is, with the same spaces.
pub spec fn is_spelled_in(captions: [Caption], caption: Caption) -> Bool {
  any one in captions { one.words == caption.words }
}

// No key is on screen twice at once.
pub spec fn has_no_copies(captions: [Caption]) -> Bool {
  every i in 0..captions.size {
    every j in 0..captions.size {
      if i != j and captions[i].key() == captions[j].key() {
        captions[i].span.end < captions[j].span.start
          or captions[j].span.end < captions[i].span.start
      }
    }
  }
}

// All of the whole's time is that of its copies among the captions, or a gap between two of them.
pub spec fn is_merged_from(whole: Caption, captions: [Caption], max_gap: Int) -> Bool {
  (any first in captions { whole.covers(first) and first.words == whole.words })
    and (any last in captions { whole.covers(last) and last.span.end == whole.span.end })
    and every time: Int {
      if whole.span.has(time) {
        any caption in captions {
          whole.covers(caption) and caption.span.reaches(time, max_gap)
        }
      }
    }
}

// Makes one caption of those that have the same key and overlap, or are at most `max_gap`
// milliseconds apart. That covers layers, shadows and the frames of a moving sign. The result is in
// order of appearance.
pub fn merge_copies(captions: [Caption], max_gap: Size) -> List<Caption> {
  merge_copies_across(captions, max_gap, (_, _) => true)
}

// The same, but a gap is only filled if `may_fill` says so of the key and the gap.
pub fn merge_copies_across(
  captions: [Caption],
  max_gap: Size,
  may_fill: fn(Str, Span) -> Bool,
) -> List<Caption> {
  claim has_no_copies(result)
  claim every caption in captions {
    any whole in result { whole.covers(caption) }
  }

  claim every whole in result { is_merged_from(whole, captions, max_gap) }

  claim every key: Text, time: Int {
    if shows(captions, key, time) { shows(result, key, time) }
  }

  claim every key: Text, time: Int {
    if max_gap == 0 and shows(result, key, time) { shows(captions, key, time) }
  }

  sorted = captions.sorted_by(caption => (caption.key(), caption.span.start))
  var merged = List<Caption>()
  for at, caption in sorted {
    invariant every done in sorted[..at] {
      any whole in merged { whole.covers(done) }
    }

    invariant every whole in merged { is_merged_from(whole, captions, max_gap) }
    invariant every earlier in merged {
      every later in sorted[at..] {
        earlier.key() < later.key()
          or (earlier.key() == later.key() and earlier.span.start <= later.span.start)
      }
    }

    invariant every j in 0..merged.size {
      every i in 0..j {
        merged[i].key() < merged[j].key()
          or (merged[i].key() == merged[j].key() and merged[i].span.end < merged[j].span.start)
      }
    }

    if merged.last() is some(last)
        and last.key() == caption.key()
        and caption.span.start - last.span.end <= max_gap
        and (caption.span.start <= last.span.end
          or may_fill(last.key(), Span { start: last.span.end, end: caption.span.start })) {
      span = Span { start: last.span.start, end: max(last.span.end, caption.span.end) }
      merged[merged.size - 1].span = span
    } else {
      merged.push(caption)
    }
  }

  merged.sort_by(caption => (caption.span.start, caption.line_number))
  merged
}

// When each key is on screen, arranged for quick searches.
pub type Showings { pub readonly captions: List<Caption> }
  claim every j in 0..@captions.size {
    every i in 0..j {
      (earlier, later) = (@captions[i], @captions[j])
      earlier.key() < later.key()
        or (earlier.key() == later.key() and earlier.span.end < later.span.start)
    }
  }

pub fn Showings.new(captions: [Caption]) -> Showings {
  claim every other: Caption {
    (any one in result.captions { one.meets(other) }) == any one in captions { one.meets(other) }
  }

  var merged = merge_copies(captions, max_gap: 0)
  merged.sort_by(caption => (caption.key(), caption.span.start))
  prove every other: Caption {
    (any one in merged { one.meets(other) }) == any one in captions { one.meets(other) }
  } by {
    meets_at_some_time(merged, other)
    meets_at_some_time(captions, other)
  }

  Showings { captions: merged }
}

proof fn meets_at_some_time(captions: [Caption], other: Caption) {
  claim (any one in captions { one.meets(other) })
    == any time: Int { other.span.has(time) and shows(captions, other.key(), time) }

  prove every one in captions {
    time = max(one.span.start, other.span.start)
    if one.meets(other) { other.span.has(time) and shows(captions, other.key(), time) }
  }
}

// Whether the caption's key is on screen at some point in its time.
pub fn Showings.meet(self, caption: Caption) -> Bool {
  claim result == any one in @captions { one.meets(caption) }

  at = @captions.partition_point(one => {
    one.key() < caption.key() or (one.key() == caption.key() and one.span.end <= caption.span.start)
  })

  next = @captions.get(at) else return false
  next.key() == caption.key() and next.span.start < caption.span.end
}
