// Cuts overlapping captions into consecutive cues.
//
// Time is first cut into slices, wherever a caption starts or ends. Each caption is then added to
// the slices that it covers: dialogue always, and signs where lines are left. Neighbors that show
// the same thing are joined into one cue.
import ./caption { Caption, is_spelled_in, merge_copies, shows }
import ./player { Player }
import ./timing { Span }

pub data Cue {
  span: Span,
  dialogue: List<Caption> = [],
  signs: List<Caption> = [],
  spare_lines: Int = 0,  // What those leave over for another sign.
}

pub fn Cue.is_empty(self) -> Bool { @dialogue.is_empty() and @signs.is_empty() }

pub fn Cue.shows_copy_of(self, caption: Caption) -> Bool {
  @dialogue.any(one => one.key() == caption.key()) or @signs.any(one => one.key() == caption.key())
}

fn Cue.can_take(self, sign: Caption, height: Size) -> Bool {
  height <= @spare_lines and not @shows_copy_of(sign)
}

pub spec fn are_in_order(cues: [Cue]) -> Bool {
  every j in 0..cues.size {
    every i in 0..j { cues[i].span.end <= cues[j].span.start }
  }
}

pub spec fn has_key(captions: [Caption], key: Text) -> Bool {
  any caption in captions { caption.key() == key }
}

pub spec fn shows_dialogue(cues: [Cue], key: Text, time: Int) -> Bool {
  any cue in cues { cue.span.has(time) and has_key(cue.dialogue, key) }
}

pub spec fn shows_sign(cues: [Cue], key: Text, time: Int) -> Bool {
  any cue in cues { cue.span.has(time) and has_key(cue.signs, key) }
}

// Signs only get lines that the dialogue, with all its breaks, has left over.
pub spec fn signs_fit(cue: Cue, max_lines: Int) -> Bool {
  cue.signs.is_empty() or cue.dialogue.sum(one => one.lines.size) + cue.signs.size <= max_lines
}

// The lines that these take once they're wrapped. What's too wide takes more than there are.
spec fn speech_height(dialogue: [Caption], has_dashes: Bool, player: Player) -> Int {
  dialogue.sum(one => if player.speech_height(one, has_dashes) is some(height) {
    height
  } else {
    player.lines + 1
  })
}

spec fn signs_height(signs: [Caption], player: Player) -> Int {
  signs.sum(one => if player.sign_height(one) is some(height) { height } else { player.lines + 1 })
}

spec fn wrapped_height(cue: Cue, player: Player) -> Int {
  speech_height(cue.dialogue, player.marks(cue.dialogue.size), player)
    + signs_height(cue.signs, player)
}

// The same holds once the speakers have any dashes, and everything is wrapped.
spec fn wrapped_signs_fit(cue: Cue, player: Player) -> Bool {
  cue.signs.is_empty() or wrapped_height(cue, player) <= player.lines
}

// If the slice has lines to spare, they're really there, whether or not its text is wrapped.
spec fn has_spare_lines(slice: Cue, player: Player) -> Bool {
  room = player.lines - slice.spare_lines
  slice.spare_lines <= 0
    or (slice.dialogue.sum(one => one.lines.size) + slice.signs.size <= room
      and wrapped_height(slice, player) <= room)
}

pub spec fn has_no_repeats(cue: Cue) -> Bool {
  all_differ(cue.dialogue)
    and all_differ(cue.signs)
    and every sign in cue.signs { not has_key(cue.dialogue, sign.key()) }
}

spec fn all_differ(captions: [Caption]) -> Bool {
  every j in 0..captions.size {
    every i in 0..j { captions[i].key() != captions[j].key() }
  }
}

pub fn flatten(dialogue: [Caption], signs: [Caption], player: Player) -> List<Cue> {
  // Cues never overlap, and each has something to show.
  claim are_in_order(result)
  claim every cue in result { not cue.is_empty() }

  // Dialogue is visible for exactly its original times.
  claim every key: Text, time: Int {
    shows_dialogue(result, key, time) == shows(dialogue, key, time)
  }

  // Layered copies appear once.
  claim every cue in result { has_no_repeats(cue) }

  // Signs give way before dialogue, and are never shown outside their own times.
  claim every cue in result {
    signs_fit(cue, player.lines) and wrapped_signs_fit(cue, player)
  }

  claim every key: Text, time: Int {
    if shows_sign(result, key, time) { shows(signs, key, time) }
  }

  // The copy that's shown keeps its own spaces.
  claim every cue in result {
    (every one in cue.dialogue { is_spelled_in(dialogue, one) })
      and every sign in cue.signs { is_spelled_in(signs, sign) }
  }

  merged_dialogue = merge_copies(dialogue, max_gap: 0)
  merged_signs = merge_copies(signs, max_gap: 0)
  var slices = cut(merged_dialogue + merged_signs, player)
  add_dialogue(edit slices, merged_dialogue)
  reserve_lines(edit slices, merged_dialogue, player)
  add_signs(edit slices, merged_signs, player)

  // The claim on dialogue proves without this step, but only after a long search.
  proof slices_show_exactly(slices, merged_dialogue)
  join(slices)
}

// The slices cover the span, and none is partly inside it.
spec fn is_cut_for(slices: [Cue], span: Span) -> Bool {
  (every slice in slices { span.contains(slice.span) or span.is_apart_from(slice.span) })
    and every time: Int {
      if span.has(time) {
        any slice in slices { slice.span.has(time) }
      }
    }
}

// Returns an empty slice from each start or end of a caption to the next.
fn cut(captions: [Caption], player: Player) -> List<Cue> {
  claim are_in_order(result)
  claim every caption in captions { is_cut_for(result, caption.span) }
  claim every slice in result { slice.is_empty() and slice.spare_lines == player.lines }

  timing.cut(captions.map(caption => caption.span))
    .map(span => Cue { span, spare_lines: player.lines })
}

// Returns the range of the slices that start inside the span.
fn find_slices(slices: [Cue], span: Span) -> (Size, Size) {
  proved require are_in_order(slices)
  claim result.0 <= result.1 <= slices.size
  claim every i in 0..slices.size { (result.0 <= i < result.1) == span.has(slices[i].span.start) }

  from = slices.partition_point(slice => slice.span.start < span.start)
  to = slices.partition_point(slice => slice.span.start < span.end)
  (from, to)
}

spec fn showing_at(captions: [Caption], time: Int) -> [Caption] {
  captions.filter(caption => caption.span.has(time))
}

proof fn slices_show_exactly(slices: [Cue], dialogue: [Caption]) {
  require every caption in dialogue { is_cut_for(slices, caption.span) }
  require every slice in slices { slice.dialogue == showing_at(dialogue, slice.span.start) }
  claim every key: Text, time: Int {
    shows_dialogue(slices, key, time) == shows(dialogue, key, time)
  }
}

fn add_dialogue(edit slices: [Cue], dialogue: [Caption]) {
  proved require are_in_order(slices)
  proved require every slice in slices { slice.is_empty() }
  claim every i in 0..slices.size {
    slices[i].span == (old slices)[i].span
      and slices[i].signs.is_empty()
      and slices[i].spare_lines == (old slices)[i].spare_lines
      and slices[i].dialogue == showing_at(dialogue, slices[i].span.start)
  }

  for at, caption in dialogue {
    invariant every i in 0..slices.size {
      slices[i].span == (old slices)[i].span
        and slices[i].signs.is_empty()
        and slices[i].spare_lines == (old slices)[i].spare_lines
        and slices[i].dialogue == showing_at(dialogue[..at], slices[i].span.start)
    }

    (from, to) = find_slices(slices, caption.span)
    for index in from..to { slices[index].dialogue.push(caption) }
  }
}

// Any lines that the slice has to spare are left over by these of its speakers.
spec fn has_reserved(slice: Cue, speakers: [Caption], player: Player) -> Bool {
  room = player.lines - slice.spare_lines
  slice.spare_lines <= 0
    or (speakers.sum(one => one.lines.size) <= room
      and speech_height(speakers, player.marks(slice.dialogue.size), player) <= room)
}

// Takes the dialogue's lines from those that are spare. A dash can cost a speaker another line, so
// each slice has to have all its speakers first.
fn reserve_lines(edit slices: [Cue], dialogue: [Caption], player: Player) {
  proved require are_in_order(slices)
  proved require every slice in slices {
    slice.signs.is_empty()
      and slice.spare_lines == player.lines
      and slice.dialogue == showing_at(dialogue, slice.span.start)
  }

  claim every i in 0..slices.size {
    slices[i].span == (old slices)[i].span
      and slices[i].signs.is_empty()
      and slices[i].dialogue == (old slices)[i].dialogue
      and has_spare_lines(slices[i], player)
  }

  for at, caption in dialogue {
    invariant every i in 0..slices.size {
      slices[i].span == (old slices)[i].span
        and slices[i].signs.is_empty()
        and slices[i].dialogue == (old slices)[i].dialogue
        and has_reserved(slices[i], showing_at(dialogue[..at], slices[i].span.start), player)
    }

    // Dialogue that's too wide leaves no line over.
    plain = player.speech_height(caption, has_dash: false) else player.lines
    dashed = if player.dashes {
      player.speech_height(caption, has_dash: true) else player.lines
    } else {
      plain
    }

    (from, to) = find_slices(slices, caption.span)
    for index in from..to {
      height = if player.marks(slices[index].dialogue.size) { dashed } else { plain }
      slices[index].spare_lines = max(slices[index].spare_lines - height, 0)
    }
  }
}

// Each slice is as it was, except that it may have gained some of these signs, within the rules.
spec fn only_gained(slices: [Cue], before: [Cue], signs: [Caption], player: Player) -> Bool {
  slices.size == before.size and every i in 0..slices.size {
    slices[i].span == before[i].span
      and slices[i].dialogue == before[i].dialogue
      and signs_fit(slices[i], player.lines)
      and wrapped_signs_fit(slices[i], player)
      and has_spare_lines(slices[i], player)
      and has_no_repeats(slices[i])
      and every sign in slices[i].signs { signs.has(sign) and sign.span.has(slices[i].span.start) }
  }
}

fn add_signs(edit slices: [Cue], signs: [Caption], player: Player) {
  proved require are_in_order(slices)
  proved require every slice in slices { slice.signs.is_empty() and all_differ(slice.dialogue) }
  proved require every slice in slices { has_spare_lines(slice, player) }
  claim only_gained(slices, old slices, signs, player)

  // A short sign has no other chance to be read, so it chooses first, unless it's only a flash.
  for sign in signs.sorted_by(one => (one.span.is_flash(), one.span.length())) {
    invariant only_gained(slices, old slices, signs, player)

    height = player.sign_height(sign) else continue
    (from, to) = find_slices(slices, sign.span)
    var at = from
    while at < to {
      invariant from <= at and only_gained(slices, old slices, signs, player)

      end = at + (slices[at..to].find_where(slice => not slice.can_take(sign, height)) else to - at)
      if end > at and is_worth_showing(sign, Span {
        start: slices[at].span.start,
        end: slices[end - 1].span.end,
      }) {
        for index in at..end {
          invariant only_gained(slices, old slices, signs, player)
          invariant every i in index..end { slices[i].can_take(sign, height) }

          slices[index].signs.push(sign)
          slices[index].spare_lines -= height
        }
      }

      at = end + 1
    }
  }
}

// A sign that had to give way doesn't flash up in each short pause between two speakers.
fn is_worth_showing(sign: Caption, opening: Span) -> Bool {
  opening == sign.span or not opening.is_flash()
}

// Drops the empty slices, and joins neighbors that show the same thing.
fn join(slices: [Cue]) -> List<Cue> {
  proved require are_in_order(slices)
  claim are_in_order(result)
  claim every key: Text, time: Int {
    shows_dialogue(result, key, time) == shows_dialogue(slices, key, time)
      and shows_sign(result, key, time) == shows_sign(slices, key, time)
  }

  claim every cue in result {
    not cue.is_empty()
      and any slice in slices { cue.dialogue == slice.dialogue and cue.signs == slice.signs }
  }

  var cues = List<Cue>()
  for slice in slices {
    if slice.is_empty() { continue }
    if cues.last() is some(last)
        and last.span.end == slice.span.start
        and last.dialogue == slice.dialogue
        and last.signs == slice.signs {
      cues[cues.size - 1].span = Span { start: last.span.start, end: slice.span.end }
    } else {
      cues.push(slice)
    }
  }

  cues
}
