// Cuts overlapping captions into consecutive cues.
//
// Time is first cut into slices, wherever a caption starts or ends. Each caption is then added to
// the slices that it covers: dialogue always, and signs where lines are left. Neighbors that show
// the same thing are joined into one cue.
part proofs/timeline

import ./caption { Caption, has_no_copies, is_spelled_in, merge_copies, shows }
import ./cue { Cue, all_differ, are_in_order, has_key, has_no_repeats, shows_dialogue, shows_sign }
import ./dashes
import ./heights
import ./player { Player }
import ./timing { Span }

// A cue in the making, which may still be empty, and the lines that it has left for another sign.
type Slice { cue: Cue, spare_lines: Int }

fn Slice.can_take(self, sign: Caption, height: Size) -> Bool {
  height <= @spare_lines and not @cue.shows_copy_of(sign)
}

// The promise about room: signs only get lines that the dialogue has left over.
spec fn signs_fit(cue: Cue, player: Player) -> Bool {
  has_dashes = dashes.are_given(cue.dialogue.size, player)
  cue.signs.is_empty() or fit_in(player.lines, cue.dialogue, cue.signs, has_dashes, player)
}

// The dialogue with all its breaks, and the signs without theirs, take at most this many lines,
// both before and after they're wrapped. What's too wide takes more lines than the player has.
spec fn fit_in(
  lines: Int,
  dialogue: [Caption],
  signs: [Caption],
  has_dashes: Bool,
  player: Player,
) -> Bool {
  dialogue.sum(one => one.lines.size) + signs.size <= lines
    and dialogue.sum(one => or_too_many(heights.of_speech(one, player, has_dashes), player))
        + signs.sum(one => or_too_many(heights.of_sign(one, player), player))
      <= lines
}

spec fn or_too_many(height: Size?, player: Player) -> Int {
  if height is some(lines) { lines } else { player.lines + 1 }
}

pub fn flatten(dialogue: [Caption], signs: [Caption], player: Player) -> List<Cue> {
  // Cues never overlap, and each has something to show.
  claim are_in_order(result)
  claim every cue in result { not cue.is_empty() }

  // Dialogue is visible for exactly its original times.
  claim every key: Text, time: Int {
    shows_dialogue(result, key, time) == shows(dialogue, key, time)
  }

  // Layered copies appear once.
  claim every cue in result { has_no_repeats(cue) }

  // Signs give way before dialogue, and are never shown outside their own times.
  claim every cue in result { signs_fit(cue, player) }
  claim every key: Text, time: Int {
    if shows_sign(result, key, time) { shows(signs, key, time) }
  }

  // The copy that's shown keeps its own spaces.
  claim every cue in result {
    (every one in cue.dialogue { is_spelled_in(dialogue, one) })
      and every sign in cue.signs { is_spelled_in(signs, sign) }
  }

  merged_dialogue = merge_copies(dialogue, max_gap: 0)
  merged_signs = merge_copies(signs, max_gap: 0)
  var slices = cut(merged_dialogue + merged_signs, player)
  prove every caption in merged_dialogue { is_cut_for(slices, caption.span) }

  add_dialogue(edit slices, merged_dialogue)
  reserve_lines(edit slices, merged_dialogue, player)
  prove every slice in slices { all_differ(slice.cue.dialogue) } by {
    showing_differ(merged_dialogue, slice.cue.span.start)
  }

  add_signs(edit slices, merged_signs, player)

  // The claim on dialogue proves without this step, but only after a long search.
  proof slices_show_exactly(slices, merged_dialogue)
  join(slices)
}

// Returns an empty slice from each start or end of a caption to the next.
fn cut(captions: [Caption], player: Player) -> List<Slice> {
  claim are_consecutive(result)
  claim every caption in captions { is_cut_for(result, caption.span) }
  claim every slice in result { slice.cue.is_empty() and slice.spare_lines == player.lines }

  timing.cut(captions.map(caption => caption.span))
    .map(span => Slice { cue: Cue { span }, spare_lines: player.lines })
}

// Returns the range of the slices that start inside the span.
fn find_slices(slices: [Slice], span: Span) -> (Size, Size) {
  proved require are_consecutive(slices)
  claim result.0 <= result.1 <= slices.size
  claim every i in 0..slices.size {
    (result.0 <= i < result.1) == span.has(slices[i].cue.span.start)
  }

  from = slices.partition_point(slice => slice.cue.span.start < span.start)
  to = slices.partition_point(slice => slice.cue.span.start < span.end)
  (from, to)
}

fn add_dialogue(edit slices: [Slice], dialogue: [Caption]) {
  proved require are_consecutive(slices)
  proved require every slice in slices { slice.cue.is_empty() }
  claim every i in 0..slices.size {
    slices[i].cue.span == (old slices)[i].cue.span
      and slices[i].cue.signs.is_empty()
      and slices[i].spare_lines == (old slices)[i].spare_lines
      and slices[i].cue.dialogue == showing_at(dialogue, slices[i].cue.span.start)
  }

  for at, caption in dialogue {
    invariant every i in 0..slices.size {
      slices[i].cue.span == (old slices)[i].cue.span
        and slices[i].cue.signs.is_empty()
        and slices[i].spare_lines == (old slices)[i].spare_lines
        and slices[i].cue.dialogue == showing_at(dialogue[..at], slices[i].cue.span.start)
    }

    (from, to) = find_slices(slices, caption.span)
    for index in from..to { slices[index].cue.dialogue.push(caption) }
  }
}

// Takes the dialogue's lines from those that are spare. A dash can cost a speaker another line, so
// each slice has to have all its speakers first.
fn reserve_lines(edit slices: [Slice], dialogue: [Caption], player: Player) {
  proved require are_consecutive(slices)
  proved require every slice in slices {
    slice.cue.signs.is_empty()
      and slice.spare_lines == player.lines
      and slice.cue.dialogue == showing_at(dialogue, slice.cue.span.start)
  }

  claim every i in 0..slices.size {
    slices[i].cue.span == (old slices)[i].cue.span
      and slices[i].cue.signs.is_empty()
      and slices[i].cue.dialogue == (old slices)[i].cue.dialogue
      and slices[i].has_counted(slices[i].cue.dialogue, player)
  }

  for at, caption in dialogue {
    invariant every i in 0..slices.size {
      slices[i].cue.span == (old slices)[i].cue.span
        and slices[i].cue.signs.is_empty()
        and slices[i].cue.dialogue == (old slices)[i].cue.dialogue
        and slices[i].has_counted(showing_at(dialogue[..at], slices[i].cue.span.start), player)
    }

    // Dialogue that's too wide leaves no line over.
    plain = heights.of_speech(caption, player, has_dash: false) else player.lines
    dashed = if player.dashes {
      heights.of_speech(caption, player, has_dash: true) else player.lines
    } else {
      plain
    }

    (from, to) = find_slices(slices, caption.span)
    for index in from..to {
      height = if dashes.are_given(slices[index].cue.dialogue.size, player) {
        dashed
      } else {
        plain
      }

      slices[index].spare_lines = max(slices[index].spare_lines - height, 0)
    }
  }
}

fn add_signs(edit slices: [Slice], signs: [Caption], player: Player) {
  proved require are_consecutive(slices)
  proved require every slice in slices {
    slice.cue.signs.is_empty() and all_differ(slice.cue.dialogue)
  }

  proved require every slice in slices { slice.has_counted(slice.cue.dialogue, player) }
  claim only_gained(slices, old slices, signs, player)

  // A short sign has no other chance to be read, so it chooses first, unless it's only a flash.
  for sign in signs.sorted_by(one => (one.span.is_flash(), one.span.length())) {
    invariant only_gained(slices, old slices, signs, player)

    height = heights.of_sign(sign, player) else continue
    (from, to) = find_slices(slices, sign.span)
    var at = from
    while at < to {
      invariant from <= at and only_gained(slices, old slices, signs, player)

      end = at + (slices[at..to].find_where(slice => not slice.can_take(sign, height)) else to - at)
      if end > at and is_worth_showing(sign, Span {
        start: slices[at].cue.span.start,
        end: slices[end - 1].cue.span.end,
      }) {
        for index in at..end {
          invariant only_gained(slices, old slices, signs, player)
          invariant every i in index..end { slices[i].can_take(sign, height) }

          slices[index].cue.signs.push(sign)
          slices[index].spare_lines -= height
        }
      }

      at = end + 1
    }
  }
}

// A sign that had to give way doesn't flash up in each short pause between two speakers.
fn is_worth_showing(sign: Caption, opening: Span) -> Bool {
  opening == sign.span or not opening.is_flash()
}

// Drops the empty slices, and joins neighbors that show the same thing.
fn join(take slices: List<Slice>) -> List<Cue> {
  proved require are_consecutive(slices)
  claim are_in_order(result)
  claim every key: Text, time: Int {
    shows_dialogue(result, key, time) == have_dialogue(old slices, key, time)
      and shows_sign(result, key, time) == have_sign(old slices, key, time)
  }

  claim every cue in result {
    not cue.is_empty() and any slice in old slices {
      cue.dialogue == slice.cue.dialogue and cue.signs == slice.cue.signs
    }
  }

  var cues = List<Cue>()
  for slice in take slices {
    cue = take slice.cue
    if cue.is_empty() { continue }
    if cues.last() is some(last)
        and last.span.end == cue.span.start
        and last.dialogue == cue.dialogue
        and last.signs == cue.signs {
      cues[cues.size - 1].span = Span { start: last.span.start, end: cue.span.end }
    } else {
      cues.push(cue)
    }
  }

  cues
}
