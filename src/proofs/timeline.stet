// What holds of the slices while they're filled. These are only steps toward flatten's claims.
part of timeline

spec fn are_consecutive(slices: [Slice]) -> Bool {
  every j in 0..slices.size {
    every i in 0..j { slices[i].cue.span.end <= slices[j].cue.span.start }
  }
}

spec fn have_dialogue(slices: [Slice], key: Text, time: Int) -> Bool {
  any slice in slices {
    slice.cue.span.has(time) and has_key(slice.cue.dialogue, key)
  }
}

spec fn have_sign(slices: [Slice], key: Text, time: Int) -> Bool {
  any slice in slices { slice.cue.span.has(time) and has_key(slice.cue.signs, key) }
}

// Any lines that the slice has to spare are really left over, by its signs and these of its
// speakers. Once that's so of all its speakers, a sign that takes spare lines keeps `signs_fit`.
spec fn Slice.has_counted(self, speakers: [Caption], player: Player) -> Bool {
  has_dashes = dashes.are_given(@cue.dialogue.size, player)
  @spare_lines <= 0 or fit_in(player.lines - @spare_lines, speakers, @cue.signs, has_dashes, player)
}

// The slices cover the span, and none is partly inside it.
spec fn is_cut_for(slices: [Slice], span: Span) -> Bool {
  (every slice in slices {
    span.contains(slice.cue.span) or span.is_apart_from(slice.cue.span)
  })
    and every time: Int {
      if span.has(time) {
        any slice in slices { slice.cue.span.has(time) }
      }
    }
}

spec fn showing_at(captions: [Caption], time: Int) -> [Caption] {
  captions.filter(caption => caption.span.has(time))
}

proof fn showing_differ(captions: [Caption], time: Int) {
  require has_no_copies(captions)
  claim all_differ(showing_at(captions, time))
}

proof fn slices_show_exactly(slices: [Slice], dialogue: [Caption]) {
  require every caption in dialogue { is_cut_for(slices, caption.span) }
  require every slice in slices {
    slice.cue.dialogue == showing_at(dialogue, slice.cue.span.start)
  }

  claim every key: Text, time: Int {
    have_dialogue(slices, key, time) == shows(dialogue, key, time)
  }
}

// Each slice is as it was, except that it may have gained some of these signs, within the rules.
spec fn only_gained(slices: [Slice], before: [Slice], signs: [Caption], player: Player) -> Bool {
  slices.size == before.size and every i in 0..slices.size {
    slices[i].cue.span == before[i].cue.span
      and slices[i].cue.dialogue == before[i].cue.dialogue
      and signs_fit(slices[i].cue, player)
      and slices[i].has_counted(slices[i].cue.dialogue, player)
      and has_no_repeats(slices[i].cue)
      and every sign in slices[i].cue.signs {
        signs.has(sign) and sign.span.has(slices[i].cue.span.start)
      }
  }
}
