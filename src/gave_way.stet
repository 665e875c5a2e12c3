// The list of signs that had to give way. It's worked out from the finished cues, so it doesn't
// depend on how they were chosen.
import ./caption { Caption, shows }
import ./cue { Cue, are_in_order, shows_dialogue, shows_sign }
import ./timing { Span }

// A stretch of a sign's time in which the cues don't show it.
pub data Absence { sign: Caption, span: Span }

spec fn is_visible(cues: [Cue], key: Text, time: Int) -> Bool {
  shows_sign(cues, key, time) or shows_dialogue(cues, key, time)
}

spec fn is_listed(absences: [Absence], key: Text, time: Int) -> Bool {
  any absence in absences { absence.sign.key() == key and absence.span.has(time) }
}

pub fn find(signs: [Caption], cues: [Cue]) -> List<Absence> {
  proved require are_in_order(cues)

  // The list has a sign for exactly the times when it should be on screen and isn't.
  claim every key: Text, time: Int {
    is_listed(result, key, time) == (shows(signs, key, time) and not is_visible(cues, key, time))
  }

  claim every absence in result { signs.has(absence.sign) }

  var absences = List<Absence>()
  for sign in signs { absences.append(absences_of(sign, cues)) }

  absences.sort_by(absence => absence.span.start)
  absences
}

fn absences_of(sign: Caption, cues: [Cue]) -> List<Absence> {
  proved require are_in_order(cues)
  claim every key: Text, time: Int {
    is_listed(result, key, time)
      == (key == sign.key() and sign.span.has(time) and not is_visible(cues, key, time))
  }

  claim every absence in result { absence.sign == sign }

  from = cues.partition_point(cue => cue.span.end <= sign.span.start)
  to = cues.partition_point(cue => cue.span.start < sign.span.end)
  var absences = List<Absence>(), checked_to = sign.span.start
  for at in from..to {
    invariant sign.span.start <= checked_to
    invariant every i in at..cues.size {
      checked_to == sign.span.start or checked_to <= cues[i].span.start
    }

    invariant every i in 0..at {
      cues[i].span.end <= checked_to or not cues[i].shows_copy_of(sign)
    }

    invariant every key: Text, time: Int {
      is_listed(absences, key, time)
        == (key == sign.key()
          and sign.span.has(time)
          and time < checked_to
          and not is_visible(cues, key, time))
    }

    cue = cues[at]
    if not cue.shows_copy_of(sign) { continue }
    if checked_to < cue.span.start {
      absences.push(Absence { sign, span: Span { start: checked_to, end: cue.span.start } })
    }

    checked_to = cue.span.end
  }

  if checked_to < sign.span.end {
    absences.push(Absence { sign, span: Span { start: checked_to, end: sign.span.end } })
  }

  absences
}

// Writes a table with tabs between its columns. A caption's words never hold a tab.
pub fn format(absences: [Absence]) -> Text {
  var rows = "from\tto\tlost\tline\ttext\n"
  for Absence { sign, span } in absences {
    lost = if span == sign.span { "whole" } else { "part" }
    rows.add("{timing.format(span.start)}\t{timing.format(span.end)}\t")
    rows.add("{lost}\t{sign.line_number}\t{sign.words}\n")
  }

  rows
}
