// A speaker's dash: what counts as one, who's given one, and which word it stays with.
import unicode
import ./caption { Caption }
import ./cue { Cue }
import ./invisible { is_blank, is_seen }
import ./lookalikes { is_tag_free }
import ./player { Player, join_with_prefix }
import ./wrapping { Passage, Ties }

// The first thing that a viewer sees of the text is a dash.
pub fn starts_with_dash(text: Str) -> Bool {
  claim if text.starts_with("-") or text.starts_with("–") or text.starts_with("—") { result }
  claim if text.size > 0 and text[0] is '!'..='~' { result == (text[0] == '-') }

  after_dash(text) is not none
}

// Returns the rest of a text that starts with a dash.
fn after_dash(text: Str) -> Str? {
  var (_, rest) = unicode.split_prefix_where(text, c => not is_seen(c))
  if rest.next_char() is some('-' | '–' | '—') { rest } else { none }
}

// Whether a cue with this many speakers gives each of them a dash.
pub fn are_given(speaker_count: Size, player: Player) -> Bool {
  player.dashes and speaker_count >= 2
}

// It's the same speech, with a hyphen before its first line unless that has a dash already.
spec fn is_dashed(written: Caption, speech: Caption) -> Bool {
  dash = if starts_with_dash(speech.words) { "" } else { "-" }
  written.span == speech.span
    and written.line_number == speech.line_number
    and written.words == dash + speech.words
    and written.lines.size == speech.lines.size
    and written.lines[0] == dash + speech.lines[0]
    and written.lines[1..] == speech.lines[1..]
}

// A dash tells one speaker from the next. Speech that comes with a dash doesn't get a second.
pub fn with_dash(speech: Caption) -> Caption {
  claim is_dashed(result, speech)
  claim starts_with_dash(result.words)
  claim if is_tag_free(speech.words) { is_tag_free(result.words) }

  if starts_with_dash(speech.words) { return speech }

  var lines = copy speech.lines
  proof join_with_prefix(lines, "-")
  lines[0].insert(0, "-")
  Caption(speech.span, lines, speech.line_number)
}

// Speakers gain a dash just where there are two or more, and nothing else changes.
spec fn is_marked(written: Cue, cue: Cue, player: Player) -> Bool {
  if not player.dashes or cue.dialogue.size < 2 { return written == cue }
  written.span == cue.span
    and written.signs == cue.signs
    and written.dialogue.size == cue.dialogue.size
    and every i in 0..cue.dialogue.size { is_dashed(written.dialogue[i], cue.dialogue[i]) }
}

// Copies, and signs that repeat the dialogue, are found by their keys, so this comes after that.
pub fn mark_speakers(take cues: List<Cue>, player: Player) -> List<Cue> {
  claim result.size == (old cues).size
  claim every i in 0..result.size { is_marked(result[i], (old cues)[i], player) }

  // Nobody who's asked for dashes sees two speakers without them.
  claim every cue in result {
    if player.dashes and cue.dialogue.size > 1 {
      every speech in cue.dialogue { starts_with_dash(speech.words) }
    }
  }

  for edit cue in cues {
    if are_given(cue.dialogue.size, player) {
      cue.dialogue = cue.dialogue.map(speech => with_dash(speech))
    }
  }

  cues
}

// Joins each run of the speakers' lines into a passage, in which each dash that starts one of those
// lines is tied to the next word that can be seen. The text and its ties are made together, so they
// can't disagree.
pub fn join_and_tie(runs: [List<Text>]) -> List<Passage> {
  claim result.size == runs.size
  claim every i in 0..runs.size { result[i].text == runs[i].join(" ") }

  var passages = List<Passage>(), is_after_dash = false
  for lines in runs {
    var text = "", ties = Ties()
    for at, line in lines {
      invariant text == lines[..at].join(" ")

      if at > 0 { text.push(' ') }
      add_ties(edit ties, line, text.size, edit is_after_dash)
      text.add(line)
    }

    passages.push(Passage { text, ties })
  }

  passages
}

// The ties of a speaker's line that's taken by itself.
pub fn ties_in(line: Str) -> Ties {
  var ties = Ties(), is_after_dash = false
  add_ties(edit ties, line, 0, edit is_after_dash)
  ties
}

// The line starts at this byte of its passage. `is_after_dash` is whether a dash is still waiting
// for its word, which may be on a later line.
fn add_ties(edit ties: Ties, line: Str, start: Size, edit is_after_dash: Bool) {
  var at = start, is_before_dash = starts_with_dash(line)
  for word in line.split(' ') {
    if not is_before_dash and not is_after_dash { return }
    if is_after_dash { ties.push(at) }
    if is_before_dash and after_dash(word) is some(rest) {
      is_before_dash = false
      is_after_dash = is_blank(rest)
    } else {
      is_after_dash = is_after_dash and is_blank(word)
    }

    at += word.size + 1
  }
}
