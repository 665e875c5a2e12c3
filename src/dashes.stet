// Gives each speaker a dash, in the cues that have several.
import ./cue { Cue }
import ./player { Player, is_dashed, starts_with_dash, with_dash }

// Speakers gain a dash just where there are two or more, and nothing else changes.
spec fn is_marked(written: Cue, cue: Cue, player: Player) -> Bool {
  if not player.dashes or cue.dialogue.size < 2 { return written == cue }
  written.span == cue.span
    and written.signs == cue.signs
    and written.dialogue.size == cue.dialogue.size
    and every i in 0..cue.dialogue.size { is_dashed(written.dialogue[i], cue.dialogue[i]) }
}

// Copies, and signs that repeat the dialogue, are found by their keys, so this comes after that.
pub fn mark_speakers(take cues: List<Cue>, player: Player) -> List<Cue> {
  claim result.size == (old cues).size
  claim every i in 0..result.size { is_marked(result[i], (old cues)[i], player) }

  // Nobody who's asked for dashes sees two speakers without them.
  claim every cue in result {
    if player.dashes and cue.dialogue.size > 1 {
      every speech in cue.dialogue { starts_with_dash(speech.words) }
    }
  }

  for edit cue in cues {
    if player.marks(cue.dialogue.size) {
      cue.dialogue = cue.dialogue.map(speech => with_dash(speech))
    }
  }

  cues
}
