// Gives each speaker a dash, in the cues that have several.
import ./player { Player, with_dash }
import ./timeline { Cue }

// Copies, and signs that repeat the dialogue, are found by their words, so this comes after that.
pub fn mark_speakers(take cues: List<Cue>, player: Player) -> List<Cue> {
  for edit cue in cues {
    if player.marks(cue.dialogue.size) {
      cue.dialogue = cue.dialogue.map(speech => with_dash(speech))
    }
  }

  cues
}
