// How many lines a text takes on the player, as it will be written.
import ./caption { Caption }
import ./dashes { ties_in, with_dash }
import ./player { Player, bracket, shorten_arrows }
import ./wrapping { Width, lines_needed }

// How many lines dialogue takes if it keeps its own breaks, or none if those can't all fit.
pub fn of_speech(speech: Caption, player: Player, has_dash: Bool) -> Size? {
  claim if result is some(height) { height >= speech.lines.size }

  width = player.width else return speech.lines.size
  if has_dash { of_lines(with_dash(speech).lines, width) } else { of_lines(speech.lines, width) }
}

fn of_lines(lines: [Text], width: Width) -> Size? {
  claim if result is some(height) { height >= lines.size }

  var height: Size = 0
  for line in lines {
    written = shorten_arrows(line)
    height += try lines_needed(written, width, ties_in(written))
  }

  height
}

// The same for a sign, which can do without its own breaks.
pub fn of_sign(sign: Caption, player: Player) -> Size? {
  claim result != 0

  width = player.width else return 1
  lines_needed(shorten_arrows(bracket([sign.words])[0]), width)
}
