// Writes the cues as SRT, and finds those that are too wide.
part proofs/srt

import unicode
import ./caption { is_line }
import ./cue { Cue }
import ./layout { has_line_per_sign, has_no_tags, lay_out, says_all }
import ./lookalikes { are_tag_free, is_tag_free }
import ./player { Player }
import ./timing

// A cue that's wider than the player, and where its speakers are in the script.
pub data WideCue { number: Int, columns: Int, script_lines: List<Int> }

pub data Track { text: Text, wide_cues: List<WideCue> }

// Some line of the cue's text doesn't fit.
spec fn is_too_wide(rows: [Text], player: Player) -> Bool {
  player.width is some(width)
    and any i in 2..rows.size - 1 { unicode.display_width(rows[i]) > width }
}

pub fn format(cues: [Cue], player: Player) -> Track {
  proved require every cue in cues { not cue.is_empty() and has_line_per_sign(cue, player.lines) }
  proved require every cue in cues { has_no_tags(cue) }

  // Split at its line feeds, the file is each cue's rows and nothing else.
  claim result.text.parts('\n')
    == range_list(0, cues.size).flat_map(i => rows_of(i + 1, cues[i], player)) + [""]

  claim is_tag_free(result.text)

  // There's a warning for just the cues that have a line that's too wide, in order.
  claim result.wide_cues.map(wide => wide.number - 1)
    == range_list(0, cues.size).filter(i => is_too_wide(rows_of(i + 1, cues[i], player), player))

  var srt = "", wide_cues = List<WideCue>()
  for index, cue in cues {
    invariant srt.parts('\n')
      == range_list(0, index).flat_map(i => rows_of(i + 1, cues[i], player)) + [""]
    invariant wide_cues.map(wide => wide.number - 1)
      == range_list(0, index).filter(i => is_too_wide(rows_of(i + 1, cues[i], player), player))

    rows = rows_of(index + 1, cue, player)
    add_rows(edit srt, rows)
    if player.width is some(width) {
      columns = widest(rows[2..rows.size - 1])
      if columns > width {
        script_lines = cue.dialogue.map(caption => caption.line_number)
        wide_cues.push(WideCue { number: index + 1, columns, script_lines })
      }
    }
  }

  Track { text: srt, wide_cues }
}

fn widest(lines: [Text]) -> Int {
  claim every line in lines { unicode.display_width(line) <= result }
  claim result == 0 or any line in lines { unicode.display_width(line) == result }

  var columns = 0
  for line in lines { columns = max(columns, unicode.display_width(line)) }
  columns
}

pub fn WideCue.warning(self) -> Text {
  lines = @script_lines.map(line => "{line}").join(", ")
  "cue {@number} is {@columns} columns wide (script lines: {lines})"
}

fn add_rows(edit srt: Text, rows: [Text]) {
  proved require srt.is_empty() or srt.ends_with("\n")
  proved require every row in rows { not row.has('\n') }
  claim srt.is_empty() or srt.ends_with("\n")
  claim srt.parts('\n') == ended_rows(old srt) + rows + [""]
  claim if is_tag_free(old srt) and are_tag_free(rows) { is_tag_free(srt) }

  for row in rows {
    proof one_more_row(srt, row)
    srt.add("{row}\n")
  }
}

spec fn ended_rows(text: [u8]) -> [[u8]] { text.parts('\n')[..text.parts('\n').size - 1] }

// A cue's number, its times, its text and the blank row that ends it.
fn rows_of(number: Int, cue: Cue, player: Player) -> List<Text> {
  proved require not cue.is_empty() and has_line_per_sign(cue, player.lines)
  claim 1 <= result.size - 3 <= player.lines
  claim result[0] == "{number}"
  claim result[1] == "{timing.format(cue.span.start)} --> {timing.format(cue.span.end)}"
  claim result[result.size - 1] == ""
  claim every row in result { not row.has('\n') }
  claim if has_no_tags(cue) { are_tag_free(result) }

  // No text can end the cue early or start another.
  claim every row in result[2..result.size - 1] { is_line(row) and not row.contains("-->") }

  claim says_all(result[2..result.size - 1], cue, player)

  times = "{timing.format(cue.span.start)} --> {timing.format(cue.span.end)}"
  var rows: List<Text> = ["{number}", times]
  rows.append(lay_out(cue, player))
  rows.push("")
  rows
}
