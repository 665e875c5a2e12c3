// A cue's text once it's arranged, and before it's wrapped.
import ./caption { are_lines, is_line }
import ./dashes
import ./lookalikes { are_tag_free, is_tag_free, joined_is_tag_free }
import ./player { shorten_arrows, without_hyphens }
import ./wrapping { Passage, have_no_arrow, texts_of }

// Each text of a sign, and each run of speech, starts a new line. A run keeps the speakers' own
// lines apart until it's joined, since only those show which dashes are theirs.
pub data Draft { signs: List<Text> = [], speech: List<List<Text>> = [] }

pub spec fn are_runs(runs: [List<Text>]) -> Bool {
  every lines in runs { lines.size > 0 and are_lines(lines) }
}

pub spec fn joined(runs: [List<Text>]) -> [[u8]] { runs.map(lines => lines.join(" ")) }

pub spec fn Draft.texts(self) -> [[u8]] { @signs + joined(@speech) }

pub spec fn Draft.size(self) -> Int { @signs.size + @speech.size }

// What a viewer reads, wherever the lines break. Each text is followed by a space.
pub spec fn read_out(texts: [[u8]]) -> [u8] { texts.flat_map(text => text + " ") }

// The lines, if they aren't wrapped.
pub fn Draft.lines(self) -> List<Text> {
  claim result == @texts()

  @signs + @speech.map(lines => lines.join(" "))
}

// A sign's dash wraps like any word, so only speech has ties.
pub fn Draft.passages(self) -> List<Passage> {
  claim texts_of(result) == @texts()

  @signs.map(text => Passage { text }) + dashes.join_and_tie(@speech)
}

pub fn Draft.with_short_arrows(take self) -> Draft {
  proved require are_lines(@signs) and are_runs(@speech)
  spec before = (old self).texts()
  claim result.size() == (old self).size()
  claim are_lines(result.texts()) and have_no_arrow(result.texts())
  claim if are_tag_free(before) { are_tag_free(result.texts()) }
  claim without_hyphens(read_out(result.texts())) == without_hyphens(read_out(before))
  claim read_out(before).contains("-->") or result.texts() == before

  // This is only for speed.
  if not has_arrow(@signs) and not @speech.any(lines => has_arrow(lines)) { return self }

  shortened = Draft {
    signs: @signs.map(text => shorten_arrows(text)),
    speech: @speech.map(lines => shorten_all(lines)),
  }

  proof same_without_hyphens(shortened.texts(), before)
  proof read_out_contains(before, "-->")
  shortened
}

fn has_arrow(lines: [Text]) -> Bool {
  claim result or (have_no_arrow(lines) and not lines.join(" ").contains("-->"))

  lines.any(line => line.contains("-->"))
}

fn shorten_all(lines: [Text]) -> List<Text> {
  proved require lines.size > 0 and are_lines(lines)
  spec before = lines.join(" ")
  spec after = result.join(" ")
  claim is_line(after) and not after.contains("-->")
  claim if is_tag_free(before) { is_tag_free(after) }
  claim without_hyphens(after) == without_hyphens(before)
  claim before.contains("-->") or after == before

  shortened = lines.map(line => shorten_arrows(line))
  proof joined_is_tag_free(lines, " ")
  shortened
}

proof fn same_without_hyphens(a: [[u8]], b: [[u8]]) {
  require a.size == b.size, every i in 0..a.size { without_hyphens(a[i]) == without_hyphens(b[i]) }
  claim without_hyphens(read_out(a)) == without_hyphens(read_out(b))

  if a.size > 0 { same_without_hyphens(a[..a.size - 1], b[..b.size - 1]) }
}

proof fn read_out_contains(texts: [[u8]], part: [u8]) {
  claim every text in texts {
    if text.contains(part) { read_out(texts).contains(part) }
  }

  if texts.size > 0 { read_out_contains(texts[..texts.size - 1], part) }
}
