// Breaks text into lines that fit a width, which is counted in a terminal's columns.
part proofs/wrapping

import unicode
import ./caption { are_lines, is_line }
import ./invisible { is_beyond_ascii, is_blank }
import ./lookalikes { are_tag_free, is_tag_free }
import ./spacing { needs_no_space, without_spaces }

pub type Width = Int where it >= 1

// All that the texts have, in order, apart from their spaces and breaks.
pub spec fn letters_of(texts: [[u8]]) -> [u8] { texts.flat_map(text => without_spaces(text)) }

pub spec fn have_no_arrow(texts: [[u8]]) -> Bool {
  every text in texts { not text.contains("-->") }
}

// The bytes of a text at which no line may start, in order.
pub type Ties = List<Size>

// A text that's wrapped by itself.
pub data Passage { text: Text, ties: Ties = [] }

pub spec fn texts_of(passages: [Passage]) -> [[u8]] { passages.map(passage => passage.text) }

// A part of a text that no break may cut. It starts at a byte, and lies between two columns.
type Piece { start: Size, left: Size, right: Size }

fn clings_to_previous(c: Char) -> Bool {
  c is '/' | '!' | '?' | ':' | ';' | '»' | '、' | '。' | '，' | '！' | '？' | '」' | '』' | '）'
}

fn clings_to_next(c: Char) -> Bool { c is '«' | '「' | '『' | '（' }

fn may_break(before: Char, after: Char, is_at_space: Bool) -> Bool {
  (is_at_space or (needs_no_space(before) and needs_no_space(after)))
    and not clings_to_next(before)
    and not clings_to_previous(after)
}

// Visits each character that a reader sees, with its marks, and gives its columns. An ASCII word
// has no break in it, so it's visited whole.
fn for_each_cluster(word: Str, visit: fn(Str, Int)) {
  if word.is_ascii() { return visit(word, word.size) }
  for cluster in unicode.graphemes(word) { visit(cluster, unicode.display_width(cluster)) }
}

fn pieces_of(text: Str, ties: Ties) -> List<Piece> {
  claim result.size > 0

  var pieces: List<Piece> = [Piece { start: 0, left: 0, right: 0 }]
  var at: Size = 0, column: Size = 0, before = ' ', next_tie: Size = 0
  pieces.reserve(text.size / 3)
  for word in text.split(' ') {
    word_start = at
    for_each_cluster(word, (cluster, columns) => {
      first = cluster.chars.first() else return
      right = column + columns
      while ties.get(next_tie) is some(tie) and tie < at { next_tie += 1 }
      is_tied = ties.get(next_tie) == at
      if at > 0 and not is_tied and may_break(before, first, is_at_space: at == word_start) {
        pieces.push(Piece { start: at, left: column, right })
      } else {
        pieces[pieces.size - 1].right = right
      }

      at += cluster.size
      column = right
      before = first
    })

    at += 1
    column += 1
  }

  pieces
}

// Returns the first piece of the longest line that ends just before the piece `end`. Filling lines
// from the last one back takes the fewest of them, and puts each break as early as it can be.
fn line_start(pieces: [Piece], end: Size, width: Int) -> Size {
  require 0 < end <= pieces.size
  claim result < end
  claim if pieces[end - 1].right <= width { result == 0 }

  pieces[..end - 1].partition_point(piece => pieces[end - 1].right - piece.left > width)
}

// A piece that's too wide counts as a line.
fn count_lines(pieces: [Piece], width: Int) -> Size {
  claim never panics
  claim terminates
  claim (result > 0) == (pieces.size > 0)
  claim if pieces.last() is some(last) and last.right <= width { result == 1 }

  var count: Size = 0, end: Size = pieces.size
  while end > 0 {
    end = line_start(pieces, end, width)
    count += 1
  }

  count
}

fn widest_piece(pieces: [Piece]) -> Int {
  var widest = 0
  for piece in pieces { widest = max(widest, piece.right - piece.left) }
  widest
}

// No way to break the text into this many lines has a narrower widest line. Each break saves at
// most a space.
fn width_floor(pieces: [Piece], max_lines: Int) -> Int {
  max(widest_piece(pieces), pieces[pieces.size - 1].right / max_lines)
}

// Returns the least width from `low` up that's enough, given that `high` is. It's usually near
// `low`, so the search starts there and doubles its steps.
fn least_width(low: Int, high: Int, is_enough: fn(Int) -> Bool) -> Int {
  claim result == high or is_enough(result)
  claim if low <= high { low <= result <= high }

  var from = low, enough = high
  while from < enough {
    tried = from + min(from - low, (enough - from) / 2)
    if is_enough(tried) { enough = tried } else { from = tried + 1 }
  }

  enough
}

// Breaks a text into the fewest lines that fit, and makes the widest as narrow as it can be.
fn wrap(text: Str, pieces: [Piece], width: Int) -> List<Text> {
  proved require is_line(text) and not text.contains("-->")
  claim 1 <= result.size <= max(count_lines(pieces, width), 1)
  claim letters_of(result) == without_spaces(text)
  claim are_lines(result) and have_no_arrow(result)
  claim if is_tag_free(text) { are_tag_free(result) }

  count = count_lines(pieces, width)
  if count <= 1 { return [text] }

  low = width_floor(pieces, count)
  narrowest = least_width(low, width, tried => count_lines(pieces, tried) <= count)
  var ends: List<Size> = [text.size], end: Size = pieces.size
  for done in 1..count {
    invariant ends.size == done and ends[0] == text.size

    end = line_start(pieces, end, narrowest)
    ends.push(pieces[end].start)
  }

  ends.reverse()
  cut(text, ends)
}

// Makes a line of each part, without the space at its end. A line with nothing to see could end the
// cue, so such a part joins its neighbor, where it takes no column once its spaces are gone.
fn cut(text: Str, ends: [Size]) -> List<Text> {
  proved require is_line(text) and not text.contains("-->")
  proved require ends.last() == text.size
  claim 1 <= result.size <= ends.size
  claim letters_of(result) == without_spaces(text)
  claim are_lines(result) and have_no_arrow(result)
  claim if is_tag_free(text) { are_tag_free(result) }

  var lines = List<Text>(), line = "", is_visible = false, start: Size = 0
  for at, end in ends {
    invariant start <= text.size and start == if at == 0 { 0 } else { ends[at - 1] }
    invariant letters_of(lines) + without_spaces(line) == without_spaces(text[..start])
    invariant are_lines(lines) and have_no_arrow(lines)
    invariant not line.contains("-->")
    invariant if is_visible { is_line(line) } else { lines.is_empty() and is_beyond_ascii(line) }

    part = text[start..end].trim_chars(" ")
    proof trimmed_part(text, start, end)
    proof spaces_replaced(part)
    spec before = letters_of(lines) + without_spaces(line)
    if is_blank(part) {
      proof spaces_added(line, part)
      line.add(part.replace(" ", ""))
    } else {
      if is_visible { lines.push(replace(edit line, "")) }
      line.add(part)
      is_visible = true
    }

    prove letters_of(lines) + without_spaces(line) == before + without_spaces(part)
    start = end
  }

  lines.push(line)
  lines
}

// How many lines the text takes when it's wrapped, or none if part of it is too wide for any.
pub fn lines_needed(text: Str, width: Width, ties: Ties = []) -> Size? {
  claim result != 0

  if unicode.display_width(text) <= width { return 1 }
  pieces = pieces_of(text, ties)
  if widest_piece(pieces) <= width { count_lines(pieces, width) } else { none }
}

// Lines, and the width that they were wrapped for.
pub data Wrapped { lines: List<Text>, width: Int }

// Wraps each passage separately. If they don't fit in `max_lines` at this width, they're wrapped
// for the least width at which they do.
pub fn fit(passages: [Passage], width: Width, max_lines: Int) -> Wrapped {
  spec texts = texts_of(passages)
  proved require texts.size <= max_lines and are_lines(texts) and have_no_arrow(texts)
  claim texts.size <= result.lines.size <= max_lines

  // Wrapping changes nothing in a text but its spaces and breaks.
  claim letters_of(result.lines) == letters_of(texts)

  // It makes no line that could end a cue, start one or pass for a tag.
  claim are_lines(result.lines) and have_no_arrow(result.lines)
  claim if are_tag_free(texts) { are_tag_free(result.lines) }

  if passages.all(passage => unicode.display_width(passage.text) <= width) {
    return Wrapped { lines: passages.map(passage => passage.text), width }
  }

  pieces = passages.map(passage => pieces_of(passage.text, passage.ties))
  var low: Int = width, high: Int = width
  for at, ones in pieces {
    invariant every done in pieces[..at] { done.size > 0 and done[done.size - 1].right <= high }

    low = max(low, width_floor(ones, max_lines - (passages.size - 1)))
    high = max(high, ones[ones.size - 1].right)
  }

  least = least_width(low, high, tried => pieces.sum(ones => count_lines(ones, tried)) <= max_lines)

  // The search has an answer, since at its upper end each text takes one line.
  prove every ones in pieces { count_lines(ones, high) == 1 }
  prove pieces.sum(ones => count_lines(ones, high)) == texts.size
  prove pieces.sum(ones => count_lines(ones, least)) <= max_lines

  var lines = List<Text>()
  for at, passage in passages {
    invariant at <= lines.size <= pieces[..at].sum(ones => count_lines(ones, least))

    lines.append(wrap(passage.text, pieces[at], least))
  }

  Wrapped { lines, width: least }
}
