// Breaks text into lines that fit a width, which is counted in a terminal's columns.
import unicode
import ./lookalikes { are_tag_free }

pub type Width = Int where it >= 1

pub spec fn without_spaces(text: [u8]) -> [u8] { text.filter(byte => byte != ' ') }

// A part of a text that no break may cut. It starts at a byte, and lies between two columns.
type Piece { start: Size, left: Int, right: Int }

fn clings_to_previous(c: Char) -> Bool {
  c is '/' | '!' | '?' | ':' | ';' | '»' | '、' | '。' | '，' | '！' | '？' | '」' | '』' | '）'
}

fn clings_to_next(c: Char) -> Bool { c is '«' | '「' | '『' | '（' }

// Korean is wide too, but has spaces between its words.
fn needs_no_space(c: Char) -> Bool {
  unicode.char_width(c) == 2 and unicode.script(c) is not :hangul
}

fn may_break(before: Char, after: Char, is_at_space: Bool) -> Bool {
  (is_at_space or (needs_no_space(before) and needs_no_space(after)))
    and not clings_to_next(before)
    and not clings_to_previous(after)
}

// Visits each character that a reader sees, with its marks, and gives its columns. An ASCII word
// has no break in it, so it's visited whole.
fn for_each_cluster(word: Str, visit: fn(Str, Int)) {
  if word.is_ascii() { return visit(word, word.size) }
  for cluster in unicode.graphemes(word) { visit(cluster, unicode.display_width(cluster)) }
}

fn pieces_of(text: Str) -> List<Piece> {
  var pieces = List<Piece>(), at: Size = 0, column = 0, before = ' '
  pieces.reserve(text.size / 3)
  for word in text.split(' ') {
    word_start = at
    for_each_cluster(word, (cluster, columns) => {
      first = cluster.chars.first() else return
      right = column + columns
      if pieces.is_empty() or may_break(before, first, is_at_space: at == word_start) {
        pieces.push(Piece { start: at, left: column, right })
      } else {
        pieces[pieces.size - 1].right = right
      }

      at += cluster.size
      column = right
      before = first
    })

    at += 1
    column += 1
  }

  pieces
}

// Returns the first piece of the longest line that ends just before the piece `end`. Filling lines
// from the last one back takes the fewest of them, and puts each break as early as it can be.
fn line_start(pieces: [Piece], end: Size, width: Int) -> Size {
  pieces[..end - 1].partition_point(piece => pieces[end - 1].right - piece.left > width)
}

// A piece that's too wide counts as a line.
fn count_lines(pieces: [Piece], width: Int) -> Size {
  var count: Size = 0, end: Size = pieces.size
  while end > 0 {
    end = line_start(pieces, end, width)
    count += 1
  }

  count
}

fn widest_piece(pieces: [Piece]) -> Int {
  var widest = 0
  for piece in pieces { widest = max(widest, piece.right - piece.left) }
  widest
}

// No way to break the text into this many lines has a narrower widest line. Each break saves at
// most a space.
fn width_floor(pieces: [Piece], max_lines: Int) -> Int {
  max(widest_piece(pieces), pieces[pieces.size - 1].right / max_lines)
}

// Returns the least width from `low` up that's enough, given that `high` is. It's usually near
// `low`, so the search starts there and doubles its steps.
fn least_width(low: Int, high: Int, is_enough: fn(Int) -> Bool) -> Int {
  var from = low, enough = high
  while from < enough {
    tried = from + min(from - low, (enough - from) / 2)
    if is_enough(tried) { enough = tried } else { from = tried + 1 }
  }

  enough
}

// Breaks a text into the fewest lines that fit, and makes the widest as narrow as it can be.
fn wrap(text: Str, pieces: [Piece], width: Int) -> List<Text> {
  count = count_lines(pieces, width)
  if count <= 1 { return [text] }

  low = width_floor(pieces, count)
  narrowest = least_width(low, width, tried => count_lines(pieces, tried) <= count)
  var parts = List<Str>(), rest = text, end: Size = pieces.size
  for _ in 1..count {
    end = line_start(pieces, end, narrowest)
    parts.push(rest[pieces[end].start..])
    rest = rest[..pieces[end].start]
  }

  parts.push(rest)
  parts.reverse()
  lines_of(parts)
}

// A character such as a zero-width space, which a player may trim.
fn is_invisible(c: Char) -> Bool {
  Int(c) > 127 and unicode.category(c) is :format and unicode.char_width(c) == 0
}

// Makes a line of each part, without the space at its end. A line with nothing to see could end the
// cue, so such a part joins its neighbor, where it takes no column once its spaces are gone.
fn lines_of(parts: [Str]) -> List<Text> {
  var lines = List<Text>(), line = "", is_visible = false
  for part in parts {
    if part.chars.all(c => c == ' ' or is_invisible(c)) {
      line.add(part.replace(" ", ""))
    } else {
      if is_visible { lines.push(replace(edit line, "")) }
      line.add(part.trim_chars(" "))
      is_visible = true
    }
  }

  lines.push(line)
  lines
}

// How many lines the text takes when it's wrapped, or none if part of it is too wide for any.
pub fn lines_needed(text: Str, width: Width) -> Size? {
  if unicode.display_width(text) <= width { return 1 }
  pieces = pieces_of(text)
  if widest_piece(pieces) <= width { count_lines(pieces, width) } else { none }
}

// Lines, and the width that they were wrapped for.
pub data Wrapped { lines: List<Text>, width: Int }

// Wraps each text separately. If they don't fit in `max_lines` at this width, they're wrapped for
// the least width at which they do.
pub fn fit(texts: [Text], width: Width, max_lines: Int) -> Wrapped {
  require texts.size <= max_lines

  if texts.all(text => unicode.display_width(text) <= width) {
    return Wrapped { lines: copy texts, width }
  }

  pieces = texts.map(text => pieces_of(text))
  var low: Int = width, high: Int = width
  for ones in pieces {
    low = max(low, width_floor(ones, max_lines - (texts.size - 1)))
    high = max(high, ones[ones.size - 1].right)
  }

  least = least_width(low, high, tried => pieces.sum(ones => count_lines(ones, tried)) <= max_lines)
  var lines = List<Text>()
  for at, text in texts { lines.append(wrap(text, pieces[at], least)) }
  Wrapped { lines, width: least }
}
