// Turns an event's text, with its {\tags} and escapes, into the plain lines that a viewer reads.
part proofs/markup

import unicode
import ./caption { are_lines, is_line }
import ./invisible { is_seen }

pub data PlainText {
  lines: List<Text>,  // No line is blank, so an event that shows no words has no lines.
  whole_lines: List<Text>,  // The same, but with any transparent text left in.
  hidden: Set<Size>,  // Which letters of the whole lines are transparent, counting from 0.
  is_placed: Bool,  // It's put at a chosen point in the picture.
  is_typeset: Bool,  // It's moved, turned, clipped or given a font or a size, to match the picture.
}

// What's left of an event's text without its {blocks}, and without what lies between \p1 and \p0.
spec fn bare_text(text: [u8], is_drawing: Bool) -> [u8] {
  decreases text.size

  first = text.first() else return []
  if first == '{' and text.has('}') {
    close = text.find_or_end('}')
    return bare_text(text[close + 1..], draws_after(text[1..close].parts('\\')[1..], is_drawing))
  }

  size = if text.starts_with(`\{`) { 2 } else { 1 }
  (if is_drawing { [] } else { text[..size] }) + bare_text(text[size..], is_drawing)
}

// The last \p decides, whatever other tags there are.
spec fn draws_after(tags: [[u8]], was_drawing: Bool) -> Bool {
  tag = tags.last() else return was_drawing
  draws(tag.trim()) else draws_after(tags[..tags.size - 1], was_drawing)
}

spec fn draws(tag: [u8]) -> Bool? {
  if not tag.starts_with("p") { return none }
  scale = tag[1..].trim()
  if scale.size > 0 and scale[0] is 'a'..='z' | 'A'..='Z' { return none }
  start = scale.find_where(byte => byte is not '(' | ' ' | '\t' | '+') else return false
  scale[start..].first_where(byte => byte != '0') is some('1'..='9')
}

spec fn comes_from(text: [u8], source: [u8]) -> Bool {
  every byte in text { byte is ' ' | '\n' or source.has(byte) }
}

pub fn strip(text: Str, keeps_soft_breaks: Bool) -> PlainText {
  claim are_lines(result.lines) and are_lines(result.whole_lines)

  // Nothing in a tag, a comment or a drawing reaches the screen.
  spec bare = bare_text(text, false)
  claim every line in result.lines { comes_from(line, bare) }
  claim every line in result.whole_lines { comes_from(line, bare) }

  var pen = Pen { keeps_soft_breaks }, rest = text
  last_brace = text.bytes.find_last('}') else -1
  spec var unread = text
  while rest.next_char() is some(c) {
    invariant unread == rest
    invariant rest.size <= text.size and rest == text[text.size - rest.size..]
    invariant comes_from(pen.whole, bare)
    invariant comes_from(bare_text(rest, pen.is_drawing), bare)

    proof first_char_is(unread, c)
    spec size = unread.size - rest.size

    // A brace that's never closed is ordinary text.
    if c == '{' and text.size - rest.size <= last_brace {
      (block, some(after)) = rest.cut('}') else panic("a closing brace follows")
      prove unread.has('}') and unread.find_or_end('}') == block.size + 1
      pen.apply_block(block)
      rest = after
    } else if c == '\\' and rest.get(0) is some(letter) and pen.unescape(letter) is some(meant) {
      pen.write(meant)
      rest = rest[1..]
    } else {
      proof plain_start(unread, size, pen.is_drawing)
      pen.write(c)
    }

    spec unread = rest
  }

  prove every line in pen.whole.lines() { comes_from(line, bare) }

  whole_lines = pen.whole.lines().filter_map(line => tidy(line))
  hidden = pen.hidden_letters()
  PlainText {
    lines: if hidden.is_empty() { whole_lines } else { without_hidden(whole_lines, hidden) },
    whole_lines,
    hidden,
    is_placed: pen.is_placed,
    is_typeset: pen.is_typeset,
  }
}

// Anything that can be seen counts as a letter, so copies number theirs alike whatever their
// breaks.
fn is_letter(c: Char) -> Bool { is_seen(c) }

// Leaves out these letters, each with any invisible marks that follow it.
pub fn without_hidden(lines: [Text], hidden: Set<Size>) -> List<Text> {
  claim are_lines(result)
  claim every kept in result {
    any line in lines { comes_from(kept, line) }
  }

  var shown = List<Text>(), letter_count: Size = 0
  for line in lines {
    var kept = "", is_hidden = false
    for c in line.chars {
      invariant comes_from(kept, line)

      if is_letter(c) {
        is_hidden = hidden.has(letter_count)
        letter_count += 1
      }

      if c == ' ' or not is_hidden { kept.push_char(c) }
    }

    if tidy(kept) is some(tidied) { shown.push(tidied) }
  }

  shown
}

// Leaves one space between words. Returns none for a line with nothing to see, since a blank line
// would end an SRT cue.
fn tidy(line: Str) -> Text? {
  claim if result is some(tidied) { is_line(tidied) and comes_from(tidied, line) }

  words = line.words().list()  // The pen has made every kind of space a plain one.
  if words.all(word => word.chars.all(c => not is_seen(c))) { return none }
  words.join(" ")
}

// The text so far, and what its tags have set.
type Pen {
  keeps_soft_breaks: Bool,
  whole: Text = "",
  letter_count: Size = 0,
  veiled: List<Veiled> = [],
  opening: Opening? = none,
  is_drawing: Bool = false,
  is_transparent: [Bool; 4] = [false; 4],  // By \1a to \4a.
  is_karaoke: Bool = false,
  is_placed: Bool = false,
  is_typeset: Bool = false,
}

// A letter whose fill, outline and shadow are transparent. Its second fill only shows in karaoke,
// and the tag for that may come later in the event.
type Veiled { letter: Size, has_second_fill: Bool }

fn Pen.hidden_letters(self) -> Set<Size> {
  var hidden = Set<Size>()
  for one in @veiled {
    if not (@is_karaoke and one.has_second_fill) { hidden.add(one.letter) }
  }

  hidden
}

// A < that may turn out to start an HTML tag, and how much had been written before it.
type Opening { size: Size, letter_count: Size }

// Spaces are written even where nothing shows, so that the words on either side stay apart.
fn Pen.write(edit self, c: Char) {
  claim @is_drawing == old @is_drawing
  spec written = if old @is_drawing { "" } else { "{c}" }
  claim comes_from(@whole, old @whole + written)

  if c.is_space() or unicode.category(c) is :control {
    @whole.add(if c == '\n' { "\n" } else { " " })
  } else if not @is_drawing {
    if c == '<' {
      @opening = Opening { size: @whole.size, letter_count: @letter_count }
    }

    @whole.push_char(c)
    if is_letter(c) {
      if @is_transparent is [true, lacks_second_fill, true, true] {
        @veiled.push(Veiled { letter: @letter_count, has_second_fill: not lacks_second_fill })
      }

      @letter_count += 1
    }

    if c == '>' { @drop_html_styling() }
  }
}

// Takes back the tag that's just been closed, if it's one that conversions leave behind.
fn Pen.drop_html_styling(edit self) {
  opening = @opening.take() else return
  if not is_html_styling(@whole[opening.size..]) { return }

  @whole.truncate(opening.size)
  @veiled.truncate(@veiled.partition_point(one => one.letter < opening.letter_count))
  @letter_count = opening.letter_count
}

fn is_html_styling(tag: Str) -> Bool {
  name = tag[1..tag.size - 1].lower_ascii()
  name.trim_prefix("/") is "i" | "b" | "u" | "s" | "font"
    or (name.starts_with("font ") and not name.has('\n'))
}

// Returns what a backslash and this letter stand for, or none if they stand for themselves.
fn Pen.unescape(self, letter: u8) -> Char? {
  match letter {
    'N' => '\n'
    'n' => if @keeps_soft_breaks { '\n' } else { ' ' }
    'h' => ' '
    '{' => '{'
    '}' => '}'
    else => none
  }
}

fn Pen.apply_block(edit self, block: Str) {
  claim @whole == old @whole
  claim @is_drawing == draws_after(block.parts('\\')[1..], old @is_drawing)

  // What comes before the first backslash is a comment.
  (_, some(tags)) = block.cut('\\') else return
  var open_parentheses = 0
  for tag in tags.split('\\') {
    @apply_tag(tag.trim(), is_animated: open_parentheses > 0)
    open_parentheses = max(open_parentheses + tag.count("(") - tag.count(")"), 0)
  }
}

const typesetting_tags: List<Text> = ["org", "clip", "iclip", "fr", "fax", "fay", "fn"]
const partial_alpha_tags: List<Text> = ["1a", "2a", "3a", "4a"]
const karaoke_tags: List<Text> = ["k", "K", "kf", "ko"]

// A tag is animated if it's inside \t(…), which reaches its value only gradually.
fn Pen.apply_tag(edit self, tag: Str, is_animated: Bool) {
  claim @whole == old @whole
  claim @is_drawing == (draws(tag) else old @is_drawing)

  if tag.starts_with("pos") {
    @is_placed = true
  } else if tag.starts_with("move") {
    @is_placed = true
    @is_typeset = true
  } else if typesetting_tags.any(name => tag.starts_with(name))
      or argument_of(tag, "fs") is not none {
    @is_typeset = true
  } else if argument_of(tag, "p") is some(scale) {
    @is_drawing = is_above_zero(scale)
  } else if argument_of(tag, "q") is some(wrap_style) {
    @keeps_soft_breaks = leading_number(wrap_style, 10) == 2
  } else if tag.strip_prefix("alpha") is some(alpha) {
    for part in 0..4 { @set_alpha(part, alpha, is_animated) }
  } else if partial_alpha_tags.find_where(name => tag.starts_with(name)) is some(part) {
    @set_alpha(part, tag[2..], is_animated)
  } else if karaoke_tags.any(name => argument_of(tag, name) is not none) {
    @is_karaoke = true
  } else if tag.starts_with("r") {
    @is_transparent = [false; 4]
  }
}

fn Pen.set_alpha(edit self, part: Size, alpha: Str, is_animated: Bool) {
  @is_transparent[part] = is_fully_transparent(alpha) and (@is_transparent[part] or not is_animated)
}

// Returns what follows the name of a tag that takes a number, so that \p1 isn't taken for \pbo1.
fn argument_of(tag: Str, name: Str) -> Str? {
  argument = (try tag.strip_prefix(name)).trim()
  if argument.get(0) is some(first) and first.is_letter() { none } else { argument }
}

// Players read only the whole number at the start of an argument, so a comment may follow it.
const number_lead_in = ascii_set("( \t+")

// This holds for a number of any size.
fn is_above_zero(argument: Str) -> Bool {
  argument.get(argument.skip(argument.skip(0, number_lead_in), "0")) is some('1'..='9')
}

fn leading_number(argument: Str, radix: Int) -> Int? {
  rest = argument.bytes[argument.skip(0, number_lead_in)..]
  size = rest.find_where(byte => byte.to_digit(radix) is none) else rest.size
  rest[..size].parse_digits(radix)
}

const alpha_decoration = ascii_set("&Hh( ")

fn is_fully_transparent(alpha: Str) -> Bool {
  leading_number(alpha.trim_chars(alpha_decoration), 16) == 0xFF
}
