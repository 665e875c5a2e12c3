import ./helpers/captions as helpers { captions_of, describe }
import ./helpers/formats { Rows }
import ./timing { Millis }

fn collapsed(rows: Rows) -> List<Text> { describe(collapse(captions_of(rows))) }

// One frame of 40 ms for each text.
fn frames_of(texts: [Str], from: Millis = 0) -> Rows {
  List.filled_by(texts.size, i => (from + i * 40, from + i * 40 + 40, texts[i]))
}

test "the frames of a moving sign become one caption, across small gaps" {
  expect collapsed([(0, 40, "Bus"), (50, 90, "Bus"), (190, 230, "Bus"), (331, 371, "Bus")])
    == ["0-230 Bus", "331-371 Bus"]
}

test "text that's typed out is shown whole from its first letter" {
  typing = frames_of(["D", "Da_", "Day", "Day |_", "Day|on"])
  expect collapsed(typing + [(200, 2000, "Day|one")]) == ["0-2000 Day|one"]
}

test "text that's erased stays whole until it's gone, and the next text is its own sign" {
  rows = frames_of(["He", "Hey"]) + [(80, 1000, "Hey!")]
  expect collapsed(rows + frames_of(["Hey", "He", "H", "To", "Top"], from: 1000))
    == ["0-1120 Hey!", "1120-1200 Top"]

  // A frame that could belong to either starts the next.
  expect collapsed(rows + frames_of(["Hey", "He", "H", "Ho", "Hop"], from: 1000))
    == ["0-1080 Hey!", "1080-1200 Hop"]
}

test "typing that starts like the sign before it doesn't keep that sign up" {
  typing = frames_of(["C", "Co", "Core", "Core:", "Core: H", "Core: HO"], from: 2000)
  expect collapsed([(0, 2000, "Core: SAFE")] + typing + [(2240, 4000, "Core: HOT")])
    == ["0-2000 Core: SAFE", "2000-4000 Core: HOT"]
}

test "a character that only shares bytes with a cursor is text" {
  mark = each("▉", "●", "�", "à")
  expect collapsed(frames_of(["a{mark}", "ab"])) == ["0-40 a{mark}", "40-80 ab"]
}

test "a running counter shows its last value" {
  expect collapsed(frames_of(["HP 100%", "HP 64%", "HP 9%"])) == ["0-120 HP 9%"]
}

test "a number that's erased is still shown, and one that's counted down isn't" {
  expect collapsed([(0, 1000, "HP 100")] + frames_of(["HP 10", "HP 1", "HP"], from: 1000))
    == ["0-1120 HP 100"]
  expect collapsed([(0, 1000, "HP 100")] + frames_of(["HP 64", "HP 30", "HP 1"], from: 1000))
    == ["0-1000 HP 100", "1000-1120 HP 1"]
}

test "two animations at once stay apart" {
  rows = frames_of(["a", "ab", "abc"]) + frames_of(["x", "xy", "xyz"])
  expect collapsed(rows) == ["0-120 abc", "0-120 xyz"]
  expect collapsed(frames_of(["Room 1", "Room 1"]) + frames_of(["Room 2", "Room 2"]))
    == ["0-80 Room 1", "0-80 Room 2"]
}

test "typing that passes through another sign's words leaves no scrap on screen" {
  typing = frames_of(["T", "To", "Tok", "Tokyo", "Tokyo", "Tokyo", "Tokyo T"], from: 1000)
  expect collapsed([(0, 4000, "Tokyo")] + typing + [(1280, 3000, "Tokyo Tower")])
    == ["0-4000 Tokyo", "1240-3000 Tokyo Tower"]
}

test "two signs that are typed at once and start alike leave no scrap on screen" {
  first = frames_of(["N", "Na", "Nam"]) + [(120, 2000, "Name")]
  second = frames_of(["N", "Na", "Nat"], from: 40) + [(160, 2000, "Nation")]
  expect collapse(captions_of(first + second)).map(one => one.words) == ["Name", "Nation"]
}

test "erasing that passes through another sign's words leaves no scrap on screen" {
  erasing = frames_of(["Tokyo T", "Tokyo", "Tokyo", "Tokyo", "Tok", "To", "T"], from: 2000)
  expect collapsed([(0, 4000, "Tokyo"), (1000, 2000, "Tokyo Tower")] + erasing)
    == ["0-4000 Tokyo", "1000-2040 Tokyo Tower"]
}

test "a flash isn't a frame just because a sign beside it starts with its words" {
  expect collapsed([(0, 4000, "Room 10"), (1000, 1400, "Room 1")])
    == ["0-4000 Room 10", "1000-1400 Room 1"]
  expect collapsed([(0, 400, "Room 10"), (0, 400, "Room 1")]) == ["0-400 Room 10", "0-400 Room 1"]
}

test "a flash with other spaces is only a frame if a copy is spaced to fit" {
  flash: Rows = [(0, 100, "東京|駅"), (100, 1000, "東京駅前")]
  expect collapsed(flash) == ["0-100 東京|駅", "100-1000 東京駅前"]
  expect collapsed(flash + [(100, 1000, "東京|駅前")]) == ["0-1000 東京駅前"]
}

test "unrelated flashes are separate signs" {
  expect collapsed(frames_of(["Left", "Right"])) == ["0-40 Left", "40-80 Right"]
}

test "a step that lasts half a second is a sign of its own" {
  expect collapsed([(0, 499, "Day 1"), (499, 999, "Day 2"), (999, 1499, "Day 2 ends")])
    == ["0-999 Day 2", "999-1499 Day 2 ends"]
}

test "a frame continues the sign just before it, at any time in the video" {
  from = each(0..100)
  expect collapsed([(from, from + 1000, "Hey!")] + frames_of(["Ho", "H"], from + 1000))
    == ["{from}-{from + 1000} Hey!", "{from + 1000}-{from + 1080} Ho"]
}

test "text that changes and soon comes back is still one sign" {
  expect collapsed(frames_of(["HP 1", "HP 2", "HP 1"])) == ["0-120 HP 1"]
  expect collapsed(frames_of(["H", "He", "Hey", "He", "H"])) == ["0-200 Hey"]
  expect collapsed([(0, 1000, "Day 1"), (1000, 1040, "Day 2"), (1040, 2000, "Day 1")])
    == ["0-2000 Day 1"]
}

test "text that cycles for long enough to be read isn't taken for several signs" {
  dots = List.filled_by(60, i => "Wait.{".".repeat(i % 3)}")
  expect collapsed(frames_of(dots.map(text => text[..]))) == ["0-2400 Wait..."]
}

test "a sign that flickers beside another keeps its own text" {
  flicker: Rows = List.filled_by(5, i => (i * 120, i * 120 + 40, "Room 1"))
  expect collapsed(flicker + [(40, 120, "Exit"), (520, 560, "Room 2")])
    == ["0-520 Room 1", "40-120 Exit", "520-560 Room 2"]
  expect collapsed(flicker + frames_of(List.filled(13, "Room 2"[..])))
    == ["0-520 Room 1", "0-520 Room 2"]
}

// The timing of a frame that's too short to read, and of the gap before it.
type Pace { gap: Gap, length: FlashLength }
type Gap = Int where 0 <= it <= 100
type FlashLength = Int where 1 <= it < 500

// Plays the texts in turn, each on two layers, and goes through the paces as often as it takes.
fn play(texts: [Text], paces: [Pace]) -> List<Caption> {
  var rows = Rows(), end = 0
  for at, text in texts {
    pace = paces[at % paces.size]
    start = if at == 0 { 0 } else { end + pace.gap }
    end = start + pace.length
    rows.grow_by(2, (start, end, text))
  }

  captions_of(rows)
}

table Cursor | text: Str {
  absent     | ""
  underscore | "_"
  block      | "█"
  half_block | "▌"
  square     | "■"
  spaced     | " █"
}

type Paces = List<Pace> where it.size > 0

test "at any pace, text that's typed and erased is one caption of the whole text" (paces: Paces) {
  cursor = each(Cursor.all).text
  typing = ["É", "Ét", "Été", "Été|2", "Été|20"].map(part => "{part}{cursor}")
  frames = play(typing[..] + ["Été|20!"] + typing.reversed(), paces)
  expect describe(collapse(frames.reversed())) == ["0-{frames[frames.size - 1].span.end} Été|20!"]
}

test "at any pace, a counter that goes up and down is one caption of its last value" (
  ups: List<Bool>,
  paces: Paces,
) {
  var value = 100, texts: List<Text> = ["HP 100%"]
  for is_up in ups {
    value = (value + if is_up { 1 } else { -1 }).abs()
    texts.push("HP {value}%")
  }

  frames = play(texts, paces)
  expect describe(collapse(frames)) == ["0-{frames[frames.size - 1].span.end} HP {value}%"]
}

table Minus | text: Str {
  absent    | ""
  hyphen    | "-"
  sign      | "−"
}

table Separator | text: Str {
  comma         | ","
  point         | "."
}

type Groups = List<(Separator, u8)> where it.size <= 3
type Number { minus: Minus, whole: u16, groups: Groups }

fn Number.text(self) -> Text {
  "{@minus.text}{@whole}" + @groups.map(((mark, group)) => "{mark.text}{group}").join("")
}

test "however its numbers are written, a counter is one caption of its last value" (
  values: List<(Number, Number)>,
  paces: Paces,
) {
  // Each frame has a new index, since text that stayed for half a second would be a sign.
  var texts: List<Text> = ["#0: 0°C, 0."]
  for (a, b) in values { texts.push("#{texts.size}: {a.text()}°C, {b.text()}.") }

  frames = play(texts, paces)
  expect describe(collapse(frames))
    == ["0-{frames[frames.size - 1].span.end} {texts[texts.size - 1]}"]
}

table Label | text: Str {
  spaced    | "Room "
  joined    | "No."
  numbered  | "2F 第"
}

test "at any pace, a number that's typed and erased is shown as it was typed" (
  label: Label,
  number: Number,
  cursor: Cursor,
  is_typed: Bool,
  paces: Paces,
) {
  whole = "{label.text}{number.text()}"
  var typing = List<Text>(), part = ""
  for c in whole.chars {
    part.push_char(c)
    if c != ' ' { typing.push("{part}{cursor.text}") }
  }

  frames = play(typing[..if is_typed { typing.size - 1 } else { 0 }] + typing.reversed(), paces)
  expect describe(collapse(frames)) == ["0-{frames[frames.size - 1].span.end} {whole}{cursor.text}"]
}

test "a number that's erased past its point needs no label to be shown whole" {
  expect collapsed(frames_of(["1", "13", "13.", "13.5", "13.", "13", "1"])) == ["0-280 13.5"]
}

test "a counter that's then erased shows the value that it came to" {
  expect collapsed(frames_of(["HP 12", "HP 7", "HP 1", "HP", "H"])) == ["0-200 HP 1"]
  expect collapsed(frames_of(["HP 10", "HP 1", "HP 0", "HP", "H"])) == ["0-200 HP 0"]
  expect collapsed(frames_of(["HP 64", "HP 30", "HP 3", "HP", "H"])) == ["0-200 HP 30"]
  expect collapsed(frames_of(["HP 100", "HP 10", "HP 1"])) == ["0-120 HP 1"]

  held = frames_of(["HP 100", "HP 10"] + List.filled(13, "HP 1"[..]) + ["HP", "H"])
  expect collapsed(held) == ["0-680 HP 1"]
}

test "erased numbers stay apart from the signs beside them and after them" {
  erasing = frames_of(["Room 123", "Room 12", "Room 1", "Room", "Room", "Room", "Roo"])
  expect collapsed(erasing + frames_of(["Room 456", "Room 45", "Room 4"]))
      .map(row => row.cut(' ').1)
    == ["Room 123", "Room 456"]
  expect collapsed(erasing + [(0, 2000, "Room")]) == ["0-120 Room 123", "0-2000 Room"]
  expect collapsed(frames_of(["Room 12", "Room 1", "Room", "Room 4", "Room 45"]))
    == ["0-80 Room 12", "80-200 Room 45"]
}

test "a mark that's outside a number is text" {
  other =
    each("x1,y", "x1.y", "x,1y", "x1,,2y", "x1, 2y", "x- 1y", "x--1y", "x1-y", "x1-2y", "x–1y")
  expect collapsed(frames_of(["x5y", other])) == ["0-40 x5y", "40-80 {other}"]
  expect collapsed(frames_of([other, "x5y"])) == ["0-40 {other}", "40-80 x5y"]
}

// A sign is typed out and then held. There are few words, so that signs often start alike.
table Word | text: Str {
  tone     | "Tone"
  town     | "Town"
  exit     | "Exit"
}

type Words = List<Word> where 1 <= it.size <= 3
type Hold = Int where 500 <= it <= 2000
type Typing { words: Words, cursor: Cursor, hold: Hold }

// Each sign ends with a letter of its own, so that none is the start of another.
fn Typing.text(self, index: Int) -> Text {
  "{@words.map(word => word.text).join(" ")} {Char(u8('a') + u8(index))}"
}

// A frame for each letter, and last of all the whole text.
fn Typing.frames(self, index: Int, from: Millis, length: Millis) -> List<Caption> {
  text = @text(index)
  parts = List
    .filled_by(text.size - 1, i => "{text[..i + 1]}{@cursor.text}")
    .filter(part => not part.ends_with(" "))
  var rows: Rows =
    List.filled_by(parts.size, i => { (from + i * length, from + (i + 1) * length, parts[i][..]) })

  typed = from + parts.size * length
  rows.push((typed, typed + @hold, text))
  captions_of(rows)
}

type InTurn = List<(Typing, Pace)> where it.size <= 26

test "signs that are typed in turn are each shown from their first letter to their end" (
  typings: InTurn,
) {
  var frames = List<Caption>(), expected = List<Text>(), end = 0
  for index, (typing, pace) in typings {
    start = end + pace.gap
    frames.append(typing.frames(index, start, pace.length))
    end = frames[frames.size - 1].span.end
    expected.push("{start}-{end} {typing.text(index)}")
  }

  expect describe(collapse(frames)) == expected
}

// With so few signs and such quick frames, no unfinished text can add up to half a second, which
// would make it a sign.
type AtOnce = List<(Typing, Delay, QuickLength)> where it.size <= 3
type Delay = Int where 0 <= it <= 400
type QuickLength = Int where 20 <= it < 100

test "signs that are typed at once are each shown whole, and nothing else is" (
  typings: AtOnce,
  standing: Word,
) {
  var frames = captions_of([(0, 5000, standing.text)]), wholes = copy frames
  for index, (typing, delay, length) in typings {
    frames.append(typing.frames(index, delay, length))
    wholes.push(frames[frames.size - 1])
  }

  shown = collapse(frames)
  expect shown.map(one => one.words).sorted() == wholes.map(one => one.words).sorted()
  for whole in wholes {
    expect shown.any(one => {
      one.words == whole.words
        and one.span.start <= whole.span.start
        and one.span.end == whole.span.end
    })
  }
}
