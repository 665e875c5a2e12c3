import random

const header = "[Events]\nFormat: Start, End, Text\n"

const full_script = """
  [Script Info]
  WrapStyle: 2

  [V4+ Styles]
  Format: Name, Fontname
  Style: Main,Arial

  [Events]
  Format: Layer, Start, End, Style, Name, MarginL, MarginR, MarginV, Effect, Text
  ; A note from the editor
  Comment: 0,0:00:00.00,0:00:01.00,Main,,0,0,0,,Not shown
  Dialogue: 0,0:00:01.00,0:00:02.50,Main,Zoë,0,0,0,fx,Well, no: not 1,000.
  """

fn parse_problem(source: Str) -> (Problem, Int?)? {
  _ = parse(source) catch e { return (e.problem, e.line_number) }
  none
}

test "an event is read by the Format line of its own section" {
  event = Event {
    line_number: 12,
    start: 1000,
    end: 2500,
    style: "Main",
    actor: "Zoë",
    effect: "fx",
    text: "Well, no: not 1,000.",
  }

  expect parse(full_script) == Script { events: [event], keeps_soft_breaks: true }
}

test "line endings and a byte order mark make no difference" {
  source = "\u{FEFF}" + full_script.replace("\n", each("\n", "\r\n", "\r"))
  expect parse(source) == parse(full_script)
}

test "UTF-16 is read in either byte order" {
  var little = List<u8>(), big = List<u8>()
  for unit in "\u{FEFF}{full_script}".to_utf16() {
    little.put_le16(unit)
    big.put_be16(unit)
  }

  expect parse(little) == parse(full_script)
  expect parse(big) == parse(full_script)
}

test "a file that is neither UTF-8 nor UTF-16 is refused" {
  latin_1: List<u8> = [0xE9]
  half_a_unit: List<u8> = [0xFF, 0xFE, 0x5B]
  lone_surrogate: List<u8> = [0xFF, 0xFE, 0x00, 0xD8]
  expect parse(each(latin_1, half_a_unit, lone_surrogate)) fails Invalid {
    problem: :not_unicode,
    ..,
  }
}

test "a later Format line replaces the first" {
  script = parse(header + "Format: Text, End, Start\nDialogue: a,b,0:00:02.00,0:00:01.00")
  expect script.events.map(event => (event.start, event.end)) == [(1000, 2000)]
}

test "damage is reported with its line" {
  event = "Dialogue: 0:00:01.00,0:00:02.00,Hi"
  expect parse_problem("1\n00:00:01,000 --> 00:00:02,000\nHi\n") == (:no_events, none)
  expect parse_problem("[Events]\nFormat: Start, End") == (:bad_format, 2)
  expect parse_problem("[Events]\n{event}") == (:misplaced_event, 2)
  expect parse_problem("{header}[Fonts]\n{event}") == (:misplaced_event, 4)
  expect parse_problem("{header}Dialogue: 0:00:01.00,Hi") == (:too_few_fields, 3)
  expect parse_problem("{header}Dialogue: 0:00:01.00,soon,Hi") == (:bad_time, 3)
  expect parse_problem("{header}{event}\nthere") == (:unknown_line, 4)
}

type Reading { hours: u8, minutes: Sixty, seconds: Sixty, hundredths: Hundred }
type Sixty = Int where 0 <= it < 60
type Hundred = Int where 0 <= it < 100

fn Reading.spelled(self) -> Text {
  "{@hours}:{@minutes.zero_pad(2)}:{@seconds.zero_pad(2)}.{@hundredths.zero_pad(2)}"
}

fn Reading.millis(self) -> Millis {
  Int(@hours) * 3_600_000 + @minutes * 60_000 + @seconds * 1000 + @hundredths * 10
}

test "in any order of columns, each event keeps its times, its labels and its text" (
  seed: u64,
  rows: List<(Reading, Reading, Text)>,
) {
  var names = ["Layer", "Start", "End", "Style", "Name", "Effect", "Text"], rng = random.new(seed)
  rng.shuffle(edit names)

  var source = "[Events]\nFormat: {names.join(", ")}\n", events = List<Event>()
  for index, (start, end, words) in rows {
    text = ",{words.replace("\n", "").replace("\r", "")}, 0:00:09.00,"
    fields = names.map(name => match name {
      "Start" => start.spelled()
      "End" => end.spelled()
      "Text" => text
      else => "{name} {index}"
    })

    source.add("Dialogue:{fields.join(",")}\n")
    events.push(Event {
      line_number: index + 3,
      start: start.millis(),
      end: end.millis(),
      style: "Style {index}",
      actor: "Name {index}",
      effect: "Effect {index}",
      text,
    })
  }

  expect parse(source).events == events
}
