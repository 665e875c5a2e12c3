// Reads the events of a SubStation Alpha script (.ssa or .ass).
import ./columns { Columns }
import ./timing { Millis }

// A "Dialogue:" line, which may hold speech, a sign or a drawing. Its text still has its tags.
pub data Event {
  line_number: Int,
  start: Millis,
  end: Millis,
  style: Text,
  actor: Text,
  effect: Text,
  text: Text,
}

pub data Script {
  events: List<Event> = [],
  keeps_soft_breaks: Bool = false,  // With "WrapStyle: 2", \n breaks a line as \N does.
}

pub table Problem | message: Str {
  not_unicode     | "the file isn't UTF-8, or UTF-16 with a byte order mark"
  no_events       | "the file has no [Events] section with a Format line"
  bad_format      | "the Format line has to name Start, End and Text once each"
  misplaced_event | "an event has to follow the Format line of the [Events] section"
  too_few_fields  | "the event has fewer fields than the Format line names"
  bad_time        | "expected a time such as 0:01:02.50"
  unknown_line    | "expected an event or a comment"
}

pub data Invalid { problem: Problem, line_number: Int? = none }

const unshown_events: List<Text> = ["comment", "picture", "sound", "movie", "command", "!"]

pub fn parse(bytes: [u8]) -> Script {
  source = decode(bytes) else fail Invalid { problem: :not_unicode }
  var reader = Reader {}
  for index, line in source.replace("\r\n", "\n").replace("\r", "\n").lines() {
    // Files that were joined together have a byte order mark at the start of each part.
    reader.add_line(line.trim_prefix("\u{FEFF}").trim(), index + 1) catch problem {
      fail Invalid { problem, line_number: index + 1 }
    }
  }

  if reader.columns is none { fail Invalid { problem: :no_events } }
  take reader.script
}

fn decode(bytes: [u8]) -> Text? {
  match bytes {
    [0xFF, 0xFE, ..] => decode_utf16(bytes, at => bytes.le16(at))
    [0xFE, 0xFF, ..] => decode_utf16(bytes, at => bytes.be16(at))
    else => copy try bytes.utf8()
  }
}

fn decode_utf16(bytes: [u8], unit_at: fn(Int) -> u16?) -> Text? {
  var units = List<u16>()
  for at in 0..bytes.size by 2 { units.push(try unit_at(at)) }

  // An unpaired surrogate is silently replaced, which shows when the text is encoded again.
  text = Text.from_utf16(units)
  if text.to_utf16() == units { text } else { none }
}

type Reader { script: Script = Script {}, section: Text = "", columns: Columns? = none }

fn Reader.add_line(edit self, line: Str, line_number: Int) {
  if line.is_empty() or line.starts_with(";") { return }
  if line.starts_with("[") and line.ends_with("]") {
    @section = line.lower_ascii()
    return
  }

  (start, rest) = line.cut(':')
  label = start.trim().lower_ascii()
  value = rest else ""
  if label == "dialogue" {
    if @section != "[events]" { fail Problem.misplaced_event }
    columns = @columns else fail Problem.misplaced_event
    @script.events.push(parse_event(columns, value, line_number))
  } else if @section == "[script info]" {
    if label == "wrapstyle" { @script.keeps_soft_breaks = value.trim() == "2" }
  } else if @section == "[events]" {
    if label == "format" {
      @columns = columns.parse(value) else fail Problem.bad_format
    } else if not unshown_events.has(label) {
      fail Problem.unknown_line
    }
  }
}

fn parse_event(columns: Columns, line: Str, line_number: Int) -> Event {
  fields = columns.split(line) else fail Problem.too_few_fields
  Event {
    line_number,
    start: timing.parse(fields[columns.start].trim()) else fail Problem.bad_time,
    end: timing.parse(fields[columns.end].trim()) else fail Problem.bad_time,
    style: optional_field(fields, columns.style),
    actor: optional_field(fields, columns.actor),
    effect: optional_field(fields, columns.effect),
    text: fields[columns.text],
  }
}

fn optional_field(fields: [Text], column: Size?) -> Text {
  if column is some(at) { fields[at].trim() } else { "" }
}
