// Writes the scripts that tests pass in, and the tracks that they expect. The models use this, so
// it calls none of the program's code.

// Each row is a start and an end in milliseconds, and a text.
pub type Rows = List<(Size, Size, Text)>

// The same, with a style before the text.
pub type StyledRows = List<(Size, Size, Text, Text)>

pub const list_header = "from\tto\tlost\tline\ttext\n"

pub fn in_style(style: Str, rows: Rows) -> StyledRows {
  rows.map(((start, end, text)) => (start, end, copy style, text))
}

// The first event is on line 3 of the script.
pub fn script_of(events: StyledRows, format: Str = "Start, End, Style, Text") -> Text {
  var script = "[Events]\nFormat: {format}\n"
  for layer, (start, end, style, text) in events {
    fields = format.split_text(", ").map(column => match column {
      "Layer" => "{layer}"
      "Start" => script_time(start)
      "End" => script_time(end)
      "Style" => style
      "Text" => text
      else => panic("tests only write those columns")
    })

    script.add("Dialogue: {fields.join(",")}\n")
  }

  script
}

pub fn track_of(cues: Rows) -> Text {
  var track = ""
  for index, (start, end, text) in cues {
    track.add("{index + 1}\n{srt_time(start)} --> {srt_time(end)}\n{text}\n\n")
  }

  track
}

// Leaves one space between words, and no blank line.
pub fn tidied(text: Str) -> Text {
  text.split('\n').map(line => line.words().list().join(" ")).filter(line => line != "").join("\n")
}

pub fn srt_time(millis: Size) -> Text {
  "00:{minutes_and_seconds(millis)},{(millis % 1000).zero_pad(3)}"
}

// The fraction has as few digits as it can, so that tests have fractions of every length.
fn script_time(millis: Size) -> Text {
  fraction = (millis % 1000).zero_pad(3)
  "0:{minutes_and_seconds(millis)}.{fraction.trim_suffix("0").trim_suffix("0")}"
}

fn minutes_and_seconds(millis: Size) -> Text {
  "{(millis / 60_000).zero_pad(2)}:{(millis / 1000 % 60).zero_pad(2)}"
}
