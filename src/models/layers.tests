// A slow model of a spoken line whose layers hide different pieces of it, and the tests that
// compare the command with it. The model calls none of the program's code.
import server/scenarios { run_command }
import ../helpers/command { expect_track, with_command }
import ../helpers/formats { Rows, script_of, srt_time, tidied }
import ../helpers/ranges { Beat, Beats, beat_millis }

// Each layer holds all of a line of dialogue, and hides some of its pieces.
pub const pieces: List<Text> = ["I ", "né", "ver ", `\Nsaid `, "so"]

pub type Hides = [Bool; 5]
data Layer { start: Beat, length: Beats, hides: Hides }

pub fn source_of(shows: [Bool]) -> Text {
  List.filled_by(5, i => "\{\\alpha&H{if shows[i] { "00" } else { "FF" }}&}{pieces[i]}").join("")
}

fn Layer.row(self) -> (Size, Size, Text) {
  source = source_of(@hides.map(is_hidden => not is_hidden))
  (@start * beat_millis, (@start + @length) * beat_millis, source)
}

// The lines that a viewer of the original reads on this beat.
fn seen_through(layers: [Layer], beat: Int) -> Text {
  on = layers.filter(layer => layer.start <= beat < layer.start + layer.length)
  text_of(List.filled_by(pieces.size, i => on.any(layer => not layer.hides[i])))
}

pub fn text_of(shows: [Bool]) -> Text {
  var seen = ""
  for i, piece in pieces {
    for c in piece.replace(`\N`, "\n").chars {
      if shows[i] or c.is_space() { seen.push_char(c) }
    }
  }

  tidied(seen)
}

test "the layers of a line read as one line, of all that any of them shows" (layers: List<Layer>)
    with scenarios {
  var cues = Rows(), start = 0
  for beat in 1..=16 {
    seen = seen_through(layers, start)
    if seen_through(layers, beat) == seen { continue }
    if seen != "" { cues.push((start * beat_millis, beat * beat_millis, seen)) }
    start = beat
  }

  expect_track("Default", layers.map(layer => layer.row()), cues)
}

// What a layer has besides its hidden pieces. The style Shop is named by --sign-style.
table Look   | style: Str | lead_in: Str {
  plain      | "Default"  | ""
  placed     | "Default"  | `{\pos(1,2)}`
  turning    | "Default"  | `{\pos(1,2)\t(\frz3)}`
  moving     | "Main"     | `{\move(1,2,3,4)}`
  glowing    | "Glow"     | `{\pos(1,2)}`
  sign_style | "Sign"     | `{\pos(1,2)}`
  chosen     | "Shop"     | `{\pos(1,2)}`
  other_text | "Default"  | `{\move(1,2,3,4)}Oh `
}

data Dressed { look: Look, start: Beat, length: Beats, hides: Hides? }

fn Dressed.layer(self) -> Layer {
  Layer { start: @start, length: @length, hides: @hides else [false; 5] }
}

fn Dressed.row(self) -> (Size, Size, Text, Text) {
  (start, end, source) = @layer().row()
  (start, end, @look.style, "{@look.lead_in}{source}")
}

fn Dressed.is_speech_by_itself(self) -> Bool {
  @look is :plain | :placed and @layer().hides.has(false)
}

fn Dressed.is_speech(self, others: [Dressed]) -> Bool {
  if @look is not :turning | :moving | :glowing { return @is_speech_by_itself() }
  others.any(other => {
    other.is_speech_by_itself()
      and max(@start, other.start) < min(@start + @length, other.start + other.length)
      and (@layer().hides.has(true) or other.layer().hides.has(true))
  })
}

// What an SRT shows on this beat, below any signs.
fn speech_in(srt: Str, beat: Int) -> Text {
  for cue in srt.split_text("\n\n") {
    rows = cue.lines()
    (start, some(end)) = (rows.get(1) else continue).cut_text(" --> ") else continue
    if start <= srt_time(beat * beat_millis) < end {
      last_sign = rows.find_last_where(row => row.ends_with("]")) else 1
      return rows[last_sign + 1..].join("\n")
    }
  }

  ""
}

test "whatever its layers' tags, a spoken line has just the letters that they show" (
  events: List<Dressed>,
) with scenarios {
  speech = events.filter(event => event.is_speech(events)).map(event => event.layer())
  script = script_of(events.map(event => event.row()))
  with_command(() => {
    srt = run_command("- --sign-style Shop", input: script).stdout
    for beat in 0..16 { expect speech_in(srt, beat) == seen_through(speech, beat) }
  })
}
