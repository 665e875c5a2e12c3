// Copies of a line or a sign, which appear once.
import server/scenarios { run_command }
import ../helpers/command { expect_run, expect_track, with_command }
import ../helpers/formats { Rows, StyledRows, in_style, script_of }

test "signs that are written alike are copies" with scenarios {
  (source, written) = each(("<b>Exit</b>", "Exit"), (`\{Exit\}`, "(Exit)"), ("<Exit>", "‹Exit›"))
  expect_track("Sign", [(6000, 7000, source), (6000, 7000, written)], [(6000, 7000, "[{written}]")])
}

test "copies of a Japanese line appear once, whatever their breaks" with scenarios {
  expect_run(
    "--dashes",
    [
      (1000, 3000, "Default", `今日は\Nいい天気ですね`),
      (1000, 3000, "Default", "今日はいい天気ですね"),
      (4000, 5000, "Sign", "本日休業"),
      (4000, 5000, "Sign", `本日\N休業`),
      (6000, 7000, "Sign", `立入\N禁止`),
      (6000, 7000, "Default", "立入禁止"),
      (8000, 9000, "Default", "아버지가 방에"),
      (8000, 9000, "Default", "아버지 가방에"),
    ],
    [
      (1000, 3000, "今日は\nいい天気ですね"),
      (4000, 5000, "[本日休業]"),
      (6000, 7000, "立入禁止"),
      (8000, 9000, "-아버지가 방에\n-아버지 가방에"),
    ],
  )
}

test "the layers of a Japanese line appear once, even if one of them turns" with scenarios {
  expect_run(
    "--dashes",
    [
      (1000, 3000, "Default", `今日は\N{\alpha&HFF&}いい{\alpha&H00&}天気ですね`),
      (
        1000,
        3000,
        "Default",
        `{\pos(1,2)\frz3\alpha&HFF&}今日は{\alpha&H00&}いい{\alpha&HFF&}天気ですね`,
      ),
    ],
    [(1000, 3000, "今日は\nいい天気ですね")],
  )
}

// The tests below run scripts that differ only in the spaces and breaks between their wide
// characters. The outputs may differ in those, and in nothing else.
table Space | source: Str {
  nothing   | ""
  plain     | " "
  wide      | "\u{3000}"
  broken    | `\N`
}

type Spacing = [Space; 3]
const unspaced: Spacing = [:nothing; 3]

// The text has a bar wherever it may have a space.
fn spaced(text: Str, spacing: Spacing) -> Text {
  var source = ""
  for at, part in text.split('|') {
    if at > 0 { source.add(spacing[at - 1].source) }
    source.add(part)
  }

  source
}

// The cues, with no spaces or breaks in them. No sign has to give way in so many lines.
fn cues_for(events: StyledRows) -> List<Text> {
  outcome = run_command("- --dashes --lines 999", input: script_of(events))
  expect outcome.exit_code == 0 and outcome.stderr == ""
  outcome.stdout.split_text("\n\n").map(cue => cue.replace(" ", "").replace("\n", ""))
}

table Line    | source: Str {
  whole       | "今|日は|晴|れ"
  front       | `今|日は|{\alpha&HFF&}晴|れ`
  back        | `{\alpha&HFF&}今|日は|{\r}晴|れ`
  moving_back | `{\move(1,2,3,4)\alpha&HFF&}今|日は|{\r}晴|れ`
  marked      | "か\u{3099}|き、|👍🏽|Ａ"
}

// Times are in half seconds, so that no sign is a flash.
type Time = Int where 0 <= it < 4
data Event { is_sign: Bool, line: Line, spacing: Spacing, start: Time, length: Time }
type Events = List<Event> where it.size <= 8

fn Event.row(self, spacing: Spacing) -> (Size, Size, Text, Text) {
  style = if @is_sign { "Sign" } else { "Default" }
  (@start * 500, (@start + @length) * 500, style, spaced(@line.source, spacing))
}

test "spaces between wide characters don't change which events are copies or layers" (
  events: Events,
) with scenarios {
  with_command(() => {
    expect cues_for(events.map(event => event.row(event.spacing)))
      == cues_for(events.map(event => event.row(unspaced)))
  })
}

table Step | source: Str {
  first    | "残"
  second   | "残|り"
  typed    | "残|り|時|間"
  one      | "残|り|時|間1"
  twelve   | "残|り|時|間12"
  hundreds | "残|り|時|間123"
  nine     | "残|り|時|間9"
}

type Tenths = Int where 1 <= it <= 5
data Frame { step: Step, length: Tenths, shadow: Spacing? }
type Frames = List<Frame> where it.size <= 8

// Each shadow is first in the script, so it's the copy that's shown.
test "a copy with other spaces doesn't break up an animation" (frames: Frames, spacing: Spacing)
    with scenarios {
  var rows = Rows(), shadows = Rows(), start = 0
  for frame in frames {
    end = start + frame.length * 100
    rows.push((start, end, spaced(frame.step.source, spacing)))
    if frame.shadow is some(other) { shadows.push((start, end, spaced(frame.step.source, other))) }

    start = end
  }

  with_command(() => {
    expect cues_for(in_style("Sign", shadows + rows)) == cues_for(in_style("Sign", rows))
  })
}
