// Runs the whole command on generated scripts, and compares its two outputs with a slow model that
// steps through time. The model calls none of the program's code.
import server/scenarios { read_file, run_command }
import ./main

// Time moves in ticks of 200 ms, so a sign has to last three ticks to be readable.
const ticks = 16
const readable_ticks = 3

type Tick = Int where 0 <= it < 10
type Length = Int where 0 <= it <= 6
type Lines = Int where 1 <= it <= 4

// No phrase starts with another, so none is taken for a frame of typing.
table Phrase | source: Str                 | words: Str | line_count: Int {
  stop       | `Stop`                      | "Stop"     | 1
  commas     | `No,{\i1} no,`              | "No, no,"  | 1
  two_lines  | `Keep\Nout`                 | "Keep out" | 2
  with_shape | `{\p1}m 0 0 l 9 9{\p0}Exit` | "Exit"     | 1
  drawing    | `{\p1}m 0 0 l 9 9`          | ""         | 0
}

data Event { is_sign: Bool, phrase: Phrase, start: Tick, length: Length }

// An unbroken stretch of a phrase, and the script's first line that starts it.
data Run { phrase: Phrase, start: Int, end: Int, line: Int }

data Screen { speech: List<Run> = [], signs: List<Run> = [] }

fn script_of(events: [Event]) -> Text {
  var script = "[Events]\nFormat: Layer, Start, End, Style, Text\n"
  for layer, event in events {
    times = [event.start, event.start + event.length].map(t => "0:00:0{t / 5}.{t % 5 * 2}0")
    style = if event.is_sign { "Sign" } else { "Default" }
    script.add("Dialogue: {layer},{times.join(",")},{style},{event.phrase.source}\n")
  }

  script
}

fn runs_of(events: [Event], is_sign: Bool) -> List<Run> {
  var runs = List<Run>()
  for tick in 0..ticks {
    for index, event in events {
      if event.is_sign != is_sign or event.phrase is :drawing { continue }
      if not event.start <= tick < event.start + event.length { continue }
      if runs.find_where(run => run.phrase == event.phrase and run.end >= tick) is some(at) {
        runs[at].end = tick + 1
      } else {
        runs.push(Run { phrase: event.phrase, start: tick, end: tick + 1, line: index + 3 })
      }
    }
  }

  runs
}

fn Screen.has(self, phrase: Phrase) -> Bool { (@speech + @signs).any(run => run.phrase == phrase) }

fn screens_of(events: [Event], max_lines: Int) -> List<Screen> {
  var screens = List.filled(ticks, Screen {})
  for run in runs_of(events, is_sign: false) {
    for tick in run.start..run.end { screens[tick].speech.push(run) }
  }

  signs = runs_of(events, is_sign: true)
  for sign in signs.sorted_by(run => (run.end - run.start < readable_ticks, run.end - run.start)) {
    is_free = screens.map(screen => {
      screen.speech.sum(run => run.phrase.line_count) + screen.signs.size < max_lines
        and not screen.has(sign.phrase)
    })

    needed = min(readable_ticks, sign.end - sign.start)
    for from in sign.start..=sign.end - needed {
      if is_free[from..from + needed].has(false) { continue }
      for tick in from..from + needed { screens[tick].signs.push_unique(sign) }
    }
  }

  screens
}

fn Screen.lines(self, max_lines: Int) -> List<Text> {
  signs = @signs.sorted_by(run => (run.start, run.line)).map(run => "[{run.phrase.words}]")
  speech = @speech.map(run => copy run.phrase.words)
  for (sign_text, speech_text) in [("Keep\nout", "Keep\nout"), ("Keep out", "Keep\nout")] {
    text = signs.map(line => line.replace("Keep out", sign_text))
      + speech.map(line => line.replace("Keep out", speech_text))
    lines = text.join("\n").lines().map(line => copy line)
    if lines.size <= max_lines { return lines }
  }

  if speech.size <= max_lines { return speech }
  speech[..max_lines - 1] + [speech[max_lines - 1..].join(" / ")]
}

fn time_of(tick: Int) -> Text { "00:00:0{tick / 5},{tick % 5 * 2}00" }

fn srt_of(screens: [Screen], max_lines: Int) -> Text {
  var srt = "", count = 0, start = 0
  for tick in 1..ticks {
    if screens[tick] == screens[start] { continue }
    if screens[start] != Screen {} {
      count += 1
      lines = screens[start].lines(max_lines)
      srt.add("{count}\n{time_of(start)} --> {time_of(tick)}\n{lines.join("\n")}\n\n")
    }

    start = tick
  }

  srt
}

fn list_of(events: [Event], screens: [Screen]) -> Text {
  var list = "from\tto\tlost\tline\ttext\n"
  for from in 0..ticks {
    for sign in runs_of(events, is_sign: true) {
      if not sign.start <= from < sign.end or screens[from].has(sign.phrase) { continue }
      if from > sign.start and not screens[from - 1].has(sign.phrase) { continue }

      var to = from
      while to < sign.end and not screens[to].has(sign.phrase) { to += 1 }
      lost = if from == sign.start and to == sign.end { "whole" } else { "part" }
      list.add("{time_of(from)}\t{time_of(to)}\t{lost}\t{sign.line}\t{sign.phrase.words}\n")
    }
  }

  list
}

test "the track and the list match the model" (events: List<Event>, max_lines: Lines)
    with scenarios {
  screens = screens_of(events, max_lines)
  scenarios.run(main.main, autostart: false, () => {
    outcome = run_command("- --lines {max_lines} --gave-way list", input: script_of(events))
    expect outcome == scenarios.CommandResult { stdout: srt_of(screens, max_lines) }
    expect read_file("list") == list_of(events, screens)
  })
}
