// Runs the whole command on generated scripts, and compares its two outputs with a slow model that
// steps through time. The model calls none of the program's code.
import server/scenarios { read_file, run_command }
import ../helpers/command { with_command }
import ../helpers/formats { Rows, list_header, script_of, srt_time, track_of }
import ../helpers/ranges {
  Beat, Beats, Columns, Gap, Hold, Lines, beat_ticks, max_gap_ticks, readable_ticks, tick_millis,
}
import ./wrapping { widest, wrap_slowly }

// No cue in these tests is as wide as the default.
data Room { lines: Int, width: Int = 1000, dashes: Bool = false }

table Phrase | source: Str                 | text: Str {
  stop       | `Stop`                      | "Stop"
  commas     | `No,{\i1} no,`              | "No, no,"
  two_lines  | `Keep\Nout`                 | "Keep\nout"
  with_shape | `{\p1}m 0 0 l 9 9{\p0}Exit` | "Exit"
  drawing    | `{\p1}m 0 0 l 9 9`          | ""
  ke         | `{\pos(1,2)}Ke`             | "Ke"
  ke_cursor  | `Ke_`                       | "Ke_"
  keep_block | `Keep█`                     | "Keep█"
  keep       | `Keep`                      | "Keep"
  hp         | `HP`                        | "HP"
  hp_10      | `HP 10`                     | "HP 10"
  hp_100     | `HP 100`                    | "HP 100"
  hp_1       | `HP 1`                      | "HP 1"
  hp_9       | `HP {\b1}9`                 | "HP 9"
  hp_10_left | `HP 10 left`                | "HP 10 left"
  hp_9_left  | `HP 9 left`                 | "HP 9 left"
  hp_minus   | `HP −2`                     | "HP −2"
  hp_grouped | `HP 2,000.5`                | "HP 2,000.5"
  long       | `We can not go back`        | "We can not go back"
  uneven     | `Oh\Nyou go on now`         | "Oh\nyou go on now"
  question   | `Tu viens\N? Non`           | "Tu viens\n? Non"
  japanese   | `駅前、「駅」\N前駅。`      | "駅前、「駅」\n前駅。"
  arrow      | `Go --> \{up\}`             | "Go --> (up)"
  bracketed  | `[Way in]`                  | "[Way in]"
  hyphened   | `-Stop`                     | "-Stop"
  en_dashed  | `{\i1}– Why\Nnot`           | "– Why\nnot"
  em_dashed  | `—and me`                   | "—and me"
  exchange   | `- Go - on\N— Never`        | "- Go - on\n— Never"
  lone_dash  | `Go --> on\N-\N- Back`      | "Go --> on\n-\n- Back"
}

fn Phrase.words(self) -> Text { @text.replace("\n", " ") }

// Whether the second phrase has all of the first at its start, apart from a cursor.
fn types_into(first: Phrase, second: Phrase) -> Bool {
  second.words().starts_with(first.words().replace("_", "").replace("█", ""))
}

// Each row has the phrases that differ only in their number.
const counters: List<List<Phrase>> = [
  [:hp_1, :hp_9, :hp_10, :hp_100, :hp_minus, :hp_grouped],
  [:hp_10_left, :hp_9_left],
]

fn counts_to(first: Phrase, second: Phrase) -> Bool {
  counters.any(values => values.has(first) and values.has(second))
}

data Event { is_sign: Bool, phrase: Phrase, start: Int, end: Int }

// An unbroken stretch of a phrase, and the script's first line that starts it.
data Run { phrase: Phrase, start: Int, end: Int, line: Int }

fn Event.run(self) -> Run { Run { phrase: @phrase, start: @start, end: @end, line: 0 } }

data Screen { speech: List<Run> = [], signs: List<Run> = [] }

// Enough ticks for the last screen to be empty.
fn ticks_of(events: [Event]) -> Int { (events.map(event => event.end).max() else 0) + 1 }

fn Event.row(self) -> (Size, Size, Text, Text) {
  style = if @is_sign { "Sign" } else { "Default" }
  (@start * tick_millis, @end * tick_millis, style, @phrase.source)
}

fn runs_of(events: [Event], is_sign: Bool) -> List<Run> {
  var runs = List<Run>()
  for tick in 0..ticks_of(events) {
    for index, event in events {
      if event.is_sign != is_sign or event.phrase is :drawing { continue }
      if not event.start <= tick < event.end { continue }
      if runs.find_where(run => run.phrase == event.phrase and run.end >= tick) is some(at) {
        runs[at].end = tick + 1
      } else {
        runs.push(Run { phrase: event.phrase, start: tick, end: tick + 1, line: index + 3 })
      }
    }
  }

  runs
}

fn Run.is_flash(self) -> Bool { @end - @start < readable_ticks }

// Joins the runs of each phrase across short gaps, but not where one of `others` is a frame
// between.
fn fill_gaps(runs: [Run], others: [Run]) -> List<Run> {
  var filled = List<Run>()
  for run in runs {
    if filled.find_last_where(earlier => earlier.phrase == run.phrase) is some(at) {
      gap_start = filled[at].end
      has_changed = others.any(other => {
        gap_start <= other.start
          and other.end <= run.start
          and are_related(other.phrase, run.phrase)
      })

      if run.start - gap_start <= max_gap_ticks and not has_changed {
        filled[at].end = max(gap_start, run.end)
        continue
      }
    }

    filled.push(run)
  }

  filled
}

fn are_related(a: Phrase, b: Phrase) -> Bool {
  types_into(a, b) or types_into(b, a) or counts_to(a, b)
}

// An animation's time and phrase, the frame that it has that phrase from, and whether it counted.
data Shot {
  run: Run,
  shown: Run,
  is_erasure: Bool = false,
  has_counted: Bool = false,
  is_leftover: Bool = false,
}

// The two shots as one, with the phrase of the one that's kept.
fn joined(earlier: Shot, later: Shot, kept: Shot) -> Shot {
  (a, b) = (earlier.run.phrase, later.run.phrase)
  first = if earlier.run.start == later.run.start { kept.run } else { earlier.run }
  Shot {
    ..kept,
    run: Run { ..first, phrase: kept.run.phrase, end: max(earlier.run.end, later.run.end) },
    has_counted: earlier.has_counted
      or later.has_counted
      or not (types_into(a, b) or types_into(b, a)),
  }
}

fn follows(earlier: Run, later: Run) -> Bool {
  earlier.start < later.start
    and earlier.end < later.end
    and (later.start - earlier.end).abs() <= max_gap_ticks
}

// The nearest frame that could come next. On a tie, it's one that erases.
fn next_frame(run: Run, frames: [Run]) -> Run? {
  frames
    .filter(next => follows(run, next) and are_related(run.phrase, next.phrase))
    .min_by(next => ((next.start - run.end).abs(), not types_into(next.phrase, run.phrase)))
}

fn loses_digits(run: Run, next: Run) -> Bool {
  types_into(next.phrase, run.phrase) and counts_to(run.phrase, next.phrase)
}

// From this flash on, the frames lose their digits, and then the text before those.
fn goes_on_to_lose_text(run: Run, frames: [Run], events: [Event]) -> Bool {
  if not run.is_flash() { return false }
  next = next_frame(run, frames) else return events.any(
    event => event.phrase is :hp
      and event.is_sign
      and event.start < event.end
      and follows(run, event.run())
  )

  next.phrase is :hp or (loses_digits(run, next) and goes_on_to_lose_text(next, frames, events))
}

fn is_erasure(run: Run, frames: [Run], events: [Event]) -> Bool {
  run.phrase is not :hp_10_left | :hp_9_left
    and frames.any(earlier => next_frame(earlier, frames) == run and loses_digits(earlier, run))
    and goes_on_to_lose_text(run, frames, events)
}

// A frame takes over from a flash that leads to it.
fn taken_over(earlier: Shot, later: Shot) -> Shot? {
  (a, b) = (earlier.run.phrase, later.run.phrase)
  if not follows(earlier.run, later.run) or not earlier.shown.is_flash() { return none }
  counts = counts_to(a, b) and not earlier.is_erasure and not later.is_erasure
  if types_into(a, b) or counts { joined(earlier, later, kept: later) } else { none }
}

fn is_leftover(shot: Shot, events: [Event]) -> Bool {
  shot.shown.is_flash() and not shot.has_counted and events.any(event => {
    run = event.run()
    event.is_sign
      and event.start < event.end
      and types_into(shot.run.phrase, event.phrase)
      and (follows(run, shot.run) or follows(shot.run, run))
  })
}

fn with_leftover(earlier: Shot, later: Shot) -> Shot? {
  (a, b) = (earlier.run.phrase, later.run.phrase)
  if later.run.start > earlier.run.end + max_gap_ticks { return none }
  if earlier.is_leftover and types_into(a, b) { return joined(earlier, later, kept: later) }
  if later.is_leftover and types_into(b, a) { joined(earlier, later, kept: earlier) } else { none }
}

// Joins each shot to the earlier one that ends nearest to its start, of those that it can join.
fn join_all(shots: [Shot], join: fn(Shot, Shot) -> Shot?) -> List<Shot> {
  var done = List<Shot>()
  for shot in shots {
    choices = List.filled_by(done.size, at => at).filter_map(at => (at, try join(done[at], shot)))
    if choices.min_by(((at, _)) => (shot.run.start - done[at].run.end).abs()) is some((at, both)) {
      done[at] = both
    } else {
      done.push(shot)
    }
  }

  done
}

fn signs_of(events: [Event]) -> List<Run> {
  runs = runs_of(events, is_sign: true)
  frames = fill_gaps(runs, others: runs)
  singles = frames.map(run => Shot { run, shown: run, is_erasure: is_erasure(run, frames, events) })
  shots = join_all(singles, taken_over)
    .map(shot => Shot { ..shot, is_leftover: is_leftover(shot, events) })
  wholes = join_all(shots, with_leftover).map(shot => shot.run)
  fill_gaps(wholes.sorted_by(run => (run.start, run.line)), others: [])
}

fn Screen.has(self, phrase: Phrase) -> Bool { (@speech + @signs).any(run => run.phrase == phrase) }

// Wraps each line of the texts separately, as it's written. Returns none if they don't all fit.
fn Room.fit(self, texts: [Text]) -> List<Text>? {
  lines = texts.flat_map(text => text.replace("-->", "->").lines().map(line => copy line))
  (try wrap_slowly(lines, @width, @lines)).map(line => line.replace("~", " "))
}

fn in_brackets(text: Str) -> Text {
  if text.starts_with("[") { text } else { "[{text}]" }
}

// Each speaker's text, with its own breaks. A ~ stands for a space that wrapping can't break at.
fn Screen.speakers(self, room: Room) -> List<Text> {
  @speech.map(run => {
    has_own = run.phrase is :hyphened | :en_dashed | :em_dashed | :exchange
    dash = if room.dashes and @speech.size > 1 and not has_own { "-" } else { "" }
    lines = run.phrase.text.lines().map(line => match line.cut(' ') {
      ("-" | "–" | "—", some(rest)) => "{line.cut(' ').0}~{rest}"
      else => copy line
    })

    "{dash}{lines.join("\n")}"
  })
}

// A dash that had a line to itself stays with the next word too.
fn on_one_line(speech: Str) -> Text { speech.replace("\n-\n", " -~").replace("\n", " ") }

// The dialogue with its own breaks, below signs that may have given up theirs.
fn Screen.texts(self, room: Room, signs_keep_breaks: Bool) -> List<Text> {
  signs = @signs.sorted_by(run => (run.start, run.line)).map(run => {
    in_brackets(if signs_keep_breaks { run.phrase.text } else { run.phrase.words() })
  })

  signs + @speakers(room)
}

fn screens_of(events: [Event], room: Room) -> List<Screen> {
  var screens = List.filled(ticks_of(events), Screen {})
  for run in runs_of(events, is_sign: false) {
    for tick in run.start..run.end { screens[tick].speech.push(run) }
  }

  for sign in signs_of(events).sorted_by(run => (run.is_flash(), run.end - run.start)) {
    is_free = screens[sign.start..sign.end].map(screen => {
      with_sign = Screen { ..screen, signs: screen.signs + [sign] }
      room.fit(with_sign.texts(room, signs_keep_breaks: false)) is not none
        and not screen.has(sign.phrase)
    })

    needed = min(readable_ticks, sign.end - sign.start)
    for from in 0..=is_free.size - needed {
      if is_free[from..from + needed].has(false) { continue }
      for tick in from..from + needed { screens[sign.start + tick].signs.push_unique(sign) }
    }
  }

  screens
}

fn Screen.lines(self, room: Room) -> List<Text> {
  if room.fit(@texts(room, signs_keep_breaks: true)) is some(lines) { return lines }
  if room.fit(@texts(room, signs_keep_breaks: false)) is some(lines) { return lines }

  speech = @speakers(room).map(text => on_one_line(text))
  last = min(speech.size, room.lines) - 1
  room.fit(speech[..last] + [speech[last..].join(" / ")])
    else room.fit([speech.join(" / ")])
    else @lines(Room { ..room, width: room.width + 1 })
}

fn time_of(tick: Int) -> Text { srt_time(tick * tick_millis) }

// The SRT and the warnings.
fn outcome_of(screens: [Screen], room: Room) -> scenarios.CommandResult {
  var cues = Rows(), warnings = "", start = 0
  for tick in 1..screens.size {
    if screens[tick] == screens[start] { continue }
    if screens[start] != Screen {} {
      lines = screens[start].lines(room)
      cues.push((start * tick_millis, tick * tick_millis, lines.join("\n")))
      if widest(lines) > room.width {
        places = screens[start].speech.map(run => "{run.line}").join(", ")
        warnings.add("subflat: cue {cues.size} is {widest(lines)} columns wide ")
        warnings.add("(script lines: {places})\n")
      }
    }

    start = tick
  }

  scenarios.CommandResult { stdout: track_of(cues), stderr: warnings }
}

fn list_of(events: [Event], screens: [Screen]) -> Text {
  var list = copy list_header
  signs = signs_of(events)
  for from in 0..screens.size {
    for sign in signs {
      if not sign.start <= from < sign.end or screens[from].has(sign.phrase) { continue }
      if from > sign.start and not screens[from - 1].has(sign.phrase) { continue }

      var to = from
      while to < sign.end and not screens[to].has(sign.phrase) { to += 1 }
      lost = if from == sign.start and to == sign.end { "whole" } else { "part" }
      list.add("{time_of(from)}\t{time_of(to)}\t{lost}\t{sign.line}\t{sign.phrase.words()}\n")
    }
  }

  list
}

fn compare_with_model(
  events: [Event],
  max_lines: Lines,
  width: Columns? = none,
  dashes: Bool = false,
) {
  var room = Room { lines: max_lines, dashes }, options = "--lines {max_lines} --gave-way list"
  if dashes { options.add(" --dashes") }
  if width is some(columns) {
    room.width = columns
    options.add(" --width {columns}")
  }

  screens = screens_of(events, room)
  script = script_of(events.map(event => event.row()), format: "Layer, Start, End, Style, Text")
  with_command(() => {
    expect run_command("- {options}", input: script) == outcome_of(screens, room)
    expect read_file("list") == list_of(events, screens)
  })
}

// A generated event: whether it's a sign, its phrase, and its start and length in beats. Each test
// chooses the phrases and the starts that it may have.
fn event_of(drawn: (Bool, Phrase, Beat, Beats)) -> Event {
  (is_sign, phrase, start, length) = drawn
  Event { is_sign, phrase, start: start * beat_ticks, end: (start + length) * beat_ticks }
}

// There are few of these, so that copies often meet.
type StillPhrase = Phrase where it is :stop | :commas | :two_lines | :with_shape | :drawing
type Stills = List<(Bool, StillPhrase, Beat, Beats)>

test "the track and the list match the model" (stills: Stills, max_lines: Lines) with scenarios {
  compare_with_model(stills.map(one => event_of(one)), max_lines)
}

type WordyPhrase = Phrase
  where it is :stop | :two_lines | :long | :uneven | :question | :japanese | :arrow | :bracketed
    or it is :exchange | :lone_dash

type Wordies = List<(Bool, WordyPhrase, Beat, Beats)> where it.size <= 8

test "at any width, the track, the warnings and the list match the model" (
  wordies: Wordies,
  max_lines: Lines,
  width: Columns,
) with scenarios {
  compare_with_model(wordies.map(one => event_of(one)), max_lines, width)
}

// These all start within a few beats, so that most cues have several speakers.
type ChatPhrase = Phrase
  where it is :hyphened | :en_dashed | :em_dashed or WordyPhrase.of(it) is not none

type EarlyBeat = Int where 0 <= it < 4
type Chats = List<(Bool, ChatPhrase, EarlyBeat, Beats)> where it.size <= 6

test "with dashes, the track, the warnings and the list match the model" (
  chats: Chats,
  max_lines: Lines,
  width: Columns?,
) with scenarios {
  compare_with_model(chats.map(one => event_of(one)), max_lines, width, dashes: true)
}

// A dash seldom decides whether a sign has room, so this tries every width.
test "a sign has just the room beside dashes that the model gives it" with scenarios {
  events: List<Event> = [
    Event { is_sign: true, phrase: :stop, start: 0, end: 30 },
    Event {
      is_sign: false,
      phrase: each(:long, :uneven, :japanese, :em_dashed),
      start: 0,
      end: 20,
    },
    Event { is_sign: false, phrase: :commas, start: 10, end: 30 },
  ]

  compare_with_model(events, each(3, 4), width: each(5..=20), dashes: true)
}

// A frame's phrase comes from its reel's theme, so that most frames have to do with the one before.
table Theme | phrases: [Phrase; 4] {
  typing    | [:ke, :ke_cursor, :keep, :two_lines]
  blocks    | [:ke, :keep_block, :keep, :two_lines]
  counting  | [:hp_1, :hp_9, :hp_10_left, :hp_9_left]
  marked    | [:hp_1, :hp_9, :hp_minus, :hp_grouped]
  erasing   | [:hp_100, :hp_10, :hp_1, :hp]
  mixed     | [:ke, :keep, :hp_9, :stop]
}

type Choice = Int where 0 <= it < 4
data Frame { choice: Choice, hold: Hold, gap_after: Gap, has_shadow: Bool }
type Frames = List<Frame> where it.size <= 12
data Reel { is_speech: Bool, theme: Theme, start: Beat, frames: Frames }

fn Reel.events(self) -> List<Event> {
  var events = List<Event>(), start: Int = @start
  for frame in @frames {
    phrase = @theme.phrases[frame.choice]
    event = Event { is_sign: not @is_speech, phrase, start, end: start + frame.hold.ticks }
    events.grow_by(if frame.has_shadow { 2 } else { 1 }, event)
    start = event.end + frame.gap_after.ticks
  }

  events
}

test "typed, erased, counting and flickering frames match the model" (
  reels: List<Reel>,
  max_lines: Lines,
) with scenarios {
  compare_with_model(reels.flat_map(reel => reel.events()), max_lines)
}
