// The command: it reads a script, converts it and writes the outputs. No other module reaches the
// outside world.
part clashes

import cli
import file_details
import io
import system
import ./animation
import ./caption { merge_copies }
import ./dashes
import ./extract
import ./gave_way
import ./layers
import ./lookalikes
import ./player { LineLimit, Player }
import ./reveals
import ./roles
import ./script
import ./srt
import ./timeline
import ./wrapping { Width }

// Flattens SubStation Alpha subtitles (.ass or .ssa) into one plain SRT track.
data Options {
  input: cli.FileOrDash,
  out: cli.File?,              // write the SRT here, and not to standard output
  gave_way: cli.File?,         // list the signs that gave way here, and not on standard error
  lines: LineLimit = 2,        // how many lines the player can show
  width: Width?,               // wrap lines to this many columns
  dashes: Bool,                // start each speaker with a dash in cues that have two or more
  sign_style: List<Text>,      // treat this style as signs
  dialogue_style: List<Text>,  // treat this style as dialogue
}

Options is cli.Cli {
  input as "FILE",
  out as "-o --out FILE",
  gave_way as "--gave-way FILE",
  lines as "--lines N",
  width as "--width N",
  dashes as "--dashes",
  sign_style as "--sign-style NAME",
  dialogue_style as "--dialogue-style NAME"
}

// Why a run stops before it has written anything.
table Cause      | exit_code: u8 {
  invalid_script | 1
  cannot_start   | 2
}

type Refusal { cause: Cause, message: Text }

// By then a file may have changed, so this has an exit code of its own, whatever went wrong.
type WriteFailure { message: Text }
const write_failure_code: u8 = 3

type Outputs { track: srt.Track, absences: List<gave_way.Absence> }

fn main() -> u8 {
  // A run that's refused creates and changes no file.
  claim if result is 1 | 2 { io.save_or_print never called }
  claim never uses files except [files.read, io.save_or_print]

  options = cli.read<Options>("subflat") catch e { return cli.report(e) }
  outputs = prepare(options) catch e { return report(e.cause.exit_code, e.message) }
  deliver(outputs, options.out?.path(), options.gave_way?.path()) catch e {
    return report(write_failure_code, e.message)
  }

  0
}

// Everything that can refuse a run happens here, before anything is written.
fn prepare(options: Options) -> Outputs {
  overrides = read_overrides(options)
  check_paths(options)
  captions = extract.captions(read_script(options.input), overrides)
  for number in captions.backward_lines {
    Log.line("subflat: line {number}: skipped an event that ends before it starts")
  }

  convert(captions, Player { lines: options.lines, width: options.width, dashes: options.dashes })
}

fn convert(take captions: extract.Captions, player: Player) -> Outputs {
  claim lookalikes.is_tag_free(result.track.text)

  dialogue = lookalikes.replace_all(layers.stack(captions.dialogue))
  shown = reveals.stack(captions.signs)
  collapsed = animation.collapse(shown.captions, shown.handovers)

  // Signs that come to be written alike are listed once.
  signs = merge_copies(lookalikes.replace_all(collapsed), max_gap: 0)
  cues = timeline.flatten(dialogue, signs, player)

  prove every sign in signs { lookalikes.is_tag_free(sign.words) }
  absences = gave_way.find(signs, cues)
  Outputs { track: srt.format(dashes.mark_speakers(cues, player), player), absences }
}

// The warnings and the list go first, so that a new track is never there without them.
fn deliver(outputs: Outputs, out: Path?, list: Path?) {
  warnings = outputs.track.wide_cues.map(cue => "subflat: {cue.warning()}\n")
  if not warnings.is_empty() { write_stderr(warnings.join("")) }

  if list is not none {
    write(list, gave_way.format(outputs.absences))

    // On a disk that ignores case, two names for a new file may only show now. It's too late to
    // refuse the run, since the list has been saved.
    is_clash = would_replace(out, list) catch e { fail WriteFailure { message: "{e}" } }
    if is_clash { fail WriteFailure { message: same_outputs } }
  } else if not outputs.absences.is_empty() {
    write_stderr("subflat: these signs gave way:\n{gave_way.format(outputs.absences)}")
  }

  write(out, outputs.track.text)
}

fn read_overrides(options: Options) -> roles.Overrides {
  overrides = roles.Overrides {
    sign_styles: options.sign_style,
    dialogue_styles: options.dialogue_style,
  }

  if overrides.conflict() is some(style) {
    fail cannot_start("the style {style} can't be both signs and dialogue")
  }

  overrides
}

fn check_paths(options: Options) {
  input = options.input.path() else "/dev/stdin"
  clash = find_clash(input, options.out?.path(), options.gave_way?.path()) catch e {
    fail cannot_start("{e}")
  }

  if clash is some(message) { fail cannot_start(message) }
}

fn read_script(input: cli.FileOrDash) -> script.Script {
  bytes = io.reader_or_stdin(input.path()).read_all() catch e { fail cannot_start("{e}") }
  script.parse(bytes) catch e {
    place = if e.line_number is some(number) { "line {number}: " } else { "" }
    fail Refusal { cause: :invalid_script, message: "{place}{e.problem.message}" }
  }
}

fn cannot_start(message: Str) -> Refusal { Refusal { cause: :cannot_start, message } }

fn write(path: Path?, text: Str) {
  io.save_or_print(path, add => add(text)) catch e { fail WriteFailure { message: "{e}" } }
}

fn write_stderr(text: Str) {
  if Stderr.write(text) is :failed(reason) {
    fail WriteFailure { message: "standard error: {reason}" }
  }
}

fn report(exit_code: u8, message: Str) -> u8 {
  io.report(exit_code, "subflat: {system.unquoted_line(message)}")
}
