// The command line, the files and the exit codes. No other module reaches the outside world.
import cli
import file_details
import io
import system
import ./animation
import ./caption { merge_copies }
import ./dashes
import ./extract
import ./gave_way
import ./layers
import ./lookalikes
import ./player { LineLimit, Player }
import ./reveals
import ./roles
import ./script
import ./srt
import ./timeline
import ./wrapping { Width }

// Flattens SubStation Alpha subtitles (.ass or .ssa) into one plain SRT track.
data Options {
  input: cli.FileOrDash,
  out: cli.File?,              // write the SRT here, and not to standard output
  gave_way: cli.File?,         // list the signs that gave way here, and not on standard error
  lines: LineLimit = 2,        // how many lines the player can show
  width: Width?,               // wrap lines to this many columns
  dashes: Bool,                // start each speaker with a dash in cues that have two or more
  sign_style: List<Text>,      // treat this style as signs
  dialogue_style: List<Text>,  // treat this style as dialogue
}

Options is cli.Cli {
  input as "FILE",
  out as "-o --out FILE",
  gave_way as "--gave-way FILE",
  lines as "--lines N",
  width as "--width N",
  dashes as "--dashes",
  sign_style as "--sign-style NAME",
  dialogue_style as "--dialogue-style NAME"
}

table Trouble    | exit_code: u8 {
  invalid_script | 1
  cannot_start   | 2
  write_failed   | 3
}

type Failure { trouble: Trouble, message: Text }

fn read_script(input: cli.FileOrDash) -> script.Script {
  bytes = io.reader_or_stdin(input.path()).read_all() catch e {
    fail Failure { trouble: :cannot_start, message: "{e}" }
  }

  script.parse(bytes) catch e {
    place = if e.line_number is some(number) { "line {number}: " } else { "" }
    fail Failure { trouble: :invalid_script, message: "{place}{e.problem.message}" }
  }
}

// Fails if saving to `output` would replace `other`. Devices and pipes may be shared.
fn check_apart(output: Path?, other: Path?, message: Str) {
  (some(first), some(second)) = (output, other) else return
  is_clash = (io.is_same_file(first, second) and io.stat(first)?.kind == :file) catch e {
    fail Failure { trouble: :cannot_start, message: "{e}" }
  }

  if is_clash { fail Failure { trouble: :cannot_start, message } }
}

// The same, for the file that an output stream is redirected to. A link to that file, such as
// /dev/stderr, is written through the stream, and replaces nothing.
fn check_apart_from_stream(output: Path?, stream: Path, message: Str) {
  path = output else return
  is_link = (io.stat_no_follow(path)?.kind == :link) catch e {
    fail Failure { trouble: :cannot_start, message: "{e}" }
  }

  if not is_link { check_apart(path, stream, message) }
}

// A save follows a link that leads to nothing yet.
fn is_same_new_file(first: Path, second: Path) -> Bool {
  if io.stat(first) is not none or io.stat(second) is not none { return false }
  (one, other) = (file_details.resolve_link(first), file_details.resolve_link(second))
  io.is_within(one, other) and io.is_within(other, one)
}

// Fails if saving to both would create one file.
fn check_new_apart(output: Path?, other: Path?, message: Str) {
  (some(first), some(second)) = (output, other) else return

  // A path that can't be followed can't be saved to either, and the save reports that.
  is_clash = is_same_new_file(first, second) catch _ { false }
  if is_clash { fail Failure { trouble: :cannot_start, message } }
}

fn write(path: Path?, text: Str) {
  io.save_or_print(path, add => add(text)) catch e {
    fail Failure { trouble: :write_failed, message: "{e}" }
  }
}

fn write_stderr(text: Str) {
  if Stderr.write(text) is :failed(reason) {
    fail Failure { trouble: :write_failed, message: "standard error: {reason}" }
  }
}

fn read_overrides(options: Options) -> roles.Overrides {
  overrides = roles.Overrides {
    sign_styles: options.sign_style,
    dialogue_styles: options.dialogue_style,
  }

  if overrides.conflict() is some(style) {
    fail Failure {
      trouble: :cannot_start,
      message: "the style {style} can't be both signs and dialogue",
    }
  }

  overrides
}

const same_outputs = "--out and --gave-way are the same file"

fn check_paths(options: Options) {
  out = options.out?.path()
  list = options.gave_way?.path()
  input = options.input.path() else "/dev/stdin"
  check_apart(out, input, "--out is the input")
  check_apart(list, input, "--gave-way is the input")
  check_apart(out, list, same_outputs)
  check_new_apart(out, list, same_outputs)
  if out is none {
    check_apart_from_stream(list, "/dev/stdout", "--gave-way is standard output")
  }

  if list is none {
    check_apart_from_stream(out, "/dev/stderr", "--out is standard error")
  }
}

type Outputs { track: srt.Track, absences: List<gave_way.Absence> }

// Everything that can refuse a run happens here, before anything is written.
fn prepare(options: Options) -> Outputs {
  overrides = read_overrides(options)
  check_paths(options)
  captions = extract.captions(read_script(options.input), overrides)
  for number in captions.backward_lines {
    Log.line("subflat: line {number}: skipped an event that ends before it starts")
  }

  convert(captions, Player { lines: options.lines, width: options.width, dashes: options.dashes })
}

fn convert(take captions: extract.Captions, player: Player) -> Outputs {
  claim lookalikes.is_tag_free(result.track.text)

  dialogue = lookalikes.replace_all(layers.stack(captions.dialogue))
  shown = reveals.stack(captions.signs)
  collapsed = animation.collapse(shown.captions, shown.handovers)

  // Signs that come to be written alike are listed once.
  signs = merge_copies(lookalikes.replace_all(collapsed), max_gap: 0)
  cues = timeline.flatten(dialogue, signs, player)

  prove every sign in signs { lookalikes.is_tag_free(sign.words) }
  absences = gave_way.find(signs, cues)
  Outputs { track: srt.format(dashes.mark_speakers(cues, player), player), absences }
}

// The warnings and the list go first, so that a new track is never there without them.
fn deliver(outputs: Outputs, out: Path?, list: Path?) {
  warnings = outputs.track.wide_cues.map(cue => "subflat: {cue.warning()}\n")
  if not warnings.is_empty() { write_stderr(warnings.join("")) }

  if list is not none {
    write(list, gave_way.format(outputs.absences))

    // On a disk that ignores case, two names for a new file may only show now.
    check_apart(out, list, same_outputs)
  } else if not outputs.absences.is_empty() {
    write_stderr("subflat: these signs gave way:\n{gave_way.format(outputs.absences)}")
  }

  write(out, outputs.track.text)
}

fn report(trouble: Trouble, message: Str) -> u8 {
  io.report(trouble.exit_code, "subflat: {system.unquoted_line(message)}")
}

fn main() -> u8 {
  // A run that's refused creates and changes no file.
  claim if result is 1 | 2 { io.save_or_print never called }
  claim never uses files except [files.read, io.save_or_print]

  options = cli.read<Options>("subflat") catch e { return cli.report(e) }
  outputs = prepare(options) catch e { return report(e.trouble, e.message) }
  deliver(outputs, options.out?.path(), options.gave_way?.path()) catch e {
    return report(:write_failed, e.message)
  }

  0
}
