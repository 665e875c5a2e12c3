// The command line, the files and the exit codes. The conversion's tests are in end_to_end/.
import server/scenarios { CommandResult, check_all_or_nothing, read_file, run_command }
import ./helpers/command { gave_way_heading }
import ./helpers/formats { list_header }

const header = "[Events]\nFormat: Start, End, Style, Text\n"
const greeting = header + `Dialogue: 0:00:01.00,0:00:02.00,Default,{\i1}Well, hello`
const greeting_srt = "1\n00:00:01,000 --> 00:00:02,000\nWell, hello\n\n"

fn with_files(scene: fn()) {
  scenarios.run(main, autostart: false, files: [("in.ass", greeting), ("old.srt", "old")], scene)
}

fn refusal(exit_code: u8, message: Str) -> CommandResult {
  CommandResult { exit_code: Int(exit_code), stderr: "subflat: {message}\n" }
}

test "a script comes from a file or standard input, and goes to either" with scenarios {
  with_files(() => {
    expect run_command("in.ass") == CommandResult { stdout: greeting_srt }
    expect run_command("- -o out.srt", input: greeting) == CommandResult {}
    expect read_file("out.srt") == greeting_srt
  })
}

test "the user can name a style's role, but only one" with scenarios {
  with_files(() => {
    expect run_command("in.ass --sign-style a --sign-style Default").stdout
      == greeting_srt.replace("Well, hello", "[Well, hello]")
    expect run_command("- --dialogue-style Sign", input: greeting.replace("Default", "Sign")).stdout
      == greeting_srt
    expect run_command("in.ass --sign-style a --dialogue-style A")
      == refusal(2, "the style a can't be both signs and dialogue")
    expect run_command("- --sign-style Shop --dialogue-style shop", input: greeting)
      == refusal(2, "the style Shop can't be both signs and dialogue")
  })
}

test "a width has to be a whole number from 1 up" with scenarios {
  with_files(() => {
    outcome = run_command("in.ass --width {each("0", "-1", "4.5", "wide", "")}")
    expect outcome.exit_code == 2 and outcome.stdout == "" and outcome.stderr.contains("width")
  })
}

test "--dashes is in the help, and takes no value" with scenarios {
  with_files(() => {
    expect run_command("--help").stdout.contains("--dashes  ")
    expect run_command("--dashes in.ass") == CommandResult { stdout: greeting_srt }
    expect run_command("in.ass --dashes=yes").exit_code == 2
  })
}

const crowded = greeting + "\nDialogue: 0:00:01.00,0:00:02.00,Sign,Exit"
const crowded_row = "00:00:01,000\t00:00:02,000\twhole\t4\tExit\n"
const crowded_list = list_header + crowded_row

test "signs that gave way are listed in a file, or else on standard error" with scenarios {
  with_files(() => {
    expect run_command("- --lines 1", input: crowded)
      == CommandResult { stdout: greeting_srt, stderr: gave_way_heading + crowded_row }

    expect run_command("- --lines 1 --gave-way list", input: crowded)
      == CommandResult { stdout: greeting_srt }
    expect read_file("list") == crowded_list

    // A list from an earlier run doesn't outlive it.
    expect run_command("- --gave-way list", input: crowded).exit_code == 0
    expect read_file("list") == list_header
  })
}

test "the list has a sign's text as the track would" with scenarios {
  script = crowded.replace("Exit", `<i><Exit></i> \{1\}`)
    + "\nDialogue: 0:00:01.00,0:00:02.00,Sign,‹Exit› (1)"
  with_files(() => {
    expect run_command("- --lines 1 --gave-way list", input: script).exit_code == 0
    expect read_file("list") == crowded_list.replace("Exit", "‹Exit› (1)")
  })
}

test "no track is written if its list can't be" with scenarios {
  with_files(() => {
    expect run_command("in.ass -o old.srt --gave-way no/list").exit_code == 3
    expect run_command("in.ass -o old.srt --gave-way ./old.srt") == refusal(2, same_outputs)
    expect run_command("in.ass -o new --gave-way ./new") == refusal(2, same_outputs)
    expect read_file("old.srt") == "old"
  })
}

test "a run that's refused for two names of a new file leaves nothing" with scenarios {
  with_files(() => {
    expect run_command("in.ass -o new --gave-way ./new") == refusal(2, same_outputs)
    expect read_file("new") is none
    expect run_command("new") == refusal(2, "\"new\": no such file or folder")
  })
}

test "an invalid script leaves the output as it was" with scenarios {
  with_files(() => {
    expect run_command("- -o old.srt", input: greeting + "\nDialogue: 1,2,Default,Hi")
      == refusal(1, "line 4: expected a time such as 0:01:02.50")
    expect read_file("old.srt") == "old"
  })
}

test "a wrong command line exits with 2, and a failed write with 3" with scenarios {
  with_files(() => {
    expect run_command("x") == refusal(2, "\"x\": no such file or folder")
    expect run_command("in.ass --lines 0").exit_code == 2
    expect run_command("in.ass -o no/out.srt").exit_code == 3
    expect run_command("in.ass -o in.ass/out.srt --gave-way list").exit_code == 3
  })
}

test "the input is never overwritten" with scenarios {
  with_files(() => {
    expect run_command("in.ass -o ./in.ass") == refusal(2, "--out is the input")
    expect run_command("in.ass --gave-way in.ass") == refusal(2, "--gave-way is the input")
    expect read_file("in.ass") == greeting
  })
}

test "whatever fails, the SRT file is the old one or the new one" with scenarios {
  with_files(() => check_all_or_nothing("in.ass -o old.srt"))
}

const example: [u8] = embed "../examples/station.ass"

const example_srt = """
  1
  00:00:01,000 --> 00:00:02,000
  [Platform 9]

  2
  00:00:02,000 --> 00:00:03,000
  [Platform 9]
  Well, is this our train?

  3
  00:00:03,000 --> 00:00:04,000
  Well, is this our train?
  No, run!

  4
  00:00:04,000 --> 00:00:05,000
  [Platform 9]
  No, run!

  5
  00:00:05,000 --> 00:00:06,000
  [Platform 9]
  """

test "the README's example gives the track and the list that it shows" with scenarios {
  with_files(() => {
    scenarios.write_file("station.ass", example)
    expect run_command("station.ass -o station.srt --gave-way station.tsv") == CommandResult {}
    expect read_file("station.srt") == example_srt + "\n\n"
    expect read_file("station.tsv")
      == list_header + "00:00:03,000\t00:00:04,000\tpart\t12\tPlatform 9\n"
  })
}

test "damaged input is converted or refused, and never crashes" (
  edits: List<(u16, u8)>,
  cut_at: u16?,
) with scenarios {
  var input = copy example
  for (position, byte) in edits.first_items(3) { input[Int(position) % input.size] = byte }
  if cut_at is some(position) { input.truncate(Int(position) % input.size) }

  with_files(() => {
    scenarios.write_file("damaged.ass", input)
    outcome = run_command("damaged.ass")
    expect outcome.exit_code == 0 or (outcome.exit_code == 1 and outcome.stdout.is_empty())
  })
}
