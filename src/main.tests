// These tests run the real main on a simulated machine.
import server/scenarios { CommandResult, check_all_or_nothing, read_file, run_command }
import ./helpers/command { expect_result, expect_run, expect_track, gave_way_heading }
import ./helpers/formats { Rows, list_header, track_of }

const header = "[Events]\nFormat: Start, End, Style, Text\n"
const greeting = header + `Dialogue: 0:00:01.00,0:00:02.00,Default,{\i1}Well, hello`
const greeting_srt = "1\n00:00:01,000 --> 00:00:02,000\nWell, hello\n\n"

fn with_tool(scene: fn()) {
  scenarios.run(main, autostart: false, files: [("in.ass", greeting), ("old.srt", "old")], scene)
}

fn refusal(exit_code: u8, message: Str) -> CommandResult {
  CommandResult { exit_code: Int(exit_code), stderr: "subflat: {message}\n" }
}

test "a script comes from a file or standard input, and goes to either" with scenarios {
  with_tool(() => {
    expect run_command("in.ass") == CommandResult { stdout: greeting_srt }
    expect run_command("- -o out.srt", input: greeting) == CommandResult {}
    expect read_file("out.srt") == greeting_srt
  })
}

test "the user can name a style's role, but only one" with scenarios {
  with_tool(() => {
    expect run_command("in.ass --sign-style a --sign-style Default").stdout
      == greeting_srt.replace("Well, hello", "[Well, hello]")
    expect run_command("- --dialogue-style Sign", input: greeting.replace("Default", "Sign")).stdout
      == greeting_srt
    expect run_command("in.ass --sign-style a --dialogue-style A")
      == refusal(2, "the style a can't be both signs and dialogue")
  })
}

const crowded = greeting + "\nDialogue: 0:00:01.00,0:00:02.00,Sign,Exit"
const crowded_list = list_header + "00:00:01,000\t00:00:02,000\twhole\t4\tExit\n"

test "signs that gave way are listed in a file, or else on standard error" with scenarios {
  with_tool(() => {
    expect run_command("- --lines 1", input: crowded) == CommandResult {
      stdout: greeting_srt,
      stderr: "subflat: these signs gave way:\n{crowded_list}",
    }

    expect run_command("- --lines 1 --gave-way list", input: crowded)
      == CommandResult { stdout: greeting_srt }
    expect read_file("list") == crowded_list

    // A list from an earlier run doesn't outlive it.
    expect run_command("- --gave-way list", input: crowded).exit_code == 0
    expect read_file("list") == list_header
  })
}

test "no track is written if its list can't be" with scenarios {
  with_tool(() => {
    expect run_command("in.ass -o old.srt --gave-way no/list").exit_code == 3
    expect run_command("in.ass -o old.srt --gave-way ./old.srt") == refusal(2, same_outputs)
    expect run_command("in.ass -o new --gave-way ./new") == refusal(2, same_outputs)
    expect read_file("old.srt") == "old"
  })
}

test "a run that's refused for two names of a new file leaves nothing" with scenarios {
  with_tool(() => {
    expect run_command("in.ass -o new --gave-way ./new") == refusal(2, same_outputs)
    expect read_file("new") is none
    expect run_command("new") == refusal(2, "\"new\": no such file or folder")
  })
}

test "an invalid script leaves the output as it was" with scenarios {
  with_tool(() => {
    expect run_command("- -o old.srt", input: greeting + "\nDialogue: 1,2,Default,Hi")
      == refusal(1, "line 4: expected a time such as 0:01:02.50")
    expect read_file("old.srt") == "old"
  })
}

test "a wrong command line exits with 2, and a failed write with 3" with scenarios {
  with_tool(() => {
    expect run_command("x") == refusal(2, "\"x\": no such file or folder")
    expect run_command("in.ass --lines 0").exit_code == 2
    expect run_command("in.ass -o no/out.srt").exit_code == 3
    expect run_command("in.ass -o in.ass/out.srt --gave-way list").exit_code == 3
  })
}

test "the input is never overwritten" with scenarios {
  with_tool(() => {
    expect run_command("in.ass -o ./in.ass") == refusal(2, "--out is the input")
    expect run_command("in.ass --gave-way in.ass") == refusal(2, "--gave-way is the input")
    expect read_file("in.ass") == greeting
  })
}

test "whatever fails, the SRT file is the old one or the new one" with scenarios {
  with_tool(() => check_all_or_nothing("in.ass -o old.srt"))
}

const example: [u8] = embed "../examples/station.ass"

const example_srt = """
  1
  00:00:01,000 --> 00:00:02,000
  [Platform 9]

  2
  00:00:02,000 --> 00:00:03,000
  [Platform 9]
  Well, is this our train?

  3
  00:00:03,000 --> 00:00:04,000
  Well, is this our train?
  No, run!

  4
  00:00:04,000 --> 00:00:05,000
  [Platform 9]
  No, run!

  5
  00:00:05,000 --> 00:00:06,000
  [Platform 9]
  """

test "the README's example" with scenarios {
  with_tool(() => {
    scenarios.write_file("station.ass", example)
    expect run_command("station.ass -o station.srt --gave-way station.tsv") == CommandResult {}
    expect read_file("station.srt") == example_srt + "\n\n"
    expect read_file("station.tsv")
      == list_header + "00:00:03,000\t00:00:04,000\tpart\t12\tPlatform 9\n"
  })
}

test "damaged input is converted or refused, and never crashes" (
  edits: List<(u16, u8)>,
  cut_at: u16?,
) with scenarios {
  var input = copy example
  for (position, byte) in edits.first_items(3) { input[Int(position) % input.size] = byte }
  if cut_at is some(position) { input.truncate(Int(position) % input.size) }

  with_tool(() => {
    scenarios.write_file("damaged.ass", input)
    outcome = run_command("damaged.ass")
    expect outcome.exit_code == 0 or (outcome.exit_code == 1 and outcome.stdout.is_empty())
  })
}

test "the list has a sign's text as the track would" with scenarios {
  script = crowded.replace("Exit", `<i><Exit></i> \{1\}`)
    + "\nDialogue: 0:00:01.00,0:00:02.00,Sign,‹Exit› (1)"
  with_tool(() => {
    expect run_command("- --lines 1 --gave-way list", input: script).exit_code == 0
    expect read_file("list") == crowded_list.replace("Exit", "‹Exit› (1)")
  })
}

test "a width has to be a whole number from 1 up" with scenarios {
  with_tool(() => {
    outcome = run_command("in.ass --width {each("0", "-1", "4.5", "wide", "")}")
    expect outcome.exit_code == 2 and outcome.stdout == "" and outcome.stderr.contains("width")
  })
}

test "long lines are wrapped, and keep their own breaks if they can" with scenarios {
  expect_run(
    "--width 42",
    [
      (1000, 4000, "Default", "I told you already, we can't go back until the snow melts."),
      (5000, 6000, "Default", `No.\NNot before the spring comes.`),
      (7000, 8000, "Default", "This line is just forty-two columns across"),
      (9000, 10000, "Default", "This line is just forty-three columns long."),
      (11000, 13000, "Default", `Listen.\NWe can't go back to the village until it thaws.`),
    ],
    [
      (1000, 4000, "I told you already, we can't\ngo back until the snow melts."),
      (5000, 6000, "No.\nNot before the spring comes."),
      (7000, 8000, "This line is just forty-two columns across"),
      (9000, 10000, "This line is just\nforty-three columns long."),
      (11000, 13000, "Listen. We can't go back to\nthe village until it thaws."),
    ],
  )
}

test "wrapping is even, breaks early on a tie, and measures what's written" with scenarios {
  expect_run(
    "--width 12 --lines 3",
    [
      (1000, 2000, "Default", `Listen.\NWe cannot go back.`),
      (3000, 4000, "Default", "tick tock tick"),
      (5000, 6000, "Default", "Tu viens ? Non merci"),
      (7000, 8000, "Default", "Go ---> north"),
    ],
    [
      (1000, 2000, "Listen.\nWe cannot\ngo back."),
      (3000, 4000, "tick\ntock tick"),
      (5000, 6000, "Tu viens ?\nNon merci"),
      (7000, 8000, "Go -> north"),
    ],
  )
}

test "wide characters take two columns, and may have a break between them" with scenarios {
  expect_run(
    "--width 12",
    [
      (1000, 2000, "Default", "今日はいい天気ですね"),
      (3000, 4000, "Default", "そうですね、行こうよ"),
      (5000, 6000, "Default", "彼は小声「行こう」"),
      (7000, 8000, "Default", "감사합니다 친구"),
      (9000, 10000, "Default", "cafe\u{301} au lait"),
    ],
    [
      (1000, 2000, "今日はいい\n天気ですね"),
      (3000, 4000, "そうです\nね、行こうよ"),
      (5000, 6000, "彼は小声\n「行こう」"),
      (7000, 8000, "감사합니다\n친구"),
      (9000, 10000, "cafe\u{301} au lait"),
    ],
  )
}

test "speakers run on if they can't have a line each" with scenarios {
  expect_run(
    "--width 20",
    [
      (1000, 4000, "Default", "We can't get through there."),
      (2000, 3000, "Default", "Why not?"),
      (5000, 7000, "Default", `Who is\Nthere?`),
      (5000, 7000, "Default", "Me."),
      (6000, 7000, "Default", "And me."),
    ],
    [
      (1000, 2000, "We can't get\nthrough there."),
      (2000, 3000, "We can't get through\nthere. / Why not?"),
      (3000, 4000, "We can't get\nthrough there."),
      (5000, 6000, "Who is there?\nMe."),
      (6000, 7000, "Who is there?\nMe. / And me."),
    ],
  )
}

test "a wrapped sign is shown whole or not at all" with scenarios {
  expect_run(
    "--width 20",
    [
      (1000, 7000, "Sign", "The pass is closed today"),
      (2000, 3000, "Default", "Look!"),
      (5000, 6000, "Default", "We can't get through there."),
      (8000, 11000, "Sign", "Exit"),
      (9000, 10000, "Default", "We can't get through there."),
      (12000, 13000, "Sign", "Nineteen characters"),
    ],
    [
      (1000, 2000, "[The pass is\nclosed today]"),
      (2000, 3000, "Look!"),
      (3000, 5000, "[The pass is\nclosed today]"),
      (5000, 6000, "We can't get\nthrough there."),
      (6000, 7000, "[The pass is\nclosed today]"),
      (8000, 9000, "[Exit]"),
      (9000, 10000, "We can't get\nthrough there."),
      (10000, 11000, "[Exit]"),
      (12000, 13000, "[Nineteen\ncharacters]"),
    ],
    stderr: gave_way_heading
      + "00:00:02,000\t00:00:03,000\tpart\t3\tThe pass is closed today\n"
      + "00:00:05,000\t00:00:06,000\tpart\t3\tThe pass is closed today\n"
      + "00:00:09,000\t00:00:10,000\tpart\t6\tExit\n",
  )
}

test "a sign that can't fit by itself gives way" with scenarios {
  expect_run(
    "--width 20",
    [
      (1000, 3000, "Sign", "The northern pass is closed to all travellers until spring"),
      (1000, 4000, "Sign", `Border\Npost`),
      (2000, 3000, "Default", "Oh no."),
      (5000, 7000, "Sign", "Llanfairpwllgwyngyll"),
    ],
    [
      (1000, 2000, "[Border\npost]"),
      (2000, 3000, "[Border post]\nOh no."),
      (3000, 4000, "[Border\npost]"),
    ],
    stderr: gave_way_heading
      + "00:00:01,000\t00:00:03,000\twhole\t3\t"
      + "The northern pass is closed to all travellers until spring\n"
      + "00:00:05,000\t00:00:07,000\twhole\t6\tLlanfairpwllgwyngyll\n",
  )
}

test "dialogue that's too wide keeps its words, has no sign, and gets a warning" with scenarios {
  expect_run(
    "--width 20",
    [
      (1000, 3000, "Default", "I told you already, we can't go back until it thaws."),
      (4000, 6000, "Default", "We can't get through."),
      (4000, 6000, "Default", "Then we go round it."),
      (7000, 9000, "Default", "Llanfairpwllgwyngyll!"),
      (7000, 9000, "Sign", "Wales"),
    ],
    [
      (1000, 3000, "I told you already, we can't\ngo back until it thaws."),
      (4000, 6000, "We can't get through.\nThen we go round it."),
      (7000, 9000, "Llanfairpwllgwyngyll!"),
    ],
    stderr: "subflat: cue 1 is 28 columns wide (script lines: 3)\n"
      + "subflat: cue 2 is 21 columns wide (script lines: 4, 5)\n"
      + "subflat: cue 3 is 21 columns wide (script lines: 6)\n"
      + gave_way_heading
      + "00:00:07,000\t00:00:09,000\twhole\t7\tWales\n",
  )
}

test "a warning names speakers in the cue's order, and is given even with a list" with scenarios {
  expect_run(
    "--width 3 --gave-way list",
    [(1000, 2000, "Default", "No"), (0, 2000, "Default", "Wait"), (0, 2000, "Default", "Wait")],
    [(0, 1000, "Wait"), (1000, 2000, "Wait\nNo")],
    stderr: "subflat: cue 1 is 4 columns wide (script lines: 4)\n"
      + "subflat: cue 2 is 4 columns wide (script lines: 4, 3)\n",
  )
}

test "speakers get dashes only if they're asked for, and only while they overlap" with scenarios {
  (options, both) =
    each(("--dashes", "-Is this our train?\n-No, run!"), ("", "Is this our train?\nNo, run!"))
  expect_run(
    options,
    [(1000, 4000, "Default", "Is this our train?"), (3000, 6000, "Default", "No, run!")],
    [(1000, 3000, "Is this our train?"), (3000, 4000, both), (4000, 6000, "No, run!")],
  )
}

test "--dashes is in the help, and takes no value" with scenarios {
  with_tool(() => {
    expect run_command("--help").stdout.contains("--dashes  ")
    expect run_command("--dashes in.ass") == CommandResult { stdout: greeting_srt }
    expect run_command("in.ass --dashes=yes").exit_code == 2
  })
}

test "a speaker's later lines get no dash, and nor does a sign" with scenarios {
  expect_run(
    "--dashes --lines 4",
    [
      (1000, 3000, "Sign", "Platform 9"),
      (1000, 3000, "Default", `Is this\Nour train?`),
      (1000, 3000, "Default", "No, run!"),
    ],
    [(1000, 3000, "[Platform 9]\n-Is this\nour train?\n-No, run!")],
  )
}

test "speakers who share a line each get a dash" with scenarios {
  expect_run(
    "--dashes",
    [
      (1000, 5000, "Default", `Is this\Nour train?`),
      (2000, 5000, "Default", "No, run!"),
      (3000, 4000, "Default", "Wait!"),
    ],
    [
      (1000, 2000, "Is this\nour train?"),
      (2000, 3000, "-Is this our train?\n-No, run!"),
      (3000, 4000, "-Is this our train?\n-No, run! / -Wait!"),
      (4000, 5000, "-Is this our train?\n-No, run!"),
    ],
  )

  expect_run(
    "--dashes --lines 1",
    [(1000, 3000, "Default", "Ready?"), (2000, 3000, "Default", "Yes.")],
    [(1000, 2000, "Ready?"), (2000, 3000, "-Ready? / -Yes.")],
  )
}

test "a speaker who's shown with a dash doesn't get another" with scenarios {
  expect_run(
    "--dashes --lines 4",
    [
      (1000, 3000, "Default", `{\i1}- Who's there?`),
      (1000, 3000, "Default", "–Only me."),
      (1000, 3000, "Default", "—and me."),
      (1000, 3000, "Default", `{\alpha&HFF&}-{\alpha&H00&}Come in.`),
    ],
    [(1000, 3000, "- Who's there?\n–Only me.\n—and me.\n-Come in.")],
  )
}

test "only the first thing that's seen of a speaker counts as their dash" with scenarios {
  (source, written) = each(
    ("\u{200F}-Yes", "\u{200F}-Yes"),
    ("\u{202B} –Yes", "\u{202B} –Yes"),
    ("\u{200F}Yes", "-\u{200F}Yes"),
    (`\N\h<i>-Yes</i>`, "-Yes"),
    (`Yes\N-No`, "-Yes\n-No"),
    ("−2", "-−2"),
    ("--> Go", "-> Go"),
    ("<Go>", "-‹Go›"),
  )

  expect_run(
    "--dashes --lines 3",
    [(0, 1000, "Default", "Hi"), (0, 1000, "Default", source)],
    [(0, 1000, "-Hi\n{written}")],
  )
}

test "copies of a line are one speaker, and so is an event with several lines" with scenarios {
  expect_run(
    "--dashes",
    [
      (1000, 3000, "Default", `{\bord4}Stop!`),
      (1000, 3000, "Default", `{\bord0}Stop!`),
      (4000, 6000, "Default", `One line,\Nthen another.`),
    ],
    [(1000, 3000, "Stop!"), (4000, 6000, "One line,\nthen another.")],
  )
}

test "a lone speaker under a sign gets no dash, and nor does the list" with scenarios {
  expect_run(
    "--dashes",
    [
      (1000, 4000, "Sign", "Platform 9"),
      (1000, 4000, "Default", "Is this our train?"),
      (3000, 4000, "Default", "No, run!"),
    ],
    [
      (1000, 3000, "[Platform 9]\nIs this our train?"),
      (3000, 4000, "-Is this our train?\n-No, run!"),
    ],
    stderr: gave_way_heading + "00:00:03,000\t00:00:04,000\tpart\t3\tPlatform 9\n",
  )
}

test "texts are compared before they get their dashes" with scenarios {
  expect_run(
    "--dashes --lines 4",
    [
      (0, 1000, "Default", "No"),
      (0, 1000, "Default", "-No"),
      (0, 1000, "Default", "Go"),
      (0, 1000, "Sign", "No"),
      (0, 1000, "Sign", "-Go"),
    ],
    [(0, 1000, "[-Go]\n-No\n-No\n-Go")],
  )
}

test "a dash takes a column, and stays with its word" with scenarios {
  expect_run(
    "--dashes --width 8 --lines 3",
    [
      (0, 2000, "Default", "Go on in"),
      (1000, 2000, "Default", "No"),
      (3000, 5000, "Default", "東京駅前"),
      (4000, 5000, "Default", "- Go now"),
      (6000, 8000, "Default", "Quickly!"),
      (7000, 8000, "Default", "No"),
    ],
    [
      (0, 1000, "Go on in"),
      (1000, 2000, "-Go\non in\n-No"),
      (3000, 4000, "東京駅前"),
      (4000, 5000, "-東京\n駅前\n- Go now"),
      (6000, 7000, "Quickly!"),
      (7000, 8000, "-Quickly!\n-No"),
    ],
    stderr: "subflat: cue 6 is 9 columns wide (script lines: 7, 8)\n",
  )
}

test "speakers who run on keep their dashes" with scenarios {
  expect_run(
    "--dashes --width 21",
    [(0, 1000, "Default", "We can't get through there."), (0, 1000, "Default", "Why not?")],
    [(0, 1000, "-We can't get through\nthere. / -Why not?")],
  )
}

test "a sign gives way to a dash, but only while the dash is there" with scenarios {
  expect_run(
    "--dashes --width 8 --lines 3",
    [
      (0, 3000, "Sign", "Way out"),
      (0, 2000, "Default", "Go on in"),
      (1000, 3000, "Default", "No"),
      (4000, 7000, "Sign", "Exit"),
      (4000, 6000, "Default", "Go on in"),
      (5000, 7000, "Default", "No"),
      (6000, 7000, "Default", "-Go back"),
    ],
    [
      (0, 1000, "[Way\nout]\nGo on in"),
      (1000, 2000, "-Go\non in\n-No"),
      (2000, 3000, "[Way\nout]\nNo"),
      (4000, 5000, "[Exit]\nGo on in"),
      (5000, 6000, "-Go\non in\n-No"),
      (6000, 7000, "[Exit]\n-No\n-Go back"),
    ],
    stderr: gave_way_heading
      + "00:00:01,000\t00:00:02,000\tpart\t3\tWay out\n"
      + "00:00:05,000\t00:00:06,000\tpart\t6\tExit\n",
  )
}

test "a speaker's own dash stays with their first word" with scenarios {
  (options, first) = each(("--dashes", "-Has"), ("", "Has"))
  expect_run(
    "--width 42 {options}",
    [
      (1000, 3000, "Default", "Has anyone seen the keys to the car?"),
      (1000, 3000, "Default", "- No, not since you drove home last Sunday."),
    ],
    [
      (
        1000,
        3000,
        "{first} anyone seen the keys to the car?\n- No, not since you drove home last Sunday.",
      ),
    ],
    stderr: "subflat: cue 1 is 43 columns wide (script lines: 3, 4)\n",
  )
}

test "a dash stays with its word if it starts a later line, but not inside a line" with scenarios {
  expect_run(
    "--width 21",
    [
      (1000, 3000, "Default", `- Is this ours?\N- No, run\Nfor it now!`),
      (4000, 6000, "Default", `– Is this ours?\N— No, run\Nfor it now!`),
      (7000, 9000, "Default", "Wait for us - we cannot run"),
    ],
    [
      (1000, 3000, "- Is this ours?\n- No, run for it now!"),
      (4000, 6000, "– Is this ours?\n— No, run for it now!"),
      (7000, 9000, "Wait for us -\nwe cannot run"),
    ],
  )
}

test "a dash and its word are one word for signs and warnings, but not in a sign" with scenarios {
  expect_run(
    "--width 7 --lines 3",
    [
      (0, 1000, "Default", "- Hurry!"),
      (0, 1000, "Sign", "Exit"),
      (2000, 3000, "Sign", `Go\N- Closed`),
    ],
    [(0, 1000, "- Hurry!"), (2000, 3000, "[Go\n-\nClosed]")],
    stderr: "subflat: cue 1 is 8 columns wide (script lines: 3)\n"
      + gave_way_heading
      + "00:00:00,000\t00:00:01,000\twhole\t4\tExit\n",
  )
}
