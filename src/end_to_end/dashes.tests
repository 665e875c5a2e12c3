// Speakers' dashes, both their own and those from --dashes.
import server/scenarios { run_command }
import ../helpers/command { expect_run, gave_way_heading, with_command }
import ../helpers/formats { StyledRows, script_of }
import ../helpers/ranges { Columns, Lines }

test "speakers get dashes only if they're asked for, and only while they overlap" with scenarios {
  (options, both) =
    each(("--dashes", "-Is this our train?\n-No, run!"), ("", "Is this our train?\nNo, run!"))
  expect_run(
    options,
    [(1000, 4000, "Default", "Is this our train?"), (3000, 6000, "Default", "No, run!")],
    [(1000, 3000, "Is this our train?"), (3000, 4000, both), (4000, 6000, "No, run!")],
  )
}

test "a speaker's later lines get no dash, and nor does a sign" with scenarios {
  expect_run(
    "--dashes --lines 4",
    [
      (1000, 3000, "Sign", "Platform 9"),
      (1000, 3000, "Default", `Is this\Nour train?`),
      (1000, 3000, "Default", "No, run!"),
    ],
    [(1000, 3000, "[Platform 9]\n-Is this\nour train?\n-No, run!")],
  )
}

test "speakers who share a line each get a dash" with scenarios {
  expect_run(
    "--dashes",
    [
      (1000, 5000, "Default", `Is this\Nour train?`),
      (2000, 5000, "Default", "No, run!"),
      (3000, 4000, "Default", "Wait!"),
    ],
    [
      (1000, 2000, "Is this\nour train?"),
      (2000, 3000, "-Is this our train?\n-No, run!"),
      (3000, 4000, "-Is this our train?\n-No, run! / -Wait!"),
      (4000, 5000, "-Is this our train?\n-No, run!"),
    ],
  )

  expect_run(
    "--dashes --lines 1",
    [(1000, 3000, "Default", "Ready?"), (2000, 3000, "Default", "Yes.")],
    [(1000, 2000, "Ready?"), (2000, 3000, "-Ready? / -Yes.")],
  )
}

test "a speaker who's shown with a dash doesn't get another" with scenarios {
  expect_run(
    "--dashes --lines 4",
    [
      (1000, 3000, "Default", `{\i1}- Who's there?`),
      (1000, 3000, "Default", "–Only me."),
      (1000, 3000, "Default", "—and me."),
      (1000, 3000, "Default", `{\alpha&HFF&}-{\alpha&H00&}Come in.`),
    ],
    [(1000, 3000, "- Who's there?\n–Only me.\n—and me.\n-Come in.")],
  )
}

test "only the first thing that's seen of a speaker counts as their dash" with scenarios {
  (source, written) = each(
    ("\u{200F}-Yes", "\u{200F}-Yes"),
    ("\u{202B} –Yes", "\u{202B} –Yes"),
    ("\u{200F}Yes", "-\u{200F}Yes"),
    (`\N\h<i>-Yes</i>`, "-Yes"),
    (`Yes\N-No`, "-Yes\n-No"),
    ("−2", "-−2"),
    ("--> Go", "-> Go"),
    ("<Go>", "-‹Go›"),
  )

  expect_run(
    "--dashes --lines 3",
    [(0, 1000, "Default", "Hi"), (0, 1000, "Default", source)],
    [(0, 1000, "-Hi\n{written}")],
  )
}

test "copies of a line are one speaker, and so is an event with several lines" with scenarios {
  expect_run(
    "--dashes",
    [
      (1000, 3000, "Default", `{\bord4}Stop!`),
      (1000, 3000, "Default", `{\bord0}Stop!`),
      (4000, 6000, "Default", `One line,\Nthen another.`),
    ],
    [(1000, 3000, "Stop!"), (4000, 6000, "One line,\nthen another.")],
  )
}

test "a lone speaker under a sign gets no dash, and nor does the list" with scenarios {
  expect_run(
    "--dashes",
    [
      (1000, 4000, "Sign", "Platform 9"),
      (1000, 4000, "Default", "Is this our train?"),
      (3000, 4000, "Default", "No, run!"),
    ],
    [
      (1000, 3000, "[Platform 9]\nIs this our train?"),
      (3000, 4000, "-Is this our train?\n-No, run!"),
    ],
    stderr: gave_way_heading + "00:00:03,000\t00:00:04,000\tpart\t3\tPlatform 9\n",
  )
}

test "texts are compared before they get their dashes" with scenarios {
  expect_run(
    "--dashes --lines 4",
    [
      (0, 1000, "Default", "No"),
      (0, 1000, "Default", "-No"),
      (0, 1000, "Default", "Go"),
      (0, 1000, "Sign", "No"),
      (0, 1000, "Sign", "-Go"),
    ],
    [(0, 1000, "[-Go]\n-No\n-No\n-Go")],
  )
}

test "a dash takes a column, and stays with its word" with scenarios {
  expect_run(
    "--dashes --width 8 --lines 3",
    [
      (0, 2000, "Default", "Go on in"),
      (1000, 2000, "Default", "No"),
      (3000, 5000, "Default", "東京駅前"),
      (4000, 5000, "Default", "- Go now"),
      (6000, 8000, "Default", "Quickly!"),
      (7000, 8000, "Default", "No"),
    ],
    [
      (0, 1000, "Go on in"),
      (1000, 2000, "-Go\non in\n-No"),
      (3000, 4000, "東京駅前"),
      (4000, 5000, "-東京\n駅前\n- Go now"),
      (6000, 7000, "Quickly!"),
      (7000, 8000, "-Quickly!\n-No"),
    ],
    stderr: "subflat: cue 6 is 9 columns wide (script lines: 7, 8)\n",
  )
}

test "speakers who run on keep their dashes" with scenarios {
  expect_run(
    "--dashes --width 21",
    [(0, 1000, "Default", "We can't get through there."), (0, 1000, "Default", "Why not?")],
    [(0, 1000, "-We can't get through\nthere. / -Why not?")],
  )
}

test "a sign gives way to a dash, but only while the dash is there" with scenarios {
  expect_run(
    "--dashes --width 8 --lines 3",
    [
      (0, 3000, "Sign", "Way out"),
      (0, 2000, "Default", "Go on in"),
      (1000, 3000, "Default", "No"),
      (4000, 7000, "Sign", "Exit"),
      (4000, 6000, "Default", "Go on in"),
      (5000, 7000, "Default", "No"),
      (6000, 7000, "Default", "-Go back"),
    ],
    [
      (0, 1000, "[Way\nout]\nGo on in"),
      (1000, 2000, "-Go\non in\n-No"),
      (2000, 3000, "[Way\nout]\nNo"),
      (4000, 5000, "[Exit]\nGo on in"),
      (5000, 6000, "-Go\non in\n-No"),
      (6000, 7000, "[Exit]\n-No\n-Go back"),
    ],
    stderr: gave_way_heading
      + "00:00:01,000\t00:00:02,000\tpart\t3\tWay out\n"
      + "00:00:05,000\t00:00:06,000\tpart\t6\tExit\n",
  )
}

test "a speaker's own dash stays with their first word" with scenarios {
  (options, first) = each(("--dashes", "-Has"), ("", "Has"))
  expect_run(
    "--width 42 {options}",
    [
      (1000, 3000, "Default", "Has anyone seen the keys to the car?"),
      (1000, 3000, "Default", "- No, not since you drove home last Sunday."),
    ],
    [
      (
        1000,
        3000,
        "{first} anyone seen the keys to the car?\n- No, not since you drove home last Sunday.",
      ),
    ],
    stderr: "subflat: cue 1 is 43 columns wide (script lines: 3, 4)\n",
  )
}

test "a dash stays with its word if it starts a later line, but not inside a line" with scenarios {
  expect_run(
    "--width 21",
    [
      (1000, 3000, "Default", `- Is this ours?\N- No, run\Nfor it now!`),
      (4000, 6000, "Default", `– Is this ours?\N— No, run\Nfor it now!`),
      (7000, 9000, "Default", "Wait for us - we cannot run"),
    ],
    [
      (1000, 3000, "- Is this ours?\n- No, run for it now!"),
      (4000, 6000, "– Is this ours?\n— No, run for it now!"),
      (7000, 9000, "Wait for us -\nwe cannot run"),
    ],
  )
}

test "a dash and its word are one word for signs and warnings, but not in a sign" with scenarios {
  expect_run(
    "--width 7 --lines 3",
    [
      (0, 1000, "Default", "- Hurry!"),
      (0, 1000, "Sign", "Exit"),
      (2000, 3000, "Sign", `Go\N- Closed`),
    ],
    [(0, 1000, "- Hurry!"), (2000, 3000, "[Go\n-\nClosed]")],
    stderr: "subflat: cue 1 is 8 columns wide (script lines: 3)\n"
      + gave_way_heading
      + "00:00:00,000\t00:00:01,000\twhole\t4\tExit\n",
  )
}

test "a dash stays with its word from a line of its own, or after a soft hyphen" with scenarios {
  expect_run(
    "--width 14",
    [
      (1000, 2000, "Default", `Is it?\N-\NUnbelievable`),
      (3000, 4000, "Default", "Is it?\\N\u{AD}- Unbelievable"),
    ],
    [(1000, 2000, "Is it?\n- Unbelievable"), (3000, 4000, "Is it?\n\u{AD}- Unbelievable")],
    stderr: "subflat: cue 2 is 15 columns wide (script lines: 4)\n",
  )
}

test "a dash on a line of its own also ties the invisible start of the next line" with scenarios {
  expect_run(
    "--width 5 --lines 4",
    [(0, 1000, "Default", "-\\N\u{200B} Hurry")],
    [(0, 1000, "-\n\u{200B} Hurry")],
    stderr: "subflat: cue 1 is 6 columns wide (script lines: 3)\n",
  )
}

test "a dash stays with its word below a sign, and after an arrow is shortened" with scenarios {
  expect_run(
    "--width 9 --lines 6",
    [(0, 1000, "Sign", `Way\Nout`), (0, 1000, "Default", `Go ----> on\N- Quickly now`)],
    [(0, 1000, "[Way\nout]\nGo -> on\n- Quickly\nnow")],
  )

  expect_run(
    "--width 11",
    [(0, 1000, "Default", `Go ----> on\N- Run\Nnow`)],
    [(0, 1000, "Go -> on\n- Run now")],
  )
}

// How a line of speech starts. Every dash here is a speaker's, and has a word after it.
table Opening   | source: Str {
  bare          | ""
  hyphen        | "- "
  en_dash       | `{\i1}–\h`
  em_dash       | "— "
  after_hidden  | `{\alpha&HFF&}So {\r}- `
  before_hidden | `-{\alpha&HFF&}so{\r} `
  mark          | "\u{200F} "
  after_mark    | "\u{202B} - "
  before_mark   | "-\u{200F} "
  before_marks  | "- \u{200F} \u{200B} "
  after_soft    | "\u{AD}- "
}

table Saying | source: Str {
  short      | "No."
  long       | "Unbelievable, is it"
  japanese   | "東京駅前"
}

type Turn = List<(Opening, Saying)> where 1 <= it.size <= 3
type Turns = List<Turn> where it.size <= 3

test "no line ends with a speaker's dash" (
  turns: Turns,
  max_lines: Lines,
  width: Columns,
  dashes: Bool,
) with scenarios {
  events: StyledRows = turns.map(turn => {
    lines = turn.map(((opening, saying)) => "{opening.source}{saying.source}")
    (0, 1000, "", lines.join(`\N`))
  })

  script = script_of(events, format: "Start, End, Text")
  options = "--lines {max_lines} --width {width}{if dashes { " --dashes" } else { "" }}"
  with_command(() => {
    outcome = run_command("- {options}", input: script)
    expect outcome.exit_code == 0
    for line in outcome.stdout.lines() {
      last_seen = line.char_list().last_where(c => c is not ' ' | '\u{200B}' | '\u{200F}')
      expect last_seen is not some('-' | '–' | '—')
    }
  })
}
