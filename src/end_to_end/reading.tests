// What is read from a script, and how it is spelled in the track.
import server/scenarios { CommandResult }
import ../helpers/command { expect_result, expect_run, expect_track }
import ../helpers/formats { script_of, tidied, track_of }

test "a script is read by its Format line and its wrap style" with scenarios {
  lines = [
    "[Script Info]",
    "WrapStyle: 2",
    "[Events]",
    "Format: End, Text, Style, Start",
    "Comment: 0:00:02.00,Not shown,Default,0:00:01.00",
    `Dialogue: 0:00:02.00,Well, no,\nnot 1,000.,Default,0:00:01.00`,
    `Dialogue: 0:00:04.00,{\p1}m 0 0 l 9 9{\p0}Exit,Sign,0:00:03.00`,
    `Dialogue: 0:00:04.50,{\p1}m 0 0 l 9 9,Sign,0:00:03.00`,
    "Dialogue: 0:00:05.00,Backward,Default,0:00:06.00",
  ]

  expect_result("", lines.join("\n"), CommandResult {
    stdout: track_of([(1000, 2000, "Well, no,\nnot 1,000."), (3000, 4000, "[Exit]")]),
    stderr: "subflat: line 9: skipped an event that ends before it starts\n",
  })
}

test "a damaged event makes the script invalid, and no cue is printed" with scenarios {
  script =
    script_of([(1000, 2000, "Default", "Hello.")]) + "Dialogue: 0:00:03.00,soon,Default,Goodbye.\n"
  expect_result("", script, CommandResult {
    exit_code: 1,
    stderr: "subflat: line 4: expected a time such as 0:01:02.50\n",
  })
}

test "events that show nothing make no cues" with scenarios {
  expect_run(
    "",
    [
      (1000, 2000, "Default", `{\p1}m 0 0 l 9 9`),
      (1000, 1000, "Default", "No time"),
      (2000, 1000, "Default", "Backward"),
    ],
    [],
    stderr: "subflat: line 5: skipped an event that ends before it starts\n",
  )
}

test "HTML styling is dropped, and other text can't pass for a tag" with scenarios {
  expect_track(
    "Default",
    [
      (1000, 2000, `<Where is\Nthe station?>`),
      (2000, 3000, `<I>Hello</I>, <font color="#ff0000">Mia</font>`),
      (3000, 4000, `Type \{\an8\} first`),
      (4000, 5000, `I <3 you, and 2 < 3 > 1`),
      (5000, 6000, `So a <b and {c`),
      (7000, 8000, `<i></i>`),
    ],
    [
      (1000, 2000, "‹Where is\nthe station?›"),
      (2000, 3000, "Hello, Mia"),
      (3000, 4000, `Type (\an8) first`),
      (4000, 5000, "I <3 you, and 2 < 3 > 1"),
      (5000, 6000, "So a ‹b and (c"),
    ],
  )
}

// No mix of these scraps spells an HTML styling tag, apart from those that are one.
table Scrap    | source: Str                | shown: Str {
  less         | `<`                        | "<"
  greater      | `>`                        | ">"
  slash        | `/`                        | "/"
  capital      | `W`                        | "W"
  small        | `z`                        | "z"
  accented     | `é`                        | "é"
  digit        | `3`                        | "3"
  space        | ` `                        | " "
  line_break   | `\N`                       | "\n"
  open_brace   | `\{`                       | "("
  close_brace  | `\}`                       | ")"
  stray_brace  | `}`                        | ")"
  block        | `{\i1}`                    | ""
  hidden_digit | `{\alpha&HFF&}1{\r}`       | ""
  hidden_word  | `{\alpha&HFF&}<u>no{\r}`   | ""
  italic       | `<i>`                      | ""
  end_bold     | `</B>`                     | ""
  strike       | `<{\b1}S>`                 | ""
  font         | `<Font face="A" size="9">` | ""
  end_font     | `</font>`                  | ""
}

test "any text is written as it reads, and none of it as a tag" (scraps: List<Scrap>)
    with scenarios {
  var text = scraps.map(scrap => scrap.shown).join("").char_list()
  for at in 1..text.size {
    if text[at - 1] == '<' and text[at] is '/' | 'W' | 'z' {
      text[at - 1] = '‹'
      if text[at..].find_where(c => c is '>' | '›') is some(next) { text[at + next] = '›' }
    }
  }

  seen = tidied(text.map(c => "{c}").join(""))
  source = scraps.map(scrap => scrap.source).join("")
  script = script_of([(0, 1000, "", source)], format: "Start, End, Text")
  track = if seen == "" { "" } else { track_of([(0, 1000, seen)]) }
  expect_result("--lines {scraps.size + 1}", script, CommandResult { stdout: track })
}
