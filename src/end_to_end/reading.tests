// What is read from a script, and how it is spelled in the track.
import server/scenarios
import ../helpers/command { expect_run, expect_track }

test "events that show nothing make no cues" with scenarios {
  expect_run(
    "",
    [
      (1000, 2000, "Default", `{\p1}m 0 0 l 9 9`),
      (1000, 1000, "Default", "No time"),
      (2000, 1000, "Default", "Backward"),
    ],
    [],
    stderr: "subflat: line 5: skipped an event that ends before it starts\n",
  )
}

test "HTML styling is dropped, and other text can't pass for a tag" with scenarios {
  expect_track(
    "Default",
    [
      (1000, 2000, `<Where is\Nthe station?>`),
      (2000, 3000, `<I>Hello</I>, <font color="#ff0000">Mia</font>`),
      (3000, 4000, `Type \{\an8\} first`),
      (4000, 5000, `I <3 you, and 2 < 3 > 1`),
      (5000, 6000, `So a <b and {c`),
      (7000, 8000, `<i></i>`),
    ],
    [
      (1000, 2000, "‹Where is\nthe station?›"),
      (2000, 3000, "Hello, Mia"),
      (3000, 4000, `Type (\an8) first`),
      (4000, 5000, "I <3 you, and 2 < 3 > 1"),
      (5000, 6000, "So a ‹b and (c"),
    ],
  )
}
