// Which events are dialogue, and which are signs.
import server/scenarios { CommandResult }
import ../helpers/command { expect_result, expect_run }
import ../helpers/formats { track_of }

test "an option gives a role to the style with just that name, in any case" with scenarios {
  expect_run(
    "--sign-style shop --dialogue-style 'SIGN LANGUAGE' --dialogue-style Mia",
    [
      (1000, 2000, "Shop", "Open"),
      (1000, 2000, "Sign Language", "Thank you."),
      (3000, 4000, "Mia", `{\pos(640,60)}Up here!`),
      (3000, 4000, "Ren", `{\pos(640,680)}Where?`),
      (5000, 6000, "Shop front", "Come in."),
      (7000, 8000, "On2Screen", "Hello."),
    ],
    [
      (1000, 2000, "[Open]\nThank you."),
      (3000, 4000, "[Where?]\nUp here!"),
      (5000, 6000, "Come in."),
      (7000, 8000, "Hello."),
    ],
  )
}

test "a style's name means the same in one word or two" with scenarios {
  expect_run(
    "",
    [
      (1000, 3000, "FlashBack", `{\pos(640,60)}Wait for me!`),
      (1000, 3000, "Default", `No.\NWe're late.`),
      (4000, 5000, "Over_lap", `{\pos(640,60)}Me too.`),
      (5000, 6000, "SubTitle", `{\pos(640,60)}Hurry!`),
      (6000, 7000, "OnScreen", "Exit"),
      (7000, 8000, "Type Set", "Tickets"),
      (8000, 9000, "Title_Sub", "Part two"),
      (9000, 10000, "Design", "Hello."),
      (10000, 11000, "T.S.", "Goodbye."),
    ],
    [
      (1000, 3000, "Wait for me!\nNo. We're late."),
      (4000, 5000, "Me too."),
      (5000, 6000, "Hurry!"),
      (6000, 7000, "[Exit]"),
      (7000, 8000, "[Tickets]"),
      (8000, 9000, "[Part two]"),
      (9000, 10000, "Hello."),
      (10000, 11000, "Goodbye."),
    ],
  )
}

test "a speaker called T.S. keeps his lines" with scenarios {
  script = """
    [Events]
    Format: Start, End, Style, Name, Text
    Dialogue: 0:00:01.00,0:00:03.00,Default,T.S.,Wait for me!
    Dialogue: 0:00:01.00,0:00:03.00,Default,Brodie,No.\\NWe're late.
    Dialogue: 0:00:04.00,0:00:05.00,Default,T's,Me too.
    Dialogue: 0:00:05.00,0:00:06.00,Default,T-S,Hurry!
    Dialogue: 0:00:06.00,0:00:07.00,Default,ts,Exit
    Dialogue: 0:00:07.00,0:00:08.00,Default,TS1,Tickets
    Dialogue: 0:00:08.00,0:00:09.00,Default,Sign 2,Closed
    Dialogue: 0:00:09.00,0:00:10.00,Default,On-screen,Platform
    """

  track = track_of([
    (1000, 3000, "Wait for me!\nNo. We're late."),
    (4000, 5000, "Me too."),
    (5000, 6000, "Hurry!"),
    (6000, 7000, "[Exit]"),
    (7000, 8000, "[Tickets]"),
    (8000, 9000, "[Closed]"),
    (9000, 10000, "[Platform]"),
  ])

  expect_result("", script, CommandResult { stdout: track })
}

test "a spoken word stays in its sentence if its layer turns" with scenarios {
  expect_run(
    "--lines 1",
    [
      (1000, 3000, "Default", `{\pos(640,680)}I will {\alpha&HFF&}never{\alpha&H00&} forgive you.`),
      (
        1000,
        3000,
        "Default",
        `{\pos(640,680)\t(\frz3)\alpha&HFF&}I will {\alpha&H00&}never{\alpha&HFF&} forgive you.`,
      ),
    ],
    [(1000, 3000, "I will never forgive you.")],
  )
}

test "a layer of speech is dialogue for all its time, unless it's named as a sign" with scenarios {
  expect_run(
    "",
    [
      (1000, 3000, "Default", `I will {\alpha&HFF&}never{\alpha&H00&} go.`),
      (2000, 4000, "Glow", `{\move(1,2,3,4)\alpha&HFF&}I will {\alpha&H00&}never{\alpha&HFF&} go.`),
      (5000, 6000, "Default", "Run for it!"),
      (5000, 6000, "Default", `{\pos(1,2)\frz3}Run{\alpha&HFF&} for it!`),
      (7000, 8000, "Default", "Keep out"),
      (7000, 8000, "Sign", `Keep{\alpha&HFF&} out`),
      (9000, 10000, "Default", "Open late"),
      (10000, 11000, "Default", `{\pos(1,2)\frz3}Open{\alpha&HFF&} late`),
    ],
    [
      (1000, 2000, "I will go."),
      (2000, 3000, "I will never go."),
      (3000, 4000, "never"),
      (5000, 6000, "Run for it!"),
      (7000, 8000, "[Keep]\nKeep out"),
      (9000, 10000, "Open late"),
      (10000, 11000, "[Open]"),
    ],
  )
}

test "a moving layer that's first in the script gives the line its breaks" with scenarios {
  expect_run(
    "",
    [
      (0, 1000, "Default", `{\move(1,2,3,4)}Run\N{\alpha&HFF&}for it!`),
      (0, 1000, "Default", `{\alpha&HFF&}Run {\r}for it!`),
    ],
    [(0, 1000, "Run\nfor it!")],
  )
}
