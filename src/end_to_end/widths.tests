// Wrapping to --width, and what it does to layouts, signs and warnings.
import server/scenarios
import ../helpers/command { expect_run, gave_way_heading }

test "long lines are wrapped, and keep their own breaks if they can" with scenarios {
  expect_run(
    "--width 42",
    [
      (1000, 4000, "Default", "I told you already, we can't go back until the snow melts."),
      (5000, 6000, "Default", `No.\NNot before the spring comes.`),
      (7000, 8000, "Default", "This line is just forty-two columns across"),
      (9000, 10000, "Default", "This line is just forty-three columns long."),
      (11000, 13000, "Default", `Listen.\NWe can't go back to the village until it thaws.`),
    ],
    [
      (1000, 4000, "I told you already, we can't\ngo back until the snow melts."),
      (5000, 6000, "No.\nNot before the spring comes."),
      (7000, 8000, "This line is just forty-two columns across"),
      (9000, 10000, "This line is just\nforty-three columns long."),
      (11000, 13000, "Listen. We can't go back to\nthe village until it thaws."),
    ],
  )
}

test "wrapping is even, breaks early on a tie, and measures what's written" with scenarios {
  expect_run(
    "--width 12 --lines 3",
    [
      (1000, 2000, "Default", `Listen.\NWe cannot go back.`),
      (3000, 4000, "Default", "tick tock tick"),
      (5000, 6000, "Default", "Tu viens ? Non merci"),
      (7000, 8000, "Default", "Go ---> north"),
    ],
    [
      (1000, 2000, "Listen.\nWe cannot\ngo back."),
      (3000, 4000, "tick\ntock tick"),
      (5000, 6000, "Tu viens ?\nNon merci"),
      (7000, 8000, "Go -> north"),
    ],
  )
}

test "wide characters take two columns, and may have a break between them" with scenarios {
  expect_run(
    "--width 12",
    [
      (1000, 2000, "Default", "今日はいい天気ですね"),
      (3000, 4000, "Default", "そうですね、行こうよ"),
      (5000, 6000, "Default", "彼は小声「行こう」"),
      (7000, 8000, "Default", "감사합니다 친구"),
      (9000, 10000, "Default", "cafe\u{301} au lait"),
    ],
    [
      (1000, 2000, "今日はいい\n天気ですね"),
      (3000, 4000, "そうです\nね、行こうよ"),
      (5000, 6000, "彼は小声\n「行こう」"),
      (7000, 8000, "감사합니다\n친구"),
      (9000, 10000, "cafe\u{301} au lait"),
    ],
  )
}

test "speakers run on if they can't have a line each" with scenarios {
  expect_run(
    "--width 20",
    [
      (1000, 4000, "Default", "We can't get through there."),
      (2000, 3000, "Default", "Why not?"),
      (5000, 7000, "Default", `Who is\Nthere?`),
      (5000, 7000, "Default", "Me."),
      (6000, 7000, "Default", "And me."),
    ],
    [
      (1000, 2000, "We can't get\nthrough there."),
      (2000, 3000, "We can't get through\nthere. / Why not?"),
      (3000, 4000, "We can't get\nthrough there."),
      (5000, 6000, "Who is there?\nMe."),
      (6000, 7000, "Who is there?\nMe. / And me."),
    ],
  )
}

test "a wrapped sign is shown whole or not at all" with scenarios {
  expect_run(
    "--width 20",
    [
      (1000, 7000, "Sign", "The pass is closed today"),
      (2000, 3000, "Default", "Look!"),
      (5000, 6000, "Default", "We can't get through there."),
      (8000, 11000, "Sign", "Exit"),
      (9000, 10000, "Default", "We can't get through there."),
      (12000, 13000, "Sign", "Nineteen characters"),
    ],
    [
      (1000, 2000, "[The pass is\nclosed today]"),
      (2000, 3000, "Look!"),
      (3000, 5000, "[The pass is\nclosed today]"),
      (5000, 6000, "We can't get\nthrough there."),
      (6000, 7000, "[The pass is\nclosed today]"),
      (8000, 9000, "[Exit]"),
      (9000, 10000, "We can't get\nthrough there."),
      (10000, 11000, "[Exit]"),
      (12000, 13000, "[Nineteen\ncharacters]"),
    ],
    stderr: gave_way_heading
      + "00:00:02,000\t00:00:03,000\tpart\t3\tThe pass is closed today\n"
      + "00:00:05,000\t00:00:06,000\tpart\t3\tThe pass is closed today\n"
      + "00:00:09,000\t00:00:10,000\tpart\t6\tExit\n",
  )
}

test "a sign that can't fit by itself gives way" with scenarios {
  expect_run(
    "--width 20",
    [
      (1000, 3000, "Sign", "The northern pass is closed to all travellers until spring"),
      (1000, 4000, "Sign", `Border\Npost`),
      (2000, 3000, "Default", "Oh no."),
      (5000, 7000, "Sign", "Llanfairpwllgwyngyll"),
    ],
    [
      (1000, 2000, "[Border\npost]"),
      (2000, 3000, "[Border post]\nOh no."),
      (3000, 4000, "[Border\npost]"),
    ],
    stderr: gave_way_heading
      + "00:00:01,000\t00:00:03,000\twhole\t3\t"
      + "The northern pass is closed to all travellers until spring\n"
      + "00:00:05,000\t00:00:07,000\twhole\t6\tLlanfairpwllgwyngyll\n",
  )
}

test "dialogue that's too wide keeps its words, has no sign, and gets a warning" with scenarios {
  expect_run(
    "--width 20",
    [
      (1000, 3000, "Default", "I told you already, we can't go back until it thaws."),
      (4000, 6000, "Default", "We can't get through."),
      (4000, 6000, "Default", "Then we go round it."),
      (7000, 9000, "Default", "Llanfairpwllgwyngyll!"),
      (7000, 9000, "Sign", "Wales"),
    ],
    [
      (1000, 3000, "I told you already, we can't\ngo back until it thaws."),
      (4000, 6000, "We can't get through.\nThen we go round it."),
      (7000, 9000, "Llanfairpwllgwyngyll!"),
    ],
    stderr: "subflat: cue 1 is 28 columns wide (script lines: 3)\n"
      + "subflat: cue 2 is 21 columns wide (script lines: 4, 5)\n"
      + "subflat: cue 3 is 21 columns wide (script lines: 6)\n"
      + gave_way_heading
      + "00:00:07,000\t00:00:09,000\twhole\t7\tWales\n",
  )
}

test "a warning names speakers in the cue's order, and is given even with a list" with scenarios {
  expect_run(
    "--width 3 --gave-way list",
    [(1000, 2000, "Default", "No"), (0, 2000, "Default", "Wait"), (0, 2000, "Default", "Wait")],
    [(0, 1000, "Wait"), (1000, 2000, "Wait\nNo")],
    stderr: "subflat: cue 1 is 4 columns wide (script lines: 4)\n"
      + "subflat: cue 2 is 4 columns wide (script lines: 4, 3)\n",
  )
}
