// Text that a line or a sign hides, and the layers that show it.
import server/scenarios
import ../helpers/command { expect_track }
import ../helpers/formats { Rows }

test "text is hidden while its fill, outline and shadow all are" with scenarios {
  expect_track(
    "Default",
    [
      (1000, 3000, `The killer is{\1a&HFF&\3a&HFF&\4a&HFF&} you.`),
      (3000, 4000, `The killer is you.`),
      (5000, 6000, `An {\1a&HFF&\4a&HFF&}outline shows`),
      (6000, 7000, `{\k50}Sing {\k50\1a&HFF&\3a&HFF&\4a&HFF&}along`),
      (7000, 8000, `Fade {\1a&HFF&\3a&HFF&\4a&HFF&\t(0,200,\3a&H00&)}in`),
      (8000, 9000, `Not {\1a&HFF&\3a&HFF&\4a&HFF&}this {\r}that`),
    ],
    [
      (1000, 3000, "The killer is"),
      (3000, 4000, "The killer is you."),
      (5000, 6000, "An outline shows"),
      (6000, 7000, "Sing along"),
      (7000, 8000, "Fade in"),
      (8000, 9000, "Not that"),
    ],
  )
}

test "dialogue that has a word on a layer of its own is shown once, in order" with scenarios {
  base = each(`I never said so`, `I {\alpha&HFF&}never{\alpha&H00&} said so`)
  glow = `{\alpha&HFF&}I {\alpha&H00&\blur5}never{\alpha&HFF&} said so`
  expect_track(
    "Default",
    [(1000, 2000, base), (1000, 2000, glow)],
    [(1000, 2000, "I never said so")],
  )
}

test "a sign leaves out what all its layers hide" with scenarios {
  expect_track(
    "Sign",
    [
      (1000, 3000, `{\alpha&HFF&}xxxx{\alpha&H00&}Exit`),
      (4000, 6000, `The winner is{\alpha&HFF&} Mia`),
      (6000, 8000, `The winner is Mia`),
      (9000, 11000, `Grand {\alpha&HFF&}Hotel`),
      (9000, 11000, `{\alpha&HFF&}Grand {\alpha&H00&}Hotel`),
    ],
    [
      (1000, 3000, "[Exit]"),
      (4000, 6000, "[The winner is]"),
      (6000, 8000, "[The winner is Mia]"),
      (9000, 11000, "[Grand Hotel]"),
    ],
  )
}

test "a sign that's revealed a letter at a time is shown whole, if that's quick" with scenarios {
  reveal_at = each(1499, 1500)
  events: Rows = [
    (1000, 2000, `G{\alpha&HFF&}o`),
    (reveal_at, 2000, `{\alpha&HFF&}G{\alpha&H00&}o`),
    (2000, 3000, `{\alpha&HFF&}Go`),
  ]

  expect_track(
    "Sign",
    events,
    if reveal_at == 1499 {
      [(1000, 2000, "[Go]")]
    } else {
      [(1000, 1500, "[G]"), (1500, 2000, "[Go]")]
    },
  )
}

test "a quick reveal stays one sign, and a slow one gives nothing away" with scenarios {
  expect_track(
    "Sign",
    [
      (1000, 1100, `{\alpha&HFF&}xxEXI{\alpha&H00&}T`),
      (1100, 1200, `{\alpha&HFF&}xxEX{\alpha&H00&}IT`),
      (1250, 1300, `{\alpha&HFF&}xxE{\alpha&H00&}XIT`),
      (1300, 3300, `{\alpha&HFF&}xx{\alpha&H00&}EXIT`),
      (3300, 3400, `{\alpha&HFF&}xxE{\alpha&H00&}XIT`),
      (3400, 3500, `{\alpha&HFF&}xxEXI{\alpha&H00&}T`),
      (5000, 5100, `On{\alpha&HFF&}e\NTwo`),
      (5100, 7000, `One{\alpha&HFF&}\NTwo`),
      (7000, 7100, `One\NT{\alpha&HFF&}wo`),
      (7100, 9000, `One\NTwo`),
    ],
    [(1000, 3500, "[EXIT]"), (5000, 7000, "[One]"), (7000, 9000, "[One\nTwo]")],
  )
}

test "a short gap in a reveal keeps the letters from before it" with scenarios {
  expect_track(
    "Sign",
    [
      (0, 1000, `It was{\alpha&HFF&} Mia`),
      (1100, 2000, `It was Mia`),
      (2101, 3000, `It was{\alpha&HFF&} Mia`),
    ],
    [(0, 1100, "[It was]"), (1100, 2000, "[It was Mia]"), (2101, 3000, "[It was]")],
  )
}

test "a gap that holds another frame of a partly hidden sign isn't filled" with scenarios {
  expect_track(
    "Sign",
    [
      (0, 40, `{\alpha&HFF&}xx{\r}HP 9`),
      (40, 80, `{\alpha&HFF&}x{\r}HP 10`),
      (80, 120, `{\alpha&HFF&}xx{\r}HP 9`),
      (1000, 2000, `Day{\alpha&HFF&} two`),
      (2000, 2040, `Day t_{\alpha&HFF&}wo`),
      (2040, 2080, `Day tw_{\alpha&HFF&}o`),
      (2080, 3000, `Day two`),
    ],
    [(0, 120, "[HP 9]"), (1000, 2000, "[Day]"), (2000, 3000, "[Day two]")],
  )
}

test "a sign isn't shown twice while one of its letters flickers on" with scenarios {
  expect_track(
    "Sign",
    [(0, 2000, `HO{\alpha&HFF&}T{\r}EL`), (1000, 1080, `{\alpha&HFF&}HO{\r}T{\alpha&HFF&}EL`)],
    [(0, 1000, "[HOEL]"), (1000, 1080, "[HOTEL]"), (1080, 2000, "[HOEL]")],
  )
}
