// Which sign gets a spare line, and how the others are listed.
import server/scenarios
import ../helpers/command { expect_run, gave_way_heading }

test "a long sign gives way to a shorter one and to dialogue, and skips a short pause"
    with scenarios {
  expect_run(
    "--lines 1",
    [
      (1000, 9000, "Sign", "Market street"),
      (2000, 3000, "Sign", "Bakery"),
      (4000, 5000, "Default", "Look."),
      (5490, 6000, "Default", "Where?"),
      (6500, 7000, "Default", "There."),
    ],
    [
      (1000, 2000, "[Market street]"),
      (2000, 3000, "[Bakery]"),
      (3000, 4000, "[Market street]"),
      (4000, 5000, "Look."),
      (5490, 6000, "Where?"),
      (6000, 6500, "[Market street]"),
      (6500, 7000, "There."),
      (7000, 9000, "[Market street]"),
    ],
    stderr: gave_way_heading
      + "00:00:02,000\t00:00:03,000\tpart\t3\tMarket street\n"
      + "00:00:04,000\t00:00:06,000\tpart\t3\tMarket street\n"
      + "00:00:06,500\t00:00:07,000\tpart\t3\tMarket street\n",
  )
}
