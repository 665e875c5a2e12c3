// Runs the real main on a simulated machine.
import server/scenarios { CommandResult, run_command }
import ../main
import ./formats { Rows, StyledRows, in_style, list_header, script_of, track_of }

// What comes before the list's rows on standard error.
pub const gave_way_heading = "subflat: these signs gave way:\n{list_header}"

pub fn with_command(scene: fn()) { scenarios.run(main.main, autostart: false, scene) }

pub fn expect_result(options: Str, script: Str, expected: CommandResult) {
  with_command(() => { expect run_command("- {options}", input: script) == expected })
}

pub fn expect_run(options: Str, events: StyledRows, cues: Rows, stderr: Str = "") {
  expect_result(options, script_of(events), CommandResult { stdout: track_of(cues), stderr })
}

// Here there are no options, and the events are all in one style.
pub fn expect_track(style: Str, events: Rows, cues: Rows) {
  expect_run("", in_style(style, events), cues)
}
