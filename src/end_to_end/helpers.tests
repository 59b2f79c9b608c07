// What the end-to-end tests share. They run the real main on a simulated machine, whose two inputs
// are named settings and template.
import server/scenarios { CommandResult, read_file, run_command }
import ../main

pub const example_settings: Str = embed "../../example/station.settings"
pub const example_template: Str = embed "../../example/station.template"
pub const example_review: Str = embed "../../example/review.txt"

// For the example's settings, this changes pump.conf, adds a file and drops the rest.
pub const other_template =
  "[pump for pumps.reinjection]\nR = warm_up_rate in K/h\n[new]\nA = air_pressure in Paa"

pub const export_command = "export settings template --out out"

pub const pump_differs =
  "plantset: won't replace out, since its pump.conf differs from the review; "
    + "remove that file to go on\n"

pub fn with_inputs(settings: Str, fields: Str, scene: fn()) {
  files: List<(Str, [u8])> = [("settings", settings), ("template", fields)]
  scenarios.run(main.main, autostart: false, files: files, scene)
}

pub fn with_example(scene: fn()) { with_inputs(example_settings, example_template, scene) }

// `check` succeeds, and prints just this review and these warnings.
pub fn expect_review(settings: Str, fields: Str, stdout: Str, stderr: Str = "") {
  with_inputs(settings, fields, () => {
    expect run_command("check settings template") == CommandResult { stdout, stderr }
  })
}

// Both commands report just this error, and nothing is written.
pub fn expect_blocked(settings: Str, fields: Str, message: Str) {
  stderr = "{message}\nplantset: the export is blocked by 1 error\n"
  with_inputs(settings, fields, () => {
    expect run_command("check settings template") == CommandResult { exit_code: 1, stderr }
    expect run_command(export_command) == CommandResult { exit_code: 1, stderr }
    expect read_file("out/review.txt") is none
  })
}
