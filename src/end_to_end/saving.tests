// What an export writes, and the folders that it won't replace.
import sim
import server/scenarios {
  CommandResult, check_all_or_nothing, check_concurrent, read_file, run_command, write_file,
}
import ./helpers {
  example_review, example_settings, export_command, other_template, pump_differs, with_example,
  with_inputs,
}

// This includes those in an export that isn't finished.
fn count_files(is_counted: fn(Str) -> Bool) -> Int {
  var count = 0
  scenarios.main_host()
    .edit_disk((edit disk) => { count = disk.files.count((path, _) => is_counted(path)) })

  count
}

fn count_files_named(name: Str) -> Int { count_files(path => path.ends_with("/{name}")) }

test "export writes each controller's file and the review copy" with scenarios {
  with_example(() => {
    expect run_command(export_command)
      == CommandResult { stdout: "exported 4 controller files and review.txt to out\n" }
    expect read_file("out/wellhead-w1.conf") == "TRIP_PRESSURE=1347\nALARM_TEMP=2317\n"
    expect read_file("out/wellhead-w2.conf") == "TRIP_PRESSURE=1529\nALARM_TEMP=2239\n"
    expect read_file("out/separator.conf") == "INFLOW=62.7\nSTEAM=18\n"
    expect read_file("out/pump.conf") == "FLOW=890\nWARM_UP=216\n"
    expect read_file("out/review.txt") == example_review
  })
}

test "a blocked export writes nothing, and leaves the last one alone" with scenarios {
  with_example(() => {
    write_file("hot", example_settings.replace("450 degF", "550 degF").replace("14 barg", "9 barg"))
    expect run_command("export hot template --out out") == CommandResult {
      exit_code: 1,
      stderr: "template:3: error: ALARM_TEMP for [wells.w2]: 2794.4444... rounds to 2794, "
        + "which is above the maximum of 2600 (260 degC)\n"
        + "plantset: the export is blocked by 1 error\n",
    }

    expect read_file("out/wellhead-w1.conf") is none

    expect run_command(export_command).exit_code == 0
    expect run_command("export hot template --out out").exit_code == 1
    expect read_file("out/wellhead-w1.conf") == "TRIP_PRESSURE=1347\nALARM_TEMP=2317\n"
    expect read_file("out/review.txt") == example_review
  })
}

test "a new export leaves no file of the one before" with scenarios {
  with_example(() => {
    write_file("other", other_template)
    expect run_command(export_command).exit_code == 0
    expect run_command("export settings other --out out").exit_code == 0
    expect read_file("out/pump.conf") == "R=120\n"
    expect read_file("out/separator.conf") is none
  })
}

test "a folder that holds only my notes is left as it was" with scenarios {
  with_inputs("level = 55 %", "[tank]\nLEVEL = level in %", () => {
    write_file("out/notes.txt", "Load these on Monday.\n")
    expect run_command(export_command) == CommandResult {
      exit_code: 3,
      stderr: "plantset: won't replace out, since no export wrote its notes.txt\n",
    }

    expect read_file("out/notes.txt") == "Load these on Monday.\n"
    expect count_files(path => path.contains("out/")) == 1
    expect count_files_named("tank.conf") == 0 and count_files_named("review.txt") == 0
  })
}

test "a folder with someone else's file isn't replaced" with scenarios {
  name = each("notes.txt", "mine.conf", "review.txt")
  with_example(() => {
    expect run_command(export_command).exit_code == 0
    write_file("out/{name}", "mine")
    outcome = run_command(export_command)
    expect outcome.exit_code == 3
    expect outcome.stderr.starts_with("plantset: won't replace out, since no export wrote its ")
    expect read_file("out/{name}") == "mine"
  })
}

test "a folder that no export made isn't replaced, even if its names are an export's"
    with scenarios {
  with_example(() => {
    write_file("out/pump.conf", "mine")
    if each(false, true) {
      write_file("out/review.txt", "My notes\n\n== pump.conf, by hand\n")
    }

    expect run_command(export_command) == CommandResult {
      exit_code: 3,
      stderr: "plantset: won't replace out, since no export wrote its pump.conf\n",
    }

    expect read_file("out/pump.conf") == "mine"
  })
}

test "a hand-written file is kept, even beside a review that names it" with scenarios {
  with_example(() => {
    write_file("out/pump.conf", "FLOW=750\nWARM_UP=200\n")
    write_file("out/review.txt", run_command("check settings template").stdout)
    expect run_command(export_command) == CommandResult { exit_code: 3, stderr: pump_differs }
    expect read_file("out/pump.conf") == "FLOW=750\nWARM_UP=200\n"
  })
}

test "my own review.txt is kept, even if it quotes the title" with scenarios {
  mine = each("My notes\nReview copy from plantset\n", "Review copy from plantset is signed.\n")
  with_example(() => {
    write_file("out/review.txt", mine)
    expect run_command(export_command).exit_code == 3
    expect read_file("out/review.txt") == mine
  })
}

test "an export never replaces its own input" with scenarios {
  with_example(() => {
    expect run_command(export_command).exit_code == 0
    write_file("out/pump.conf", example_settings)
    expect run_command("export out/pump.conf template --out out") == CommandResult {
      exit_code: 3,
      stderr: "plantset: won't replace out, since it holds an input\n",
    }

    expect run_command("export settings template --out settings").exit_code == 3
    expect read_file("settings") == example_settings
  })
}

test "a file that's put in the folder while the new ones are written is kept" with scenarios {
  with_example(() => {
    expect run_command(export_command).exit_code == 0
    (path, stderr) = each(
      ("out/notes.txt", "plantset: won't replace out, since no export wrote its notes.txt\n"),
      ("out/pump.conf", pump_differs),
    )
    operation = each(1..=70)
    (outcome, was_writing) = sim.pause_at_file_operation(
      operation,
      1m,
      () => run_command(export_command),
      _ => {
        write_file(path, "mine")
        count_files_named("review.txt") == 1  // The new review is written last.
      },
    )

    if operation == 70 { expect was_writing == false }  // So no operation was left out.
    if was_writing == true {
      expect outcome == CommandResult { exit_code: 3, stderr }
      expect read_file(path) == "mine"
      expect count_files_named("pump.conf") == 1
    }
  })
}

test "whatever fails, the folder holds the old export or the new one" with scenarios {
  with_example(() => {
    write_file("other", other_template)
    if each(false, true) { expect run_command(export_command).exit_code == 0 }
    check_all_or_nothing("export settings other --out out")
  })
}

test "two exports at once act as if one ran after the other" with scenarios {
  with_example(() => {
    write_file("other", other_template)
    if each(false, true) { expect run_command(export_command).exit_code == 0 }
    check_concurrent(export_command, "export settings other --out out", busy: ["it's busy"])
  })
}
