// These tests run the real main on a simulated machine.
import server/scenarios { CommandResult, run_command }

const duo_delays = "from,to,delay_ms\nann,bo,20\nbo,ann,30\n"
const two_notes = "player,beat,seconds\nann,1,0\nbo,1,0.01\n"

fn with_duo(scene: fn()) {
  files: [(Str, [u8])] = [("delays.csv", duo_delays), ("notes.csv", two_notes)]
  scenarios.run(main, autostart: false, files: files, scene)
}

fn refused(exit_code: u8, message: Str) -> CommandResult {
  CommandResult { exit_code, stderr: "who-follows-whom: {message}\n" }
}

test "it counts what it has read" with scenarios {
  with_duo(() => {
    expect run_command("notes.csv delays.csv") == CommandResult { stdout: "2 players, 1 take\n" }
  })
}

test "a mistake is reported with its file, and nothing else is printed" with scenarios {
  with_duo(() => {
    expect run_command("absent.csv delays.csv") == refused(2, "absent.csv: no such file or folder")
    expect run_command("delays.csv notes.csv") == refused(
      1,
      "notes.csv: from: there's no column with this name (no field matches 'player' or 'beat' or 'seconds'), on line 2",
    )
    expect run_command("notes.csv").exit_code == 2
  })
}
