// Helpers for the tests in command/, which run the real main on a simulated machine.
import server/scenarios { CommandResult, read_file, run_command, write_file }
import ./helpers { duo_delays }

const half_notes = """
  player,beat,seconds
  ann,1,0
  bo,1,0.01
  ann,3,1
  bo,3,1.02
  ann,5,2.01
  bo,5,2
  ann,7,3
  bo,7,3
  ann,9,4.02
  bo,9,4.01
  ann,11,5
  bo,11,5
  """

const example_files: [(Str, [u8])] = embed "../example/"
const rehearsal_files: [(Str, [u8])] = embed "../rehearsals/"

fn with_files(files: [(Str, [u8])], scene: fn()) {
  scenarios.run(main, autostart: false, files: files, scene)
}

pub fn with_no_files(scene: fn()) { with_files([], scene) }

// The machine starts with the delays between Ann and Bo.
pub fn with_duo(scene: fn()) { with_files([("delays.csv", duo_delays)], scene) }

pub fn with_half_notes(scene: fn()) {
  with_files([("delays.csv", duo_delays), ("notes.csv", half_notes)], scene)
}

pub fn with_example(scene: fn()) { with_files(example_files, scene) }

// The machine starts with the files of this folder in rehearsals/.
pub fn with_rehearsal(folder: Str, scene: fn()) {
  files = rehearsal_files.filter_map(((path, contents)) => {
    (try path.strip_prefix("{folder}/"), contents)
  })

  expect not files.is_empty()
  with_files(files, scene)
}

// Rows may be parted by spaces.
fn write_rows(name: Str, header: Str, rows: Str) {
  write_file(name, "{header}\n{rows.replace(" ", "\n")}")
}

pub fn write_notes(rows: Str) { write_rows("notes.csv", "player,beat,seconds", rows) }

// Each recording has a name, and rows for its notes.
pub fn write_recordings(recordings: [(Str, Text)]) {
  named = recordings.flat_map(((name, rows)) => rows.words().map(row => "{name},{row}"))
  write_rows("notes.csv", "recording,player,beat,seconds", named.join(" "))
}

pub fn write_delays(name: Str, rows: Str) { write_rows(name, "from,to,delay_ms", rows) }

// Every delay is 30 ms.
pub fn write_even_delays(players: [Text]) {
  rows = players.flat_map(from => players.filter(to => to != from).map(to => "{from},{to},30"))
  write_delays("delays.csv", rows.join(" "))
}

pub fn write_pauses(beats: [Int]) {
  write_rows("marks.csv", "beat,mark", beats.map(beat => "{beat},pause").join(" "))
}

// Rows for a part that has a note on each beat from 1, at these times in ms.
pub fn part(player: Str, times: [Int]) -> Text {
  List.filled_by(times.size, at => "{player},{at + 1},{F64(times[at]) / 1000.0}\n").join("")
}

// The times of this many beats at 120 a minute.
pub fn steady(beats: Int, start_ms: Int) -> List<Int> {
  List.filled_by(beats, at => start_ms + 500 * at)
}

// The command prints just what's in report.txt.
pub fn expect_report(command: Str) {
  stdout = read_file("report.txt") else panic("the rehearsal has a report")
  expect run_command(command) == CommandResult { stdout }
}

// The report is the one that we'd get without the options, with these lines before its legend.
pub fn expect_added(options: Str, lines: Str, command: Str = "notes.csv delays.csv") {
  plain = run_command(command).stdout.trim_suffix("\n{report.legend}")
  expect run_command("{command} {options}")
    == CommandResult { stdout: "{plain}{lines}\n\n{report.legend}" }
}

// The report is the one that we'd get without --summary, and then a blank line and this table.
pub fn expect_summary(command: Str, rows: Str) {
  plain = run_command(command).stdout
  expect run_command("{command} --summary") == CommandResult { stdout: "{plain}\n{rows}\n" }
}

pub fn refused(exit_code: u8, message: Str) -> CommandResult {
  CommandResult { exit_code, stderr: "who-follows-whom: {message}\n" }
}
