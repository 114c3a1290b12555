// Mistakes in the files, and notes that are on different clocks.
import server/scenarios { CommandResult, run_command }
import /src/main {
  part, refused, steady, with_duo, with_half_notes, write_delays, write_recordings,
}

test "a mistake is reported with its file, and nothing else is printed" with scenarios {
  with_half_notes(() => {
    expect run_command("absent.csv delays.csv") == refused(2, "absent.csv: no such file or folder")
    expect run_command("delays.csv notes.csv") == refused(
      1,
      "notes.csv: from: there's no column with this name (no field matches 'player' or 'beat' or 'seconds'), on line 2",
    )
    expect run_command("notes.csv").exit_code == 2
  })
}

test "a mistake in the tried delays is reported with their file" with scenarios {
  with_half_notes(() => {
    command = "notes.csv delays.csv --try wired.csv"
    expect run_command(command) == refused(2, "wired.csv: no such file or folder")
    write_delays("wired.csv", "ann,bass,10")
    expect run_command(command)
      == refused(1, "wired.csv: the real delays don't name the player \"bass\", on line 2")
    write_delays("wired.csv", "ann,bo,10 Ann,bo,12")
    expect run_command(command)
      == refused(1, "wired.csv: the delay from Ann to bo was already given, on line 3")
  })
}

fn both(beats: Int, start_ms: Int) -> Text {
  part("ann", steady(beats, start_ms)) + part("bo", steady(beats, start_ms))
}

fn run_on_recordings(recordings: [(Str, Text)]) -> CommandResult {
  write_recordings(recordings)
  run_command("notes.csv delays.csv")
}

fn run_on(rows: Str) -> CommandResult { run_on_recordings([("", rows)]) }

fn refused_for_clocks(subject: Str = "the notes") -> CommandResult {
  advice = "Give each clock its own name in the `recording` column"
  refused(1, "notes.csv: {subject} don't seem to share a clock. {advice}")
}

test "two recordings that overlap are refused, unless they're named" with scenarios {
  with_duo(() => {
    expect run_on(both(32, start_ms: 1000) + both(32, start_ms: 4200)) == refused_for_clocks()
    printed = run_on_recordings([("monday", both(10, 1000)), ("tuesday", both(10, 4200))]).stdout
    expect printed.contains("Whole piece: beats 1 to 10, 2 takes")
  })
}

type ClockError = Int where 1100 <= it <= 10_000

test "however far a clock is out, its recording is refused by name" (ms: ClockError)
    with scenarios {
  with_duo(() => {
    stray = each(part("bo", steady(60, ms)), both(60, ms))
    tuesday = part("ann", steady(60, 0)) + stray
    expect run_on_recordings([("monday", both(200, 0)), ("tuesday", tuesday)])
      == refused_for_clocks("the notes of the recording \"tuesday\"")
  })
}

// Takes of these lengths, far apart, for Ann alone.
fn solo_takes(lengths: [Int]) -> Text {
  List.filled_by(lengths.size, at => part("ann", steady(lengths[at], 100_000 * at))).join("")
}

test "it takes 20 scraps of up to four notes, holding over half of the notes" with scenarios {
  with_duo(() => {
    expect run_on(solo_takes(List.filled(19, 4))).exit_code == 0
    expect run_on(solo_takes(List.filled(20, 4))) == refused_for_clocks()
    expect run_on(solo_takes(List.filled(20, 5))).exit_code == 0
    expect run_on(solo_takes(List.filled(20, 2) + [40])).exit_code == 0
    expect run_on(solo_takes(List.filled(20, 2) + [39])) == refused_for_clocks()
  })
}

type FewNotes = Int where 1 <= it <= 6
type LongTake = Int where 5 <= it <= 150
data Attempt { ann: FewNotes, bo: FewNotes }

test "a recording is refused just when most of its notes are in many scraps" (
  attempts: [Attempt; 8],
  long: LongTake,
) with scenarios {
  with_duo(() => {
    var rows = part("ann", steady(long, start_ms: 0))
    var scraps = 0, in_scraps = 0, in_longer = Int(long)
    for at, attempt in List.filled(16, Attempt { ann: 1, bo: 1 }) + attempts {
      start_ms = 100_000 * (at + 1)
      rows.add(part("ann", steady(attempt.ann, start_ms)))
      rows.add(part("bo", steady(attempt.bo, start_ms)))
      if attempt.ann <= 4 and attempt.bo <= 4 {
        scraps += 1
        in_scraps += attempt.ann + attempt.bo
      } else {
        in_longer += attempt.ann + attempt.bo
      }
    }

    expect run_on(rows).exit_code == if scraps >= 20 and in_scraps > in_longer { 1 } else { 0 }
  })
}
