// Who follows whom, and when there's no telling.
import server/scenarios { run_command }
import /src/main {
  expect_report, part, with_duo, with_example, with_no_files, with_rehearsal, write_even_delays,
  write_notes, write_pauses,
}

// The example was simulated at 120 beats a minute. In the Theme, the others follow violin1 by 0.5
// and each other by 0.05, and violin1 follows nobody. In the Chorale, every strength is 0.2.
test "the example gives its report" with scenarios {
  with_example(() => { expect_report("notes.csv delays.csv --marks marks.csv") })
}

test "with a pause on every seventh beat, there's no telling who follows whom" with scenarios {
  with_rehearsal("duo_pausing_every_seventh_beat", () => {
    expect run_command("notes.csv delays.csv --marks marks.csv").stdout.contains("""
      Player  Follows violin  Follows cello  Hears the others
      violin               -     can't tell        31 ms late
      cello       can't tell              -        19 ms late

      A       B      Shared notes  B follows A more by  Leader
      violin  cello            50                    -  not measured
      The pauses or restarts are too close together to tell who follows whom.

      Leader: unknown, since not every pair could be measured.
      Tempo:  118.7 beats a minute (118.6 early in a take, 119.1 late).
      Delay:  its effect can't be estimated.

      """)
  })
}

test "short stretches that hold just half of the intervals aren't given as a reason"
    with scenarios {
  with_duo(() => {
    pauses = [7, 14, 18, 26]
    times = List.filled_by(33, at => 500 * (at + 1) + 1000 * pauses.count(pause => pause <= at))
    write_notes(part("ann", times) + part("bo", times))
    write_pauses(pauses)
    expect run_command("notes.csv delays.csv --marks marks.csv").stdout
      .contains("ann  bo            24                    -  not measured\n\nLeader: unknown")
  })
}

test "parts that a machine timed and rounded to the ms show no following" with scenarios {
  with_no_files(() => {
    players: List<Text> = ["violin1", "violin2", "viola", "cello"]
    var rows = ""
    for at, player in players {
      // At 97 a minute, with each player 3.7 ms behind the last.
      micros = List.filled_by(199, beat => 60_000_000 * (beat + 1) / 97 + 3700 * at)
      rows.add(part(player, micros.map(time => (time + 500) / 1000)))
    }

    write_even_delays(players)
    write_notes(rows)
    printed = run_command("notes.csv delays.csv").stdout
    expect printed.count("can't tell") == 12
    expect printed.contains("""
      viola    cello             198                    -  not measured

      Leader: unknown, since not every pair could be measured.
      Tempo:  97.0 beats a minute (97.0 early in a take, 97.0 late).
      Delay:  its effect can't be estimated.

      "Follows"
      """)
  })
}

test "a leader is named despite rubato and grace notes" with scenarios {
  with_rehearsal("duo_with_rubato_and_grace_notes", () => { expect_report("notes.csv delays.csv") })
}

test "a waltz in three takes gets a clear slowdown, and no leader" with scenarios {
  with_rehearsal("trio_waltzing_in_three_takes", () => {
    expect_report("notes.csv delays.csv --summary")
  })
}
