// How the notes are divided into takes, passages and intervals.
import server/scenarios { run_command, write_file }
import /src/main {
  expect_report, part, steady, with_duo, with_half_notes, with_no_files, with_rehearsal,
  write_even_delays, write_notes,
}

test "each recording has its own clock, and its takes are listed" with scenarios {
  with_duo(() => {
    write_file(
      "days.csv",
      """
        recording,player,beat,seconds
        Monday,ann,1,0
        Monday,ann,2,0.5
        Monday,ann,1,7.2
        Monday,ann,1.5,7.45
        Friday,bo,1,0
        Friday,bo,2,0.5
        """,
    )
    printed = run_command("days.csv delays.csv").stdout
    expect printed.starts_with("""
      Recording Monday
      Take  Starts at  Beats
         1      0.0 s  1 to 2
         2      7.2 s  1 to 1.5

      Recording Friday
      Take  Starts at  Beats
         1      0.0 s  1 to 2

      Whole piece: beats 1 to 2, 3 takes
      """)
    expect printed.contains("ann  bo             0")
  })
}

test "a minute's stop by 17 players begins a new take" with scenarios {
  with_no_files(() => {
    players = List.filled_by(17, at => "p{at + 1}")
    times = steady(6, start_ms: 500) + steady(6, start_ms: 63_500)
    write_even_delays(players)
    write_notes(players.map(player => part(player, times)).join(""))
    printed = run_command("notes.csv delays.csv").stdout
    expect printed.starts_with("""
      Take  Starts at  Beats
         1      0.5 s  1 to 6
         2     63.5 s  7 to 12

      Whole piece: beats 1 to 12, 2 takes
      """)
    expect printed.contains("Tempo:  120.0 beats a minute (120.0 early in a take, 120.0 late).")
  })
}

test "a take that starts just before the clock does starts at 0.0" with scenarios {
  with_duo(() => {
    write_notes(part("ann", [-10, 490, 990, 1490, 1990, 2490, 2990]))
    expect run_command("notes.csv delays.csv").stdout.contains("\n   1      0.0 s  1 to 7\n")
  })
}

test "the marks divide the report into passages" with scenarios {
  with_half_notes(() => {
    write_file("marks.csv", "beat,mark,name\n1,passage,Theme\n11,passage,Coda\n")
    lines = run_command("notes.csv delays.csv --marks marks.csv").stdout
      .lines()
      .map(line => line.words().list().join(" "))
    expect lines.filter(line => line.ends_with("1 take"))
      == ["Theme: beats 1 to 9, 1 take", "Coda: beats 11 to 11, 1 take"]
    expect lines.count(line => line.starts_with("Nothing to measure")) == 2
  })
}

test "--longest-note lets long notes be measured, but not across a pause" with scenarios {
  with_half_notes(() => {
    write_file("marks.csv", "beat,mark\n4,pause\n")
    expect run_command("notes.csv delays.csv --longest-note 1.5").stdout
      .contains("Nothing to measure")
    expect run_command("notes.csv delays.csv --longest-note 2").stdout
      .contains("ann  bo             5")
    expect run_command("notes.csv delays.csv --longest-note 2 --marks marks.csv").stdout
      .contains("ann  bo             4")
    expect run_command("notes.csv delays.csv --longest-note 0").exit_code == 2
  })
}

test "a chord is one note, names match in any case, and beats match to a thousandth"
    with scenarios {
  with_rehearsal("duo_with_chords_and_triplets", () => { expect_report("notes.csv delays.csv") })
}
