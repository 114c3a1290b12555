// What the Tempo line counts.
import server/scenarios { run_command, write_file }
import /src/main { expect_summary, part, with_duo, write_notes }

test "the tempo counts the intervals of notes that were left out" with scenarios {
  with_duo(() => {
    times = List.filled_by(25, at => 1500 + 500 * at + if at < 20 { 0 } else { 300 })
    write_notes(part("ann", times))
    expect run_command("notes.csv delays.csv").stdout.contains("""
      Left out 2 notes around times that are far out of line, and may be wrong.
      Only ann plays.
      Tempo:  117.1 beats a minute (120.0 early in a take, 111.6 late).
      """)
  })
}

test "the tempo counts the long notes of a dotted rhythm" with scenarios {
  with_duo(() => {
    write_notes("""
      ann,1,0.5 ann,2.5,1.27 ann,3,1.5 ann,4.5,2.27 ann,5,2.5 ann,6.5,3.27 ann,7,3.5 ann,8.5,4.27
      ann,9,4.5 ann,10.5,5.27 ann,11,5.5 ann,12.5,6.27 ann,13,6.5
      """)
    expect run_command("notes.csv delays.csv").stdout
      .contains("Tempo:  120.0 beats a minute (120.0 early in a take, 120.0 late).")
  })
}

test "the tempo counts a gap of 16 beats, but none that's longer, paused or leaves the passage"
    with scenarios {
  with_duo(() => {
    write_notes("""
      bo,1,2 bo,2,2.5 bo,3,3 bo,4,3.5 bo,20,11.82 bo,21,12.32 bo,22,12.82 bo,23,13.32 bo,24,13.82
      bo,41,22.62 bo,42,23.12 bo,43,23.62 bo,44,24.12 bo,45,24.62 bo,49,28.12 bo,50,28.62
      bo,51,29.12 bo,52,29.62 bo,53,30.12 bo,61,34.28 bo,62,34.78 bo,63,35.28 bo,64,35.78
      bo,65,36.28 bo,66,36.78 bo,67,37.28
      """)
    write_file("marks.csv", "beat,mark,name\n1,passage,Recitative\n47,pause,\n57,passage,Aria\n")
    command = "notes.csv delays.csv --marks marks.csv"
    expect run_command(command).stdout
      .contains("Tempo:  117.6 beats a minute (116.5 early in a take, 120.0 late).")
    expect_summary(command, """
      Passage     Beats     Leader  Tempo  Delay adds
      Recitative  1 to 53   -       117.6           -
      Aria        61 to 67  -       120.0           -
      """)
  })
}

test "a fermata doesn't hide a tempo that falls through the take" with scenarios {
  with_duo(() => {
    var rows = "player,beat,seconds\n"
    for beat, seconds in [0.0, 0.5, 1.0, 1.5, 5.0, 5.6, 6.2, 6.8] {
      rows.add("ann,{beat},{seconds}\n")
    }

    write_file("slowing.csv", rows)
    write_file("marks.csv", "beat,mark\n3.5,pause\n")
    expect run_command("slowing.csv delays.csv --marks marks.csv").stdout.contains("""
      Whole piece: beats 0 to 7, 1 take
      Only ann plays.
      Tempo:  109.1 beats a minute (120.0 early in a take, 100.0 late).
      """)
  })
}

type MiddleBeat = Int where 26 <= it <= 34
data Fermata { after: MiddleBeat, ms: u16 }

// Two takes of 60 beats. Each slows from 120 beats a minute to 100 in its middle third.
fn slowing_takes(fermatas: [Fermata]) -> Text {
  var rows = "player,beat,seconds\n", ms = 0
  for _ in 0..2 {
    for beat in 0..=60 {
      for player in ["ann", "bo"] { rows.add("{player},{beat},{F64(ms) / 1000.0}\n") }
      ms += if beat < 30 { 500 } else { 600 }
      ms += fermatas.sum(fermata => if fermata.after == beat { Int(fermata.ms) } else { 0 })
    }
  }

  rows
}

test "marked pauses change neither the takes nor the tempo early and late in them" (
  fermatas: List<Fermata>,
) with scenarios {
  with_duo(() => {
    write_file("slowing.csv", slowing_takes(fermatas))
    marks = fermatas.map(fermata => "{fermata.after}.5,pause\n").join("")
    write_file("marks.csv", "beat,mark\n{marks}")
    printed = run_command("slowing.csv delays.csv --marks marks.csv").stdout
    expect printed.contains("(120.0 early in a take, 100.0 late)")
    expect printed.contains("Whole piece: beats 0 to 60, 2 takes")
  })
}
