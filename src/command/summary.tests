// The table that --summary adds.
import server/scenarios { run_command, write_file }
import /src/main {
  expect_summary, with_example, with_no_files, with_rehearsal, write_delays, write_notes,
  write_recordings,
}

// In the Chorale, violin2 has the most net following, but not clearly.
test "the example's summary is the same whether or not there's a try or advice" with scenarios {
  with_example(() => {
    write_delays("tried.csv", "violin1,cello,5 cello,violin1,5")
    expect_summary(
      "notes.csv delays.csv --marks marks.csv{each("", " --try tried.csv")}{each("", " --advice")}",
      """
        Passage  Beats      Leader   Tempo        Delay adds
        Theme    1 to 96    violin1  120.1   3.43 ± 17.81 ms
        Chorale  97 to 192  -        115.7  16.69 ± 14.65 ms
        """,
    )
  })
}

test "a lone passage still gets a summary" with scenarios {
  with_rehearsal("quartet_led_by_cello", () => {
    expect_summary(
      "notes.csv delays.csv",
      """
        Passage      Beats     Leader  Tempo      Delay adds
        Whole piece  1 to 160  cello   120.1  4.30 ± 8.26 ms
        """,
    )
  })
}

test "the summary shows the lead changing hands" with scenarios {
  with_rehearsal("duo_swapping_the_lead", () => {
    expect_summary(
      "notes.csv delays.csv --marks marks.csv",
      """
        Passage            Beats       Leader  Tempo        Delay adds
        Allegro            1 to 200    violin  120.1  -0.94 ± 18.23 ms
        Andante cantabile  201 to 560  cello    78.5   8.85 ± 10.78 ms
        """,
    )
  })
}

test "the summary has the real tempo and slowdown, and not the tried ones" with scenarios {
  with_rehearsal("dragging_duo_led_by_cello", () => {
    write_delays("try.csv", "violin,cello,10")
    expect_summary(
      "notes.csv delays.csv --try try.csv --advice",
      """
        Passage      Beats     Leader  Tempo       Delay adds
        Whole piece  1 to 360  cello   116.8  14.10 ± 6.43 ms
        """,
    )
  })
}

test "a figure that the Delay line withholds isn't in the summary either" with scenarios {
  with_example(() => {
    expect_summary(
      "notes.csv delays.csv",
      """
        Passage      Beats     Leader   Tempo  Delay adds
        Whole piece  1 to 192  violin1  117.3           -
        """,
    )
  })
}

test "with an unmeasured pair, the summary has a figure for delay but no leader" with scenarios {
  with_rehearsal("trio_with_cello_in_whole_notes", () => {
    expect_summary(
      "notes.csv delays.csv",
      """
        Passage      Beats     Leader  Tempo        Delay adds
        Whole piece  1 to 120  -       116.8  14.71 ± 17.95 ms
        """,
    )
    expect run_command("notes.csv delays.csv").stdout
      .contains("(116.7 early in a take, 116.4 late)")
  })
}

test "the summary has a dash for whatever a passage doesn't give" with scenarios {
  with_no_files(() => {
    var rows = ""
    for half in 1..=16 {
      rows.add("violin,{F64(half) / 2.0},{1.0 + F64(half) / 4.0} ")
    }

    for beat in [9, 13, 17, 21, 25, 26, 27, 28, 29, 30, 31, 32] {
      for player in ["violin", "cello"] { rows.add("{player},{beat},{1.0 + F64(beat) / 2.0} ") }
    }

    write_notes(rows)
    write_delays("delays.csv", "violin,cello,40 cello,violin,34")
    write_file("marks.csv", "beat,mark,name\n9,passage,Chords\n25,passage,Coda\n")
    expect_summary(
      "notes.csv delays.csv --marks marks.csv",
      """
        Passage        Beats     Leader  Tempo  Delay adds
        Before Chords  0.5 to 8  -       120.0           -
        Chords         9 to 21   -           -           -
        Coda           25 to 32  -       120.0           -
        """,
    )
  })
}

test "passages that share a name each have a row in the summary, and an unplayed one has none"
    with scenarios {
  with_no_files(() => {
    days = [("monday", 16, 600), ("friday", 0, 500)]
    write_recordings(days.map(((day, beats_before, beat_ms)) => {
      var rows = ""
      for count in 1..=8 {
        for player in ["violin", "cello"] {
          rows.add("{player},{beats_before + count},{F64(count * beat_ms) / 1000.0} ")
        }
      }

      (day, rows)
    }))

    write_delays("delays.csv", "violin,cello,40 cello,violin,34")
    write_file("marks.csv", "beat,mark,name\n17,passage,Minuet\n9,passage,Trio\n1,passage,Minuet\n")
    expect_summary(
      "notes.csv delays.csv --marks marks.csv",
      """
        Passage  Beats     Leader  Tempo  Delay adds
        Minuet   1 to 8    -       120.0           -
        Minuet   17 to 24  -       100.0           -
        """,
    )
  })
}

test "there's no summary after a mistake in a file" with scenarios {
  with_no_files(() => {
    write_delays("delays.csv", "violin,cello,40 cello,violin,34")
    write_notes("violin,1,0.5 bass,1,0.5")
    refusal = run_command("notes.csv delays.csv")
    expect refusal.exit_code == 1 and refusal.stdout == "" and refusal.stderr.contains("bass")
    expect run_command("notes.csv delays.csv --summary") == refusal
  })
}
