// What delay is blamed for, and what other delays would add.
import server/scenarios { run_command }
import /src/main { expect_added, expect_report, with_example, with_rehearsal, write_delays }

test "without its marks, the example's change of lead gets no figure for delay" with scenarios {
  with_example(() => {
    expect run_command("notes.csv delays.csv").stdout.contains("""
      Delay:  its effect can't be estimated.
              If the lead or the tempo changes in this passage, mark a new passage there.

      """)
  })
}

test "trying no delay gives the undelayed tempo, and trying the same gives today's" with scenarios {
  with_rehearsal("dragging_duo", () => {
    write_delays("room.csv", "violin,cello,0 cello,violin,0")
    write_delays("same.csv", "Cello,VIOLIN,50")
    expect_added(
      "--try room.csv",
      "Tried:  delay would add 0.00 ± 0.00 ms to each beat. The tempo would be about 121.1.",
    )
    expect_added(
      "--try same.csv",
      "Tried:  delay would add 18.71 ± 11.68 ms to each beat. The tempo would be about 116.7.",
    )
  })
}

test "a tried delay that's too long for any figure gets none" with scenarios {
  with_rehearsal("dragging_duo", () => {
    write_delays("far.csv", "violin,cello,{each("5000", "1e13")}")
    expect_added("--try far.csv", "Tried:  its effect can't be estimated.")
  })
}

test "a short passage gets its metronome from the rest of the take" with scenarios {
  with_rehearsal("duo_with_a_metronome", () => {
    expect_report("notes.csv delays.csv --marks marks.csv --summary")
  })
}

test "delay is only blamed for the take that has no metronome" with scenarios {
  with_rehearsal("duo_with_a_metronome_in_one_take", () => {
    expect_report("notes.csv delays.csv")
  })
}

test "a falling tempo is pointed out, and trying no delay doesn't win it back" with scenarios {
  with_rehearsal("duo_with_a_falling_tempo", () => {
    expect_report("notes.csv delays.csv --try room.csv")
  })
}

test "a change of lead gets no figure for delay, whether real, tried or summed up" with scenarios {
  with_rehearsal("trio_losing_its_leader", () => {
    expect_report("notes.csv delays.csv --try room.csv --summary")
  })
}
