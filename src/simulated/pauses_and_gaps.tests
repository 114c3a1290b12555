// What pauses, restarts and gaps do to a report.
import /src/helpers { note }
import /src/report {
  duo_report, gives_a_pair_a_leader, hundred_reports, number_after, passage_reports,
}
import /src/simulation { Ensemble, equals }
import /src/units

// A quartet's report, when all that they play from beat 51 on is put off by `ms`.
fn report_with_wait(ms: Int, marks: Str) -> Text {
  quartet = Ensemble { follows: equals(0.2), beats: 100, rest_chance: 0.1 }
  var played = quartet.play(seed: 1)
  for edit found in played {
    if found.beat >= 51 { found.time += units.Seconds.units(ms * 1000) }
  }

  [only] = passage_reports(quartet, played, marks: marks, longest_note: 4)
    else panic("there's one passage")
  only
}

test "how long a marked pause lasts makes no difference to the report" {
  marks = each("50,pause,", "50.5,pause,", "51,pause,")
  expect report_with_wait(each(30, 300, 3000), marks) == report_with_wait(0, marks)
  expect report_with_wait(30, marks: "") != report_with_wait(0, marks: "")
}

test "how long the group stops before it restarts makes no difference to the report" {
  expect report_with_wait(each(700, 1500), marks: "") == report_with_wait(60_000, marks: "")
}

test "however close the pauses or the restarts are, equals seldom get a leader" {
  set_time_limit(120s)
  beats_apart = each(3, 4, 5, 7, 8, 12)
  marks = List.filled_by(400 / beats_apart, at => "{beats_apart * (at + 1)},pause,\n").join("")
  paused = hundred_reports(Ensemble { follows: equals(0.2) }, marks: marks)
  expect paused.count(printed => gives_a_pair_a_leader(printed)) <= 10

  restarting = Ensemble { follows: equals(0.2), beats: beats_apart, take_count: 400 / beats_apart }
  expect hundred_reports(restarting).count(printed => gives_a_pair_a_leader(printed)) <= 10
}

type Intervals = Int where 1 <= it <= 8

test "strengths are withheld, and the reason given, just when most intervals are in short stretches" (
  lengths: [Intervals; 8],
  third_joins_in: Bool,
) {
  trio = Ensemble { follows: equals(0.2, size: 3), beats: lengths.sum(length => length + 1) }
  var marks = "", beat = 0, in_short = 0, total = 0
  for at, length in lengths {
    beat += length + 1
    marks.add("{beat}.5,pause,\n")
    count = 2 * length + if at == 0 and third_joins_in { 1 } else { 0 }
    total += count
    if length <= 5 { in_short += count }
  }

  played =
    trio.play(seed: 1).filter(found => found.player < 2 or third_joins_in and found.beat <= 2)
  printed = passage_reports(trio, played, marks: marks)[0]
  has_enough_notes = lengths.sum(length => Int(length)) >= 20
  is_withheld = has_enough_notes and 2 * in_short > total
  expect printed.contains("not measured\nThe pauses or restarts are too close") == is_withheld
  expect printed.count("can't tell") == if is_withheld { 2 } else { 0 }
}

type Gap = Int where 1 <= it <= 16
type Wait = Int where -200 <= it <= 200
data Step { beats: Gap, late_ms: Wait }

test "the tempo is the beats that were played over the time that they took, whatever is measured" (
  steps: List<Step>,
) {
  var played = List.filled_by(40, at => note(0, at, 500 * at)), beat = 39, ms = 19_500
  for step in steps.first_items(12) {
    // Each is followed by two beats in time, so that none passes for a new tempo.
    ms += step.late_ms
    for beats in [Int(step.beats), 1, 1] {
      beat += beats
      ms += 500 * beats
      played.push(note(0, beat, ms))
    }
  }

  expect number_after("Tempo:", duo_report(played)).is_near(60_000.0 * F64(beat) / F64(ms), 0.051)
}
