// Delay isn't blamed when a player or a metronome holds the group in tempo.
import /src/findings { Extras }
import /src/report {
  hundred_reports, is_slowed, number_after, passage_reports, report_of, times_said,
}
import /src/simulation { Ensemble, equals, led_by_first }

test "delay isn't blamed when a cello in whole notes holds the tempo" {
  set_time_limit(120s)
  reports = hundred_reports(simulation.over_a_bass(), longest_note: each(1, 4))
  expect times_said(is_slowed, reports) <= 5
  expect reports.all(printed => number_after("Tempo:", printed).is_near(119.9, 0.7))
}

test "delay isn't blamed when a player holds the tempo, however few and far off their notes are" {
  set_time_limit(120s)
  bass = simulation.over_a_bass()
  quartet = each(
    simulation.over_a_bass(strength: 0.3),
    simulation.over_a_bass(strength: 1.0),
    Ensemble { ..bass, delay_ms: 50 },
    Ensemble { ..bass, rest_chance: 0.1 },
    Ensemble { ..bass, last_player_beats: 8, notes_per_beat: 1 },
    Ensemble { ..bass, last_player_beats: 8, notes_per_beat: 1, beats: 128 },
    Ensemble { ..bass, notes_per_beat: 1, beats: 72 },
  )
  reports = hundred_reports(quartet, longest_note: each(1, 8))
  expect times_said(is_slowed, reports) <= 5
}

test "delay isn't blamed when the player who holds the tempo has grace notes" {
  set_time_limit(120s)
  quartet = Ensemble { follows: led_by_first(), beats: 600, grace: simulation.Grace { apart: 4 } }
  expect times_said(is_slowed, hundred_reports(quartet)) <= 5
}

test "delay isn't blamed when everyone plays to a metronome, nor is a tried one" {
  set_time_limit(120s)
  (click, strength) = each((0.5, 0.0), (0.4, 0.1))
  quartet = Ensemble { follows: equals(strength), click, beats: 600 }
  expect times_said(is_slowed, hundred_reports(quartet)) <= 5

  tried = Ensemble { ..quartet, delay_ms: each(0, 60) }.network()
  expect times_said("The tempo would be", hundred_reports(quartet, Extras { tried })) <= 5
}

test "the report says which takes kept to a metronome, and blames no bending for it" {
  (free_takes, which) = each((0, ""), (1, " in 2 of the 3 takes"))
  quartet = Ensemble { follows: equals(0.2), click: 0.5, take_count: 3, free_takes }
  printed = report_of(quartet)
  expect printed.ends_with(
    "\nThe beat is as steady as a metronome's{which}, and delay can't slow that.\n"
  )
  expect printed.contains(is_slowed) == (free_takes > 0)
}

test "a metronome is found in a take that the marks cut into short passages" {
  set_time_limit(120s)
  (click, least, most) = each((0.4, 0, 6), (0.0, 60, 120))
  quartet = Ensemble { follows: equals(0.2), click, beats: 600 }
  marks = List.filled_by(6, at => "{100 * at + 1},passage,P{at}\n").join("")
  var blamed = 0
  for seed in 0..20 {
    blamed += times_said(is_slowed, passage_reports(quartet, quartet.play(seed), marks: marks))
  }

  expect least <= blamed <= most
}
