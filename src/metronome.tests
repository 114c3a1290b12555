import ./simulation { Ensemble, equals, led_by_first }

fn times_found(ensemble: Ensemble) -> Int {
  List
    .filled_by(100, seed => find([ensemble.passage(seed)])[0])
    .count(found => not found.is_empty())
}

test "free playing is seldom put down to a metronome" {
  set_time_limit(120s)
  quartet = Ensemble { follows: equals(0.2), beats: 256 }
  expect times_found(
    each(
      quartet,
      Ensemble { ..quartet, follows: led_by_first() },
      Ensemble { ..quartet, jitter: List.filled(4, 0.01) },
      Ensemble { ..quartet, rest_chance: 0.2 },
      Ensemble { ..quartet, rubato: 0.02 },
      Ensemble { ..quartet, rubato: 0.02, beats: 64, take_count: 6 },
      Ensemble { ..simulation.uneven_equals(), wander: 0.005, rubato: 0.01 },
      Ensemble { ..quartet, jitter: List.filled(4, 0.01), wander: 0.005, rubato: 0.005 },
      Ensemble { ..quartet, beats: 16, take_count: 16 },
      simulation.over_a_bass(strength: 0.3),
    )
  ) <= 2
}

// README.md gives these lengths.
test "a metronome is found in a take of 400 beats, or in six of 128" {
  (beats, take_count) = each((400, 1), (128, 6))
  expect times_found(Ensemble { follows: equals(0.1), click: 0.4, beats, take_count }) >= 95
}
