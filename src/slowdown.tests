import ./simulation { Ensemble, equals, led_by_first }

fn slowdown_in(passage: Passage, ensemble: Ensemble) -> Estimate? {
  estimate(passage, following.estimate(passage), ensemble.network())
}

fn estimated(ensemble: Ensemble, seed: Int = 1) -> Estimate {
  slowdown_in(ensemble.passage(seed), ensemble) else panic("the simulation has enough notes")
}

// The same players make the same slips, once with the delay and once without.
fn true_ms(ensemble: Ensemble) -> F64 {
  in_one_room = Ensemble { ..ensemble, delay_ms: 0, extra_ms_from_first: 0 }
  beat_lengths =
    [ensemble, in_one_room].map(group => tempo.summarize(group.passage(seed: 1).stretches).overall)
  1000.0 * (beat_lengths[0] - beat_lengths[1])
}

test "it matches what happens when the delay is really taken away" {
  even = Ensemble { follows: equals(0.2), beats: 2000 }
  ensemble = each(
    even,
    Ensemble { ..even, extra_ms_from_first: 40 },
    Ensemble { ..even, follows: [[0.0, 0.1], [0.5, 0.0]], extra_ms_from_first: 40 },
    Ensemble { ..even, beats: 1000, notes_per_beat: 2 },
    Ensemble { ..even, beats: 40, take_count: 50 },
    Ensemble { ..even, rest_chance: 0.1 },
    Ensemble { ..even, drift: 0.1 },
  )
  found = estimated(ensemble)
  expect found.is_surely_positive()
  expect (F64(found.value) - true_ms(ensemble)).abs() <= F64(found.margin)
  expect F64(found.margin) < 0.4 * true_ms(ensemble)
}

test "with no delay, none of a ritardando is blamed on it" (seed: u16) {
  ensemble = Ensemble {
    follows: equals(0.2),
    beats: 60,
    delay_ms: 0,
    drift: 0.1,
    rest_chance: 0.05,
  }

  expect estimated(ensemble, seed) == Estimate { value: 0, margin: 0 }
}

test "delay doesn't slow a group whose leader follows nobody" {
  ensemble = Ensemble { follows: led_by_first(), beats: 2000, rest_chance: each(0.0, 0.05) }
  found = estimated(ensemble)
  expect not found.is_surely_positive()
  expect found.value.abs() < 2
}

test "a player who can't be measured doesn't count as a metronome" {
  ensemble = Ensemble { follows: equals(0.2), beats: 2000 }
  long_notes = ensemble.play(seed: 1).filter(note => note.player != 3 or note.beat % 2 == 1)
  found = slowdown_in(ensemble.passage_of(long_notes), ensemble) else panic("three are measured")
  expect found.value > 10
}

test "there's no estimate if nobody was measured" {
  ensemble = Ensemble { follows: equals(0.2), beats: 10 }
  expect slowdown_in(ensemble.passage(seed: 1), ensemble) is none
}
