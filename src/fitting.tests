import math
import ./helpers { following_in }
import ./leaders
import ./simulation { Ensemble, Expression, equals, in_bars, led_by_first, uneven_equals }
import ./uncertainty { Estimate }

fn Link.estimate(self) -> Estimate {
  :measured(strength) = @strength else panic("the simulation has enough notes")
  strength.estimate() else panic("the simulation is stable")
}

fn Link.error(self, ensemble: Ensemble) -> F64 {
  (F64(@estimate().value) - ensemble.follows[@listener][@other]).abs()
}

type Habit = plain | resting | slowing | restarting | short_takes | triplets | one_unsteady

fn with_habit(habit: Habit) -> Ensemble {
  ensemble = Ensemble { follows: led_by_first(), beats: 1500 }
  match habit {
    :plain => ensemble
    :resting => Ensemble { ..ensemble, rest_chance: 0.15 }
    :slowing => Ensemble { ..ensemble, drift: 0.15 }
    :restarting => Ensemble { ..ensemble, beats: 50, take_count: 30 }
    :short_takes => Ensemble { ..ensemble, beats: 12, take_count: 130, drift: 0.02 }
    :triplets => Ensemble { ..ensemble, beats: 500, notes_per_beat: 3 }
    :one_unsteady => Ensemble { ..ensemble, jitter: [0.015, 0.0, 0.0, 0.0] }
  }
}

test "a quartet's twelve strengths are recovered" {
  habit = each(Habit.all)
  ensemble = with_habit(habit)
  widest: uncertainty.Margin = if habit == :one_unsteady { 0.13 } else { 0.12 }
  links = following_in(ensemble.passage(seed: 1)).links
  expect links.size == 12
  expect links.all(link => link.error(ensemble) < 0.1 and link.estimate().margin <= widest)
}

fn links_of_40(ensemble: Ensemble) -> List<Link> {
  List.filled_by(40, seed => following_in(ensemble.passage(seed))).flat_map(found => found.links)
}

fn misses(links: [Link], ensemble: Ensemble) -> Int {
  links.count(link => link.error(ensemble) > F64(link.estimate().margin))
}

// Of 480 margins at 99%, about 5 should miss. At 95% it would be 24.
test "the true strength is within the margin, even when everyone bends the tempo together" {
  set_time_limit(120s)
  ensemble = Ensemble { follows: equals(0.2), beats: 80, rubato: each(0.0, 0.02) }
  expect misses(links_of_40(ensemble), ensemble) <= 14
}

test "no shared expression is taken for following, however steady the players are" {
  set_time_limit(120s)
  jitter = List.filled(4, each(0.004, 0.01))
  ensemble = Ensemble { follows: equals(0.2), jitter }.with_expression(each(Expression.all))
  links = links_of_40(ensemble)
  expect misses(links, ensemble) <= 14
  expect links.count(link => link.estimate().margin > 0.4) <= 48
}

// If those notes were measured, about 100 of the first quartet's 480 margins would miss.
test "the true strength is within the margin, when 2% of the times are out by 80 to 200 ms" {
  set_time_limit(120s)
  quartet = each(Ensemble { follows: equals(0.2) }, Ensemble { follows: led_by_first() }, in_bars([
    :eighths,
    :quarters,
    :halves,
  ]))
  ensemble = Ensemble { ..quartet, beats: 256, wrong_time_chance: 0.02 }
  links = links_of_40(ensemble)
  expect misses(links, ensemble) <= 14
  expect links.count(link => link.estimate().margin > 0.34) <= 14
}

// README.md gives this limit.
test "errors of up to 20 ms in every time can't be found, and lower the strengths by a third" {
  set_time_limit(120s)
  ensemble = Ensemble {
    follows: equals(0.2),
    beats: 256,
    wrong_time_chance: 1.0,
    wrong_time_range: (0.0, 0.02),
  }

  links = links_of_40(ensemble)
  expect (math.sum_of(links, link => F64(link.estimate().value)) / 480.0).is_near(0.135, 0.02)
  expect misses(links, ensemble) <= 48
}

test "ordinary playing loses hardly any notes as doubtful" {
  passage = with_habit(each(Habit.all)).passage(seed: 1)
  expect passage.doubtful_count <= 6
}

test "the wrong delay doesn't change a strength, so a rest can't be counting as a lateness of zero" {
  ensemble = Ensemble { follows: led_by_first(), rest_chance: 0.2 }
  played = ensemble.play(seed: 1)
  right = following_in(ensemble.passage_of(played))
  wrong = following_in(Ensemble { ..ensemble, delay_ms: 0 }.passage_of(played))
  for link in right.links {
    expect (link.estimate().value - wrong.link(link.listener, link.other).estimate().value).abs()
      <= 0.01
  }
}

type Gaps = few_rests | many_rests | rests_spent_listening | long_notes | short_takes

fn Ensemble.with_gaps(self, gaps: Gaps) -> Ensemble {
  match gaps {
    :few_rests => Ensemble { ..self, rest_chance: 0.15 }
    :many_rests => Ensemble { ..self, rest_chance: 0.5 }
    :rests_spent_listening => Ensemble { ..self, rest_chance: 0.3, listens_in_rests: true }
    :long_notes => Ensemble { ..self, bars: [:quarters, :halves, :silent] }
    :short_takes => Ensemble { ..self, beats: 24, take_count: @beats / 24 }
  }
}

// The passages are long, so that a bias can't hide in a wide margin.
test "no gap in a part makes an unsteady player seem to follow more than they do" {
  set_time_limit(120s)
  follows = each(equals(0.25, size: 2), led_by_first())
  ensemble = Ensemble { follows, jitter: [0.015, 0.004, 0.004, 0.004], beats: 6000 }.with_gaps(
    each(Gaps.all)
  )
  found = List.filled_by(5, seed => following_in(ensemble.passage(seed)))
  links = found.flat_map(following => following.links.filter(link => link.listener == 0))
  excess = math.sum_of(links, link => F64(link.estimate().value) - follows[0][link.other])
  expect excess / F64(found.size) < 0.03
}

test "the true strength is within the margin, in takes of eight beats" {
  set_time_limit(120s)
  (players, most_misses) = each((Ensemble { follows: equals(0.2) }, 14), (uneven_equals(), 4))
  ensemble = Ensemble { ..players, beats: 8, take_count: 32 }
  expect misses(links_of_40(ensemble), ensemble) <= most_misses
}

test "a strength counts only the blocks in which both play" {
  ensemble = Ensemble { follows: equals(0.2), beats: 161 }
  played = ensemble.play(seed: 1).filter(note => note.player != 3 or note.beat <= 24)
  found = following_in(ensemble.passage_of(played))
  expect found.link(listener: 0, other: 3).strength is :measured(Resampled { blocks_used: 3, .. })
  expect found.link(listener: 0, other: 1).strength is :measured(Resampled { blocks_used: 20, .. })
}

test "fitting goes on until the strengths have settled, even for very short takes" {
  passage = Ensemble { follows: led_by_first(), beats: 8, take_count: 40 }.passage(seed: 1)
  found = following_in(passage)
  Following { click_takes, is_tempo_bent, .. } = found
  fit = Fit { passage, click_takes, is_broken_up: false, is_tempo_bent }
  for link in fit.round(previous: found.links) {
    expect link.strength is :measured(again)
      and found.link(link.listener, link.other).strength is :measured(first)
      and again.whole.is_near(first.whole, 0.001)
  }
}

test "the true strength is within the margin, however the players' own tempos vary by take" {
  set_time_limit(120s)
  even = Ensemble { follows: equals(0.2), beats: 128, take_count: 3 }
  quartet = each(
    even,
    Ensemble { ..even, beats: 12, take_count: 32 },
    Ensemble { ..even, follows: led_by_first() },
    Ensemble { ..even, rest_chance: 0.15 },
    Ensemble { ..even, rubato: 0.01 },
  )
  ensemble = Ensemble { ..quartet, own_tempos: each(0.005, 0.01, 0.03) }
  expect misses(links_of_40(ensemble), ensemble) <= 14
}

type BarBeats = Int where 1 <= it <= 12
type EarlyMs = Int where -40 <= it <= 40

test "no lilt makes a leader, and a plain one hardly moves a strength" (
  bar: BarBeats,
  eighth: u8,
  ms: EarlyMs,
  has_lilt: [Bool; 3],
) {
  plain = Ensemble { follows: equals(0.2, size: 3), beats: 300, notes_per_beat: 2 }
  lilt = simulation.Lilt {
    players: [0, 1, 2].filter(player => has_lilt[player]),
    bar,
    places: [F64(Int(eighth) % (2 * bar)) / 2.0],
    seconds_early: F64(ms) / 1000.0,
  }

  found = following_in(Ensemble { ..plain, lilt }.passage(seed: 1))
  expect leaders.pairs([0, 1, 2], found)
    .all(pair => pair.difference is not none and pair.leader() is none)

  // A slight lilt may go unnoticed, and one that everyone shares counts as bending the tempo.
  if ms.abs() < 30 or lilt.players.size == 3 { return }
  without = following_in(plain.passage(seed: 1))
  for link in found.links {
    moved = link.estimate().value - without.link(link.listener, link.other).estimate().value
    expect 2.0 * F64(moved.abs()) <= F64(link.estimate().margin)
  }
}

test "correcting toward a metronome isn't taken for following" {
  set_time_limit(120s)
  quartet = Ensemble { follows: equals(each(0.0, 0.1)), click: 0.5, beats: 400 }
  ensemble = each(quartet, Ensemble { ..quartet, take_count: 3, own_tempos: 0.02 })
  expect misses(links_of_40(ensemble), ensemble) <= 14
}

test "the true strength is within the margin, whatever grace notes a player adds" {
  set_time_limit(120s)
  grace = simulation.Grace { apart: each(1, 4), count: each(1, 2) }
  ensemble = Ensemble {
    follows: each(equals(0.2), led_by_first()),
    grace,
    jitter: List.filled(4, 0.008),
  }

  expect misses(links_of_40(ensemble), ensemble) <= 14
}
