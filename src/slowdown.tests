import ./helpers { exactly, following_in, note }
import ./score
import ./simulation { Ensemble, Expression, equals, in_bars, led_by_first, unsteady_led_quartet }
import ./takes

fn slowdown_in(passage: Passage, ensemble: Ensemble) -> Estimate? {
  estimate(passage, following_in(passage), ensemble.network())
}

fn estimated(ensemble: Ensemble, seed: Int = 1) -> Estimate {
  slowdown_in(ensemble.passage(seed), ensemble) else panic("the simulation has enough notes")
}

test "it matches what happens when the delay is really taken away" {
  even = Ensemble { follows: equals(0.2), beats: 2000 }
  ensemble = each(
    even,
    Ensemble { ..even, extra_ms_from_first: 40 },
    Ensemble { ..even, follows: [[0.0, 0.1], [0.5, 0.0]], extra_ms_from_first: 40 },
    Ensemble { ..even, beats: 1000, notes_per_beat: 2 },
    Ensemble { ..even, beats: 40, take_count: 50 },
    Ensemble { ..even, rest_chance: 0.1 },
    Ensemble { ..even, drift: 0.1 },
  )
  found = estimated(ensemble)
  expect found.is_surely_positive()
  expect (F64(found.value) - ensemble.true_slowdown(seed: 1)).abs() <= F64(found.margin)
  expect F64(found.margin) < 0.5 * ensemble.true_slowdown(seed: 1)
}

// Each mostly follows the next in a ring, so it matters which way round a delay is taken.
const ring: List<List<F64>> = [[0.0, 0.5, 0.0], [0.1, 0.0, 0.3], [0.4, 0.0, 0.0]]

fn replay_error(ensemble: Ensemble) -> F64 {
  found = estimate(ensemble.passage(seed: 1), exactly(ensemble.follows), ensemble.network())
  F64((found else panic("every pair is measured")).value) - ensemble.true_slowdown(seed: 1)
}

test "given the true strengths, the replay is exact" {
  ensemble = Ensemble { follows: ring, spread_ms: 15, beats: each(5, 100), take_count: each(1, 3) }
  expect replay_error(ensemble).abs() <= 0.01
}

test "given the true strengths, the replay is close when the parts have gaps" {
  trio = Ensemble { follows: ring, spread_ms: 15, beats: 1000, notes_per_beat: 2 }
  ensemble = each(
    Ensemble { ..trio, rest_chance: 0.3 },
    Ensemble { ..trio, bars: [:eighths, :quarters, :halves] },
    Ensemble {
      ..trio,
      follows: equals(0.2),
      bars: [:eighths, :quarters, :halves, :silent],
      phrase_bars: 8,
      listens_in_rests: true,
    },
  )
  expect replay_error(ensemble).abs() <= 0.15
}

// The figure for each passage, given the true strengths.
fn replayed_passages(ensemble: Ensemble, marks: Str) -> List<F64> {
  marked = score.read("beat,mark,name\n{marks}")
  played = takes.split(ensemble.play(seed: 1), marked)
  passages.gather(played, marked, ensemble.network(), longest_note: 1).filter_map(passage => {
    F64((try estimate(passage, exactly(ensemble.follows), ensemble.network())).value)
  })
}

test "followers who have settled in behind their leader don't lose time again at a new passage" {
  quartet = Ensemble { follows: led_by_first(), beats: 41 }
  expect replayed_passages(quartet, "33,passage,Coda")[1] == 0.0
}

type LateBeat = Int where 30 <= it <= 50

test "no mark changes what delay adds once the players have settled in" (
  start: LateBeat,
  pauses: List<LateBeat>,
) {
  ensemble = Ensemble { follows: each(ring, led_by_first()), spread_ms: 15, beats: 61 }
  opening = Ensemble { ..ensemble, beats: 31 }
  settled = 2.0 * ensemble.true_slowdown(seed: 1) - opening.true_slowdown(seed: 1)
  marks = "{start},passage,Coda\n" + pauses.map(beat => "{beat}.5,pause,\n").join("")
  expect replayed_passages(ensemble, marks)[1].is_near(settled, 0.01)
}

test "the margin is as wide as the strength that rests on the fewest blocks calls for" {
  quartet = Ensemble { follows: equals(0.2), beats: 50 }
  var found = exactly(quartet.follows, wobble: 0.05)
  usual = estimate(quartet.passage(seed: 1), found, quartet.network()) else panic("it's measured")
  if edit found.links[0].strength is :measured(strength) { strength.blocks_used = 3 }
  wider = estimate(quartet.passage(seed: 1), found, quartet.network()) else panic("it's measured")
  expect (F64(wider.margin) / F64(usual.margin)).is_near(9.925 / 2.861, 0.05)
}

test "however much weaker the strengths may be, that only stretches the margin to no slowdown" {
  quartet = Ensemble { follows: equals(0.2), beats: 200 }
  var found = exactly(quartet.follows)
  for edit link in found.links {
    if edit link.strength is :measured(strength) { strength.slack.below = 0.3 }
  }

  figure = estimate(quartet.passage(seed: 1), found, quartet.network()) else panic("it's measured")
  expect figure.value == 18 and 18 <= figure.margin <= 18.01
}

test "a held note stays put, and a player in a long rest moves by the mean of those who play" {
  // Player 0 plays on beat 2 and player 1 holds a note over it, as player 2's long rest begins.
  var parts: List<Part> = [Part { next_note: 2 }, Part { next_note: 3 }, Part { next_note: 2 }]
  advance(edit parts, [Change { player: 0, seconds: 0.5, next_note: 3 }], now: 2)
  expect parts.map(part => part.shift) == [0.5, 0.0, 0.25]
}

type Texture = rests | mixed_rhythms | silent_bars | long_rests_spent_listening

fn with_texture(texture: Texture) -> Ensemble {
  with_silence = in_bars([:quarters, :quarters, :quarters, :silent])
  ensemble = match texture {
    :rests => Ensemble { follows: equals(0.2), rest_chance: 0.2 }
    :mixed_rhythms => in_bars([:eighths, :quarters, :halves])
    :silent_bars => with_silence
    :long_rests_spent_listening => Ensemble {
      ..with_silence,
      phrase_bars: 8,
      listens_in_rests: true,
    }
  }

  Ensemble { ..ensemble, beats: 256, spread_ms: 15 }
}

// How far the figure is above the truth, in ms.
type Trial { error: F64, margin: F64 }

fn trials(ensemble: Ensemble, count: Size = 25) -> List<Trial> {
  List.filled_by(count, seed => {
    found = estimated(ensemble, seed)
    Trial { error: F64(found.value) - ensemble.true_slowdown(seed), margin: F64(found.margin) }
  })
}

fn mean_error(all: [Trial]) -> F64 { math.sum_of(all, trial => trial.error) / F64(all.size) }

// A replay of only the measured intervals is about 3 ms too high, and misses half the time.
test "it's right on average and within its margin, when the parts have gaps" {
  set_time_limit(120s)
  all = trials(with_texture(each(Texture.all)))
  expect mean_error(all).abs() < 1.0
  expect all.count(trial => trial.error.abs() > trial.margin) <= 1
}

// README.md gives this limit.
test "it errs low if players keep their place through short rests too" {
  set_time_limit(120s)
  all = trials(Ensemble { ..with_texture(:rests), listens_in_rests: true })
  expect -3.0 < mean_error(all) < -1.0
  expect all.all(trial => trial.error < trial.margin)
}

// README.md gives this limit too.
test "it errs high if players keep their own beat through long rests" {
  set_time_limit(120s)
  ensemble = Ensemble { ..with_texture(:silent_bars), phrase_bars: 4 }
  expect 0.5 < mean_error(trials(ensemble)) < 2.5
}

// If those notes were measured, the leader would seem to follow, and a third of these would be
// blamed.
test "wrongly logged times don't get delay blamed for slowing a group that it doesn't slow" {
  set_time_limit(120s)
  all = trials(Ensemble { follows: led_by_first(), beats: 256, wrong_time_chance: 0.02 })
  expect all.count(trial => trial.error > trial.margin) <= 1
}

test "rests don't get delay blamed for slowing unsteady players" {
  set_time_limit(120s)
  quartet = Ensemble { ..unsteady_led_quartet(), beats: 1000, rest_chance: 0.3 }
  expect trials(quartet, count: 100).count(trial => trial.error > trial.margin) <= 5
}

test "it's within its margin, whatever expression the players share" {
  set_time_limit(120s)
  quartet = Ensemble { follows: each(equals(0.2), led_by_first()), jitter: List.filled(4, 0.01) }
  all = trials(quartet.with_expression(each(Expression.all)))
  expect all.count(trial => trial.error.abs() > trial.margin) <= 1
}

test "with no delay, nothing is blamed on it, whatever the parts play" (
  texture: Texture,
  seed: u16,
) {
  ensemble = Ensemble { ..with_texture(texture), delay_ms: 0, spread_ms: 0 }
  expect estimated(ensemble, seed) == Estimate { value: 0, margin: 0 }
}

test "with no delay, none of a ritardando is blamed on it" (seed: u16) {
  ensemble = Ensemble {
    follows: equals(0.2),
    beats: 60,
    delay_ms: 0,
    drift: 0.1,
    rest_chance: 0.05,
  }

  expect estimated(ensemble, seed) == Estimate { value: 0, margin: 0 }
}

test "delay doesn't slow a group whose leader follows nobody" {
  ensemble = Ensemble { follows: led_by_first(), beats: 2000, rest_chance: each(0.0, 0.05) }
  found = estimated(ensemble)
  expect not found.is_surely_positive()
  expect found.value.abs() < 2
}

test "a player who can't be measured doesn't count as a metronome" {
  ensemble = Ensemble { follows: equals(0.2), beats: 2000 }
  long_notes = ensemble.play(seed: 1).filter(note => note.player != 3 or note.beat % 2 == 1)
  found = slowdown_in(ensemble.passage_of(long_notes), ensemble) else panic("three are measured")
  expect found.value > 10
}

test "delay isn't blamed when a leader who follows nobody plays notes too long to measure" {
  ensemble = Ensemble { follows: led_by_first(), beats: 2000 }
  long_notes = ensemble.play(seed: 1).filter(note => note.player != 0 or note.beat % 2 == 1)
  found = slowdown_in(ensemble.passage_of(long_notes), ensemble) else panic("three are measured")
  expect not found.is_surely_positive()
}

test "the margin reaches down to what an unmeasured metronome would leave, and no further" {
  trio = Ensemble { follows: [[0.0, 0.0, 0.0], [0.4, 0.0, 0.2], [0.0, 0.2, 0.0]], beats: 60 }
  var known = exactly(trio.follows)
  for edit link in known.links {
    if link.listener == 0 { link.strength = :too_few_notes }
  }

  // A strength that comes out below zero by chance is taken as none.
  if edit known.links[4].strength is :measured(strength) { strength.whole = each(0.0, -0.1) }
  found = estimate(trio.passage(seed: 1), known, trio.network()) else panic("a pair is measured")
  expect F64(found.value - found.margin).is_near(trio.true_slowdown(seed: 1), 0.03)
}

type Tenths = Int where 0 <= it <= 4

test "whoever goes unmeasured, delay is never surely blamed for more than it adds" (
  tenths: [[Tenths; 3]; 3],
) {
  unmeasured = each(0..3)
  follows = List.filled_by(3, listener => {
    List.filled_by(3, other => if other == listener {
      0.0
    } else {
      F64(tenths[listener][other]) / 10.0
    })
  })

  trio = Ensemble { follows, beats: 60, spread_ms: 15 }
  var known = exactly(follows)
  for edit link in known.links {
    if link.listener == unmeasured { link.strength = :too_few_notes }
  }

  found = estimate(trio.passage(seed: 1), known, trio.network()) else panic("a pair is measured")
  expect F64(found.value - found.margin) <= trio.true_slowdown(seed: 1) + 0.01
}

test "a solo isn't slowed, so it lowers the passage's figure by its share of the beats" {
  quartet = Ensemble { follows: equals(0.2) }
  together = quartet.play(seed: 1)
  solo = List.filled_by(399, at => note(0, beat: 401 + at, ms: 207_200 + 500 * at))
  found = slowdown_in(quartet.passage_of(together + solo), quartet) else panic("all are measured")
  expect F64(found.value).is_near(F64(estimated(quartet).value) / 2.0, 0.5)
}

test "there's no estimate if nobody was measured" {
  ensemble = Ensemble { follows: equals(0.2), beats: 10 }
  expect slowdown_in(ensemble.passage(seed: 1), ensemble) is none
}

test "a lead's margin reaches to the lead with the weakest strengths, and with the strongest" {
  fitted = Resampled { whole: 10.0, without: List.filled(20, 10.0), blocks_used: 20 }
  one = Replays { fitted, weakest: 6.0, strongest: 11.0 }
  other = each(Replays { ..one, weakest: 8.0 }, Replays { ..one, strongest: 13.0 })
  expect one.lead_over(other) == Estimate { value: 0, margin: 2 }
  expect other.plus(other).lead_over(one.plus(one)) == Estimate { value: 0, margin: 4 }
}

test "the margin allows for a player who's heard too seldom to tell whether they're followed" {
  quartet = Ensemble { ..simulation.over_a_bass(), beats: 72 }
  var known = exactly(quartet.follows)
  for edit link in known.links {
    if link.listener == 3 or link.other == 3 { link.strength = :too_few_notes }
  }

  passage = quartet.passage(seed: 1)
  found = estimate(passage, known, quartet.network()) else panic("three are measured")
  expect F64(found.value - found.margin).is_near(quartet.true_slowdown(seed: 1), 1.0)
}

test "it's within its margin, however a metronome is played to" {
  set_time_limit(120s)
  quartet = Ensemble { follows: equals(0.1), click: 0.4, beats: 400 }
  all = trials(
    each(
      quartet,
      Ensemble { ..quartet, follows: equals(0.2), click: 0.2, beats: 600, delay_ms: 70 },
      Ensemble { ..quartet, follows: equals(0.2, size: 2) },
      Ensemble { ..quartet, jitter: List.filled(4, 0.01) },
      Ensemble { ..quartet, rest_chance: 0.2 },
      Ensemble { ..quartet, notes_per_beat: 2 },
      Ensemble { ..quartet, beats: 128, take_count: 6, beat_lengths: [0.5, 0.6], own_tempos: 0.02 },
      Ensemble { ..quartet, take_count: 2, free_takes: 1 },
      Ensemble { ..simulation.waltz(equals(0.1)), click: 0.4 },
    )
  )
  expect all.count(trial => trial.error.abs() > trial.margin) <= 1
}
