import ./helpers { exactly, following_in }
import ./simulation { Ensemble, Expression, Strengths, equals, led_by_first, led_by_last }
import ./uncertainty { Figure, Margin }

fn leader_of(value: Figure, margin: Margin) -> Player? {
  Pair { first: 0, second: 1, difference: Estimate { value, margin } }.leader()
}

test leader_of {
  0.21, 0.2  => 0
  -0.21, 0.2 => 1
  0.2, 0.2   => none
  -0.2, 0.2  => none
  0, 0       => none
}

const quartet: List<Player> = [0, 1, 2, 3]

fn played(follows: Strengths) -> Following {
  following_in(Ensemble { follows, beats: 1000 }.passage(seed: 1))
}

test "a player whom the rest follow leads each of them, and the group" {
  found = played(led_by_first())
  expect pairs(quartet, found).map(pair => pair.leader()) == [0, 0, 0, none, none, none]
  expect group_verdict(quartet, found) is :led(Contest { player: 0, .. })
}

test "the leader needn't be listed first" {
  found = played(led_by_last())
  expect pairs(quartet, found).map(pair => pair.leader()) == [none, none, 3, none, 3, 3]
  expect group_verdict(quartet, found) is :led(Contest { player: 3, .. })
}

test "neither of two equal leaders leads the group" {
  found =
    played([[0.0, 0.2, 0.0, 0.0], [0.2, 0.0, 0.0, 0.0], [0.3, 0.3, 0.0, 0.0], [0.3, 0.3, 0.0, 0.0]])
  expect pairs(quartet, found).map(pair => pair.leader()) == [none, 0, 0, 1, 1, none]
  expect group_verdict(quartet, found) == :unclear
}

test "someone who is most followed doesn't lead the group if they follow another" {
  found =
    played([[0.0, 0.3, 0.0, 0.0], [0.0, 0.0, 0.0, 0.0], [0.7, 0.0, 0.0, 0.0], [0.7, 0.0, 0.0, 0.0]])
  expect group_verdict(quartet, found) == :unclear
}

test "the group has no verdict if a pair is unmeasured, or there's only one player" {
  ensemble = Ensemble { follows: led_by_first() }
  notes = ensemble.play(seed: 1).filter(note => note.player != 3 or note.beat < 10)
  found = following_in(ensemble.passage_of(notes))
  expect pairs(quartet, found).map(pair => pair.leader()) == [0, 0, none, none, none, none]
  expect group_verdict(quartet, found) == :unmeasured
  expect group_verdict([0], found) == :unmeasured
}

// Of 300 pairs at 99%, about 3 should get a leader by chance. At 95% it would be 15.
test "equals are seldom given a leader, despite a longer delay, unsteadiness or wrong times" {
  set_time_limit(120s)
  even = Ensemble { follows: equals(0.2), beats: 150 }
  ensemble = each(
    Ensemble { ..even, extra_ms_from_first: 50 },
    Ensemble { ..even, jitter: [0.015, 0.0, 0.0, 0.0] },
    Ensemble { ..even, wrong_time_chance: 0.02 },
  )
  rehearsals = List.filled_by(50, seed => following_in(ensemble.passage(seed)))
  expect rehearsals.sum(found => pairs(quartet, found).count(pair => pair.leader() is not none))
    <= 8
  expect rehearsals.count(found => group_verdict(quartet, found) is :led(_)) <= 1
}

// The net following is 0.875, -0.25, -0.625 and 0.
const uneven: Strengths = [
  [0.0, 0.125, 0.0, 0.0],
  [0.5, 0.0, 0.0, 0.0],
  [0.25, 0.125, 0.0, 0.25],
  [0.25, 0.0, 0.0, 0.0],
]

test "a pair's difference is how much more the second follows the first" {
  expect pairs(quartet, exactly(uneven)).map(pair => pair.difference?.value)
    == [0.38, 0.25, 0.25, 0.12, 0, -0.25]
}

fn verdict_with(wobble: F64) -> Text {
  match group_verdict(quartet, exactly(uneven, wobble)) {
    :led(closest) => "{closest.player} over {closest.rival} by {closest.lead}"
    :unclear => "unclear"
    :unmeasured => "unmeasured"
  }
}

// The wobble counts twice in the contest with player 3, and only that one is ever in doubt.
test verdict_with {
  0.01   => "0 over 3 by 0.88 ± 0.25"
  0.0345 => "0 over 3 by 0.88 ± 0.87"
  0.035  => "unclear"
}

test "rubato doesn't make a leader of the steadier of two equals" {
  duo = Ensemble { follows: equals(0.3, size: 2), jitter: [0.015, 0.004], rubato: 0.02 }
  expect pairs([0, 1], following_in(duo.passage(seed: 1)))[0].leader() is none
}

test "a real leader is still found, whatever expression the players share" {
  ensemble = Ensemble { follows: led_by_first(), beats: 3000 }.with_expression(each(Expression.all))
  found = following_in(ensemble.passage(seed: 1))
  expect pairs(quartet, found).map(pair => pair.leader()) == [0, 0, 0, none, none, none]
  expect group_verdict(quartet, found) is :led(Contest { player: 0, .. })
}

// Against the first take's tempo, the second's timing changes would swamp the following.
test "the leader is named when the takes are at 80 and at 120 beats a minute" {
  ensemble = Ensemble {
    follows: led_by_first(),
    spread_ms: 15,
    beats: 128,
    take_count: 2,
    beat_lengths: [0.75, 0.5],
  }

  for seed in 0..40 {
    found = following_in(ensemble.passage(seed))
    expect group_verdict(quartet, found) is :led(Contest { player: 0, .. })
  }
}
