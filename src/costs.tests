import ./helpers { exactly, following_in, slowdown_of }
import ./simulation { Ensemble, equals }

fn costs_in(passage: Passage, found: Following, connections: Network) -> List<Cost> {
  of_pairs(leaders.pairs(passage.players, found), passage, found, connections)
}

type Tenths = Int where 0 <= it <= 3
type Ms = Int where 0 <= it <= 60

test "the costs add up to the slowdown, whoever follows, rests or goes unmeasured" (
  tenths: [[Tenths; 4]; 4],
  extra_ms_from_first: Ms,
  last_leaves_early: Bool,
  seed: u16,
) {
  follows = tenths.map(row => row.map(strength => F64(strength) / 10.0))
  quartet = Ensemble { follows, beats: 100, spread_ms: 15, extra_ms_from_first, rest_chance: 0.1 }
  passage = quartet.passage_of(
    quartet.play(seed).filter(note => not last_leaves_early or note.player != 3 or note.beat < 10)
  )
  found = following_in(passage)
  whole = slowdown.estimate(passage, found, quartet.network()) else panic("three are measured")
  parts = costs_in(passage, found, quartet.network()).filter_map(cost => cost.added?.ms.value.units)
  expect parts.size == if last_leaves_early { 3 } else { 6 }
  expect 2 * (parts.sum() - whole.value.units).abs() <= parts.size + 1
}

// Among equals at 0.2, each of four players adds a quarter of their wait to the group's beat.
test "the costliest comes first, ties keep their order, and unmeasured pairs come last" {
  quartet = Ensemble { follows: equals(0.2), delay_ms: 0, extra_ms_from_first: 20, beats: 50 }
  connections = quartet.network().with_changes("from,to,delay_ms\np2,p3,30\np3,p2,50\n")
  var found = exactly(quartet.follows)
  found.links[0].strength = :too_few_notes
  costs = costs_in(quartet.passage(seed: 1), found, connections)
  expect costs.map(cost => (cost.first, cost.second))
    == [(2, 3), (0, 2), (0, 3), (1, 2), (1, 3), (0, 1)]
  expect costs.map(cost => cost.added?.ms.value) == [4, 1, 1, 0, 0, none]
}

test "the slowest connection costs nothing if neither player follows the other" {
  trio = Ensemble { follows: [[0.0, 0.0, 0.2], [0.0, 0.0, 0.2], [0.2, 0.2, 0.0]], beats: 50 }
  connections = trio.network().with_changes("from,to,delay_ms\np0,p1,90\n")
  last = costs_in(trio.passage(seed: 1), exactly(trio.follows), connections)[2]
  expect (last.first, last.second) == (0, 1) and last.added?.ms == Estimate { value: 0, margin: 0 }
}

// A figure and a margin for each of the pairs 0 and 1, 0 and 2, and 1 and 2.
fn trio_verdict(figures: [(F64, F64)]) -> Text {
  all = List.filled_by(3, at => {
    (first, second) = [(0, 1), (0, 2), (1, 2)][at]
    Cost { first, second, added: slowdown_of(figures[at].0, figures[at].1) }
  })

  closest = costliest([0, 1, 2], all) else return "nobody"
  "{closest.player} over {closest.rival} by {closest.lead}"
}

// In the second row, the smaller lead isn't the closer one.
test trio_verdict {
  [(1.0, 0.5), (5.0, 1.0), (6.0, 1.0)]  => "2 over 1 by 4.00 ± 0.50"
  [(1.0, 0.5), (5.0, 1.0), (6.0, 5.25)] => "2 over 0 by 5.00 ± 4.75"
  [(1.0, 0.5), (5.0, 1.0), (6.0, 5.5)]  => "nobody"
  [(6.0, 0.0), (5.0, 0.0), (1.0, 0.0)]  => "0 over 1 by 4.00 ± 0.00"
  [(0.0, 0.0), (0.0, 0.0), (9.0, 1.0)]  => "nobody"
}

test "nobody is named if any pair wasn't measured, however much their connections cost" {
  quartet = Ensemble { follows: equals(0.2), beats: 50, last_player_ms: 90 }
  passage = quartet.passage(seed: 1)
  var found = exactly(quartet.follows)
  expect costliest(passage.players, costs_in(passage, found, quartet.network()))?.player == 3
  found.links[each(0..12)].strength = :too_few_notes
  expect costliest(passage.players, costs_in(passage, found, quartet.network())) is none
}
