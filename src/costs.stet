// What each connection adds to the slowdown. The replay is linear in the delays, so the
// connections' costs add up to the whole.
import ./following { Following }
import ./leaders { Pair }
import ./network { Network }
import ./passages { Passage }
import ./slowdown
import ./uncertainty { Estimate }
import ./units { Player }

// `added_ms` is none if the pair wasn't measured.
pub data Cost { first: Player, second: Player, added_ms: Estimate? }

// The costliest comes first, and unmeasured pairs last. Ties keep their order.
pub fn of_pairs(pairs: [Pair], passage: Passage, found: Following, network: Network) -> List<Cost> {
  pairs
    .map(pair => of_pair(pair, passage, found, network))
    .sorted_by(cost => (cost.added_ms is none, -(cost.added_ms?.value.units else 0)))
}

fn of_pair(pair: Pair, passage: Passage, found: Following, network: Network) -> Cost {
  Pair { first, second, difference } = pair
  if difference is none { return Cost { first, second, added_ms: none } }
  added_ms = slowdown.estimate(passage, found, network.only_between(first, second))
  Cost { first, second, added_ms }
}
