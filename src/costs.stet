// What each connection adds to the slowdown. The replay is linear in the delays, so the
// connections' costs add up to the whole.
import ./following { Following }
import ./leaders { Contest, Pair }
import ./network { Network }
import ./passages { Passage }
import ./slowdown { Replays, Slowdown }
import ./uncertainty { Estimate }
import ./units { Player }

// `added` is none if the pair wasn't measured.
pub data Cost { first: Player, second: Player, added: Slowdown? }

fn Cost.has(self, player: Player) -> Bool { @first == player or @second == player }

// The costliest comes first, and unmeasured pairs last. Ties keep their order.
pub fn of_pairs(pairs: [Pair], passage: Passage, found: Following, network: Network) -> List<Cost> {
  pairs
    .map(pair => of_pair(pair, passage, found, network))
    .sorted_by(cost => (cost.added is none, -(cost.added?.ms.value.units else 0)))
}

fn of_pair(pair: Pair, passage: Passage, found: Following, network: Network) -> Cost {
  Pair { first, second, difference } = pair
  if difference is none { return Cost { first, second, added: none } }
  added = slowdown.measure(passage, found, network.only_between(first, second))
  Cost { first, second, added }
}

// Their connections cost more than each other player's, by more than that difference's margin.
spec fn costs_most(player: Player, players: [Player], all: [Cost]) -> Bool {
  every rival in players {
    rival == player or (lead_over(player, rival, all) is some(lead) and lead.value > lead.margin)
  }
}

// The closest contest of the player whose connections clearly cost most, if there is one.
pub fn costliest(players: [Player], all: [Cost]) -> Contest? {
  claim if result is some(closest) {
    (every cost in all { cost.added is not none })
      and players.has(closest.player)
      and costs_most(closest.player, players, all)
      and closest.lead == lead_over(closest.player, closest.rival, all)
  }

  if all.any(cost => cost.added is none) { return none }
  for player in players {
    if closest_win(player, players, all) is some(closest) { return closest }
  }

  none
}

// Returns none unless the player is clearly ahead of every rival.
fn closest_win(player: Player, players: [Player], all: [Cost]) -> Contest? {
  claim if result is some(closest) {
    closest.player == player
      and costs_most(player, players, all)
      and closest.lead == lead_over(player, closest.rival, all)
  }

  var wins = List<Contest>()
  for rival in players {
    if rival == player { continue }
    lead = try lead_over(player, rival, all)
    if not lead.is_surely_positive() { return none }
    wins.push(Contest { player, rival, lead })
  }

  wins.min_by(contest => contest.lead.value - contest.lead.margin)
}

// The connection between the two counts for both, so it's left out.
fn lead_over(player: Player, rival: Player, all: [Cost]) -> Estimate? {
  (try total(all, player, except: rival)).lead_over(try total(all, rival, except: player))
}

fn total(all: [Cost], player: Player, except: Player) -> Replays? {
  var sum: Replays? = none
  for cost in all {
    if not cost.has(player) or cost.has(except) { continue }
    added = (try cost.added).replays
    sum = if sum is some(so_far) { so_far.plus(added) } else { added }
  }

  sum
}
