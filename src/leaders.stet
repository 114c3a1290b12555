// Decides who leads each pair of players, and who leads the whole group.
import ./following { Following }
import ./uncertainty { Estimate, Resampled }
import ./units { Player }

// `difference` is how much more `second` follows `first` than the other way round. It's none unless
// both directions were measured.
pub data Pair { first: Player, second: Player, difference: Estimate? }

pub fn pairs(players: [Player], found: Following) -> List<Pair> {
  claim has_every_pair(result, players)
  claim every pair in result { is_true_to(pair, found) }

  var all = List<Pair>()
  for at, first in players {
    all.append(players[at + 1..].map(second => pair_of(first, second, found)))
  }

  all
}

spec fn has_every_pair(all: [Pair], players: [Player]) -> Bool {
  every earlier in 0..players.size {
    every later in earlier + 1..players.size {
      any pair in all {
        pair.first == players[earlier] and pair.second == players[later]
      }
    }
  }
}

// The difference is that of the pair's own two players.
pub spec fn is_true_to(pair: Pair, found: Following) -> Bool {
  pair.difference == difference(found, pair.first, pair.second)?.estimate()
}

fn pair_of(first: Player, second: Player, found: Following) -> Pair {
  claim result.first == first and result.second == second and is_true_to(result, found)

  Pair { first, second, difference: difference(found, first, second)?.estimate() }
}

fn difference(found: Following, first: Player, second: Player) -> Resampled? {
  :measured(toward_first) = found.link(listener: second, other: first).strength else return none
  :measured(toward_second) = found.link(listener: first, other: second).strength else return none
  toward_first.minus(toward_second)
}

pub fn Pair.leader(self) -> Player? {
  // A leader is named exactly when the difference exceeds its margin, and is the one who's followed
  // more.
  claim (result is not none)
    == (@difference is some(gap) and gap.value.units.abs() > gap.margin.units)
  claim if result is some(leader) and @difference is some(gap) {
    leader == if gap.value > 0 { @first } else { @second }
  }

  gap = try @difference
  if gap.is_surely_positive() { return @first }
  if gap.is_surely_negative() { return @second }
  none
}

fn Pair.has(self, player: Player) -> Bool { @first == player or @second == player }

// A player's net following is how much the others follow them, less how much they follow the
// others. `lead` is how far one player's is above the `rival`'s.
pub data Contest { player: Player, rival: Player, lead: Estimate }

pub type GroupVerdict =
  | led(Contest)  // the leader's closest contest
  | unclear
  | unmeasured  // some pair couldn't be compared

// How far the player's net following is above the rival's.
spec fn lead_over(player: Player, rival: Player, players: [Player], found: Following) -> Estimate? {
  (try net_following(player, players, found)).minus(try net_following(rival, players, found))
    .estimate()
}

// Ahead of every other player in net following, by more than the margin.
pub spec fn is_ahead_of_all(player: Player, players: [Player], found: Following) -> Bool {
  players.has(player) and every rival in players {
    rival == player
      or (lead_over(player, rival, players, found) is some(lead) and lead.value > lead.margin)
  }
}

// The table of pairs has the player leading someone, and led by nobody.
pub spec fn tops_pairs(player: Player, all_pairs: [Pair]) -> Bool {
  (any pair in all_pairs { pair.leader() == player }) and every pair in all_pairs {
    if pair.has(player) and pair.leader() is some(leader) { leader == player }
  }
}

pub fn group_verdict(players: [Player], found: Following) -> GroupVerdict {
  claim if result is :led(closest) {
    is_ahead_of_all(closest.player, players, found)
      and tops_pairs(closest.player, pairs(players, found))
      and closest.lead == lead_over(closest.player, closest.rival, players, found)
  }

  // A leader is never overlooked.
  claim if result is :unclear {
    every player in players {
      not (is_ahead_of_all(player, players, found) and tops_pairs(player, pairs(players, found)))
    }
  }

  all_contests = contests(players, found) else return :unmeasured
  closest = clear_leader(players, pairs(players, found), all_contests) else return :unclear
  :led(closest)
}

fn contests(players: [Player], found: Following) -> List<Contest>? {
  // Each player meets every rival.
  claim if result is some(all) {
    every player in players {
      every rival in players {
        rival == player
          or any contest in all { contest.player == player and contest.rival == rival }
      }
    }
  }

  claim if result is some(all) { are_real(all, players, found) }

  var nets = List<Resampled>(), all = List<Contest>()
  for at, player in players {
    invariant nets.size == at
    invariant every i in 0..at {
      net_following(players[i], players, found) is some(net) and identical(net, nets[i])
    }

    nets.push(try net_following(player, players, found))
  }

  for i, player in players {
    invariant are_real(all, players, found)

    for j, rival in players {
      if player != rival {
        all.push(Contest { player, rival, lead: try nets[i].minus(nets[j]).estimate() })
      }
    }
  }

  all
}

spec fn are_real(all: [Contest], players: [Player], found: Following) -> Bool {
  every contest in all {
    players.has(contest.player)
      and players.has(contest.rival)
      and contest.player != contest.rival
      and contest.lead == lead_over(contest.player, contest.rival, players, found)
  }
}

fn net_following(player: Player, players: [Player], found: Following) -> Resampled? {
  var total: Resampled? = none
  for other in players {
    if other == player { continue }
    gap = try difference(found, player, other)
    total = if total is some(so_far) { so_far.plus(gap) } else { gap }
  }

  total
}

fn clear_leader(players: [Player], all_pairs: [Pair], all_contests: [Contest]) -> Contest? {
  // The leader is ahead of every rival by more than the margin.
  claim if result is some(closest) {
    all_contests.has(closest) and every contest in all_contests {
      if contest.player == closest.player { contest.lead.value > contest.lead.margin }
    }
  }

  // The table of pairs never contradicts this: the leader leads someone, and is led by nobody.
  claim if result is some(closest) { tops_pairs(closest.player, all_pairs) }

  claim if result is none {
    every player in players {
      not tops_pairs(player, all_pairs) or any contest in all_contests {
        contest.player == player and contest.lead.value <= contest.lead.margin
      }
    }
  }

  for player in players {
    own = all_contests.filter(contest => contest.player == player)
    is_ahead = own.all(contest => contest.lead.is_surely_positive())
    leads_someone = all_pairs.any(pair => pair.leader() == player)
    is_led =
      all_pairs.any(pair => pair.has(player) and pair.leader() is some(leader) and leader != player)
    if is_ahead and leads_someone and not is_led {
      closest = own.min_by(contest => contest.lead.value - contest.lead.margin)
      return closest else panic("whoever leads a pair has a rival")
    }
  }

  none
}
