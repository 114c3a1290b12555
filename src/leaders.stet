// Decides who leads each pair of players, and who leads the whole group.
import ./following { Following }
import ./uncertainty { Estimate, Resampled }
import ./units { Player }

// `difference` is how much more `second` follows `first` than the other way round. It's none unless
// both directions were measured.
pub data Pair { first: Player, second: Player, difference: Estimate? }

pub fn pairs(players: [Player], found: Following) -> List<Pair> {
  var all = List<Pair>()
  for at, first in players {
    for second in players[at + 1..] {
      all.push(Pair { first, second, difference: difference(found, first, second)?.estimate() })
    }
  }

  all
}

fn difference(found: Following, first: Player, second: Player) -> Resampled? {
  :measured(toward_first) = found.link(listener: second, other: first).strength else return none
  :measured(toward_second) = found.link(listener: first, other: second).strength else return none
  toward_first.minus(toward_second)
}

pub fn Pair.leader(self) -> Player? {
  // A leader is named exactly when the difference exceeds its margin, and is the one who's followed
  // more.
  claim (result is not none)
    == (@difference is some(gap) and gap.value.units.abs() > gap.margin.units)
  claim if result is some(leader) and @difference is some(gap) {
    leader == if gap.value > 0 { @first } else { @second }
  }

  gap = try @difference
  if gap.is_surely_positive() { return @first }
  if gap.is_surely_negative() { return @second }
  none
}

fn Pair.has(self, player: Player) -> Bool { @first == player or @second == player }

// A player's net following is how much the others follow them, less how much they follow the
// others. `lead` is how far one player's is above the `rival`'s.
pub data Contest { player: Player, rival: Player, lead: Estimate }

pub type GroupVerdict =
  | led(Contest)  // the leader's closest contest
  | unclear
  | unmeasured  // some pair couldn't be compared

pub fn group_verdict(players: [Player], found: Following) -> GroupVerdict {
  all_contests = contests(players, found) else return :unmeasured
  closest = clear_leader(players, pairs(players, found), all_contests) else return :unclear
  :led(closest)
}

fn contests(players: [Player], found: Following) -> List<Contest>? {
  var nets = List<Resampled>(), all = List<Contest>()
  for player in players { nets.push(try net_following(player, players, found)) }
  for i, player in players {
    for j, rival in players {
      if i != j {
        all.push(Contest { player, rival, lead: try nets[i].minus(nets[j]).estimate() })
      }
    }
  }

  all
}

fn net_following(player: Player, players: [Player], found: Following) -> Resampled? {
  var total: Resampled? = none
  for other in players {
    if other == player { continue }
    gap = try difference(found, player, other)
    total = if total is some(so_far) { so_far.plus(gap) } else { gap }
  }

  total
}

fn clear_leader(players: [Player], all_pairs: [Pair], all_contests: [Contest]) -> Contest? {
  // The leader is ahead of every rival by more than the margin.
  claim if result is some(closest) {
    all_contests.has(closest) and every contest in all_contests {
      if contest.player == closest.player { contest.lead.value > contest.lead.margin }
    }
  }

  // The table of pairs never contradicts this: the leader leads someone, and is led by nobody.
  claim if result is some(closest) {
    any pair in all_pairs { pair.leader() == closest.player }
  }

  claim if result is some(closest) {
    every pair in all_pairs {
      if pair.has(closest.player) and pair.leader() is some(leader) { leader == closest.player }
    }
  }

  for player in players {
    own = all_contests.filter(contest => contest.player == player)
    is_ahead = own.all(contest => contest.lead.is_surely_positive())
    leads_someone = all_pairs.any(pair => pair.leader() == player)
    is_led =
      all_pairs.any(pair => pair.has(player) and pair.leader() is some(leader) and leader != player)
    if is_ahead and leads_someone and not is_led {
      return own.min_by(contest => contest.lead.value - contest.lead.margin)
    }
  }

  none
}
