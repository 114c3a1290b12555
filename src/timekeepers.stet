// Who could keep time, by following nobody while the others play exactly as they hear them.
import ./network { Network }
import ./passages { Passage }
import ./units { Player, Seconds, nearest_ms }

const min_percent_played = 75

// `percent_played` is of the passage's whole beats. Both numbers are as they're printed.
pub data Candidate { player: Player, percent_played: Int, worst_lateness_ms: Int }

pub fn candidates(passage: Passage, network: Network) -> List<Candidate> {
  passage.players.map(player => Candidate {
    player,
    percent_played: 100 * passage.whole_beats_by_player[player] / passage.whole_beats,
    worst_lateness_ms: nearest_ms(worst_lateness(player, passage.players, network)),
  })
}

fn worst_lateness(keeper: Player, players: [Player], network: Network) -> Seconds {
  var worst: Seconds = 0
  for listener in players {
    for other in players {
      if other == listener { continue }
      arrival = lag(other, keeper, network) + network.delay(from: other, to: listener)
      worst = max(worst, arrival - lag(listener, keeper, network))
    }
  }

  worst
}

// How long after the timekeeper this player starts each note.
fn lag(player: Player, keeper: Player, network: Network) -> Seconds {
  if player == keeper { 0 } else { network.delay(from: keeper, to: player) }
}

// The first listed wins a tie.
pub fn choose(all: [Candidate]) -> Candidate? {
  claim (result is none) == every candidate in all { candidate.percent_played < 75 }
  claim if result is some(chosen) {
    all.has(chosen) and chosen.percent_played >= 75 and every other in all {
      other.percent_played < 75 or chosen.worst_lateness_ms <= other.worst_lateness_ms
    }
  }

  all
    .filter(candidate => candidate.percent_played >= min_percent_played)
    .min_by(candidate => candidate.worst_lateness_ms)
}
