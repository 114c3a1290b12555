// How much the players' own tempos vary from take to take.
//
// One who means to go faster sits ahead of the others all through a take, and waits for them by
// just as much as they hurry. So between takes, lateness seems to get no response, however strongly
// they follow. Giving everyone a free pace in each take would cure that, but would fake following
// in short takes. So the paces are only as free as they're found to be.
import math
import ./slips { Slips, Total }
import ./units { Player, TakeNumber }

// The variance of a player's own beat from take to take, as a multiple of that of their slip in one
// beat. It's 0 if their slips explain the differences.
pub type Spread = F64

// This leaves the paces all but free.
pub const unknown: Spread = 100.0

// In standard errors.
const beyond_chance = 4.0

// By take and player.
type Totals = Map<(TakeNumber, Player), Total>

fn totals_of(all: Slips) -> Totals {
  var totals = Totals()
  for stretch in all {
    for slip in stretch {
      totals.get_or_insert((slip.take_number, slip.player), Total {}).add(slip)
    }
  }

  totals
}

// A one-way analysis of variance.
pub fn spread(all: Slips) -> Spread {
  by_part = totals_of(all)
  totals = by_part.values()
  between = math.sum_of(totals, total => total.pace() * total.seconds)
  within = math.sum_of(totals, total => total.squares) - between
  free_within = F64(totals.sum(total => total.count - 1))

  // Each take's tempo and each player's usual pace are out of the slips already.
  takes = Set.of(by_part.keys().map(((number, _)) => number)).size
  players = Set.of(by_part.keys().map(((_, player)) => player)).size
  free_between = F64(totals.size - takes - players + 1)
  if free_between <= 0.0 or free_within == 0.0 or within <= 0.0 { return 0.0 }

  ratio = between / free_between / (within / free_within)
  if ratio <= most_by_chance(free_between) { return 0.0 }
  (ratio - 1.0) * F64(totals.size) / math.sum_of(totals, total => total.beats)
}

// For chi-squared over its degrees of freedom, by Wilson and Hilferty's approximation.
fn most_by_chance(freedom: F64) -> F64 {
  variance = 2.0 / (9.0 * freedom)
  (1.0 - variance + beyond_chance * variance.sqrt()).powi(3)
}

// Takes from the slips what's likely to be their player's own pace in that take.
pub fn take_out(edit all: Slips, spread: Spread) {
  if spread == 0.0 { return }
  totals = totals_of(all)
  for edit stretch in all {
    for edit slip in stretch {
      total = totals[(slip.take_number, slip.player)]
      slip.seconds -= slip.beats * total.seconds / (total.beats + 1.0 / spread)
    }
  }
}
