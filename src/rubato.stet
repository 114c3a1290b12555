// What the players' timing errors have in common, which is how they bend the tempo together.
import math
import ./slips { Slip, Slips, Total }
import ./units { Player }

// In standard errors.
const beyond_chance = 3.0
const within_chance = 1.0

// Over this many beats rubato adds up, while jitter cancels out.
const bar_beats = 4.0

// The strengths are fitted as if there were no rubato, and take up most of it as following. In
// simulations, as little as this share of its variance is left in the slips.
const share_left = 0.25

// The bend to come is summed in three ways, in which a beat counts for this much of the one before.
// A mix of them suits a phrase of any usual length.
const fading = [0.6, 0.78, 0.88]

fn add_by_player(edit totals: List<Total>, slips: [Slip]) {
  for slip in slips {
    totals.grow_to(slip.player + 1, Total {})
    totals[slip.player].add(slip)
  }
}

// Whether the players slip together by more than chance.
pub fn is_found(all: Slips) -> Bool {
  found = shared(all, slip => F64(slip.from))
  found.variance > beyond_chance * found.standard_error
}

// The most that a shared rubato may plausibly vary the length of a beat, in seconds squared.
pub fn most(all: Slips) -> F64 {
  found = shared(all, slip => (F64(slip.from) / bar_beats).floor())
  (max(found.variance, 0.0) + within_chance * found.standard_error) / share_left
}

type Shared { variance: F64 = 0.0, standard_error: F64 = 0.0 }

// The covariance of different players' slips, for each beat, when they're added up by `span`.
fn shared(all: Slips, span: fn(Slip) -> F64) -> Shared {
  var agreements = List<F64>(), weight = 0.0
  for stretch in all {
    for together in stretch.chunks_by(span) {
      var totals = List<Total>()
      add_by_player(edit totals, together)
      agreements.push(sum_of_pair_products(totals, total => total.seconds))
      weight += sum_of_pair_products(totals, total => total.beats)
    }
  }

  if weight == 0.0 { return Shared {} }
  Shared {
    variance: math.sum(agreements) / weight,
    standard_error: math.dot(agreements, agreements).sqrt() / weight,
  }
}

fn sum_of_pair_products(totals: [Total], number: fn(Total) -> F64) -> F64 {
  var earlier = 0.0, sum = 0.0
  for total in totals {
    sum += number(total) * earlier
    earlier += number(total)
  }

  sum
}

// Sums of the other players' later slips, which show how the tempo is bending. Their earlier slips
// would show it too, but are mixed up with the lateness that the player hears.
pub type Ahead = List<F64>

// For each slip in a stretch.
pub fn ahead(stretch: [Slip]) -> List<Ahead> {
  // Each player's slips from `later` on, with the further ones faded.
  var coming = Map<Player, [F64; 3]>(), later = stretch[stretch.size - 1].from
  var all = List<Ahead>()
  for together in reverse stretch.chunks_by(slip => slip.from) {
    kept = fading.map(share => share.pow(F64(later - together[0].from)))
    later = together[0].from
    for _, edit sums in coming {
      for way, edit sum in sums { sum *= kept[way] }
    }

    for slip in reverse together {
      var others = List.filled(fading.size, 0.0)
      for player, sums in coming {
        if player == slip.player { continue }
        for way, sum in sums { others[way] += slip.beats * sum }
      }

      all.push(others)
    }

    for slip in together {
      for edit sum in coming.get_or_insert(slip.player, [0.0; 3]) { sum += slip.seconds }
    }
  }

  all.reverse()
  all
}
