// Finds a lilt that sets the parts apart, as when the accompaniment plays a waltz's second beat
// early.
//
// One who's early on purpose hears the others late, and then has a longer way to their next note.
// That would pass for following. So with a lilt, each note is only compared with those at the same
// place in the bar.
import math
import ./intervals { Interval }
import ./units { Beats, Player, Position }

// Bars aren't marked, so every whole number of beats up to this is tried.
const longest_bar = 12

// A lilt has to fit a pair's lateness better than none by this much in chi-squared, and by more for
// each place in the bar. Finding one by chance only costs a little precision.
const beyond_chance = 16.0
const cost_of_a_place = 3.0

// The variance that rounding times to the ms leaves in a lateness, in seconds squared.
const rounding_variance = 1.7e-7

// It repeats every `bar` beats. With no lilt, all notes are at the same place.
pub data Lilt { bar: Int? = none }

pub type Place = Int

pub fn Lilt.place_of(self, beat: Position) -> Place {
  if @bar is some(beats) { beat.units.floor_mod(Beats(beats).units) } else { 0 }
}

pub fn find(stretches: [[Interval]]) -> Lilt {
  pairs = lateness_by_pair(stretches)
  var best = Lilt {}, most = 0.0
  for bar in 1..=longest_bar {
    tried = Lilt { bar }
    total = math.sum_of(pairs, heard => max(evidence(heard, tried), 0.0))
    if total > most { (best, most) = (tried, total) }
  }

  best
}

// `seconds` is how much later the other player was heard than they usually were in that stretch.
type Heard { beat: Position, seconds: F64 }

fn lateness_by_pair(stretches: [[Interval]]) -> List<List<Heard>> {
  var all = Map<(Player, Player), List<Heard>>()
  for stretch in stretches {
    var by_pair = Map<(Player, Player), List<Heard>>()
    for interval in stretch {
      for cue in interval.cues {
        heard = Heard { beat: interval.from.beat, seconds: F64(cue.lateness) }
        by_pair.get_or_insert((interval.from.player, cue.player), []).push(heard)
      }
    }

    for pair, edit heard in by_pair {
      usual = math.sum_of(heard, one => one.seconds) / F64(heard.size)
      for edit one in heard { one.seconds -= usual }
      all.get_or_insert(pair, []).extend(heard)
    }
  }

  all.values()
}

// Above 0 if the lateness depends on the place in the bar by more than chance.
fn evidence(heard: [Heard], tried: Lilt) -> F64 {
  var by_place = Map<Place, Mean>()
  for one in heard {
    by_place.get_or_insert(tried.place_of(one.beat), Mean {}).add(one.seconds)
  }

  before = math.sum_of(heard, one => one.seconds * one.seconds + rounding_variance)
  explained = math.sum_of(by_place.values(), mean => mean.sum * mean.value())
  gain = F64(heard.size - by_place.size) * (before / (before - explained)).ln()
  gain - beyond_chance - cost_of_a_place * F64(by_place.size - 1)
}

type Mean { sum: F64 = 0.0, count: Int = 0 }

fn Mean.add(edit self, number: F64) {
  @sum += number
  @count += 1
}

fn Mean.value(self) -> F64 { @sum / F64(@count) }

// Moves the numbers at each place so that their mean is that of them all.
pub fn even_out(edit numbers: [F64], places: [Place]) {
  require numbers.size == places.size

  var by_place = Map<Place, Mean>()
  for at, number in numbers { by_place.get_or_insert(places[at], Mean {}).add(number) }
  overall = math.sum(numbers) / F64(numbers.size)
  for at, edit number in numbers { number += overall - by_place[places[at]].value() }
}
