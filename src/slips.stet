// The players' timing errors, once the group's tempo and their own corrections are taken out.
import ./intervals { Interval }
import ./lilts { Lilt, Place }
import ./passages { PassageTake }
import ./tempo { Trend }
import ./units { Player, Position, TakeNumber }

// How many seconds longer an interval was than its player's own pace and corrections would make it.
pub data Slip { take_number: TakeNumber, player: Player, from: Position, beats: F64, seconds: F64 }

// For each stretch, a slip for each of its intervals.
pub type Slips = List<List<Slip>>

// Sums over some slips. In `squares`, each is divided by its beats.
pub data Total { seconds: F64 = 0.0, beats: F64 = 0.0, squares: F64 = 0.0, count: Int = 0 }

pub fn Total.add(edit self, slip: Slip) {
  @seconds += slip.seconds
  @beats += slip.beats
  @squares += slip.seconds * slip.seconds / slip.beats
  @count += 1
}

pub fn Total.pace(self) -> F64 { @seconds / @beats }

// There's a trend for each stretch. `seconds` is an interval's length without its player's
// corrections. With a lilt, a player has their own pace at each place in the bar.
pub fn measure(
  takes: Map<TakeNumber, PassageTake>,
  trends: [Trend],
  seconds: fn(Interval) -> F64,
  lilt: Lilt = Lilt {},
) -> Slips {
  var all = Slips()
  for take_number, played in takes {
    for stretch in played.stretches {
      trend = trends[all.size]
      all.push(stretch.map(interval => Slip {
        take_number,
        player: interval.from.player,
        from: interval.from.beat,
        beats: interval.beats(),
        seconds: seconds(interval) - trend.expected_seconds(interval),
      }))
    }
  }

  var totals = Map<(Player, Place), Total>()
  for stretch in all {
    for slip in stretch {
      totals.get_or_insert((slip.player, lilt.place_of(slip.from)), Total {}).add(slip)
    }
  }

  for edit stretch in all {
    for edit slip in stretch {
      own = totals[(slip.player, lilt.place_of(slip.from))]
      slip.seconds -= slip.beats * own.seconds / own.beats
    }
  }

  all
}
