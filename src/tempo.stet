// The group's tempo, against which each player's timing changes are measured.
import math
import ./intervals { Interval }

// Intervals that were played straight through, in the score's order. They're all from one take and
// one passage, with no pause among them.
pub type Stretch = List<Interval> where not it.is_empty()

// The length of a beat in seconds, as a straight line through a stretch.
pub type Trend { center: F64, beat_length: F64, slope: F64 }

// A least-squares fit to everyone's intervals, each weighted by its length in the score. It allows
// for drift, which would otherwise pass for noise or for following.
pub fn trend(stretch: Stretch) -> Trend {
  center =
    math.sum_of(stretch, interval => interval.beats() * midpoint(interval)) / total_beats(stretch)
  mean = beat_length(stretch)
  var spread = 0.0, rise = 0.0
  for interval in stretch {
    offset = midpoint(interval) - center
    spread += interval.beats() * offset * offset
    rise += (interval.seconds() - mean * interval.beats()) * offset
  }

  has_spread = stretch.any(interval => midpoint(interval) != midpoint(stretch[0]))
  Trend { center, beat_length: mean, slope: if has_spread { rise / spread } else { 0.0 } }
}

// How long the interval would take at the group's tempo.
pub fn Trend.expected_seconds(self, interval: Interval) -> F64 {
  (@beat_length + @slope * (midpoint(interval) - @center)) * interval.beats()
}

// Seconds per beat: overall, and in the first and the last third of each stretch.
pub data Tempo { overall: F64, early: F64, late: F64 }

pub fn summarize(stretches: [Stretch]) -> Tempo {
  require not stretches.is_empty()

  var all = List<Interval>(), early = List<Interval>(), late = List<Interval>()
  for stretch in stretches {
    third = stretch.size.ceil_div(3)
    all.extend(stretch)
    early.extend(stretch.first_items(third))
    late.extend(stretch.last_items(third))
  }

  Tempo { overall: beat_length(all), early: beat_length(early), late: beat_length(late) }
}

pub fn total_beats(intervals: [Interval]) -> F64 {
  math.sum_of(intervals, interval => interval.beats())
}

fn beat_length(intervals: [Interval]) -> F64 {
  math.sum_of(intervals, interval => interval.seconds()) / total_beats(intervals)
}

fn midpoint(interval: Interval) -> F64 { F64(interval.from.beat + interval.to.beat) / 2.0 }
