// The group's tempo, against which each player's timing changes are measured.
import math
import ./intervals { Interval }
import ./units { Beats, Seconds }

// Intervals that were played straight through, in the score's order. They're all from one take and
// one passage, with no pause among them.
pub type Stretch = List<Interval> where not it.is_empty()

// In a stretch with fewer score positions than this, drift can't be told from players settling in
// behind each other.
const min_positions_for_own_drift = 16

// The length of a beat in seconds, as a straight line through a stretch.
pub type Trend { center: F64, beat_length: F64, drift: Drift }

// The two sums whose ratio is a line's slope.
type Drift { rise: F64 = 0.0, spread: F64 = 0.0 }

fn Drift.slope(self) -> F64 {
  if @spread > 0.0 { @rise / @spread } else { 0.0 }
}

// Fits a line to everyone's `seconds` in each stretch. It allows for drift, which would otherwise
// pass for noise or for following. Short stretches each have their own tempo, but share a drift.
pub fn trends(stretches: [read Stretch], seconds: fn(Interval) -> F64) -> List<Trend> {
  var lines = stretches.map(stretch => fit_line(stretch, seconds)), shared = Drift {}
  short = List
    .filled_by(lines.size, at => at)
    .filter(at => by_position(stretches[at]).size < min_positions_for_own_drift)
  for at in short {
    shared.rise += lines[at].drift.rise
    shared.spread += lines[at].drift.spread
  }

  for at in short { lines[at].drift = shared }
  lines
}

// Least squares, with each interval weighted by its length in the score.
fn fit_line(stretch: Stretch, seconds: fn(Interval) -> F64) -> Trend {
  beats = total_beats(stretch)
  mean = math.sum_of(stretch, seconds) / beats

  // Summing from the first midpoint makes the spread exactly zero if they're all the same.
  first = midpoint(stretch[0])
  center = first
    + math.sum_of(stretch, interval => interval.beats() * (midpoint(interval) - first)) / beats
  var drift = Drift {}
  for interval in stretch {
    offset = midpoint(interval) - center
    drift.rise += (seconds(interval) - mean * interval.beats()) * offset
    drift.spread += interval.beats() * offset * offset
  }

  Trend { center, beat_length: mean, drift }
}

// How long the interval would take at the group's tempo.
pub fn Trend.expected_seconds(self, interval: Interval) -> F64 {
  (@beat_length + @drift.slope() * (midpoint(interval) - @center)) * interval.beats()
}

// Seconds per beat: overall, and in the first and the last third of each take.
pub data Tempo { overall: F64, early: F64, late: F64 }

// From one of a player's notes to their next.
pub data Length { seconds: Seconds, beats: Beats }

// Each take's lengths are in the score's order.
pub fn summarize(by_take: [[Length]]) -> Tempo {
  require by_take.any(lengths => not lengths.is_empty())

  var all = List<Length>(), early = List<Length>(), late = List<Length>()
  for lengths in by_take {
    third = lengths.size.ceil_div(3)
    all.extend(lengths)
    early.extend(lengths.first_items(third))
    late.extend(lengths.last_items(third))
  }

  Tempo { overall: pace(all), early: pace(early), late: pace(late) }
}

fn pace(lengths: [Length]) -> F64 {
  math.sum_of(lengths, length => F64(length.seconds))
    / math.sum_of(lengths, length => F64(length.beats))
}

// The intervals that start together, for each position in the score.
pub fn by_position(stretch: [Interval]) -> List<[Interval]> {
  stretch.chunks_by(interval => interval.from.beat)
}

pub fn total_beats(intervals: [Interval]) -> F64 {
  math.sum_of(intervals, interval => interval.beats())
}

pub fn beat_length(intervals: [Interval]) -> F64 {
  math.sum_of(intervals, interval => interval.seconds()) / total_beats(intervals)
}

fn midpoint(interval: Interval) -> F64 { F64(interval.from.beat + interval.to.beat) / 2.0 }
