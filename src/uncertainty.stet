// Margins of error, by the jackknife. A passage is cut into blocks, and each figure is worked out
// again with each block left out. Unlike a regression's usual formula, this allows for players who
// stretch a phrase together, and it works for any figure that's made from others.
import math

pub const block_count = 20

pub type Block = Int where 0 <= it < block_count

// A block is made of runs of at most this many score positions.
const longest_run = 8

// Student's t for a two-sided 99% interval, from 1 degree of freedom to `block_count - 1`.
const t_99 = [
  63.657, 9.925, 5.841, 4.604, 4.032, 3.707, 3.499, 3.355, 3.250, 3.169,
  3.106, 3.055, 3.012, 2.977, 2.947, 2.921, 2.898, 2.878, 2.861,
]

// Neighbors share a block, because their errors are alike. In a long passage the blocks repeat, so
// that someone who plays in only a part of it is still in many of them.
pub fn block_of(index: Size, count: Size) -> Block {
  require index < count

  lap = min(count, block_count * longest_run)
  index % lap * block_count / lap
}

// How far the truth may be from a figure, for a reason that all the blocks share. The sides are
// kept apart, since two figures that may both be too high don't both inflate their difference.
pub data Slack { below: F64 = 0.0, above: F64 = 0.0 }

pub fn Slack.reaching(possible: [F64], from: F64) -> Slack {
  var slack = Slack {}
  for figure in possible {
    slack.below = max(slack.below, from - figure)
    slack.above = max(slack.above, figure - from)
  }

  slack
}

// A figure from the whole passage, and from the passage without each block.
pub data Resampled {
  whole: F64,
  without: List<F64>,
  blocks_used: Int,  // how many blocks have any of the notes that it rests on
  slack: Slack = Slack {},
} where without.size == block_count and 2 <= blocks_used <= block_count

pub fn Resampled.least(self) -> F64 { @whole - @slack.below }

pub fn Resampled.most(self) -> F64 { @whole + @slack.above }

pub fn Resampled.plus(self, other: Resampled) -> Resampled { @combine(other, sign: 1.0) }

pub fn Resampled.minus(self, other: Resampled) -> Resampled { @combine(other, sign: -1.0) }

fn Resampled.combine(self, other: Resampled, sign: F64) -> Resampled {
  added = Slack.reaching([-sign * other.slack.below, sign * other.slack.above], from: 0.0)
  Resampled {
    whole: @whole + sign * other.whole,
    without: List.filled_by(block_count, block => @without[block] + sign * other.without[block]),
    blocks_used: min(@blocks_used, other.blocks_used),
    slack: Slack { below: @slack.below + added.below, above: @slack.above + added.above },
  }
}

// A figure and its 99% margin, as they're printed. Verdicts are made from these, so they always
// agree with the numbers beside them.
pub data Estimate { value: Figure, margin: Margin }

pub type Hundredths = Decimal(2)
pub type Figure = Hundredths where -1_000_000_000 <= it <= 1_000_000_000
pub type Margin = Figure where it >= 0

// The margin is rounded up, so that rounding never makes a figure look certain. Returns none if the
// numbers have run away, as those of an unstable fit can.
pub fn Resampled.estimate(self) -> Estimate? {
  count = F64(block_count)
  mean = math.sum(@without) / count
  variance = math.sum_of(@without, figure => (figure - mean).powi(2)) * (count - 1.0) / count
  margin = (t_99[@blocks_used - 2] * variance.sqrt()).hypot(max(@slack.below, @slack.above))
  Estimate {
    value: try Figure.of(try Hundredths.from_float(@whole, :half_even)),
    margin: try Margin.of(try Hundredths.from_float(margin, :ceiling)),
  }
}

// Returns none if the margin gets too large.
pub fn Estimate.widened(self, extra: F64) -> Estimate? {
  margin = try @margin.checked_add(try Hundredths.from_float(extra, :ceiling))
  Estimate { value: @value, margin: try Margin.of(margin) }
}

pub fn Estimate.is_surely_positive(self) -> Bool { @value > @margin }

pub fn Estimate.is_surely_negative(self) -> Bool { -@value > @margin }

pub Estimate is Shown {
  fn text(self) -> Text { "{@value} ± {@margin}" }
}
