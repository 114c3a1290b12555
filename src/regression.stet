// Regresses one player's timing changes, allowing for jitter in when their notes start.
//
// A note that sounds early by accident makes the others seem late, and also lengthens the next
// interval. Plain least squares would take that for following. So the errors are modeled as a
// wandering inner beat plus jitter on each note, as in Wing and Kristofferson (1973).
import math
import ./least_squares { Products }
import ./uncertainty { Block, block_count }

// The jitter's variance, as a multiple of what the inner beat gains in one beat. It isn't given, so
// the fits for these are averaged.
const jitter_ratios = [0.0, 0.1, 0.25, 0.5, 1.0, 2.0, 4.0]

pub type Jitter =
  | inferred  // the errors are the player's own, so each ratio counts by its likelihood
  | unknown   // they hold something else too, so any of the ratios may be the true one

// Times are kept to the microsecond, so no fit is really closer than this, in seconds squared.
const least_error = 1e-13

pub data Observation {
  values: List<F64>,  // the controls, then the predictors, and last the response
  beats: F64,
  is_linked: Bool,  // whether it starts on the note that ended the previous one
  block: Block,
}

// The predictors' coefficients, from all the observations and without each block. `slack` is how
// far each may be out because the jitter is unknown.
pub data Fits { whole: List<F64>, without: List<List<F64>>, slack: List<F64> }

// Returns none if the predictors' effects can't be told apart.
pub fn fit(observations: [Observation], controls: Size, jitter: Jitter = :inferred) -> Fits? {
  require not observations.is_empty()

  by_ratio = jitter_ratios.map(ratio => block_sums(observations, ratio))
  var without = List<List<F64>>()
  for block in 0..block_count {
    without.push(average(try candidates(by_ratio, controls, left_out: block), jitter))
  }

  all = try candidates(by_ratio, controls, left_out: none)
  whole = average(all, jitter)
  slack = List.filled_by(whole.size, at => match jitter {
    :inferred => 0.0
    :unknown => all.map(found => (found.coefficients[at] - whole[at]).abs()).max()
      else panic("there are several ratios")
  })

  Fits { whole, without, slack }
}

type Sums { products: Products, count: Int = 0, log_variance: F64 = 0.0 }

// A Kalman filter takes from each observation the jitter that the earlier ones give away, which
// leaves errors that are independent.
fn block_sums(observations: [Observation], ratio: F64) -> List<Sums> {
  width = observations[0].values.size
  var sums = List.filled(block_count, Sums { products: Products.new(width) })
  var row = List.filled(width, 0.0), gain = 0.0
  for observation in observations {
    if not observation.is_linked { gain = 0.0 }
    for at, edit value in row { value = observation.values[at] + gain * value }
    variance = observation.beats + ratio * (2.0 - gain)
    gain = ratio / variance

    edit block = sums[observation.block]
    block.products.add_row(row, weight: 1.0 / variance)
    block.count += 1
    block.log_variance += variance.ln()
  }

  sums
}

type Candidate { coefficients: List<F64>, log_likelihood: F64 }

fn candidates(by_ratio: [List<Sums>], controls: Size, left_out: Block?) -> List<Candidate>? {
  var all = List<Candidate>()
  for sums in by_ratio { all.push(try candidate(sums, controls, left_out)) }
  all
}

fn average(all: [Candidate], jitter: Jitter) -> List<F64> {
  best = all.max_by(found => found.log_likelihood) else panic("there are several ratios")
  weights = all.map(found => match jitter {
    :inferred => (found.log_likelihood - best.log_likelihood).exp()
    :unknown => 1.0
  })

  List.filled_by(best.coefficients.size, at => {
    math.dot(weights, all.map(found => found.coefficients[at])) / math.sum(weights)
  })
}

fn candidate(sums: [Sums], controls: Size, left_out: Block?) -> Candidate? {
  var total = Sums { products: Products.new(sums[0].products.width()) }
  for block, part in sums {
    if block == left_out { continue }
    total.products.add(part.products)
    total.count += part.count
    total.log_variance += part.log_variance
  }

  solution = try total.products.solve(controls)
  log_error = max(solution.squared_error, least_error).ln()
  Candidate {
    coefficients: solution.coefficients,
    log_likelihood: -(F64(total.count) * log_error + total.log_variance) / 2.0,
  }
}
