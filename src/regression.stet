// Regresses one player's timing changes, allowing for jitter in when their notes start.
//
// A note that sounds early by accident makes the others seem late, and also lengthens the next
// interval. Plain least squares would take that for following. So the errors are modeled as a
// wandering inner beat plus jitter on each note, as in Wing and Kristofferson (1973).
//
// A filter takes out the jitter that earlier intervals give away. It can't for the first note after
// a gap, so the following that this jitter is expected to fake is taken off.
//
// Jitter makes a player's errors alternate, and rubato makes them persist. So rubato hides jitter,
// and the strengths come out too high. Their slack reaches to the fit that allows for it.
import math
import ./least_squares { Products, least_error }
import ./lilts { Place }
import ./paces { Spread }
import ./rubato { Ahead }
import ./uncertainty { Block, Slack, block_count }
import ./units { TakeNumber }

// The jitter's variance, as a multiple of what the inner beat gains in one beat. It isn't given, so
// the fits for these are averaged. The last is well above the 9 of an unsteady player with a steady
// beat, so that the slack reaches past their true strengths. A higher one would cost true findings.
const jitter_ratios = [0.0, 0.1, 0.25, 0.5, 1.0, 2.0, 4.0, 14.0]

pub type Jitter =
  | inferred  // the errors are mostly the player's own, so each ratio counts by its likelihood
  | unknown   // they hold something else too, so any of the ratios may be the true one

// Rubato changes by about this share in a beat, as in a phrase of four bars.
const rubato_turnover = 0.15

// About this share of a player's slip is still in what they hear one note later.
const lingering = 0.5

// An entry's jitter is tracked until no more than this share of it is left.
const negligible = 1e-4

// A note that lasts no more beats than this, and that nobody else shares, may be a grace note.
const longest_ornament = 0.125

pub data Observation {
  values: List<F64>,     // the controls, then the predictors, and last the response
  is_heard: List<Bool>,  // for each predictor, whether it's a lateness and not a stand-in
  beats: F64,
  is_linked: Bool,  // whether it starts on the note that ended the previous one
  context: Context,
}

// Where an interval falls in the rehearsal.
pub data Context {
  take_number: TakeNumber = 0,
  opens_stretch: Bool = false,
  place: Place = 0,   // in the bar, if there's a lilt
  ahead: Ahead = [],  // more controls, which stand for the rubato in the filtered response
  block: Block,
}

fn Observation.is_ornament(self) -> Bool {
  @is_linked and @beats <= longest_ornament and not @is_heard.has(true)
}

// The predictors' coefficients, from all the observations and without each block. `slack` is how
// far each may be out because the jitter is unknown or hidden.
pub data Coefficients { whole: List<F64>, without: List<List<F64>>, slack: List<Slack> }

// The responses may hold rubato with a variance of up to `most_rubato` a beat. Returns none if the
// predictors' effects can't be told apart.
pub fn fit(
  observations: [Observation],
  controls: Size,
  jitter: Jitter = :inferred,
  most_rubato: F64 = 0.0,
  pace_spread: Spread = 0.0,
) -> Coefficients? {
  require not observations.is_empty()

  // Taking out ornaments and a lilt copies every row. Most parts have neither, so they skip that to
  // save time and memory.
  is_plain = observations.all(
    row => not row.is_ornament() and row.context.place == observations[0].context.place
  )
  by_ratio = if is_plain {
    sums_by_ratio(observations, pace_spread)
  } else {
    sums_by_ratio(without_lilt(without_ornaments(observations)), pace_spread)
  }

  all_controls = observations[0].context.ahead.size + controls
  var without = List<List<F64>>()
  for block in 0..block_count {
    without.push(average(try fits_by_ratio(by_ratio, all_controls, left_out: block), jitter))
  }

  all = try fits_by_ratio(by_ratio, all_controls, left_out: none)
  whole = average(all, jitter)
  possible: List<List<F64>> = match jitter {
    :inferred => [average(all.map(found => found.with_rubato(most_rubato)), jitter)]
    :unknown => all.map(found => found.coefficients)
  }

  slack = List.filled_by(whole.size, at => {
    Slack.reaching(possible.map(coefficients => coefficients[at]), from: whole[at])
  })

  Coefficients { whole, without, slack }
}

// A grace note is timed from its main note and not from the inner beat, so it would hide that
// note's jitter. Its row is added to the one before, which then runs from main note to main note.
fn without_ornaments(observations: [Observation]) -> List<Observation> {
  var kept = List<Observation>()
  for row in observations {
    if row.is_ornament() and edit kept.last() is some(previous) {
      for at, edit value in previous.values { value += row.values[at] }
      for at, edit value in previous.context.ahead { value += row.context.ahead[at] }
      previous.beats += row.beats
    } else {
      kept.push(row)
    }
  }

  kept
}

// Evening out every column has the effect of a control for each place in the bar, at far less cost.
fn without_lilt(take observations: List<Observation>) -> List<Observation> {
  places = observations.map(row => row.context.place)
  for column in 0..observations[0].values.size {
    var numbers = observations.map(row => row.values[column])
    lilts.even_out(edit numbers, places)
    for at, edit row in observations { row.values[column] = numbers[at] }
  }

  observations
}

fn sums_by_ratio(observations: [Observation], pace_spread: Spread) -> List<List<Sums>> {
  jitter_ratios.map(ratio => block_sums(observations, ratio, pace_spread))
}

// `leaks` is what entries are expected to add to each predictor's product with the response, as a
// multiple of the inner beat's variance. `swing` is what rubato adds to the squared error, as a
// multiple of its own variance.
type Sums {
  products: Products,
  leaks: List<F64>,
  swing: F64 = 0.0,
  count: Int = 0,
  log_variance: F64 = 0.0,
}

fn Sums.new(width: Size, predictors: Size) -> Sums {
  Sums { products: Products.new(width), leaks: List.filled(predictors, 0.0) }
}

fn Sums.add_row(edit self, row: [F64], variance: F64) {
  @products.add_row(row, weight: 1.0 / variance)
  @count += 1
  @log_variance += variance.ln()
}

// Each observation loses the jitter that the earlier ones give away, and then the player's own pace
// in the take, which leaves errors that are independent.
fn block_sums(observations: [Observation], ratio: F64, pace_spread: Spread) -> List<Sums> {
  width = observations[0].context.ahead.size + observations[0].values.size
  predictors = observations[0].is_heard.size
  var sums = List.filled(block_count, Sums.new(width, predictors))
  var filter = JitterFilter { ratio, row: List.filled(width, 0.0) }
  var entry = Entry { in_predictors: List.filled(predictors, 0.0) }
  var bend = Bend {}
  var pace = OwnPace.new(width, pace_spread, ratio)
  for observation in observations {
    filter.advance(observation)
    edit block = sums[observation.context.block]
    entry.add_leaks(edit block.leaks, observation, filter)
    block.swing += bend.next_swing(observation, filter)
    variance = pace.take_out(observation.context.take_number, filter)
    block.add_row(pace.unpaced, variance)
  }

  sums
}

// A Kalman filter for jitter. All but `ratio` describe the latest observation.
type JitterFilter {
  ratio: F64,
  row: List<F64>,         // its `ahead` as it is, and then its filtered values
  beats: F64 = 0.0,       // its filtered length
  variance: F64 = 0.0,    // of its filtered error
  carried_in: F64 = 0.0,  // the share of the previous row that was added to it
  carried_on: F64 = 0.0,  // the share of it that's added to the next, if they're linked
}

fn JitterFilter.advance(edit self, observation: Observation) {
  carried = if observation.is_linked { @carried_on } else { 0.0 }
  ahead = observation.context.ahead
  for at, edit value in @row[..ahead.size] { value = ahead[at] }
  for at, edit value in @row[ahead.size..] { value = observation.values[at] + carried * value }
  @beats = observation.beats + carried * @beats
  @variance = observation.beats + @ratio * (2.0 - carried)
  @carried_in = carried
  @carried_on = @ratio / @variance
}

// How much of the jitter on the first note after a gap is left: in the filtered error, in the
// player's timing, and in each filtered predictor.
type Entry { in_error: F64 = 1.0, in_timing: F64 = 1.0, in_predictors: List<F64> }

fn Entry.add_leaks(edit self, edit leaks: [F64], observation: Observation, filter: JitterFilter) {
  if not observation.is_linked {
    // Fitting a tempo to each stretch lowers the strengths by about as much as the jitter on its
    // first notes raises them, so nothing is taken off for those.
    @in_error = if observation.context.opens_stretch { 0.0 } else { 1.0 }
    @in_timing = 1.0
  }

  if @in_error <= negligible { return }
  for at, edit share in @in_predictors {
    share = (if observation.is_heard[at] { @in_timing } else { 0.0 }) + filter.carried_in * share
    leaks[at] += filter.ratio * share * @in_error / filter.variance
  }

  @in_error *= filter.carried_on
  @in_timing *= lingering
}

// How many beats' worth of a rubato is in the filtered error.
type Bend { beats: F64 = 0.0 }

fn Bend.next_swing(edit self, observation: Observation, filter: JitterFilter) -> F64 {
  @beats =
    observation.beats + filter.carried_in * @beats / (1.0 + rubato_turnover * observation.beats)
  @beats * @beats / filter.variance
}

// What the take so far says of the player's own pace in it.
type OwnPace {
  take_number: TakeNumber? = none,
  per_beat: List<F64>,  // the pace in each column
  doubt: F64 = 0.0,     // its variance, as a multiple of what the inner beat gains in one beat
  opening_doubt: F64,
  unpaced: List<F64>,  // the latest row without the pace
}

fn OwnPace.new(width: Size, spread: Spread, jitter_ratio: F64) -> OwnPace {
  // A slip has the jitter of two notes, as well as what the inner beat gains.
  opening_doubt = spread * (1.0 + 2.0 * jitter_ratio)
  OwnPace { per_beat: List.filled(width, 0.0), opening_doubt, unpaced: List.filled(width, 0.0) }
}

// Takes the pace out of the filter's row, and learns from what's left. Returns the row's variance,
// which grows by what's still in doubt.
fn OwnPace.take_out(edit self, take_number: TakeNumber, filter: JitterFilter) -> F64 {
  for at, edit value in @unpaced { value = filter.row[at] }
  if @opening_doubt == 0.0 { return filter.variance }
  if @take_number != take_number { @begin_take(take_number) }

  total = filter.variance + filter.beats * filter.beats * @doubt
  gain = filter.beats * @doubt / total
  for at, edit value in @unpaced {
    value -= filter.beats * @per_beat[at]
    @per_beat[at] += gain * value
  }

  @doubt *= filter.variance / total
  total
}

fn OwnPace.begin_take(edit self, number: TakeNumber) {
  @take_number = number
  @doubt = @opening_doubt
  for edit pace in @per_beat { pace = 0.0 }
}

// The fit that supposes one of the jitter ratios.
type RatioFit {
  coefficients: List<F64>,
  leaks: List<F64>,
  log_likelihood: F64,
  rubato_slope: F64,  // how fast the log-likelihood rises with the variance of a rubato
}

fn RatioFit.with_rubato(self, variance: F64) -> RatioFit {
  RatioFit { ..self, log_likelihood: @log_likelihood + variance * @rubato_slope }
}

fn fits_by_ratio(by_ratio: [List<Sums>], controls: Size, left_out: Block?) -> List<RatioFit>? {
  var all = List<RatioFit>()
  var leaked = 0.0
  for sums in by_ratio {
    var found = try fit_for_ratio(sums, controls, left_out)
    if all.last() is some(previous) { leaked += leak_gain(from: previous, to: found) }
    found.log_likelihood -= leaked
    all.push(found)
  }

  all
}

// Leaks make stronger coefficients seem to fit better, which would favor too little jitter. This is
// the log-likelihood that they add between two neighboring ratios.
fn leak_gain(from: RatioFit, to: RatioFit) -> F64 {
  var total = 0.0
  for at, coefficient in to.coefficients {
    total += (coefficient - from.coefficients[at]) * (from.leaks[at] + to.leaks[at]) / 2.0
  }

  total
}

fn average(all: [RatioFit], jitter: Jitter) -> List<F64> {
  best = all.max_by(found => found.log_likelihood) else panic("there are several ratios")
  weights = all.map(found => match jitter {
    :inferred => (found.log_likelihood - best.log_likelihood).exp()
    :unknown => 1.0
  })

  List.filled_by(best.coefficients.size, at => {
    math.dot(weights, all.map(found => found.coefficients[at])) / math.sum(weights)
  })
}

fn fit_for_ratio(sums: [Sums], controls: Size, left_out: Block?) -> RatioFit? {
  var total = Sums.new(sums[0].products.width(), sums[0].leaks.size)
  for block, part in sums {
    if block == left_out { continue }
    total.products.add(part.products)
    for at, edit leak in total.leaks { leak += part.leaks[at] }
    total.swing += part.swing
    total.count += part.count
    total.log_variance += part.log_variance
  }

  wander = (try total.products.solve(controls)).squared_error / F64(total.count)
  faked = total.leaks.map(leak => leak * wander)
  total.products.discount(faked)
  solution = try total.products.solve(controls)

  // This is the error against the real responses, and not the discounted ones.
  squared_error =
    max(solution.squared_error - 2.0 * math.dot(faked, solution.coefficients), least_error)
  RatioFit {
    coefficients: solution.coefficients,
    leaks: total.leaks,
    log_likelihood: -(F64(total.count) * squared_error.ln() + total.log_variance) / 2.0,
    rubato_slope: F64(total.count) * total.swing / squared_error / 2.0,
  }
}
