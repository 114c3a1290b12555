// Finds the takes that were played to a metronome.
//
// One who corrects toward a click also moves toward the others, who are near it too. That would
// pass for following, and so for slowing. But a free group's beat strays ever further from a steady
// one, while a click keeps pulling it back. A take is only put down to a click if that fits far
// better.
import math
import ./intervals { Interval }
import ./least_squares { Products }
import ./lilts { Lilt }
import ./passages { Passage }
import ./tempo { Stretch }
import ./units { TakeNumber }

// The share of its distance from the click that the group may still have one point later.
const shares_kept = [0.0, 0.35, 0.6, 0.8]

// The variance of the group's jitter, as a multiple of what its beat gains in one point.
const jitter_ratios = [0.0, 0.3, 1.0, 3.0]

// In log-likelihood. A free group gets there in a few passages in 1,000.
const beyond_chance = 4.5

// The group's place is averaged over this many beats, which evens out who happens to be playing.
const beats_per_point = 2

// A stretch with fewer points than this says nothing either way.
const min_points = 8

// In points.
const longest_phrase = 16

// In rough standard errors of the mean square distance between two points.
const sway_beyond_chance = 7.0

// At first, delay drags players back until they've settled in behind a click or a leader. A mix of
// curves that keep these shares from point to point allows for that, however quickly it happens.
const settling = [0.5, 0.85]

// The log-likelihood of some playing for each jitter ratio, if it's free, and for each of those
// with each of `shares_kept`, if it's to a click.
type Likelihoods { free: List<F64>, to_click: List<F64> }

fn Likelihoods.new() -> Likelihoods {
  Likelihoods {
    free: List.filled(jitter_ratios.size, 0.0),
    to_click: List.filled(shares_kept.size * jitter_ratios.size, 0.0),
  }
}

fn Likelihoods.add(edit self, other: Likelihoods) {
  for at, edit fit in @free { fit += other.free[at] }
  for at, edit fit in @to_click { fit += other.to_click[at] }
}

fn Likelihoods.evidence(self) -> F64 { best(@to_click) - best(@free) }

// The more takes there are, the likelier one of them is to look steady by chance.
fn Likelihoods.is_plain(self, among: Size) -> Bool { @evidence() > beyond_chance + F64(among).ln() }

fn best(likelihoods: [F64]) -> F64 {
  likelihoods.max_by(fit => fit) else panic("there are several ratios")
}

// The takes in which a passage was played to a metronome.
pub type ClickTakes = Set<TakeNumber>

// For each passage. A solo isn't judged, since nobody follows anyone in it.
pub fn find(all: [Passage]) -> List<ClickTakes> {
  known = across_passages(all)
  all.map(passage => if passage.is_solo() { ClickTakes() } else { within_passage(passage, known) })
}

// Takes that are too short to tell alone are judged together, and beside one that's plainly to a
// click, they need only not speak against it.
fn within_passage(passage: Passage, known: ClickTakes) -> ClickTakes {
  var by_take = Map<TakeNumber, Likelihoods>()
  for number, played in passage.takes {
    if played.outlines.is_empty() { continue }
    by_take[number] = likelihoods_of_all(played.stretches, passage.lilt)
  }

  var found = ClickTakes(), others = Likelihoods.new()
  for number, likelihoods in by_take {
    if known.has(number) or likelihoods.is_plain(among: by_take.size) {
      found.add(number)
    } else {
      others.add(likelihoods)
    }
  }

  needed = if found.is_empty() { beyond_chance } else { -beyond_chance / 2.0 }
  if others.evidence() > needed { Set.of(by_take.keys()) } else { found }
}

// The takes that keep to one click through several passages, each of which may be too short to
// tell.
fn across_passages(all: [Passage]) -> ClickTakes {
  var by_take = Map<TakeNumber, List<read Stretch>>(), found = ClickTakes()
  for passage in all {
    for number, played in passage.takes {
      for stretch in played.stretches { by_take.get_or_insert(number, []).push(stretch) }
    }
  }

  for number, stretches in by_take {
    if stretches.size == 1 { continue }
    runs = joined(stretches)
    if runs.size == stretches.size { continue }
    lilt = lilts.find(runs.map(run => run[..]))
    likelihoods = likelihoods_of_all(runs, lilt)
    if likelihoods.is_plain(among: by_take.size) { found.add(number) }
  }

  found
}

// Joins each stretch to the one before if they meet, which they don't at a pause.
fn joined(stretches: [read Stretch]) -> List<Stretch> {
  var runs = List<Stretch>()
  for stretch in stretches {
    if edit runs.last() is some(run) and run[run.size - 1].to.beat >= stretch[0].from.beat {
      run.extend(stretch)
    } else {
      runs.push(stretch)
    }
  }

  runs
}

// How many seconds after the steady beat that fits the stretch best each of its intervals starts.
pub fn offsets(stretch: Stretch) -> List<F64> {
  first = stretch[0].from
  beats = centered(stretch.map(interval => F64(interval.from.beat - first.beat)))
  times = centered(stretch.map(interval => F64(interval.from.time - first.time)))
  spread = math.dot(beats, beats)
  beat_length = if spread > 0.0 { math.dot(beats, times) / spread } else { 0.0 }
  List.filled_by(stretch.size, at => times[at] - beat_length * beats[at])
}

fn centered(numbers: [F64]) -> List<F64> {
  mean = math.sum(numbers) / F64(numbers.size)
  numbers.map(number => number - mean)
}

// A steady beat's start and tempo, and the curves for settling in.
const controls = 4

// The columns are the controls, and then how many seconds after a steady beat the group was.
type Point { number: F64, columns: [F64; controls + 1] }

// There's no point where no interval starts. Any lilt is left out.
fn path_of(stretch: Stretch, lilt: Lilt) -> List<Point> {
  var late = offsets(stretch), path = List<Point>(), first = 0
  lilts.even_out(edit late, stretch.map(interval => lilt.place_of(interval.from.beat)))
  for together in stretch.chunks_by(interval => point_number(interval, stretch)) {
    seconds = math.sum(late[first..first + together.size]) / F64(together.size)
    number = F64(point_number(together[0], stretch))
    columns = [1.0, number, settling[0].pow(number), settling[1].pow(number), seconds]
    path.push(Point { number, columns })
    first += together.size
  }

  path
}

fn point_number(interval: Interval, stretch: Stretch) -> Int {
  (interval.from.beat - stretch[0].from.beat).to_int(:floor) / beats_per_point
}

fn likelihoods_of_all(stretches: [Stretch], lilt: Lilt) -> Likelihoods {
  var total = Likelihoods.new()
  for stretch in stretches { total.add(likelihoods_of(stretch, lilt)) }
  total
}

fn likelihoods_of(stretch: Stretch, lilt: Lilt) -> Likelihoods {
  path = path_of(stretch, lilt)
  if path.size < min_points { return Likelihoods.new() }
  free = jitter_ratios.map(ratio => log_likelihood(path, kept: 1.0, ratio: ratio))
  to_click = if sways(path) {
    shares_kept.flat_map(_ => free.map(fit => fit - beyond_chance))
  } else {
    shares_kept.flat_map(kept => jitter_ratios.map(ratio => log_likelihood(path, kept, ratio)))
  }

  Likelihoods { free, to_click }
}

// Rubato comes back to a steady beat too, but it does so once a phrase. So two points a phrase
// apart are nearer each other than two that are closer in the score, which is never so with a
// click.
fn sways(path: [Point]) -> Bool {
  seconds = path.map(point => point.columns[controls])
  tolerated = (sway_beyond_chance / F64(path.size).sqrt()).exp()
  var widest = 0.0
  for apart in 1..=min(longest_phrase, path.size / 2) {
    squares =
      math.sum_of_pairs(seconds[apart..], seconds[..path.size - apart], (a, b) => (a - b).powi(2))
    distance = squares / F64(path.size - apart)
    if distance * tolerated < widest { return true }
    widest = max(widest, distance)
  }

  false
}

// A Kalman filter follows the group's distance from the click. The click's own start and tempo
// aren't known, so they're integrated out, as in restricted maximum likelihood.
fn log_likelihood(path: [Point], kept: F64, ratio: F64) -> F64 {
  var products = Products.new(controls + 1), foreseen = [0.0; controls + 1], log_variance = 0.0
  var doubt = if kept < 1.0 { 1.0 / (1.0 - kept * kept) } else { 1.0 }
  for at, point in path {
    if at > 0 {
      steps = point.number - path[at - 1].number
      share = kept.pow(steps)
      gained = if kept < 1.0 { (1.0 - share * share) / (1.0 - kept * kept) } else { steps }
      doubt = share * share * doubt + gained
      for edit value in foreseen { value *= share }
    }

    variance = doubt + ratio
    var surprise = point.columns
    for column, edit value in surprise { value -= foreseen[column] }
    products.add_row(surprise, weight: 1.0 / variance)
    log_variance += variance.ln()
    for column, edit value in foreseen { value += doubt / variance * surprise[column] }
    doubt *= ratio / variance
  }

  solution = products.solve(controls) else panic("there are only controls")
  squared_error = max(solution.squared_error, least_squares.least_error)
  -(F64(path.size - controls) * squared_error.ln() + log_variance + solution.log_determinant) / 2.0
}
