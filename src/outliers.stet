// Finds the notes whose times may have been logged wrongly.
//
// Nobody heard such a time, so it hides following by the others. It also fakes following by its own
// player, who seems to be early and then to wait. A few are enough to sway every strength.
import sorted
import ./intervals { Interval }
import ./lilts { Place }
import ./units { Player, Position }

// The local tempo is judged from this many intervals on each side.
const tempo_window = 8

// An interval is out of line if it's off the local tempo by this many times its player's median.
// That's five standard deviations, so ordinary playing is left alone.
const tolerated_medians = 7.4

// However steady the player, it may be off by this share of its length, or of a second if that's
// more.
const tolerated_share = 0.05

// With fewer intervals at a place in the bar, a wrong time could pass for the player's lilt.
const min_for_a_habit = 5

// Within a stretch, a player and a beat name one note.
pub type Doubtful = Set<(Player, Position)>

// For each of a passage's stretches, both ends of every interval that's out of line, since either
// may be at fault, unless what its player heard explains it.
pub fn doubtful_notes(stretches: [[Interval]]) -> List<Doubtful> {
  var errors = stretches.map(stretch => timing_errors(stretch))
  take_out_lilt(edit errors, stretches)
  usual = median_errors(stretches, errors)
  List.filled_by(stretches.size, number => doubtful_in(stretches[number], errors[number], usual))
}

fn doubtful_in(stretch: [Interval], errors: [F64], usual: Map<Player, F64>) -> Doubtful {
  tolerated = stretch.map(interval => {
    median_error = usual.get(interval.from.player) else panic("this interval is among its player's")
    tolerance(interval, median_error)
  })

  // A wrong time may look like following too, but it puts both of its intervals out of line.
  var in_line = Set<(Player, Position)>(), doubtful = Doubtful()
  for at, interval in stretch {
    if errors[at].abs() <= tolerated[at] { in_line.extend(ends(interval)) }
  }

  for at, interval in stretch {
    if errors[at].abs() <= tolerated[at] { continue }
    is_excused = is_following(interval, errors[at]) and ends(interval).all(end => in_line.has(end))
    if not is_excused { doubtful.extend(ends(interval)) }
  }

  doubtful
}

fn ends(interval: Interval) -> [(Player, Position); 2] {
  [(interval.from.player, interval.from.beat), (interval.to.player, interval.to.beat)]
}

// Whether the player moved toward someone whom they heard, and not past them. That's how
// quick notes catch up with a part in long ones, and leaving it out would hide who holds the tempo.
fn is_following(interval: Interval, error: F64) -> Bool {
  interval.cues.any(cue => F64(cue.lateness) / error >= 1.0)
}

// How many seconds longer each interval is than the local tempo would make it.
fn timing_errors(stretch: [Interval]) -> List<F64> {
  paces = stretch.map(interval => interval.seconds() / interval.beats())
  List.filled_by(stretch.size, at => {
    nearby = paces[max(at - tempo_window, 0)..min(at + tempo_window + 1, paces.size)]
    (paces[at] - median(nearby)) * stretch[at].beats()
  })
}

// What a player usually does at a place in the bar is meant.
fn take_out_lilt(edit errors: List<List<F64>>, stretches: [[Interval]]) {
  lilt = lilts.find(stretches)
  if lilt.bar is none { return }
  var by_place = Map<(Player, Place), List<(Size, Size)>>()
  for number, stretch in stretches {
    for at, interval in stretch {
      place = lilt.place_of(interval.from.beat)
      by_place.get_or_insert((interval.from.player, place), []).push((number, at))
    }
  }

  for _, alike in by_place {
    if alike.size < min_for_a_habit { continue }
    usual = median(alike.map(((number, at)) => errors[number][at]))
    for (number, at) in alike { errors[number][at] -= usual }
  }
}

// Each player's, for an interval of one beat. Errors grow as the square root of the length.
fn median_errors(stretches: [[Interval]], errors: [List<F64>]) -> Map<Player, F64> {
  var by_player = Map<Player, List<F64>>()
  for number, stretch in stretches {
    for at, interval in stretch {
      error = errors[number][at].abs() / interval.beats().sqrt()
      by_player.get_or_insert(interval.from.player, []).push(error)
    }
  }

  Map.of_pairs(by_player.map((player, own) => (player, median(own))))
}

fn tolerance(interval: Interval, median_error: F64) -> F64 {
  max(
    tolerated_medians * median_error * interval.beats().sqrt(),
    tolerated_share * max(interval.seconds(), 1.0),
  )
}

fn median(numbers: [F64]) -> F64 {
  (sorted.quantiles(numbers, [0.5]) else panic("there's a number, and none is NaN"))[0]
}
