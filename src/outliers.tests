import ./helpers { stretch_of }
import ./intervals
import ./simulation { Ensemble, equals }
import ./units

// Twenty beats, of which two in three are `wobble` ms too long or too short, and then `ending`.
fn wobbling(wobble: Int, ending: [Int] = []) -> List<Int> {
  List.filled_by(20, at => 500 + wobble * (at % 3 - 1)) + ending
}

fn doubtful_beats(lengths_ms: [Int]) -> List<Position> {
  doubtful_notes([stretch_of(0, lengths_ms)])[0].map(((_, beat)) => beat)
}

test "a wrong time is left out, with the notes on either side" {
  error = each(-100, 100)
  expect doubtful_beats(wobbling(10, [500 + error, 500 - error, 500])) == [20, 21, 22]
}

test "however steady the rest, 50 ms is tolerated" {
  expect doubtful_beats(wobbling(0, [549, 500])).is_empty()
  expect doubtful_beats(wobbling(0, [551, 500])) == [20, 21]
}

// Whether the middle one of five four-beat intervals is out of line, when it's `error` ms too long.
fn is_long_note_doubtful(wobble: Int, error: Int) -> Bool {
  long = stretch_of(0, [2000, 2000, 2000 + error, 2000, 2000], beats_each: 4)
  usual = stretch_of(0, wobbling(wobble).map(length => length + 1500), beats_each: 4)
  not doubtful_notes([long, usual])[0].is_empty()
}

test is_long_note_doubtful {
  0, 100  => false
  0, 110  => true
  20, 145 => false
  20, 150 => true
}

test "a ritardando or a sudden new tempo isn't a wrong time" {
  expect doubtful_beats(List.filled_by(60, at => 500 + 10 * at)).is_empty()
  expect doubtful_beats(List.filled(20, 500) + List.filled(20, 300)).is_empty()
}

test "each player is judged by their own steadiness, over all of their stretches" {
  slip = [500, 500, 600, 500, 500]
  stretches = [
    stretch_of(0, wobbling(10)),
    stretch_of(1, wobbling(20)),
    stretch_of(0, slip),
    stretch_of(1, slip),
  ]
  expect doubtful_notes(stretches.map(stretch => stretch[..])).map(doubtful => doubtful.keys())
    == [[], [], [(0, 2), (0, 3)], []]
}

// The last interval but one is `error` ms too long, and starts as another is heard this late.
fn is_jump_doubtful(error: Int, lateness_ms: Int, next_error: Int) -> Bool {
  var stretch = copy stretch_of(0, wobbling(10, [500 + error, 500 + next_error]))[..]
  stretch[20].cues.push(intervals.Cue {
    player: 1,
    lateness: units.Seconds.units(1000 * lateness_ms),
  })

  doubtful_notes([stretch])[0].has((0, 20))
}

test is_jump_doubtful {
  -100, -160, 0   => false
  100, 160, 0     => false
  100, 90, 0      => true
  100, -160, 0    => true
  -100, -160, 100 => true
}

test "following isn't taken for wrong times, however far it moves a player" {
  // At 0.3 and 50 ms they'd fall over a beat behind the bass, which counts as a restart.
  (strength, delay_ms) = each((0.3, 15), (0.3, 30), (0.6, 15), (0.6, 30), (0.6, 50))
  quartet = Ensemble { ..simulation.over_a_bass(strength), delay_ms }
  expect quartet.passage(seed: 1).doubtful_count <= 6
}

test "a wide lilt isn't taken for wrong times" {
  lilt = simulation.Lilt { players: [0], bar: 4, places: [1.0], seconds_early: each(-0.07, 0.05) }
  quartet = Ensemble { follows: equals(0.2), notes_per_beat: 2, lilt }
  expect quartet.passage(seed: 1).doubtful_count <= 6
}
