import ./helpers { duet, duo_delays, note }
import ./network
import ./score
import ./takes

fn measured(notes: [Note], marks: Str = "beat,mark", longest_note: Beats = 1) -> List<Interval> {
  marked = score.read(marks)
  connections = network.read(duo_delays)
  takes.split(notes).flat_map(played => measure(played, marked, connections, longest_note))
}

// The beats on which a player's intervals start.
fn starts(intervals: [Interval], player: Player) -> List<Int> {
  intervals
    .filter(each_one => each_one.from.player == player)
    .map(each_one => each_one.from.beat.to_int(:down))
}

test "each player hears the other after that direction's delay" {
  intervals = measured([note(0, 1, 0), note(1, 1, 25), note(0, 2, 510), note(1, 2, 520)])
  expect intervals.map(interval => interval.seconds()) == [0.51, 0.495]
  expect intervals[0].cues == [Cue { player: 1, lateness: 0.055 }]
  expect intervals[1].cues == [Cue { player: 0, lateness: -0.005 }]
}

test "a rest gives the resting player no interval, and the other no cue" {
  notes = duet(1, 6, start_ms: 0).filter(played => played != note(1, 3, 1000))
  intervals = measured(notes)
  expect starts(intervals, 0) == [1, 2, 3, 4, 5]
  expect starts(intervals.filter(interval => not interval.cues.is_empty()), 0) == [1, 2, 4, 5]
  expect starts(intervals, 1) == [1, 4, 5]
  expect starts(measured(notes, longest_note: 2), 1) == [1, 2, 4, 5]
}

test "no interval spans a marked pause, however short" {
  expect starts(measured(duet(1, 7, start_ms: 0), "beat,mark\n3.5,pause"), 0) == [1, 2, 4, 5, 6]
  expect starts(measured(duet(1, 7, start_ms: 0), "beat,mark\n3,pause"), 0) == [1, 4, 5, 6]
}

test "no interval spans a restart, even from the very next beat" {
  notes = duet(1, 4, start_ms: 0) + duet(5, 8, start_ms: 9000)
  expect starts(measured(notes), 0) == [1, 2, 3, 5, 6, 7]
}

// Who plays on a beat.
type Sounding = neither | first | second | both

test "every interval and cue that the score allows is found" (beats: List<Sounding>) {
  plays = [
    beats.map(sounding => sounding is :first | :both),
    beats.map(sounding => sounding is :second | :both),
  ]
  notes = duet(0, beats.size - 1, start_ms: 0)
    .filter(played => plays[played.player][played.beat.to_int(:down)])
  intervals = measured(notes)
  player = each(0, 1)
  var expected = List<Int>()
  for beat in 1..beats.size {
    if plays[player][beat - 1] and plays[player][beat] { expected.push(beat - 1) }
  }

  expect starts(intervals, player) == expected
  expect starts(intervals.filter(interval => interval.cues.size == 1), player)
    == expected.filter(beat => plays[1 - player][beat])
}
