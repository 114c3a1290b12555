import ./helpers { duet, note }
import ./notes { Note }
import ./score
import ./simulation { Ensemble, equals }
import ./takes

type Ms = Int where 0 <= it <= 100

test "the worst lateness is the latest that's heard when they really play that way" (
  ms: [[Ms; 4]; 4],
) {
  keeper = each(0..4)
  var rows = "from,to,delay_ms\n", played = List<Note>()
  for player in 0..4 {
    for to in 0..4 {
      if to != player { rows.add("p{player},p{to},{ms[player][to]}\n") }
    }

    start_ms = if player == keeper { 0 } else { ms[keeper][player] }
    played.extend([note(player, 1, start_ms), note(player, 2, start_ms + 500)])
  }

  connections = network.read(rows)
  passage = passages.gather(takes.split(played), score.unmarked(), connections, longest_note: 1)[0]
  heard = passage.stretches()[0].flat_map(interval => interval.cues.map(cue => cue.lateness.units))
  expect 1000 * candidates(passage, connections)[keeper].worst_lateness_ms == heard.max()
}

// For each player in each passage.
fn percents(played: [Note], marks: Str = "") -> List<List<Int>> {
  connections = Ensemble { follows: equals(0.0, size: 2) }.network()
  marked = score.read("beat,mark,name\n{marks}")
  passages.gather(takes.split(played, marked), marked, connections, longest_note: 1)
    .map(passage => candidates(passage, connections).map(candidate => candidate.percent_played))
}

test "a beat counts once for each take in which anyone plays in it, and the share is rounded down" {
  played = duet(1, 2, start_ms: 0) + [note(0, 9, 4000)]
  expect percents(played) == [[100, 66]]
  expect percents(played + [note(1, 1, 20_000), note(1, 2, 20_500)]) == [[60, 80]]
}

test "a note belongs to the whole beat that it starts in, even before beat 0" {
  beat = each(-3, -1, 0, 17)
  var offbeat = note(1, beat, 375)
  offbeat.beat += 0.75
  expect percents([note(0, beat, 0), offbeat]) == [[100, 100]]
}

test "a beat that two passages share counts in each, by that passage's own notes" {
  played = duet(1, 3, start_ms: 0) + [Note { ..note(1, 2, 750), beat: 2.5 }]
  expect percents(played, "2.5,passage,Upbeat") == [[100, 100], [50, 100]]
}

// Each player's percentage and worst lateness.
fn chosen(rows: [(Int, Int)]) -> Player? {
  choose(List.filled_by(rows.size, player => {
    Candidate { player, percent_played: rows[player].0, worst_lateness_ms: rows[player].1 }
  }))?.player
}

test chosen {
  [(100, 41), (75, 40)]            => 1
  [(100, 41), (74, 40)]            => 0
  [(100, 41), (75, 40), (100, 40)] => 1
  [(74, 41), (74, 40)]             => none
}
