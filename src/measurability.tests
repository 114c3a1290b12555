import ./helpers { duet, following_in, note }
import ./simulation { Ensemble, equals }

test "a player with too few notes isn't measured, and the rest still are" {
  ensemble = Ensemble { follows: equals(0.2), beats: 100 }
  last_beat = each(20, 21)
  played =
    ensemble.play(seed: 1).filter(note => note.player != 3 or note.beat.to_int(:down) <= last_beat)
  found = following_in(ensemble.passage_of(played))
  expect found.link(listener: 3, other: 0).shared_notes == last_beat - 1
  expect (found.link(listener: 3, other: 0).strength is :too_few_notes) == (last_beat == 20)
  expect found.link(listener: 1, other: 0).strength is :measured(_)
}

test "two who never play on the same beat aren't compared" {
  ensemble = Ensemble { follows: equals(0.2, size: 2), beats: 100, notes_per_beat: 2 }
  played = ensemble.play(seed: 1).filter(note => (note.beat % 1 == 0) == (note.player == 0))
  links = following_in(ensemble.passage_of(played)).links
  expect links.all(link => link.shared_notes == 0 and link.strength is :too_few_notes)
}

test "a partner needs more notes outside each block than there are strengths to fit" {
  in_one = List.filled(20, Block(0))
  expect not can_fit(in_one + List.filled(3, Block(1)), unknowns: 3)
  expect can_fit(in_one + List.filled(4, Block(1)), unknowns: 3)
}

// How many strengths are measured among players 0 to 2, when player 3 only joins for a few notes.
fn measured_around_cameo(beats: Int, first: Int, length: Int) -> Int {
  ensemble = Ensemble { follows: equals(0.2), beats, take_count: 4 }
  played = ensemble.play(seed: 1).filter(note => {
    note.player != 3 or first <= note.beat.to_int(:down) < first + length
  })

  following_in(ensemble.passage_of(played)).links
    .count(link => link.listener != 3 and link.other != 3 and link.strength is :measured(_))
}

test "a player who joins for two bars in forty doesn't stop the rest being measured" {
  expect measured_around_cameo(beats: 161, first: 1, length: 8) == 6
}

type Few = Int where 1 <= it <= 12

// In takes of these lengths, a beat falls in the same block each time, or in one of two.
test "no short entry stops the rest being measured" (first: Few, length: Few) {
  expect measured_around_cameo(each(81, 161), first, length) == 6
}

test "machine-perfect timing says nothing about following" {
  passage = Ensemble { follows: equals(0.0, size: 2), delay_ms: each(0, 30) }.passage_of(
    duet(1, 50, start_ms: 0)
  )
  expect following_in(passage).links.all(link => link.strength is :inseparable)
}

type BeatMicros = Int where 200_000 <= it <= 1_500_000

test "no machine's parts get a strength from rounding, at any tempo or distance apart" (
  beat_micros: BeatMicros,
  micros_behind: [u16; 3],
) {
  played = List.filled_by(3 * 60, at => {
    (player, beat) = (at % 3, at / 3)
    note(player, beat, ms: (beat * beat_micros + Int(micros_behind[player]) + 500) / 1000)
  })

  passage = Ensemble { follows: equals(0.0, size: 3) }.passage_of(played)
  expect following_in(passage).links.all(link => link.strength is :inseparable)
}

test "a lateness has to vary by over 2 ms, and one that doesn't leaves the others measured" {
  trio = Ensemble { follows: equals(0.2, size: 3), beats: 100 }
  micros = each(2000, 2001)
  var played = trio.play(seed: 1)

  // Player 1 doubles player 0, and is sometimes a little later.
  for at, doubled in played.filter(found => found.player == 0) {
    played[3 * at + 1].time =
      doubled.time + Seconds.units(if at * at % 13 < 4 { micros } else { 0 })
  }

  found = following_in(trio.passage_of(played))
  expect (found.link(listener: 1, other: 0).strength is :inseparable) == (micros == 2000)
  expect found.link(listener: 1, other: 2).strength is :measured(_)
}
