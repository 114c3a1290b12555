import ./helpers { note }

test "a player's own steady pace is no slip" {
  var played = List<Interval>()
  for beat in 0..8 {
    for player, ms in [500, 510] {
      (from, to) = (note(player, beat, beat * ms), note(player, beat + 1, (beat + 1) * ms))
      played.push(Interval { from, to, cues: [] })
    }
  }

  stretch: tempo.Stretch = played
  trends = tempo.trends([stretch], interval => interval.seconds())
  takes = Map.of_pairs([(TakeNumber(0), PassageTake { stretches: [stretch] })])
  found = measure(takes, trends, interval => interval.seconds())
  expect found[0].size == 16 and found[0].all(slip => slip.seconds.abs() < 1e-9)
}
