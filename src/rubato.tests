import random
import ./units { Position }

// Two players slip by 10 ms on each beat, and both bend it by up to `depth` seconds.
fn duo_slips(depth: F64, beats: Size) -> Slips {
  var rng = random.new(1)
  [
    List.filled_by(2 * beats, at => Slip {
      take_number: 0,
      player: at % 2,
      from: Position(units.Beats(at / 2)),
      beats: 1.0,
      seconds: 0.01 * rng.normal() + depth * (F64(at / 2) * math.tau / 16.0).sin(),
    }),
  ]
}

test "rubato that's too slight to be found is still allowed for" {
  depth = each(0.002, 0.02)
  expect is_found(duo_slips(depth, beats: 256)) == (depth == 0.02)
  expect most(duo_slips(depth, beats: 256)) > depth * depth / 2.0
}

test "less rubato can hide in a longer passage" {
  expect most(duo_slips(0.0, beats: 4000)) < most(duo_slips(0.0, beats: 100)) / 2.0
}

test "a soloist shares no rubato" {
  solo: Slips = [duo_slips(0.02, beats: 256)[0].filter(slip => slip.player == 1)]
  expect not is_found(solo) and most(solo) == 0.0
}

test "only the other players' later slips are ahead, and the further ones count for less" {
  stretch = [
    Slip { take_number: 0, player: 0, from: 1, beats: 1.0, seconds: 7.0 },
    Slip { take_number: 0, player: 1, from: 1, beats: 1.0, seconds: 7.0 },
    Slip { take_number: 0, player: 0, from: 2, beats: 0.5, seconds: 0.0 },
    Slip { take_number: 0, player: 1, from: 3, beats: 1.0, seconds: 1.0 },
  ]
  expect ahead(stretch).map(sums => sums[0].round_to(9)) == [0.36, 0.0, 0.3, 0.0]
}
