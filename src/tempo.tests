import ./helpers { note, stretch_of }

fn own_trend(stretch: Stretch) -> Trend { trends([stretch], interval => interval.seconds())[0] }

test "a steady ritardando is no timing change" {
  stretch = stretch_of(0, [500, 510, 520, 530, 540])
  line = own_trend(stretch)
  expect stretch.all(interval => line.expected_seconds(interval).is_near(interval.seconds(), 1e-9))
}

test "a long note is expected to last in proportion" {
  minim = Interval { from: note(1, 0, 0), to: note(1, 2, 1000), cues: [] }
  expect own_trend(stretch_of(0, [500, 500, 500])).expected_seconds(minim).is_near(1.0, 1e-9)
}

test "a single interval sets its own tempo" {
  stretch = stretch_of(0, [480])
  expect own_trend(stretch).expected_seconds(stretch[0]) == 0.48
}

test "short stretches share a drift, and a long one keeps its own" {
  long = stretch_of(0, List.filled_by(16, at => 500 + at))
  (quick, slow) = (stretch_of(0, [500, 510, 520]), stretch_of(0, [900, 930, 960]))
  lines = trends([quick, long, slow], interval => interval.seconds())
  expect lines.map(line => line.drift.slope().round_to(9)) == [0.02, 0.001, 0.02]
  expect lines.map(line => line.beat_length.round_to(9)) == [0.51, 0.5075, 0.93]
}

test "drift is measured within each take, and not from one to the next" {
  by_take = [500, 400].map(first => {
    List.filled_by(3, at => Length { seconds: Seconds.units(1000 * (first + 10 * at)), beats: 1 })
  })

  summary = summarize(by_take.map(lengths => lengths[..]))
  expect summary.overall.is_near(0.46, 1e-9)
  expect summary.early.is_near(0.45, 1e-9)
  expect summary.late.is_near(0.47, 1e-9)
}
