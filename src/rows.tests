import ./helpers { note }

test "a row has the interval's length, who was heard, how late, and the timing change" {
  cues: List<intervals.Cue> = [intervals.Cue { player: 2, lateness: -0.25 }]
  interval = Interval { from: note(0, 1, 0), to: note(0, 3, 1000), cues }
  context = Context { block: 7 }
  expect observations([Step { interval, change: 0.125, context }], partners: [1, 2]) == [
    Observation {
      values: [2.0, 0.0, 0.0, 1.0, 0.0, -0.25, 0.125],
      is_heard: [false, true],
      beats: 2.0,
      is_linked: false,
      context,
    },
  ]
}
