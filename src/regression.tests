import random
import ./uncertainty

// A player who corrects `strength` of each error against a metronome. Their inner beat wanders by
// 10 ms a beat, and each note is off that by `jitter` seconds.
fn against_metronome(strength: F64, jitter: F64, seed: Int = 1) -> List<Observation> {
  count = 4000
  var rng = random.new(seed), inner = 0.0, onset = 0.0
  List.filled_by(count, at => {
    lateness = -onset
    inner += strength * lateness + 0.01 * rng.normal()
    next = inner + jitter * rng.normal()
    change = next - onset
    onset = next
    Observation {
      values: [1.0, lateness, change],
      is_heard: [true],
      beats: 1.0,
      is_linked: at > 0,
      context: Context { block: uncertainty.block_of(at, count) },
    }
  })
}

fn fitted_strength(observations: [Observation]) -> F64 {
  (fit(observations, controls: 1) else panic("the lateness varies")).whole[0]
}

// Strong correction looks much like jitter, so a single fit at 0.7 scatters by about 0.1.
test "the strength is recovered on average, with or without jitter" {
  strength = each(0.1, 0.3, 0.7)
  jitter = each(0.0, 0.005, 0.01)
  fitted = List.filled_by(12, seed => fitted_strength(against_metronome(strength, jitter, seed)))
  expect (math.sum(fitted) / 12.0).is_near(strength, 0.05)
}

// The jitter can't be inferred without links, and the strength errs low. README.md gives this
// limit.
test "with no links between notes, jitter would mislead it if its leak weren't taken off" {
  unlinked =
    against_metronome(0.1, jitter: 0.01).map(linked => Observation { ..linked, is_linked: false })
  expect 0.03 < fitted_strength(unlinked) <= 0.15
  expect fitted_strength(unlinked.map(row => Observation { ..row, is_heard: [false] })) > 0.18
}

test "a perfect fit is found, though it leaves no error" {
  observations = List.filled_by(40, at => {
    lateness = F64(at % 7) / 100.0
    Observation {
      values: [1.0, lateness, lateness / 4.0],
      is_heard: [true],
      beats: 1.0,
      is_linked: true,
      context: Context { block: at % 20 },
    }
  })

  expect fitted_strength(observations).is_near(0.25, 1e-9)
}

test "a predictor that varies in only one block has no fit" {
  observations = List.filled_by(40, at => {
    Observation {
      values: [1.0, if at == 5 { 0.1 } else { 0.02 }, 0.0],
      is_heard: [true],
      beats: 1.0,
      is_linked: true,
      context: Context { block: at % 20 },
    }
  })

  expect fit(observations, controls: 1) is none
}
