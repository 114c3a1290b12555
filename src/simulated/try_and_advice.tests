// What --try and --advice add.
import /src/findings { Extras }
import /src/report {
  TakeBeats, hundred_reports, is_slowed, number_after, report_of, text_of, times_said, with_hint,
}
import /src/simulation { Ensemble, Manner, bending, equals, led_by_first }
import /src/tempo

const with_advice = Extras { advice: true }

test "the tried tempo is about the one that the same players reach with those delays" {
  quartet = Ensemble { follows: equals(0.2), beats: 2000, spread_ms: 15 }
  tried = each(
    Ensemble { ..quartet, delay_ms: 5, spread_ms: 0 },
    Ensemble { ..quartet, extra_ms_from_first: 60 },
  )
  reached = tried.passage(seed: 1)
  foretold = number_after("would be about", report_of(quartet, Extras { tried: tried.network() }))
  expect foretold.is_near(60.0 / tempo.beat_length(reached.stretches()[0]), 0.4)
}

test "there's no tried figure where the Delay line's is withheld, even for no delay" {
  quartet = Ensemble { follows: led_by_first(), later_follows: equals(0.2), beats: 192 }
  printed = report_of(quartet, Extras { tried: Ensemble { ..quartet, delay_ms: 0 }.network() })
  expect printed.contains(with_hint)
  expect printed.ends_with("\nTried:  its effect can't be estimated.\n")
}

test "a tried figure is judged by the longest tried delay, and not the longest real one" {
  quartet = Ensemble { follows: led_by_first(), delay_ms: 0 }
  printed = report_of(quartet, Extras { tried: Ensemble { ..quartet, delay_ms: 30 }.network() })
  expect printed.ends_with(" ms to each beat.\n")
}

test "connections are only listed where the slowdown is clear, and timekeepers always are" {
  (follows, is_clear) = each((equals(0.2), true), (led_by_first(), false))
  quartet = Ensemble { follows }
  printed = report_of(quartet, with_advice)
  expect printed.contains(is_slowed) == is_clear and printed.contains("Round trip") == is_clear
  expect printed.contains("Keep time: p0,")
}

test "a player with slow connections is usually named, and often is despite rubato" {
  set_time_limit(120s)
  (rubato, least) = each((0.0, 80), (0.01, 45))
  quartet = Ensemble { follows: equals(0.2), beats: 1000, delay_ms: 12, last_player_ms: 55, rubato }
  expect times_said(
    "Costliest: p3's connections, ahead of p",
    hundred_reports(quartet, with_advice),
  ) >= least
}

test "with all delays alike, someone is seldom named" {
  set_time_limit(120s)
  even = Ensemble { follows: equals(0.2), beats: 1000 }
  quartet =
    each(even, Ensemble { ..even, beats: 256, jitter: [0.015, 0.004, 0.004, 0.004], rubato: 0.005 })
  expect times_said("connections, ahead of", hundred_reports(quartet, with_advice)) <= 5
}

test "each option only adds its own lines, whether or not the other is given" (
  beats: TakeBeats,
  tried_ms: u8,
  manner: Manner,
  seed: u16,
) {
  even = Ensemble { follows: equals(0.3, size: 3), beats, spread_ms: 15, drift: 0.05 }
  trio = bending(even, each(0.0, 4.0), manner)
  (passage, real) = (trio.passage(seed), trio.network())
  tried = Ensemble { ..trio, last_player_ms: Int(tried_ms) }.network()
  plain = text_of(passage, real)
  trying = text_of(passage, real, Extras { tried })
  expect trying.starts_with(plain) and trying.contains("Tried:") == plain.contains("Delay:")
  expect text_of(passage, real, with_advice).strip_prefix(plain) is some(advice)
    and text_of(passage, real, Extras { tried, advice: true }) == trying + advice
}

// The beat grows from 500 ms to 600, and delay adds 18. Without it, the mean tempo would be 109.1.
test "a falling tempo is neither won back by trying no delay, nor put down to a connection" {
  duo = Ensemble { follows: equals(0.6, size: 2), beats: 2000, drift: 0.1 }
  extras = Extras { tried: Ensemble { ..duo, delay_ms: 0 }.network(), advice: true }
  printed = report_of(duo, extras)
  expect number_after("would be about", printed).is_near(109.1, 0.4)
  expect number_after(" 60 ms", printed).is_near(18.0, 2.0)
}
