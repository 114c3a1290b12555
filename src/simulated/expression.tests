// Rubato, a lilt or changing tempos bring no false finding, and hide no plain one.
import /src/report {
  gives_a_pair_a_leader, has_leader, hundred_reports, is_slowed, number_after, report_of,
  times_said,
}
import /src/simulation {
  Ensemble, Manner, bending, equals, led_by_first, uneven_equals, unsteady_led_quartet,
}

test "wider margins are explained when the tempo bends, but not when it only drifts" {
  rubato = each(0.0, 0.02)
  quartet = Ensemble { follows: equals(0.2), drift: 0.05, rubato }
  printed = report_of(quartet)
  expect printed.contains("bend the tempo together") == (rubato > 0.0)
}

test "2% rubato doesn't make a leader of one of two equals" {
  expect times_said(has_leader, hundred_reports(Ensemble { ..uneven_equals(), rubato: 0.01 })) <= 5
}

test "no rubato up to 4% makes a leader of one of two equals" {
  set_time_limit(120s)
  duo = bending(uneven_equals(), each(0.0, 1.0, 1.5, 2.0, 3.0, 4.0), each(Manner.all))
  expect times_said(has_leader, hundred_reports(duo)) <= 5
}

test "1% rubato doesn't get delay blamed for slowing a led quartet" {
  set_time_limit(120s)
  expect times_said(is_slowed, hundred_reports(Ensemble {
    ..unsteady_led_quartet(),
    rubato: 0.005,
  })) <= 5
}

test "no rubato up to 4% gets delay blamed for slowing a led quartet" {
  set_time_limit(120s)
  quartet = bending(unsteady_led_quartet(), each(0.0, 1.0, 1.5, 2.0, 4.0), each(Manner.all))
  expect times_said(is_slowed, hundred_reports(quartet)) <= 5
}

test "a steady inner beat, beside which the jitter is large, brings no false finding" {
  set_time_limit(120s)
  rubato = each(0.0, 0.005, 0.01)
  expect times_said(has_leader, hundred_reports(Ensemble {
    ..uneven_equals(),
    wander: 0.005,
    rubato,
  })) <= 5

  expect times_said(is_slowed, hundred_reports(Ensemble {
    ..unsteady_led_quartet(),
    wander: 0.005,
    rubato,
  })) <= 5
}

test "a plain leader and a plain slowdown are found, with or without rubato" {
  set_time_limit(120s)
  (rubato, least_slowed) = each((0.0, 90), (0.01, 80), (0.02, 75))
  led = Ensemble { follows: led_by_first(), beats: 256, spread_ms: 15, rubato }
  expect times_said("Leader: p0,", hundred_reports(led)) >= 90
  expect times_said(is_slowed, hundred_reports(Ensemble { ..led, follows: equals(0.2) }))
    >= least_slowed
}

test "a waltz's lilt makes no leader, and hides none" {
  set_time_limit(120s)
  reports = hundred_reports(simulation.waltz(equals(0.2)))
  expect times_said(has_leader, reports) <= 5
  expect reports.count(printed => gives_a_pair_a_leader(printed)) <= 10

  led = Ensemble { ..simulation.waltz(led_by_first()), beats: each(256, 600) }
  expect times_said("Leader: p0,", hundred_reports(led)) >= 90
}

test "delay is still blamed, and nobody leads, when the players' own tempos vary by take" {
  set_time_limit(120s)
  quartet = Ensemble { follows: equals(0.2), beats: 128, take_count: 6, own_tempos: 0.02 }
  reports = hundred_reports(quartet)
  expect times_said(is_slowed, reports) >= 90
  expect reports.count(printed => gives_a_pair_a_leader(printed)) <= 10
  expect reports.count(printed => {
    (number_after("Delay:  adds", printed) - 18.0).abs()
      > number_after("±", printed.cut_text("Delay:").1 else "")
  }) <= 5
}

test "a falling tempo is pointed out, since the delay's figure leaves it out" {
  drift = each(0.0, 0.05)
  quartet = Ensemble { follows: equals(0.2), drift }
  printed = report_of(quartet)
  expect printed.contains("The tempo also keeps falling") == (drift > 0.0)
}
