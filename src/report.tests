import ./findings { Extras }
import ./helpers { duet, note, slowdown_of }
import ./metronome
import ./network
import ./notes { Note }
import ./passages
import ./score
import ./simulation {
  Ensemble, equals, led_by_first, led_by_last, uneven_equals, unsteady_led_quartet,
}
import ./takes
import ./uncertainty { Estimate, Figure, Margin }
import ./units { Beats, Time }

// For a rehearsal that has just this passage.
fn findings_of(passage: Passage, connections: Network, extras: Extras = Extras {}) -> Findings {
  findings.analyze(passage, metronome.find([passage])[0], connections, extras)
}

fn text_of(passage: Passage, connections: Network, extras: Extras = Extras {}) -> Text {
  passage_text(findings_of(passage, connections, extras), connections)
}

fn duo_report(played: [Note], name: Str = "Theme") -> Text {
  duo = Ensemble { follows: equals(0.0, size: 2) }
  text_of(Passage { ..duo.passage_of(played), name }, duo.network())
}

test "a passage that's too short says so, and names nobody" {
  expect duo_report(duet(1, 9, start_ms: 0)) == """
    Theme: beats 1 to 9, 1 take

    Player     Follows p0     Follows p1  Hears the others
    p0                  -  too few notes        30 ms late
    p1      too few notes              -        30 ms late

    A   B   Shared notes  B follows A more by  Leader
    p0  p1             8                    -  not measured
    A pair needs 20 shared notes. Those before a gap don't count: see --longest-note.

    Leader: unknown, since not every pair could be measured.
    Tempo:  120.0 beats a minute (120.0 early in a take, 120.0 late).
    Delay:  its effect can't be estimated.

    """
}

test "a player may hear the others early, and a pair shares the notes that count for both" {
  played = List.filled_by(9, beat => note(0, beat, 500 * beat))
    + List.filled_by(5, beat => note(1, beat, 500 * beat + 40))
  lines = duo_report(played).lines()
  expect lines[3].ends_with(" 70 ms late") and lines[4].ends_with(" 10 ms early")
  expect lines[7].starts_with("p0  p1             4 ")
}

test "a solo has only a tempo" {
  expect duo_report([note(1, 1, 0), note(1, 2, 500), note(1, 3, 1100)]) == """
    Theme: beats 1 to 3, 1 take
    Only p1 plays.
    Tempo:  109.1 beats a minute (120.0 early in a take, 100.0 late).

    """
}

test "a passage of long notes points to the option for them, and its name can't move the cursor" {
  expect duo_report([note(0, 1, 0), note(0, 3, 1000)], name: "A\u{1b}[2J\nB") == """
    A\u{fffd}[2J\u{fffd}B: beats 1 to 3, 1 take
    Nothing to measure: every note is followed by a gap. See --longest-note.

    """
}

test "the notes that were left out are counted" {
  played = duet(1, 9, start_ms: 0).filter(found => found != note(1, 5, 2000)) + [note(1, 5, 2100)]
  expect duo_report(played).lines()[1]
    == "Left out 3 notes around times that are far out of line, and may be wrong."
}

test "the row is the follower, and the leader is named in the pair's row" {
  duo = Ensemble { follows: [[0.0, 0.6], [0.0, 0.0]], beats: 2000 }
  rows = report_of(duo).lines().map(row => row.words().list())
  expect rows[3] is ["p0", "-", strength, "±", ..]
    and (strength.to_float() else 0.0).is_near(0.6, 0.1)
  expect rows[7] is ["p0", "p1", "1999", _, "±", _, "p1"]
  expect rows[9] is ["Leader:", "p1,", ..]
}

const no_estimate = "Delay:  its effect can't be estimated.\n"

const with_hint = no_estimate
  + "        If the lead or the tempo changes in this passage, mark a new passage there.\n"

const steady = Tempo { overall: 0.52, early: 0.52, late: 0.52 }
const measured = Pair { first: 0, second: 1, difference: Estimate { value: 0, margin: 1 } }

fn lines_for_delay(added_ms: Estimate?, speed: Tempo, pairs: [Pair]) -> Text {
  delay_lines(findings.delay_effect(added_ms, speed, longest_delay: 0.046), pairs)
}

fn delay_verdict(value: Figure, margin: Margin) -> Text {
  lines_for_delay(Estimate { value, margin }, steady, [measured])
}

test delay_verdict {
  20, 5      => "Delay:  adds 20.00 ± 5.00 ms to each beat. That costs about 4.6 beats a minute.\n"
  5, 5       => "Delay:  adds 5.00 ± 5.00 ms to each beat. That's no clear slowdown.\n"
  -9, 5      => "Delay:  adds -9.00 ± 5.00 ms to each beat. That's no clear slowdown.\n"
  -50, 42    => "Delay:  adds -50.00 ± 42.00 ms to each beat. That's no clear slowdown.\n"
  -50, 42.01 => with_hint
  10, 102.01 => with_hint
  515, 5     => with_hint
}

test "whyever there's no figure, a new passage is suggested only if every pair was measured" {
  added_ms: Estimate? =
    each(none, Estimate { value: 515, margin: 5 }, Estimate { value: -99, margin: 5 })
  unmeasured = Pair { first: 0, second: 2, difference: none }
  expect lines_for_delay(added_ms, steady, [measured]) == with_hint
  expect lines_for_delay(added_ms, steady, [measured, unmeasured]) == no_estimate
}

type DelayMs = Int where 15 <= it <= 60

test "whoever takes the lead, there's a believable figure for delay, or advice on getting one" (
  delay_ms: DelayMs,
  seed: u16,
) {
  later_follows = each(equals(0.2), led_by_last())
  quartet = Ensemble { follows: led_by_first(), later_follows, beats: 192, delay_ms, spread_ms: 15 }
  printed = report_of(quartet, seed: seed)
  if printed.contains(with_hint) { return }
  expect printed.cut_text("Delay:").1?.words().list() is some(["adds", value, "±", margin, ..])
    and value.to_float() is some(figure)
    and margin.to_float() is some(within)
    and figure - within >= -2.0 * F64(delay_ms + 15) - 1e-9
}

test "a falling tempo is pointed out, since the delay's figure leaves it out" {
  drift = each(0.0, 0.05)
  quartet = Ensemble { follows: equals(0.2), drift }
  printed = report_of(quartet)
  expect printed.contains("The tempo also keeps falling") == (drift > 0.0)
}

test "a falling tempo isn't put down to a delay that causes no clear slowdown" {
  falling = Tempo { overall: 0.52, early: 0.5, late: 0.54 }
  expect lines_for_delay(Estimate { value: 5, margin: 5 }, falling, [])
    == "Delay:  adds 5.00 ± 5.00 ms to each beat. That's no clear slowdown.\n"
}

test "wider margins are explained when the tempo bends, but not when it only drifts" {
  rubato = each(0.0, 0.02)
  quartet = Ensemble { follows: equals(0.2), drift: 0.05, rubato }
  printed = report_of(quartet)
  expect printed.contains("bend the tempo together") == (rubato > 0.0)
}

// What's printed for each passage of these notes. `marks` has the rows of a marks file.
fn passage_reports(
  ensemble: Ensemble,
  played: [Note],
  extras: Extras = Extras {},
  marks: Str = "",
  longest_note: Beats = 1,
) -> List<Text> {
  marked = score.read("beat,mark,name\n{marks}") catch e { panic("{e.message}") }
  connections = ensemble.network()
  gathered = passages.gather(takes.split(played, marked), marked, connections, longest_note)
  click_takes = metronome.find(gathered)
  List.filled_by(gathered.size, at => {
    passage_text(findings.analyze(gathered[at], click_takes[at], connections, extras), connections)
  })
}

fn report_of(ensemble: Ensemble, extras: Extras = Extras {}, seed: Int = 1) -> Text {
  passage_reports(ensemble, ensemble.play(seed), extras)[0]
}

// The first passage's, in each of 100 rehearsals.
fn hundred_reports(
  ensemble: Ensemble,
  extras: Extras = Extras {},
  marks: Str = "",
  longest_note: Beats = 1,
) -> List<Text> {
  List.filled_by(100, seed => {
    passage_reports(ensemble, ensemble.play(seed), extras, marks, longest_note)[0]
  })
}

fn times_said(words: Str, reports: [Text]) -> Int {
  reports.count(printed => printed.contains(words))
}

const has_leader = "in net following by"
const is_slowed = "That costs about"

test "2% rubato doesn't make a leader of one of two equals" {
  expect times_said(has_leader, hundred_reports(Ensemble { ..uneven_equals(), rubato: 0.01 })) <= 5
}

test "1% rubato doesn't get delay blamed for slowing a led quartet" {
  set_time_limit(120s)
  expect times_said(is_slowed, hundred_reports(Ensemble {
    ..unsteady_led_quartet(),
    rubato: 0.005,
  })) <= 5
}

type Manner = plain | with_rests | in_four_takes | with_no_regular_phrase

fn bending(ensemble: Ensemble, percent: F64, manner: Manner) -> Ensemble {
  bent = Ensemble { ..ensemble, rubato: 0.005 * percent }
  match manner {
    :plain => bent
    :with_rests => Ensemble { ..bent, rest_chance: 0.3 }
    :in_four_takes => Ensemble { ..bent, beats: 64, take_count: 4 }
    :with_no_regular_phrase => Ensemble { ..ensemble, free_rubato: bent.rubato / 2.0.sqrt() }
  }
}

test "no rubato up to 4% makes a leader of one of two equals" {
  set_time_limit(120s)
  duo = bending(uneven_equals(), each(0.0, 1.0, 1.5, 2.0, 3.0, 4.0), each(Manner.all))
  expect times_said(has_leader, hundred_reports(duo)) <= 5
}

test "no rubato up to 4% gets delay blamed for slowing a led quartet" {
  set_time_limit(120s)
  quartet = bending(unsteady_led_quartet(), each(0.0, 1.0, 1.5, 2.0, 4.0), each(Manner.all))
  expect times_said(is_slowed, hundred_reports(quartet)) <= 5
}

test "a steady inner beat, beside which the jitter is large, brings no false finding" {
  set_time_limit(120s)
  rubato = each(0.0, 0.005, 0.01)
  expect times_said(has_leader, hundred_reports(Ensemble {
    ..uneven_equals(),
    wander: 0.005,
    rubato,
  })) <= 5

  expect times_said(is_slowed, hundred_reports(Ensemble {
    ..unsteady_led_quartet(),
    wander: 0.005,
    rubato,
  })) <= 5
}

test "a plain leader and a plain slowdown are found, with or without rubato" {
  set_time_limit(120s)
  (rubato, least_slowed) = each((0.0, 90), (0.01, 80), (0.02, 75))
  led = Ensemble { follows: led_by_first(), beats: 256, spread_ms: 15, rubato }
  expect times_said("Leader: p0,", hundred_reports(led)) >= 90
  expect times_said(is_slowed, hundred_reports(Ensemble { ..led, follows: equals(0.2) }))
    >= least_slowed
}

test "a slowdown from only some of the pairs says so" {
  quartet = Ensemble { follows: equals(0.2) }
  played = quartet.play(seed: 1).filter(found => found.player != 3 or found.beat < 10)
  expect passage_reports(quartet, played)[0].ends_with("""
    This leaves out the pairs that weren't measured.
            The margin allows for one of those players holding the others in tempo.

    """)
}

type Slip =
  | missed(u8)
  | wrong_beat(u8, Position)
  | wrong_time(u8, Time)
  | late(u8, u8)
  | doubled(u8)

test "a rehearsal with any mistakes in it still gets a report" (
  slips: List<Slip>,
  longest_note: Beats,
) {
  trio = Ensemble { follows: equals(0.2, size: 3), beats: 40 }
  var played = trio.play(seed: 1)
  for slip in slips.first_items(100) {
    match slip {
      :missed(at) => { _ = played.remove(Int(at) % played.size) }
      :wrong_beat(at, beat) => played[Int(at) % played.size].beat = beat
      :wrong_time(at, time) => played[Int(at) % played.size].time = time
      :late(at, hundredths) => {
        edit slipped = played[Int(at) % played.size]
        slipped.time =
          Time.of(slipped.time + units.Seconds.units(Int(hundredths) * 10_000)) else continue
      }
      :doubled(at) => played.push(played[Int(at) % played.size])
    }
  }

  connections = trio.network()
  [passage] = passages.gather(takes.split(played), score.unmarked(), connections, longest_note)
    else panic("an unmarked score is one passage")
  printed = text_of(passage, connections)
  expect not printed.contains("NaN") and not printed.contains("inf")

  tried = connections.with_changes("from,to,delay_ms\np0,p1,300\n")
  advised = text_of(passage, connections, Extras { tried, advice: true })
  expect advised.starts_with(printed)
  expect not advised.contains("NaN") and not advised.contains("inf")
}

test "the leader's own name is printed, when someone listed before them sits the passage out" {
  quartet = Ensemble {
    follows: [
      [0.0, 0.0, 0.0, 0.0],
      [0.0, 0.0, 0.6, 0.0],
      [0.0, 0.0, 0.0, 0.0],
      [0.0, 0.3, 0.4, 0.0],
    ],
    beats: 1000,
  }

  played = quartet.play(seed: 1).filter(found => found.player != 0)
  lines = passage_reports(quartet, played)[0].lines()
  expect lines[8..11].map(row => [row.first_bytes(6), row.last_bytes(2)].join(" "))
    == ["p1  p2 p2", "p1  p3 p1", "p2  p3 p2"]
  expect lines[12].starts_with("Leader: p2, ahead of p1 in net following by ")
}

test "a player's name can't move the cursor from any line" {
  duo = Ensemble { follows: [[0.0, 0.6], [0.0, 0.0]], beats: 1000 }
  connections = network.read("from,to,delay_ms\na\u{1b},b\u{1b},30\nb\u{1b},a\u{1b},30\n")
  printed = text_of(duo.passage(seed: 1), connections)
  expect printed.contains("Leader: b\u{fffd}, ahead of a\u{fffd} in")
  expect not printed.has('\u{1b}')
}

// A quartet's report, when all that they play from beat 51 on is put off by `ms`.
fn report_with_wait(ms: Int, marks: Str) -> Text {
  quartet = Ensemble { follows: equals(0.2), beats: 100, rest_chance: 0.1 }
  var played = quartet.play(seed: 1)
  for edit found in played {
    if found.beat >= 51 { found.time += units.Seconds.units(ms * 1000) }
  }

  [only] = passage_reports(quartet, played, marks: marks, longest_note: 4)
    else panic("there's one passage")
  only
}

test "how long a marked pause lasts makes no difference to the report" {
  marks = each("50,pause,", "50.5,pause,", "51,pause,")
  expect report_with_wait(each(30, 300, 3000), marks) == report_with_wait(0, marks)
  expect report_with_wait(30, marks: "") != report_with_wait(0, marks: "")
}

test "how long the group stops before it restarts makes no difference to the report" {
  expect report_with_wait(each(700, 1500), marks: "") == report_with_wait(60_000, marks: "")
}

// Each figure is a value and its margin. The measured beat is 520 ms.
fn tried_verdict(today: (Figure, Margin), tried: (Figure, Margin)) -> Text {
  effect = findings.tried_effect(
    Estimate { value: today.0, margin: today.1 },
    Estimate { value: tried.0, margin: tried.1 },
    steady,
    longest_delay: 0.046,
  )
  tried_line(effect).trim_prefix("Tried:  ").trim_end()
}

test tried_verdict {
  (20, 5), (10, 4)     => "delay would add 10.00 ± 4.00 ms to each beat. The tempo would be about 117.6."
  (20, 5), (0, 0)      => "delay would add 0.00 ± 0.00 ms to each beat. The tempo would be about 120.0."
  (5, 5), (85, 9)      => "delay would add 85.00 ± 9.00 ms to each beat. The tempo would be about 100.0."
  (5, 5), (9, 9)       => "delay would add 9.00 ± 9.00 ms to each beat."
  (5, 5), (-50, 42)    => "delay would add -50.00 ± 42.00 ms to each beat."
  (5, 5), (-50, 42.01) => "its effect can't be estimated."
  (20, 5), (515, 5)    => "its effect can't be estimated."
  (500, 5), (-20, 5)   => "its effect can't be estimated."
}

fn number_after(words: Str, printed: Str) -> F64 {
  word = printed.cut_text(words).1?.words().first() else panic("the words are in the report")
  word.trim_suffix(".").to_float() else panic("a number follows them")
}

test "the tried tempo is about the one that the same players reach with those delays" {
  quartet = Ensemble { follows: equals(0.2), beats: 2000, spread_ms: 15 }
  tried = each(
    Ensemble { ..quartet, delay_ms: 5, spread_ms: 0 },
    Ensemble { ..quartet, extra_ms_from_first: 60 },
  )
  reached = tried.passage(seed: 1)
  foretold = number_after("would be about", report_of(quartet, Extras { tried: tried.network() }))
  expect foretold.is_near(60.0 / tempo.beat_length(reached.stretches()[0]), 0.4)
}

test "there's no tried figure where the Delay line's is withheld, even for no delay" {
  quartet = Ensemble { follows: led_by_first(), later_follows: equals(0.2), beats: 192 }
  printed = report_of(quartet, Extras { tried: Ensemble { ..quartet, delay_ms: 0 }.network() })
  expect printed.contains(with_hint)
  expect printed.ends_with("\nTried:  its effect can't be estimated.\n")
}

test "a tried figure is judged by the longest tried delay, and not the longest real one" {
  quartet = Ensemble { follows: led_by_first(), delay_ms: 0 }
  printed = report_of(quartet, Extras { tried: Ensemble { ..quartet, delay_ms: 30 }.network() })
  expect printed.ends_with(" ms to each beat.\n")
}

const with_advice = Extras { advice: true }

test "connections are only listed where the slowdown is clear, and timekeepers always are" {
  (follows, is_clear) = each((equals(0.2), true), (led_by_first(), false))
  quartet = Ensemble { follows }
  printed = report_of(quartet, with_advice)
  expect printed.contains(is_slowed) == is_clear and printed.contains("Round trip") == is_clear
  expect printed.contains("Keep time: p0,")
}

test "a round trip is rounded once, half up, and an unmeasured pair still has one" {
  trio = network.read("from,to,delay_ms\na,b,10.25\nb,a,10.25\na,c,0.5\nc,a,0.999\nb,c,0\nc,b,0\n")
  listed = [
    Cost { first: 0, second: 2, added: slowdown_of(6.25, 4.5) },
    Cost { first: 0, second: 1, added: none },
  ]
  expect cost_table(listed, trio) == """
    A  B  Round trip  Adds to each beat
    a  c        1 ms     6.25 ± 4.50 ms
    a  b       21 ms       not measured

    """
}

test "a player with slow connections is usually named, and often is despite rubato" {
  set_time_limit(120s)
  (rubato, least) = each((0.0, 80), (0.01, 45))
  quartet = Ensemble { follows: equals(0.2), beats: 1000, delay_ms: 12, last_player_ms: 55, rubato }
  expect times_said(
    "Costliest: p3's connections, ahead of p",
    hundred_reports(quartet, with_advice),
  ) >= least
}

test "with all delays alike, someone is seldom named" {
  set_time_limit(120s)
  even = Ensemble { follows: equals(0.2), beats: 1000 }
  quartet =
    each(even, Ensemble { ..even, beats: 256, jitter: [0.015, 0.004, 0.004, 0.004], rubato: 0.005 })
  expect times_said("connections, ahead of", hundred_reports(quartet, with_advice)) <= 5
}

test "advice has the players' own names, which can't move the cursor" {
  quartet = Ensemble { follows: equals(0.2), beats: 1000, delay_ms: 12, last_player_ms: 55 }
  played = quartet.play(seed: 1).filter(found => found.player != 0)
  connections = network.read(quartet.delays_csv().replace("p", "\u{1b}"))
  printed = text_of(quartet.passage_of(played), connections, with_advice)
  expect printed.contains("\n\nCostliest: \u{fffd}3's connections, ahead of \u{fffd}")
  expect printed.contains("\n\nKeep time: \u{fffd}1,")
  expect not printed.has('\u{1b}')
}

test "the costliest is given with their closest rival" {
  closest = Contest { player: 2, rival: 1, lead: Estimate { value: 8.1, margin: 6.2 } }
  expect costliest_line(closest, ["violin", "viola", "cello"])
    == "Costliest: cello's connections, ahead of viola's by 8.10 ± 6.20 ms.\n"
}

type Length = Int where 2 <= it <= 200

test "each option only adds its own lines, whether or not the other is given" (
  beats: Length,
  tried_ms: u8,
  manner: Manner,
  seed: u16,
) {
  even = Ensemble { follows: equals(0.3, size: 3), beats, spread_ms: 15, drift: 0.05 }
  trio = bending(even, each(0.0, 4.0), manner)
  (passage, real) = (trio.passage(seed), trio.network())
  tried = Ensemble { ..trio, last_player_ms: Int(tried_ms) }.network()
  plain = text_of(passage, real)
  trying = text_of(passage, real, Extras { tried })
  expect trying.starts_with(plain) and trying.contains("Tried:") == plain.contains("Delay:")
  expect text_of(passage, real, with_advice).strip_prefix(plain) is some(advice)
    and text_of(passage, real, Extras { tried, advice: true }) == trying + advice
}

// The beat grows from 500 ms to 600, and delay adds 18. Without it, the mean tempo would be 109.1.
test "a falling tempo is neither won back by trying no delay, nor put down to a connection" {
  duo = Ensemble { follows: equals(0.6, size: 2), beats: 2000, drift: 0.1 }
  extras = Extras { tried: Ensemble { ..duo, delay_ms: 0 }.network(), advice: true }
  printed = report_of(duo, extras)
  expect number_after("would be about", printed).is_near(109.1, 0.4)
  expect number_after(" 60 ms", printed).is_near(18.0, 2.0)
}

// The row that a reader would copy out of a passage's text by hand.
fn copied_out(text: Str) -> List<Text> {
  var row: List<Text> = ["-", "-", "-", "-", "-"]
  for printed in text.lines() {
    match printed.words().list() {
      ["Whole", "piece:", "beats", first, "to", last, ..] => {
        row[0] = "Whole piece"
        row[1] = "{first} to {last.trim_suffix(",")}"
      }
      ["Leader:", leader, "ahead", ..] => row[2] = leader.trim_suffix(",")
      ["Tempo:", figure, ..] => row[3] = figure
      ["Delay:", "adds", figure, "±", margin, ..] => row[4] = "{figure} ± {margin} ms"
      else => {}
    }
  }

  row
}

test "the summary's row has just what its passage prints, whoever sits it out" (
  beats: Length,
  sits_out: [Bool; 3],
  manner: Manner,
  seed: u16,
) {
  steady_quartet = Ensemble { follows: each(equals(0.2), led_by_last()), beats, drift: 0.05 }
  quartet = bending(steady_quartet, 1.0, manner)
  played = quartet.play(seed).filter(found => found.player == 3 or not sits_out[found.player])
  if played.is_empty() { return }

  (passage, real) = (quartet.passage_of(played), quartet.network())
  expected = copied_out(text_of(passage, real))
  tried = Ensemble { ..quartet, delay_ms: 5 }.network()
  for extras in [Extras {}, Extras { tried, advice: true }] {
    expect summary_row(findings_of(passage, real, extras), real.players) == expected
  }
}

fn summary_leader(ensemble: Ensemble, seed: Int) -> Text {
  connections = ensemble.network()
  summary_row(findings_of(ensemble.passage(seed), connections), connections.players)[2]
}

test "the summary seldom makes a leader of whichever equal has the most net following" {
  quartet = Ensemble { follows: equals(0.2), beats: 96 }
  expect List.filled_by(100, seed => summary_leader(quartet, seed)).count(cell => cell != "-") <= 1
}

test "the summary doesn't name the most followed player, if another leads them" {
  follows: simulation.Strengths = [
    [0.0, 0.3, 0.0, 0.0],
    [0.0, 0.0, 0.0, 0.0],
    [0.7, 0.0, 0.0, 0.0],
    [0.7, 0.0, 0.0, 0.0],
  ]
  expect summary_leader(Ensemble { follows, beats: 1000 }, seed: 1) == "-"
}

test "the summary has a passage's name as its heading does, and no name can move the cursor" {
  duo = Ensemble { follows: [[0.0, 0.6], [0.0, 0.0]], beats: 1000 }
  connections = network.read(duo.delays_csv().replace("p", "\u{1b}"))
  passage = Passage { ..duo.passage(seed: 1), name: "A\n\u{200f}B" }
  found = findings_of(passage, connections)
  expect passage_text(found, connections).starts_with("A\u{fffd}\u{fffd}B: beats 1 to 1000,")
  expect summary_table([found], connections.players).lines() is [_, row]
    and row.starts_with("A\u{fffd}\u{fffd}B     1 to 1000  \u{fffd}1  ")
}

test "a take's start is given to the nearest tenth, with a sign only if that's below zero" {
  ms = each(-160..=160)
  if ms.abs() % 100 == 50 { return }
  tenths = (ms + 50).floor_div(100)
  row = takes_text("", takes.split([note(0, 1, ms)])).lines()[1]
  expect row.words().get(1) == "{if tenths < 0 { "-" } else { "" }}0.{tenths.abs()}"
}

type Gap = Int where 1 <= it <= 16
type Wait = Int where -200 <= it <= 200
data Step { beats: Gap, late_ms: Wait }

test "the tempo is the beats that were played over the time that they took, whatever is measured" (
  steps: List<Step>,
) {
  var played = List.filled_by(40, at => note(0, at, 500 * at)), beat = 39, ms = 19_500
  for step in steps.first_items(12) {
    // Each is followed by two beats in time, so that none passes for a new tempo.
    ms += step.late_ms
    for beats in [Int(step.beats), 1, 1] {
      beat += beats
      ms += 500 * beats
      played.push(note(0, beat, ms))
    }
  }

  expect number_after("Tempo:", duo_report(played)).is_near(60_000.0 * F64(beat) / F64(ms), 0.051)
}

fn gives_a_pair_a_leader(printed: Str) -> Bool {
  printed.lines().any(row => row.words().list() is [_, _, _, _, "±", _, _])
}

test "however close the pauses or the restarts are, equals seldom get a leader" {
  set_time_limit(120s)
  beats_apart = each(3, 4, 5, 7, 8, 12)
  marks = List.filled_by(400 / beats_apart, at => "{beats_apart * (at + 1)},pause,\n").join("")
  paused = hundred_reports(Ensemble { follows: equals(0.2) }, marks: marks)
  expect paused.count(printed => gives_a_pair_a_leader(printed)) <= 10

  restarting = Ensemble { follows: equals(0.2), beats: beats_apart, take_count: 400 / beats_apart }
  expect hundred_reports(restarting).count(printed => gives_a_pair_a_leader(printed)) <= 10
}

type Intervals = Int where 1 <= it <= 8

test "strengths are withheld, and the reason given, just when most intervals are in short stretches" (
  lengths: [Intervals; 8],
  third_joins_in: Bool,
) {
  trio = Ensemble { follows: equals(0.2, size: 3), beats: lengths.sum(length => length + 1) }
  var marks = "", beat = 0, in_short = 0, total = 0
  for at, length in lengths {
    beat += length + 1
    marks.add("{beat}.5,pause,\n")
    count = 2 * length + if at == 0 and third_joins_in { 1 } else { 0 }
    total += count
    if length <= 5 { in_short += count }
  }

  played =
    trio.play(seed: 1).filter(found => found.player < 2 or third_joins_in and found.beat <= 2)
  printed = passage_reports(trio, played, marks: marks)[0]
  has_enough_notes = lengths.sum(length => Int(length)) >= 20
  is_withheld = has_enough_notes and 2 * in_short > total
  expect printed.contains("not measured\nThe pauses or restarts are too close") == is_withheld
  expect printed.count("can't tell") == if is_withheld { 2 } else { 0 }
}

test "delay isn't blamed when a cello in whole notes holds the tempo" {
  set_time_limit(120s)
  reports = hundred_reports(simulation.over_a_bass(), longest_note: each(1, 4))
  expect times_said(is_slowed, reports) <= 5
  expect reports.all(printed => number_after("Tempo:", printed).is_near(119.9, 0.7))
}

test "delay isn't blamed when a player holds the tempo, however few and far off their notes are" {
  set_time_limit(120s)
  bass = simulation.over_a_bass()
  quartet = each(
    simulation.over_a_bass(strength: 0.3),
    simulation.over_a_bass(strength: 1.0),
    Ensemble { ..bass, delay_ms: 50 },
    Ensemble { ..bass, rest_chance: 0.1 },
    Ensemble { ..bass, last_player_beats: 8, notes_per_beat: 1 },
    Ensemble { ..bass, last_player_beats: 8, notes_per_beat: 1, beats: 128 },
    Ensemble { ..bass, notes_per_beat: 1, beats: 72 },
  )
  reports = hundred_reports(quartet, longest_note: each(1, 8))
  expect times_said(is_slowed, reports) <= 5
}

test "delay is still blamed, and nobody leads, when the players' own tempos vary by take" {
  set_time_limit(120s)
  quartet = Ensemble { follows: equals(0.2), beats: 128, take_count: 6, own_tempos: 0.02 }
  reports = hundred_reports(quartet)
  expect times_said(is_slowed, reports) >= 90
  expect reports.count(printed => gives_a_pair_a_leader(printed)) <= 10
  expect reports.count(printed => {
    (number_after("Delay:  adds", printed) - 18.0).abs()
      > number_after("±", printed.cut_text("Delay:").1 else "")
  }) <= 5
}

test "a waltz's lilt makes no leader, and hides none" {
  set_time_limit(120s)
  reports = hundred_reports(simulation.waltz(equals(0.2)))
  expect times_said(has_leader, reports) <= 5
  expect reports.count(printed => gives_a_pair_a_leader(printed)) <= 10

  led = Ensemble { ..simulation.waltz(led_by_first()), beats: each(256, 600) }
  expect times_said("Leader: p0,", hundred_reports(led)) >= 90
}

test "delay isn't blamed when everyone plays to a metronome, nor is a tried one" {
  set_time_limit(120s)
  (click, strength) = each((0.5, 0.0), (0.4, 0.1))
  quartet = Ensemble { follows: equals(strength), click, beats: 600 }
  expect times_said(is_slowed, hundred_reports(quartet)) <= 5

  tried = Ensemble { ..quartet, delay_ms: each(0, 60) }.network()
  expect times_said("The tempo would be", hundred_reports(quartet, Extras { tried })) <= 5
}

test "the report says which takes kept to a metronome, and blames no bending for it" {
  (free_takes, which) = each((0, ""), (1, " in 2 of the 3 takes"))
  quartet = Ensemble { follows: equals(0.2), click: 0.5, take_count: 3, free_takes }
  printed = report_of(quartet)
  expect printed.ends_with(
    "\nThe beat is as steady as a metronome's{which}, and delay can't slow that.\n"
  )
  expect printed.contains(is_slowed) == (free_takes > 0)
}

test "a metronome is found in a take that the marks cut into short passages" {
  set_time_limit(120s)
  (click, least, most) = each((0.4, 0, 6), (0.0, 60, 120))
  quartet = Ensemble { follows: equals(0.2), click, beats: 600 }
  marks = List.filled_by(6, at => "{100 * at + 1},passage,P{at}\n").join("")
  var blamed = 0
  for seed in 0..20 {
    blamed += times_said(is_slowed, passage_reports(quartet, quartet.play(seed), marks: marks))
  }

  expect least <= blamed <= most
}

test "delay isn't blamed when the player who holds the tempo has grace notes" {
  set_time_limit(120s)
  quartet = Ensemble { follows: led_by_first(), beats: 600, grace: simulation.Grace { apart: 4 } }
  expect times_said(is_slowed, hundred_reports(quartet)) <= 5
}
