// The report's wording, and helpers for the tests in simulated/, which check what it says of
// simulated rehearsals.
import ./findings { Extras }
import ./helpers { duet, note, slowdown_of }
import ./metronome
import ./network
import ./notes { Note }
import ./passages
import ./score
import ./simulation { Ensemble, equals }
import ./takes
import ./uncertainty { Estimate, Figure, Margin }
import ./units { Beats }

pub const has_leader = "in net following by"
pub const is_slowed = "That costs about"

const no_estimate = "Delay:  its effect can't be estimated.\n"

pub const with_hint = no_estimate
  + "        If the lead or the tempo changes in this passage, mark a new passage there.\n"

pub type TakeBeats = Int where 2 <= it <= 200

// For a rehearsal that has just this passage.
fn findings_of(passage: Passage, connections: Network, extras: Extras = Extras {}) -> Findings {
  findings.analyze(passage, metronome.find([passage])[0], connections, extras)
}

pub fn text_of(passage: Passage, connections: Network, extras: Extras = Extras {}) -> Text {
  passage_text(findings_of(passage, connections, extras), connections)
}

pub fn summary_row_of(
  passage: Passage,
  connections: Network,
  extras: Extras = Extras {},
) -> List<Text> {
  summary_row(findings_of(passage, connections, extras), connections.players)
}

pub fn duo_report(played: [Note], name: Str = "Theme") -> Text {
  duo = Ensemble { follows: equals(0.0, size: 2) }
  text_of(Passage { ..duo.passage_of(played), name }, duo.network())
}

// What's printed for each passage of these notes. `marks` has the rows of a marks file.
pub fn passage_reports(
  ensemble: Ensemble,
  played: [Note],
  extras: Extras = Extras {},
  marks: Str = "",
  longest_note: Beats = 1,
) -> List<Text> {
  marked = score.read("beat,mark,name\n{marks}") catch e { panic("{e.message}") }
  connections = ensemble.network()
  gathered = passages.gather(takes.split(played, marked), marked, connections, longest_note)
  click_takes = metronome.find(gathered)
  List.filled_by(gathered.size, at => {
    passage_text(findings.analyze(gathered[at], click_takes[at], connections, extras), connections)
  })
}

pub fn report_of(ensemble: Ensemble, extras: Extras = Extras {}, seed: Int = 1) -> Text {
  passage_reports(ensemble, ensemble.play(seed), extras)[0]
}

// The first passage's, in each of 100 rehearsals.
pub fn hundred_reports(
  ensemble: Ensemble,
  extras: Extras = Extras {},
  marks: Str = "",
  longest_note: Beats = 1,
) -> List<Text> {
  List.filled_by(100, seed => {
    passage_reports(ensemble, ensemble.play(seed), extras, marks, longest_note)[0]
  })
}

pub fn times_said(words: Str, reports: [Text]) -> Int {
  reports.count(printed => printed.contains(words))
}

pub fn number_after(words: Str, printed: Str) -> F64 {
  word = printed.cut_text(words).1?.words().first() else panic("the words are in the report")
  word.trim_suffix(".").to_float() else panic("a number follows them")
}

pub fn gives_a_pair_a_leader(printed: Str) -> Bool {
  printed.lines().any(row => row.words().list() is [_, _, _, _, "±", _, _])
}

test "a take's start is given to the nearest tenth, with a sign only if that's below zero" {
  ms = each(-160..=160)
  if ms.abs() % 100 == 50 { return }
  tenths = (ms + 50).floor_div(100)
  row = takes_text("", takes.split([note(0, 1, ms)])).lines()[1]
  expect row.words().get(1) == "{if tenths < 0 { "-" } else { "" }}0.{tenths.abs()}"
}

test "a passage that's too short says so, and names nobody" {
  expect duo_report(duet(1, 9, start_ms: 0)) == """
    Theme: beats 1 to 9, 1 take

    Player     Follows p0     Follows p1  Hears the others
    p0                  -  too few notes        30 ms late
    p1      too few notes              -        30 ms late

    A   B   Shared notes  B follows A more by  Leader
    p0  p1             8                    -  not measured
    A pair needs 20 shared notes. Those before a gap don't count: see --longest-note.

    Leader: unknown, since not every pair could be measured.
    Tempo:  120.0 beats a minute (120.0 early in a take, 120.0 late).
    Delay:  its effect can't be estimated.

    """
}

test "a solo has only a tempo" {
  expect duo_report([note(1, 1, 0), note(1, 2, 500), note(1, 3, 1100)]) == """
    Theme: beats 1 to 3, 1 take
    Only p1 plays.
    Tempo:  109.1 beats a minute (120.0 early in a take, 100.0 late).

    """
}

test "the notes that were left out are counted" {
  played = duet(1, 9, start_ms: 0).filter(found => found != note(1, 5, 2000)) + [note(1, 5, 2100)]
  expect duo_report(played).lines()[1]
    == "Left out 3 notes around times that are far out of line, and may be wrong."
}

test "a player may hear the others early, and a pair shares the notes that count for both" {
  played = List.filled_by(9, beat => note(0, beat, 500 * beat))
    + List.filled_by(5, beat => note(1, beat, 500 * beat + 40))
  lines = duo_report(played).lines()
  expect lines[3].ends_with(" 70 ms late") and lines[4].ends_with(" 10 ms early")
  expect lines[7].starts_with("p0  p1             4 ")
}

test "the row is the follower, and the leader is named in the pair's row" {
  duo = Ensemble { follows: [[0.0, 0.6], [0.0, 0.0]], beats: 2000 }
  rows = report_of(duo).lines().map(row => row.words().list())
  expect rows[3] is ["p0", "-", strength, "±", ..]
    and (strength.to_float() else 0.0).is_near(0.6, 0.1)
  expect rows[7] is ["p0", "p1", "1999", _, "±", _, "p1"]
  expect rows[9] is ["Leader:", "p1,", ..]
}

test "the leader's own name is printed, when someone listed before them sits the passage out" {
  quartet = Ensemble {
    follows: [
      [0.0, 0.0, 0.0, 0.0],
      [0.0, 0.0, 0.6, 0.0],
      [0.0, 0.0, 0.0, 0.0],
      [0.0, 0.3, 0.4, 0.0],
    ],
    beats: 1000,
  }

  played = quartet.play(seed: 1).filter(found => found.player != 0)
  lines = passage_reports(quartet, played)[0].lines()
  expect lines[8..11].map(row => [row.first_bytes(6), row.last_bytes(2)].join(" "))
    == ["p1  p2 p2", "p1  p3 p1", "p2  p3 p2"]
  expect lines[12].starts_with("Leader: p2, ahead of p1 in net following by ")
}

const steady = Tempo { overall: 0.52, early: 0.52, late: 0.52 }
const measured = Pair { first: 0, second: 1, difference: Estimate { value: 0, margin: 1 } }

fn lines_for_delay(added_ms: Estimate?, speed: Tempo, pairs: [Pair]) -> Text {
  delay_lines(findings.delay_effect(added_ms, speed, longest_delay: 0.046), pairs)
}

fn delay_verdict(value: Figure, margin: Margin) -> Text {
  lines_for_delay(Estimate { value, margin }, steady, [measured])
}

test delay_verdict {
  20, 5      => "Delay:  adds 20.00 ± 5.00 ms to each beat. That costs about 4.6 beats a minute.\n"
  5, 5       => "Delay:  adds 5.00 ± 5.00 ms to each beat. That's no clear slowdown.\n"
  -9, 5      => "Delay:  adds -9.00 ± 5.00 ms to each beat. That's no clear slowdown.\n"
  -50, 42    => "Delay:  adds -50.00 ± 42.00 ms to each beat. That's no clear slowdown.\n"
  -50, 42.01 => with_hint
  10, 102.01 => with_hint
  515, 5     => with_hint
}

test "whyever there's no figure, a new passage is suggested only if every pair was measured" {
  added_ms: Estimate? =
    each(none, Estimate { value: 515, margin: 5 }, Estimate { value: -99, margin: 5 })
  unmeasured = Pair { first: 0, second: 2, difference: none }
  expect lines_for_delay(added_ms, steady, [measured]) == with_hint
  expect lines_for_delay(added_ms, steady, [measured, unmeasured]) == no_estimate
}

test "a falling tempo isn't put down to a delay that causes no clear slowdown" {
  falling = Tempo { overall: 0.52, early: 0.5, late: 0.54 }
  expect lines_for_delay(Estimate { value: 5, margin: 5 }, falling, [])
    == "Delay:  adds 5.00 ± 5.00 ms to each beat. That's no clear slowdown.\n"
}

// Each figure is a value and its margin. The measured beat is 520 ms.
fn tried_verdict(today: (Figure, Margin), tried: (Figure, Margin)) -> Text {
  effect = findings.tried_effect(
    Estimate { value: today.0, margin: today.1 },
    Estimate { value: tried.0, margin: tried.1 },
    steady,
    longest_delay: 0.046,
  )
  tried_line(effect).trim_prefix("Tried:  ").trim_end()
}

test tried_verdict {
  (20, 5), (10, 4)     => "delay would add 10.00 ± 4.00 ms to each beat. The tempo would be about 117.6."
  (20, 5), (0, 0)      => "delay would add 0.00 ± 0.00 ms to each beat. The tempo would be about 120.0."
  (5, 5), (85, 9)      => "delay would add 85.00 ± 9.00 ms to each beat. The tempo would be about 100.0."
  (5, 5), (9, 9)       => "delay would add 9.00 ± 9.00 ms to each beat."
  (5, 5), (-50, 42)    => "delay would add -50.00 ± 42.00 ms to each beat."
  (5, 5), (-50, 42.01) => "its effect can't be estimated."
  (20, 5), (515, 5)    => "its effect can't be estimated."
  (500, 5), (-20, 5)   => "its effect can't be estimated."
}

test "a round trip is rounded once, half up, and an unmeasured pair still has one" {
  trio = network.read("from,to,delay_ms\na,b,10.25\nb,a,10.25\na,c,0.5\nc,a,0.999\nb,c,0\nc,b,0\n")
  listed = [
    Cost { first: 0, second: 2, added: slowdown_of(6.25, 4.5) },
    Cost { first: 0, second: 1, added: none },
  ]
  expect cost_table(listed, trio) == """
    A  B  Round trip  Adds to each beat
    a  c        1 ms     6.25 ± 4.50 ms
    a  b       21 ms       not measured

    """
}

test "the costliest is given with their closest rival" {
  closest = Contest { player: 2, rival: 1, lead: Estimate { value: 8.1, margin: 6.2 } }
  expect costliest_line(closest, ["violin", "viola", "cello"])
    == "Costliest: cello's connections, ahead of viola's by 8.10 ± 6.20 ms.\n"
}

test "a passage of long notes points to the option for them, and its name can't move the cursor" {
  expect duo_report([note(0, 1, 0), note(0, 3, 1000)], name: "A\u{1b}[2J\nB") == """
    A\u{fffd}[2J\u{fffd}B: beats 1 to 3, 1 take
    Nothing to measure: every note is followed by a gap. See --longest-note.

    """
}

test "a player's name can't move the cursor from any line" {
  duo = Ensemble { follows: [[0.0, 0.6], [0.0, 0.0]], beats: 1000 }
  connections = network.read("from,to,delay_ms\na\u{1b},b\u{1b},30\nb\u{1b},a\u{1b},30\n")
  printed = text_of(duo.passage(seed: 1), connections)
  expect printed.contains("Leader: b\u{fffd}, ahead of a\u{fffd} in")
  expect not printed.has('\u{1b}')
}

test "advice has the players' own names, which can't move the cursor" {
  quartet = Ensemble { follows: equals(0.2), beats: 1000, delay_ms: 12, last_player_ms: 55 }
  played = quartet.play(seed: 1).filter(found => found.player != 0)
  connections = network.read(quartet.delays_csv().replace("p", "\u{1b}"))
  printed = text_of(quartet.passage_of(played), connections, Extras { advice: true })
  expect printed.contains("\n\nCostliest: \u{fffd}3's connections, ahead of \u{fffd}")
  expect printed.contains("\n\nKeep time: \u{fffd}1,")
  expect not printed.has('\u{1b}')
}

test "the summary has a passage's name as its heading does, and no name can move the cursor" {
  duo = Ensemble { follows: [[0.0, 0.6], [0.0, 0.0]], beats: 1000 }
  connections = network.read(duo.delays_csv().replace("p", "\u{1b}"))
  passage = Passage { ..duo.passage(seed: 1), name: "A\n\u{200f}B" }
  found = findings_of(passage, connections)
  expect passage_text(found, connections).starts_with("A\u{fffd}\u{fffd}B: beats 1 to 1000,")
  expect summary_table([found], connections.players).lines() is [_, row]
    and row.starts_with("A\u{fffd}\u{fffd}B     1 to 1000  \u{fffd}1  ")
}
