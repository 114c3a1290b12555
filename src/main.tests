// These tests run the real main on a simulated machine.
import server/scenarios { CommandResult, read_file, run_command, write_file }
import ./helpers { duo_delays }

const half_notes = """
  player,beat,seconds
  ann,1,0
  bo,1,0.01
  ann,3,1
  bo,3,1.02
  ann,5,2.01
  bo,5,2
  ann,7,3
  bo,7,3
  ann,9,4.02
  bo,9,4.01
  ann,11,5
  bo,11,5
  """

const example_files: [(Str, [u8])] = embed "../example/"
const rehearsal_files: [(Str, [u8])] = embed "../rehearsals/"

fn with_files(files: [(Str, [u8])], scene: fn()) {
  scenarios.run(main, autostart: false, files: files, scene)
}

fn with_no_files(scene: fn()) { with_files([], scene) }

// The machine starts with the delays between Ann and Bo.
fn with_duo(scene: fn()) { with_files([("delays.csv", duo_delays)], scene) }

fn with_half_notes(scene: fn()) {
  with_files([("delays.csv", duo_delays), ("notes.csv", half_notes)], scene)
}

fn with_example(scene: fn()) { with_files(example_files, scene) }

// The machine starts with the files of this folder in rehearsals/.
fn with_rehearsal(folder: Str, scene: fn()) {
  files = rehearsal_files.filter_map(((path, contents)) => {
    (try path.strip_prefix("{folder}/"), contents)
  })

  expect not files.is_empty()
  with_files(files, scene)
}

// The command prints just what's in report.txt.
fn expect_report(command: Str) {
  stdout = read_file("report.txt") else panic("the rehearsal has a report")
  expect run_command(command) == CommandResult { stdout }
}

fn refused(exit_code: u8, message: Str) -> CommandResult {
  CommandResult { exit_code, stderr: "who-follows-whom: {message}\n" }
}

test "the marks divide the report into passages" with scenarios {
  with_half_notes(() => {
    write_file("marks.csv", "beat,mark,name\n1,passage,Theme\n11,passage,Coda\n")
    lines = run_command("notes.csv delays.csv --marks marks.csv").stdout
      .lines()
      .map(line => line.words().list().join(" "))
    expect lines.filter(line => line.ends_with("1 take"))
      == ["Theme: beats 1 to 9, 1 take", "Coda: beats 11 to 11, 1 take"]
    expect lines.count(line => line.starts_with("Nothing to measure")) == 2
  })
}

test "--longest-note lets long notes be measured, but not across a pause" with scenarios {
  with_half_notes(() => {
    write_file("marks.csv", "beat,mark\n4,pause\n")
    expect run_command("notes.csv delays.csv --longest-note 1.5").stdout
      .contains("Nothing to measure")
    expect run_command("notes.csv delays.csv --longest-note 2").stdout
      .contains("ann  bo             5")
    expect run_command("notes.csv delays.csv --longest-note 2 --marks marks.csv").stdout
      .contains("ann  bo             4")
    expect run_command("notes.csv delays.csv --longest-note 0").exit_code == 2
  })
}

test "a fermata doesn't hide a tempo that falls through the take" with scenarios {
  with_duo(() => {
    var rows = "player,beat,seconds\n"
    for beat, seconds in [0.0, 0.5, 1.0, 1.5, 5.0, 5.6, 6.2, 6.8] {
      rows.add("ann,{beat},{seconds}\n")
    }

    write_file("slowing.csv", rows)
    write_file("marks.csv", "beat,mark\n3.5,pause\n")
    expect run_command("slowing.csv delays.csv --marks marks.csv").stdout.contains("""
      Whole piece: beats 0 to 7, 1 take
      Only ann plays.
      Tempo:  109.1 beats a minute (120.0 early in a take, 100.0 late).
      """)
  })
}

type MiddleBeat = Int where 26 <= it <= 34
data Fermata { after: MiddleBeat, ms: u16 }

// Two takes of 60 beats. Each slows from 120 beats a minute to 100 in its middle third.
fn slowing_takes(fermatas: [Fermata]) -> Text {
  var rows = "player,beat,seconds\n", ms = 0
  for _ in 0..2 {
    for beat in 0..=60 {
      for player in ["ann", "bo"] { rows.add("{player},{beat},{F64(ms) / 1000.0}\n") }
      ms += if beat < 30 { 500 } else { 600 }
      ms += fermatas.sum(fermata => if fermata.after == beat { Int(fermata.ms) } else { 0 })
    }
  }

  rows
}

test "marked pauses change neither the takes nor the tempo early and late in them" (
  fermatas: List<Fermata>,
) with scenarios {
  with_duo(() => {
    write_file("slowing.csv", slowing_takes(fermatas))
    marks = fermatas.map(fermata => "{fermata.after}.5,pause\n").join("")
    write_file("marks.csv", "beat,mark\n{marks}")
    printed = run_command("slowing.csv delays.csv --marks marks.csv").stdout
    expect printed.contains("(120.0 early in a take, 100.0 late)")
    expect printed.contains("Whole piece: beats 0 to 60, 2 takes")
  })
}

test "each recording has its own clock, and its takes are listed" with scenarios {
  with_duo(() => {
    write_file(
      "days.csv",
      """
        recording,player,beat,seconds
        Monday,ann,1,0
        Monday,ann,2,0.5
        Monday,ann,1,7.2
        Monday,ann,1.5,7.45
        Friday,bo,1,0
        Friday,bo,2,0.5
        """,
    )
    printed = run_command("days.csv delays.csv").stdout
    expect printed.starts_with("""
      Recording Monday
      Take  Starts at  Beats
         1      0.0 s  1 to 2
         2      7.2 s  1 to 1.5

      Recording Friday
      Take  Starts at  Beats
         1      0.0 s  1 to 2

      Whole piece: beats 1 to 2, 3 takes
      """)
    expect printed.contains("ann  bo             0")
  })
}

// The times of this many beats at 120 a minute.
fn steady(beats: Int, start_ms: Int) -> List<Int> {
  List.filled_by(beats, at => start_ms + 500 * at)
}

fn both(beats: Int, start_ms: Int) -> Text {
  part("ann", steady(beats, start_ms)) + part("bo", steady(beats, start_ms))
}

// Each recording has a name, and rows for its notes.
fn write_recordings(recordings: [(Str, Text)]) {
  named = recordings.flat_map(((name, rows)) => rows.words().map(row => "{name},{row}"))
  write_rows("notes.csv", "recording,player,beat,seconds", named.join(" "))
}

fn run_on_recordings(recordings: [(Str, Text)]) -> CommandResult {
  write_recordings(recordings)
  run_command("notes.csv delays.csv")
}

fn run_on(rows: Str) -> CommandResult { run_on_recordings([("", rows)]) }

fn refused_for_clocks(subject: Str = "the notes") -> CommandResult {
  advice = "Give each clock its own name in the `recording` column"
  refused(1, "notes.csv: {subject} don't seem to share a clock. {advice}")
}

test "two recordings that overlap are refused, unless they're named" with scenarios {
  with_duo(() => {
    expect run_on(both(32, start_ms: 1000) + both(32, start_ms: 4200)) == refused_for_clocks()
    printed = run_on_recordings([("monday", both(10, 1000)), ("tuesday", both(10, 4200))]).stdout
    expect printed.contains("Whole piece: beats 1 to 10, 2 takes")
  })
}

type ClockError = Int where 1100 <= it <= 10_000

test "however far a clock is out, its recording is refused by name" (ms: ClockError)
    with scenarios {
  with_duo(() => {
    stray = each(part("bo", steady(60, ms)), both(60, ms))
    tuesday = part("ann", steady(60, 0)) + stray
    expect run_on_recordings([("monday", both(200, 0)), ("tuesday", tuesday)])
      == refused_for_clocks("the notes of the recording \"tuesday\"")
  })
}

// Takes of these lengths, far apart, for Ann alone.
fn solo_takes(lengths: [Int]) -> Text {
  List.filled_by(lengths.size, at => part("ann", steady(lengths[at], 100_000 * at))).join("")
}

test "it takes 20 scraps of up to four notes, holding over half of the notes" with scenarios {
  with_duo(() => {
    expect run_on(solo_takes(List.filled(19, 4))).exit_code == 0
    expect run_on(solo_takes(List.filled(20, 4))) == refused_for_clocks()
    expect run_on(solo_takes(List.filled(20, 5))).exit_code == 0
    expect run_on(solo_takes(List.filled(20, 2) + [40])).exit_code == 0
    expect run_on(solo_takes(List.filled(20, 2) + [39])) == refused_for_clocks()
  })
}

type FewNotes = Int where 1 <= it <= 6
type LongTake = Int where 5 <= it <= 150
data Attempt { ann: FewNotes, bo: FewNotes }

test "a recording is refused just when most of its notes are in many scraps" (
  attempts: [Attempt; 8],
  long: LongTake,
) with scenarios {
  with_duo(() => {
    var rows = part("ann", steady(long, start_ms: 0))
    var scraps = 0, in_scraps = 0, in_longer = Int(long)
    for at, attempt in List.filled(16, Attempt { ann: 1, bo: 1 }) + attempts {
      start_ms = 100_000 * (at + 1)
      rows.add(part("ann", steady(attempt.ann, start_ms)))
      rows.add(part("bo", steady(attempt.bo, start_ms)))
      if attempt.ann <= 4 and attempt.bo <= 4 {
        scraps += 1
        in_scraps += attempt.ann + attempt.bo
      } else {
        in_longer += attempt.ann + attempt.bo
      }
    }

    expect run_on(rows).exit_code == if scraps >= 20 and in_scraps > in_longer { 1 } else { 0 }
  })
}

test "a mistake is reported with its file, and nothing else is printed" with scenarios {
  with_half_notes(() => {
    expect run_command("absent.csv delays.csv") == refused(2, "absent.csv: no such file or folder")
    expect run_command("delays.csv notes.csv") == refused(
      1,
      "notes.csv: from: there's no column with this name (no field matches 'player' or 'beat' or 'seconds'), on line 2",
    )
    expect run_command("notes.csv").exit_code == 2
  })
}

// The example was simulated at 120 beats a minute. In the Theme, the others follow violin1 by 0.5
// and each other by 0.05, and violin1 follows nobody. In the Chorale, every strength is 0.2.
test "the example gives its report" with scenarios {
  with_example(() => { expect_report("notes.csv delays.csv --marks marks.csv") })
}

test "without its marks, the example's change of lead gets no figure for delay" with scenarios {
  with_example(() => {
    expect run_command("notes.csv delays.csv").stdout.contains("""
      Delay:  its effect can't be estimated.
              If the lead or the tempo changes in this passage, mark a new passage there.

      """)
  })
}

// Rows for a part that has a note on each beat from 1, at these times in ms.
fn part(player: Str, times: [Int]) -> Text {
  List.filled_by(times.size, at => "{player},{at + 1},{F64(times[at]) / 1000.0}\n").join("")
}

// Rows may be parted by spaces.
fn write_rows(name: Str, header: Str, rows: Str) {
  write_file(name, "{header}\n{rows.replace(" ", "\n")}")
}

fn write_notes(rows: Str) { write_rows("notes.csv", "player,beat,seconds", rows) }

fn write_delays(name: Str, rows: Str) { write_rows(name, "from,to,delay_ms", rows) }

// Every delay is 30 ms.
fn write_even_delays(players: [Text]) {
  rows = players.flat_map(from => players.filter(to => to != from).map(to => "{from},{to},30"))
  write_delays("delays.csv", rows.join(" "))
}

// The report is the one that we'd get without the options, with these lines before its legend.
fn expect_added(options: Str, lines: Str, command: Str = "notes.csv delays.csv") {
  plain = run_command(command).stdout.trim_suffix("\n{report.legend}")
  expect run_command("{command} {options}")
    == CommandResult { stdout: "{plain}{lines}\n\n{report.legend}" }
}

test "trying no delay gives the undelayed tempo, and trying the same gives today's" with scenarios {
  with_rehearsal("dragging_duo", () => {
    write_delays("room.csv", "violin,cello,0 cello,violin,0")
    write_delays("same.csv", "Cello,VIOLIN,50")
    expect_added(
      "--try room.csv",
      "Tried:  delay would add 0.00 ± 0.00 ms to each beat. The tempo would be about 121.1.",
    )
    expect_added(
      "--try same.csv",
      "Tried:  delay would add 18.71 ± 11.68 ms to each beat. The tempo would be about 116.7.",
    )
  })
}

test "a tried delay that's too long for any figure gets none" with scenarios {
  with_rehearsal("dragging_duo", () => {
    write_delays("far.csv", "violin,cello,{each("5000", "1e13")}")
    expect_added("--try far.csv", "Tried:  its effect can't be estimated.")
  })
}

test "a mistake in the tried delays is reported with their file" with scenarios {
  with_half_notes(() => {
    command = "notes.csv delays.csv --try wired.csv"
    expect run_command(command) == refused(2, "wired.csv: no such file or folder")
    write_delays("wired.csv", "ann,bass,10")
    expect run_command(command)
      == refused(1, "wired.csv: the real delays don't name the player \"bass\", on line 2")
    write_delays("wired.csv", "ann,bo,10 Ann,bo,12")
    expect run_command(command)
      == refused(1, "wired.csv: the delay from Ann to bo was already given, on line 3")
  })
}

test "the timekeeper is the one who leaves the least lateness, which is rounded half up"
    with scenarios {
  with_no_files(() => {
    players = ["violin1", "violin2", "viola", "cello"]
    write_notes(players.map(player => part(player, [500, 1000, 1500, 2000])).join(""))
    write_delays(
      "delays.csv",
      """
        violin1,violin2,10 violin1,viola,20 violin1,cello,30 violin2,violin1,12 violin2,viola,25
        violin2,cello,32.5 viola,violin1,22 viola,violin2,27 viola,cello,60 cello,violin1,31
        cello,violin2,34 cello,viola,50
        """,
    )
    expect_added(
      "--advice",
      """

        Timekeeper  Plays in  Worst lateness
        violin1         100%           61 ms
        violin2         100%           67 ms
        viola           100%          110 ms
        cello           100%          110 ms

        Keep time: violin1, with everyone else following only them.
        """,
    )
  })
}

test "a timekeeper has to play in three quarters of the beats, over all takes" with scenarios {
  with_no_files(() => {
    for_all = ["violin", "viola", "cello"].map(player => {
      part(player, [500, 1000, 1500, 2000, 2500]) + part(player, [20500, 21000, 21500])
    })

    offbeats = "violin,1.5,0.75 violin,2.5,1.25 viola,6.5,3.25"
    write_notes("{for_all.join("")}{offbeats} cello,6,3 cello,7,3.5 cello,8,4 cello,4,22")
    write_delays(
      "delays.csv",
      """
        violin,viola,10 violin,cello,15 viola,violin,10 viola,cello,20.2 cello,violin,15
        cello,viola,20.2
        """,
    )
    expect_added(
      "--advice",
      """

        Timekeeper  Plays in  Worst lateness
        violin           66%           30 ms
        viola            75%           40 ms
        cello           100%           40 ms

        Keep time: viola, with everyone else following only them.
        """,
    )
  })
}

test "a solo gets no advice, and whoever sits a passage out has no part in its own" with scenarios {
  with_no_files(() => {
    write_notes("""
      viola,1,0.5000 viola,2,1.0000 viola,3,1.5000 viola,4,2.0000 violin,5,2.5000
      violin,6,3.0000 violin,7,3.5000 violin,8,4.0000 cello,8,4.0000 violin,9,4.5000
      cello,9,4.5000 cello,10,5.0000 cello,11,5.5000 cello,12,6.0000
      """)
    write_delays(
      "delays.csv",
      """
        violin,viola,90 violin,cello,20 viola,violin,90 viola,cello,90 cello,violin,30
        cello,viola,90
        """,
    )
    write_delays("wired.csv", "violin,cello,5")
    write_file("marks.csv", "beat,mark,name\n1,passage,Solo\n5,passage,Dialogue\n")
    expect_added(
      "--advice --try wired.csv",
      """
        Tried:  its effect can't be estimated.

        Timekeeper  Plays in  Worst lateness
        violin           62%           50 ms
        cello            62%           50 ms

        Keep time: nobody plays enough.
        """,
      command: "notes.csv delays.csv --marks marks.csv",
    )
  })
}

test "advice goes by the real delays, and a duo's one connection costs it all" with scenarios {
  with_rehearsal("dragging_duo", () => {
    write_delays("room.csv", "violin,cello,0 cello,violin,0")
    expect_added(
      "--try room.csv --advice",
      """
        Tried:  delay would add 0.00 ± 0.00 ms to each beat. The tempo would be about 121.1.

        A       B      Round trip  Adds to each beat
        violin  cello       80 ms   18.71 ± 11.68 ms

        Timekeeper  Plays in  Worst lateness
        violin          100%           80 ms
        cello           100%           80 ms

        Keep time: violin, with everyone else following only them.
        """,
    )
  })
}

test "one slow connection singles out neither of its players" with scenarios {
  with_rehearsal("trio_with_one_slow_connection", () => {
    expect_added(
      "--advice",
      """

        A       B      Round trip  Adds to each beat
        viola   cello      130 ms     9.92 ± 6.53 ms
        violin  viola        0 ms     0.00 ± 0.00 ms
        violin  cello        0 ms     0.00 ± 0.00 ms

        Costliest: nobody's connections clearly cost most.

        Timekeeper  Plays in  Worst lateness
        violin          100%           70 ms
        viola           100%          130 ms
        cello           100%          130 ms

        Keep time: violin, with everyone else following only them.
        """,
    )
  })
}

// The report is the one that we'd get without --summary, and then a blank line and this table.
fn expect_summary(command: Str, rows: Str) {
  plain = run_command(command).stdout
  expect run_command("{command} --summary") == CommandResult { stdout: "{plain}\n{rows}\n" }
}

// In the Chorale, violin2 has the most net following, but not clearly.
test "the example's summary is the same whether or not there's a try or advice" with scenarios {
  with_example(() => {
    write_delays("tried.csv", "violin1,cello,5 cello,violin1,5")
    expect_summary(
      "notes.csv delays.csv --marks marks.csv{each("", " --try tried.csv")}{each("", " --advice")}",
      """
        Passage  Beats      Leader   Tempo        Delay adds
        Theme    1 to 96    violin1  120.1   3.43 ± 17.81 ms
        Chorale  97 to 192  -        115.7  16.69 ± 14.65 ms
        """,
    )
  })
}

test "a figure that the Delay line withholds isn't in the summary either" with scenarios {
  with_example(() => {
    expect_summary(
      "notes.csv delays.csv",
      """
        Passage      Beats     Leader   Tempo  Delay adds
        Whole piece  1 to 192  violin1  117.3           -
        """,
    )
  })
}

test "there's no summary after a mistake in a file" with scenarios {
  with_no_files(() => {
    write_delays("delays.csv", "violin,cello,40 cello,violin,34")
    write_notes("violin,1,0.5 bass,1,0.5")
    refusal = run_command("notes.csv delays.csv")
    expect refusal.exit_code == 1 and refusal.stdout == "" and refusal.stderr.contains("bass")
    expect run_command("notes.csv delays.csv --summary") == refusal
  })
}

test "a lone passage still gets a summary" with scenarios {
  with_rehearsal("quartet_led_by_cello", () => {
    expect_summary(
      "notes.csv delays.csv",
      """
        Passage      Beats     Leader  Tempo      Delay adds
        Whole piece  1 to 160  cello   120.1  4.30 ± 8.26 ms
        """,
    )
  })
}

test "the summary shows the lead changing hands" with scenarios {
  with_rehearsal("duo_swapping_the_lead", () => {
    expect_summary(
      "notes.csv delays.csv --marks marks.csv",
      """
        Passage            Beats       Leader  Tempo        Delay adds
        Allegro            1 to 200    violin  120.1  -0.94 ± 18.23 ms
        Andante cantabile  201 to 560  cello    78.5   8.85 ± 10.78 ms
        """,
    )
  })
}

test "the summary has the real tempo and slowdown, and not the tried ones" with scenarios {
  with_rehearsal("dragging_duo_led_by_cello", () => {
    write_delays("try.csv", "violin,cello,10")
    expect_summary(
      "notes.csv delays.csv --try try.csv --advice",
      """
        Passage      Beats     Leader  Tempo       Delay adds
        Whole piece  1 to 360  cello   116.8  14.10 ± 6.43 ms
        """,
    )
  })
}

test "with an unmeasured pair, the summary has a figure for delay but no leader" with scenarios {
  with_rehearsal("trio_with_cello_in_whole_notes", () => {
    expect_summary(
      "notes.csv delays.csv",
      """
        Passage      Beats     Leader  Tempo        Delay adds
        Whole piece  1 to 120  -       116.8  14.71 ± 17.95 ms
        """,
    )
    expect run_command("notes.csv delays.csv").stdout
      .contains("(116.7 early in a take, 116.4 late)")
  })
}

test "the summary has a dash for whatever a passage doesn't give" with scenarios {
  with_no_files(() => {
    var rows = ""
    for half in 1..=16 {
      rows.add("violin,{F64(half) / 2.0},{1.0 + F64(half) / 4.0} ")
    }

    for beat in [9, 13, 17, 21, 25, 26, 27, 28, 29, 30, 31, 32] {
      for player in ["violin", "cello"] { rows.add("{player},{beat},{1.0 + F64(beat) / 2.0} ") }
    }

    write_notes(rows)
    write_delays("delays.csv", "violin,cello,40 cello,violin,34")
    write_file("marks.csv", "beat,mark,name\n9,passage,Chords\n25,passage,Coda\n")
    expect_summary(
      "notes.csv delays.csv --marks marks.csv",
      """
        Passage        Beats     Leader  Tempo  Delay adds
        Before Chords  0.5 to 8  -       120.0           -
        Chords         9 to 21   -           -           -
        Coda           25 to 32  -       120.0           -
        """,
    )
  })
}

test "passages that share a name each have a row in the summary, and an unplayed one has none"
    with scenarios {
  with_no_files(() => {
    var rows = ""
    for (day, beats_before, beat_ms) in [("monday", 16, 600), ("friday", 0, 500)] {
      for count in 1..=8 {
        for player in ["violin", "cello"] {
          rows.add("{player},{beats_before + count},{F64(count * beat_ms) / 1000.0},{day} ")
        }
      }
    }

    write_rows("notes.csv", "player,beat,seconds,recording", rows)
    write_delays("delays.csv", "violin,cello,40 cello,violin,34")
    write_file("marks.csv", "beat,mark,name\n17,passage,Minuet\n9,passage,Trio\n1,passage,Minuet\n")
    expect_summary(
      "notes.csv delays.csv --marks marks.csv",
      """
        Passage  Beats     Leader  Tempo  Delay adds
        Minuet   1 to 8    -       120.0           -
        Minuet   17 to 24  -       100.0           -
        """,
    )
  })
}

test "a minute's stop by 17 players begins a new take" with scenarios {
  with_no_files(() => {
    players = List.filled_by(17, at => "p{at + 1}")
    times = steady(6, start_ms: 500) + steady(6, start_ms: 63_500)
    write_even_delays(players)
    write_notes(players.map(player => part(player, times)).join(""))
    printed = run_command("notes.csv delays.csv").stdout
    expect printed.starts_with("""
      Take  Starts at  Beats
         1      0.5 s  1 to 6
         2     63.5 s  7 to 12

      Whole piece: beats 1 to 12, 2 takes
      """)
    expect printed.contains("Tempo:  120.0 beats a minute (120.0 early in a take, 120.0 late).")
  })
}

test "a take that starts just before the clock does starts at 0.0" with scenarios {
  with_duo(() => {
    write_notes(part("ann", [-10, 490, 990, 1490, 1990, 2490, 2990]))
    expect run_command("notes.csv delays.csv").stdout.contains("\n   1      0.0 s  1 to 7\n")
  })
}

test "the tempo counts the intervals of notes that were left out" with scenarios {
  with_duo(() => {
    times = List.filled_by(25, at => 1500 + 500 * at + if at < 20 { 0 } else { 300 })
    write_notes(part("ann", times))
    expect run_command("notes.csv delays.csv").stdout.contains("""
      Left out 2 notes around times that are far out of line, and may be wrong.
      Only ann plays.
      Tempo:  117.1 beats a minute (120.0 early in a take, 111.6 late).
      """)
  })
}

test "the tempo counts the long notes of a dotted rhythm" with scenarios {
  with_duo(() => {
    write_notes("""
      ann,1,0.5 ann,2.5,1.27 ann,3,1.5 ann,4.5,2.27 ann,5,2.5 ann,6.5,3.27 ann,7,3.5 ann,8.5,4.27
      ann,9,4.5 ann,10.5,5.27 ann,11,5.5 ann,12.5,6.27 ann,13,6.5
      """)
    expect run_command("notes.csv delays.csv").stdout
      .contains("Tempo:  120.0 beats a minute (120.0 early in a take, 120.0 late).")
  })
}

test "the tempo counts a gap of 16 beats, but none that's longer, paused or leaves the passage"
    with scenarios {
  with_duo(() => {
    write_notes("""
      bo,1,2 bo,2,2.5 bo,3,3 bo,4,3.5 bo,20,11.82 bo,21,12.32 bo,22,12.82 bo,23,13.32 bo,24,13.82
      bo,41,22.62 bo,42,23.12 bo,43,23.62 bo,44,24.12 bo,45,24.62 bo,49,28.12 bo,50,28.62
      bo,51,29.12 bo,52,29.62 bo,53,30.12 bo,61,34.28 bo,62,34.78 bo,63,35.28 bo,64,35.78
      bo,65,36.28 bo,66,36.78 bo,67,37.28
      """)
    write_file("marks.csv", "beat,mark,name\n1,passage,Recitative\n47,pause,\n57,passage,Aria\n")
    command = "notes.csv delays.csv --marks marks.csv"
    expect run_command(command).stdout
      .contains("Tempo:  117.6 beats a minute (116.5 early in a take, 120.0 late).")
    expect_summary(command, """
      Passage     Beats     Leader  Tempo  Delay adds
      Recitative  1 to 53   -       117.6           -
      Aria        61 to 67  -       120.0           -
      """)
  })
}

fn write_pauses(beats: [Int]) {
  write_rows("marks.csv", "beat,mark", beats.map(beat => "{beat},pause").join(" "))
}

test "with a pause on every seventh beat, there's no telling who follows whom" with scenarios {
  with_rehearsal("duo_pausing_every_seventh_beat", () => {
    expect run_command("notes.csv delays.csv --marks marks.csv").stdout.contains("""
      Player  Follows violin  Follows cello  Hears the others
      violin               -     can't tell        31 ms late
      cello       can't tell              -        19 ms late

      A       B      Shared notes  B follows A more by  Leader
      violin  cello            50                    -  not measured
      The pauses or restarts are too close together to tell who follows whom.

      Leader: unknown, since not every pair could be measured.
      Tempo:  118.7 beats a minute (118.6 early in a take, 119.1 late).
      Delay:  its effect can't be estimated.

      """)
  })
}

test "short stretches that hold just half of the intervals aren't given as a reason"
    with scenarios {
  with_duo(() => {
    pauses = [7, 14, 18, 26]
    times = List.filled_by(33, at => 500 * (at + 1) + 1000 * pauses.count(pause => pause <= at))
    write_notes(part("ann", times) + part("bo", times))
    write_pauses(pauses)
    expect run_command("notes.csv delays.csv --marks marks.csv").stdout
      .contains("ann  bo            24                    -  not measured\n\nLeader: unknown")
  })
}

test "parts that a machine timed and rounded to the ms show no following" with scenarios {
  with_no_files(() => {
    players: List<Text> = ["violin1", "violin2", "viola", "cello"]
    var rows = ""
    for at, player in players {
      // At 97 a minute, with each player 3.7 ms behind the last.
      micros = List.filled_by(199, beat => 60_000_000 * (beat + 1) / 97 + 3700 * at)
      rows.add(part(player, micros.map(time => (time + 500) / 1000)))
    }

    write_even_delays(players)
    write_notes(rows)
    printed = run_command("notes.csv delays.csv").stdout
    expect printed.count("can't tell") == 12
    expect printed.contains("""
      viola    cello             198                    -  not measured

      Leader: unknown, since not every pair could be measured.
      Tempo:  97.0 beats a minute (97.0 early in a take, 97.0 late).
      Delay:  its effect can't be estimated.

      "Follows"
      """)
  })
}
