import ./helpers { duet, duo_delays, note }
import ./network
import ./score
import ./takes

fn gathered(notes: [Note], marks: Str, longest_note: Beats = 1) -> List<Passage> {
  connections = network.read(duo_delays)
  gather(takes.split(notes), score.read("beat,mark,name\n{marks}"), connections, longest_note)
}

test "a passage has a stretch for each take, and for each side of a pause" {
  notes = duet(9, 20, start_ms: 0) + duet(1, 12, start_ms: 20_000)
  passages = gathered(notes, "1,passage,A\n9,passage,B\n15.5,pause,\n99,passage,Unplayed")
  expect passages.map(passage => passage.name) == ["A", "B"]
  expect (passages[0].first_beat, passages[0].last_beat, passages[0].takes.size) == (1, 8, 1)
  expect (passages[1].first_beat, passages[1].last_beat, passages[1].takes.size) == (9, 20, 2)
  expect passages[0].stretches().map(stretch => stretch.size) == [16]
  expect passages[1].stretches().map(stretch => stretch.size) == [12, 8, 6]
  expect passages[1].takes.map((number, played) => (number, played.stretches.size))
    == [(0, 2), (1, 1)]
  expect passages[1].takes.map((_, played) => played.outlines.map(outline => outline.opens_take))
    == [[true, false], [false]]
}

test "a passage lists only those who play in it, even if it has no intervals" {
  passages = gathered(duet(1, 4, start_ms: 0) + [note(1, 5, 2000)], "5,passage,Solo")
  expect passages.map(passage => passage.players) == [[0, 1], [1]]
  expect passages[1].stretches().is_empty()
}

fn outlines(passage: Passage) -> List<Outline> {
  passage.takes.values().flat_map(played => copy played.outlines)
}

test "an outline has the gaps of up to 16 beats, which a stretch leaves out" {
  notes = duet(1, 2, start_ms: 0) + duet(18, 18, start_ms: 8500) + duet(35, 36, start_ms: 17_000)
  passage = gathered(notes.filter(played => played != note(1, 2, 500)), "")[0]
  expect passage.stretches()[0].map(interval => interval.from.beat) == [1, 35, 35]
  expect outlines(passage).map(outline => outline.strides) == [
    [
      Stride { player: 0, from: 1, to: 2, heard: [1] },
      Stride { player: 0, from: 2, to: 18, heard: [] },
      Stride { player: 0, from: 35, to: 36, heard: [1] },
      Stride { player: 1, from: 35, to: 36, heard: [0] },
    ],
  ]
}

test "a doubtful note is replayed, but is neither measured nor a cue" {
  notes = duet(1, 9, start_ms: 0).filter(played => played != note(1, 5, 2000)) + [note(1, 5, 2100)]
  passage = gathered(notes, "")[0]
  parts = passage.stretches()[0].group_by(interval => interval.from.player)
  expect parts[0].map(interval => interval.cues.size) == [1, 1, 1, 0, 0, 0, 1, 1]
  expect parts[1].map(interval => interval.from.beat) == [1, 2, 7, 8]
  expect outlines(passage) == outlines(gathered(duet(1, 9, start_ms: 0), "")[0])
}

test "a note that arrives after the listener's next one is due isn't a cue" {
  // Ann is heard after 20 ms, and Bo after 30.
  stretch = gathered(duet(1, 5, start_ms: 0, beat_ms: 25), "")[0].stretches()[0]
  expect stretch.map(interval => interval.cues.size) == [0, 1, 0, 1, 0, 1, 0, 1]
}

test "a note that arrives during a long one is still a cue" {
  notes = duet(1, 9, start_ms: 0, beat_ms: 25).filter(played => played.beat % 2 == 1)
  stretch = gathered(notes, "", longest_note: 2)[0].stretches()[0]
  expect stretch.map(interval => interval.cues.size) == List.filled(8, 1)
}

type Marking = unmarked | pause_on_it | pause_after_it | passage
type Plays = [Bool; 3]

// What's marked on a beat, and who plays on it in each of two takes.
data Beat { marking: Marking, takes: [Plays; 2] }
type Piece = List<Beat> where it.size <= 24

// Each direction differs, and each player is a few ms off the beat.
fn delay_ms(from: Int, to: Int) -> Int { 10 + 20 * from + 5 * to }

fn start_ms(player: Int, beat: Int) -> Int { 500 * beat + (player + 2 * beat) % 5 }

fn marks_of(piece: Piece) -> Score {
  var rows = "beat,mark,name\n-1,passage,from -1\n"
  for at, beat in piece {
    rows.add(match beat.marking {
      :unmarked => ""
      :pause_on_it => "{at},pause,\n"
      :pause_after_it => "{at}.5,pause,\n"
      :passage => "{at},passage,from {at}\n"
    })
  }

  score.read(rows)
}

// The take, the passage, the player, the beats, and how many ms late each other player was heard.
type Row = (Int, Text, Int, Int, Int, List<(Int, Int)>)

// This goes by the rules in NOTES.md, and shares no code with the program.
fn plain_rows(piece: Piece, number: Int, longest_note: Int) -> List<Row> {
  var rows = List<Row>()
  for from, beat in piece {
    passage = piece[..from + 1].find_last_where(earlier => earlier.marking == :passage) else -1
    for player in 0..3 {
      if not beat.takes[number][player] { continue }
      to = from
        + 1
        + (piece[from + 1..].find_where(later => later.takes[number][player]) else continue)
      has_pause = piece[from..to + 1].any(each_one => each_one.marking == :pause_on_it)
        or piece[from..to].any(each_one => each_one.marking == :pause_after_it)
      if has_pause or to - from > longest_note { continue }
      var heard = List<(Int, Int)>()
      for other in 0..3 {
        if other == player or not beat.takes[number][other] { continue }
        heard.push(
          (other, start_ms(other, from) + delay_ms(other, player) - start_ms(player, from))
        )
      }

      rows.push((number, "from {passage}", player, from, to, heard))
    }
  }

  rows
}

fn row_of(interval: Interval, passage: Passage) -> Row {
  (
    interval.from.time.to_int(:down) / 100,
    passage.name,
    interval.from.player,
    interval.from.beat.to_int(:down),
    interval.to.beat.to_int(:down),
    interval.cues.map(cue => (Int(cue.player), cue.lateness.units / 1000)).sorted(),
  )
}

test "every interval and cue that the rules allow is gathered once, into its own passage" (
  piece: Piece,
) {
  longest_note = each(1, 2, 20)
  var delays = "from,to,delay_ms\n", all_takes = List<Take>()
  for from in 0..3 {
    for to in 0..3 {
      if from != to { delays.add("p{from},p{to},{delay_ms(from, to)}\n") }
    }
  }

  for number in 0..2 {
    var notes = List<Note>()
    for at, beat in piece {
      for player, plays in beat.takes[number] {
        if plays {
          notes.push(note(player, at, 100_000 * number + start_ms(player, at)))
        }
      }
    }

    all_takes.append(takes.split(notes))
  }

  var rows = List<Row>()
  for passage in gather(all_takes, marks_of(piece), network.read(delays), Beats(longest_note)) {
    for stretch in passage.stretches() {
      rows.append(stretch.map(interval => row_of(interval, passage)))
    }
  }

  expect rows.sorted()
    == (plain_rows(piece, 0, longest_note) + plain_rows(piece, 1, longest_note)).sorted()
}
