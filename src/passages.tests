import ./helpers { duet, note }
import ./network
import ./score
import ./takes

fn gathered(notes: [Note], marks: Str) -> List<Passage> {
  connections = network.read("from,to,delay_ms\nann,bo,20\nbo,ann,30\n")
  gather(takes.split(notes), score.read("beat,mark,name\n{marks}"), connections, 1)
}

test "a passage has a stretch for each take, and for each side of a pause" {
  notes = duet(9, 20, start_ms: 0) + duet(1, 12, start_ms: 20_000)
  passages = gathered(notes, "1,passage,A\n9,passage,B\n15.5,pause,\n99,passage,Unplayed")
  expect passages.map(passage => passage.name) == ["A", "B"]
  expect (passages[0].first_beat, passages[0].last_beat, passages[0].take_count) == (1, 8, 1)
  expect (passages[1].first_beat, passages[1].last_beat, passages[1].take_count) == (9, 20, 2)
  expect passages[0].stretches.map(stretch => stretch.size) == [16]
  expect passages[1].stretches.map(stretch => stretch.size) == [12, 8, 6]
}

test "a passage lists only those who play in it, even if it has no intervals" {
  passages = gathered(duet(1, 4, start_ms: 0) + [note(1, 5, 2000)], "5,passage,Solo")
  expect passages.map(passage => passage.players) == [[0, 1], [1]]
  expect passages[1].stretches.is_empty()
}

test "an outline has the gaps of up to 16 beats, which a stretch leaves out" {
  notes = duet(1, 2, start_ms: 0) + duet(18, 18, start_ms: 8500) + duet(35, 36, start_ms: 17_000)
  passage = gathered(notes.filter(played => played != note(1, 2, 500)), "")[0]
  expect passage.stretches[0].map(interval => interval.from.beat) == [1, 35, 35]
  expect passage.outlines == [
    [
      Stride { player: 0, from: 1, to: 2, heard: [1] },
      Stride { player: 0, from: 2, to: 18, heard: [] },
      Stride { player: 0, from: 35, to: 36, heard: [1] },
      Stride { player: 1, from: 35, to: 36, heard: [0] },
    ],
  ]
}

test "a doubtful note is replayed, but is neither measured nor a cue" {
  notes = duet(1, 9, start_ms: 0).filter(played => played != note(1, 5, 2000)) + [note(1, 5, 2100)]
  passage = gathered(notes, "")[0]
  parts = passage.stretches[0].group_by(interval => interval.from.player)
  expect parts[0].map(interval => interval.cues.size) == [1, 1, 1, 0, 0, 0, 1, 1]
  expect parts[1].map(interval => interval.from.beat) == [1, 2, 7, 8]
  expect passage.outlines == gathered(duet(1, 9, start_ms: 0), "")[0].outlines
}

test "a note that arrives after the listener's next one is due isn't a cue" {
  // Ann is heard after 20 ms, and Bo after 30.
  stretch = gathered(duet(1, 5, start_ms: 0, beat_ms: 25), "")[0].stretches[0]
  expect stretch.map(interval => interval.cues.size) == [0, 1, 0, 1, 0, 1, 0, 1]
}
