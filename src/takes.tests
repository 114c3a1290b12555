import ./helpers { duet, note }

// The first and last beat of each take.
fn spans(notes: [Note], marks: Str = "") -> Text {
  split(notes, score.read("beat,mark\n{marks}"))
    .map(each_take => {
      last = each_take.notes[each_take.notes.size - 1]
      "{each_take.notes[0].beat.to_int(:down)}-{last.beat.to_int(:down)}"
    })
    .join(" ")
}

test "going back, skipping ahead and stopping each begin a new take" {
  opening = duet(1, 20, start_ms: 0)
  expect spans(opening + duet(21, 40, start_ms: 10_000)) == "1-40"
  expect spans(opening + duet(5, 40, start_ms: 15_000)) == "1-20 5-40"
  expect spans(opening + duet(20, 40, start_ms: 10_000)) == "1-20 20-40"
  expect spans(opening + duet(25, 40, start_ms: 10_000)) == "1-20 25-40"
  expect spans(opening + duet(21, 40, start_ms: 10_600)) == "1-20 21-40"
}

test "a stop has to be longer than a beat" {
  opening = duet(1, 20, start_ms: 0)
  expect spans(opening + duet(21, 40, start_ms: 10_490)) == "1-40"
  expect spans(opening + duet(21, 40, start_ms: 10_510)) == "1-20 21-40"
}

test "a wait at a marked pause isn't a restart, but going back to it or skipping over it is" {
  opening = duet(1, 20, start_ms: 0)
  expect spans(opening + duet(21, 40, start_ms: 30_000), "20,pause") == "1-40"
  expect spans(opening + duet(28, 40, start_ms: 30_000), "20,pause") == "1-40"
  expect spans(opening + duet(29, 40, start_ms: 30_000), "20,pause") == "1-20 29-40"
  expect spans(opening + duet(25, 40, start_ms: 10_000), "20,pause") == "1-20 25-40"
  expect spans(opening + duet(20, 40, start_ms: 30_000), "20,pause") == "1-20 20-40"
  expect spans(opening + [note(2, 20, 30_000)], "20,pause") == "1-20 20-20"
  expect spans(opening + duet(21, 40, start_ms: 30_000), "19,pause") == "1-20 21-40"
}

test "a player who was resting at the stop comes back in the new take" {
  first = duet(1, 20, start_ms: 0) + [note(2, 1, 0), note(2, 2, 500)]
  second = [note(2, 3, 13_990)] + duet(3, 20, start_ms: 14_000)
  expect spans(first + second) == "1-20 3-20"
}

test "a rest for everyone, kept in time, isn't a restart" {
  expect spans(duet(1, 20, start_ms: 0) + duet(29, 40, start_ms: 14_100)) == "1-40"
}

test "a slow movement isn't split up because a longer one is fast" {
  adagio = duet(1, 20, start_ms: 0, beat_ms: 1500)
  presto = duet(1, 200, start_ms: 60_000, beat_ms: 250)
  expect spans(adagio + presto) == "1-20 1-200"
}

test "a chord counts as its first note" {
  single = duet(1, 20, start_ms: 0)
  expect split(single + [note(0, 7, 3000), note(0, 7, 3080)]) == split(single)
}

test "a note with the wrong beat is set apart" {
  stray = note(2, 400, 4600)
  expect spans(duet(1, 20, start_ms: 0) + [stray]) == "1-10 400-400 11-20"
}

test "the order of the rows doesn't matter" (notes: List<Note>) {
  expect split(notes.reversed()) == split(notes)
}

test "no note is lost, apart from the rest of a chord" (notes: List<Note>) {
  kept = split(notes).flat_map(each_take => copy each_take.notes)
  expect kept.all(found => notes.has(found))
  expect notes.all(
    given => kept.any(found => found.player == given.player and found.beat == given.beat)
  )
}

type GroupSize = Int where 1 <= it <= 60
type TakeBeats = Int where 1 <= it <= 12
type StopMs = Int where 600 <= it <= 100_000
type Scoring = together | staggered | solo_before_the_stop

test "a stop is found, and nothing else is, however many play" (
  size: GroupSize,
  beats_after: TakeBeats,
  stop_ms: StopMs,
  scoring: Scoring,
) {
  var (before, after) = (List<Note>(), List<Note>())
  for player in 0..size {
    for beat in 1..=40 + beats_after {
      if scoring == :solo_before_the_stop and player > 0 and 20 < beat <= 40 { continue }

      // A thousandth of a beat is half a ms.
      offset = if scoring == :staggered { 5 * player } else { 0 }
      var played = note(player, beat, 500 * beat + offset + if beat > 40 { stop_ms } else { 0 })
      played.beat += Beats.units(2 * offset)
      if beat > 40 { after.push(played) } else { before.push(played) }
    }
  }

  expect split(before + after).map(found => found.notes.size) == [before.size, after.size]
}
