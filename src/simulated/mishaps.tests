// Rehearsals in which the lead changes hands, a player drops out or the notes are logged wrongly.
import /src/findings { Extras }
import /src/passages
import /src/report { passage_reports, report_of, text_of, with_hint }
import /src/score
import /src/simulation { Ensemble, equals, led_by_first, led_by_last }
import /src/tempo
import /src/takes
import /src/units { Beats, Position, Time }

type DelayMs = Int where 15 <= it <= 60

test "whoever takes the lead, there's a believable figure for delay, or advice on getting one" (
  delay_ms: DelayMs,
  seed: u16,
) {
  later_follows = each(equals(0.2), led_by_last())
  quartet = Ensemble { follows: led_by_first(), later_follows, beats: 192, delay_ms, spread_ms: 15 }
  printed = report_of(quartet, seed: seed)
  if printed.contains(with_hint) { return }
  expect printed.cut_text("Delay:").1?.words().list() is some(["adds", value, "±", margin, ..])
    and value.to_float() is some(figure)
    and margin.to_float() is some(within)
    and figure - within >= -2.0 * F64(delay_ms + 15) - 1e-9
}

test "a slowdown from only some of the pairs says so" {
  quartet = Ensemble { follows: equals(0.2) }
  played = quartet.play(seed: 1).filter(found => found.player != 3 or found.beat < 10)
  expect passage_reports(quartet, played)[0].ends_with("""
    This leaves out the pairs that weren't measured.
            The margin allows for one of those players holding the others in tempo.

    """)
}

type Mistake =
  | missed(u8)
  | wrong_beat(u8, Position)
  | wrong_time(u8, Time)
  | late(u8, u8)
  | doubled(u8)

test "a rehearsal with any mistakes in it still gets a report" (
  mistakes: List<Mistake>,
  longest_note: Beats,
) {
  trio = Ensemble { follows: equals(0.2, size: 3), beats: 40 }
  var played = trio.play(seed: 1)
  for mistake in mistakes.first_items(100) {
    match mistake {
      :missed(at) => { _ = played.remove(Int(at) % played.size) }
      :wrong_beat(at, beat) => played[Int(at) % played.size].beat = beat
      :wrong_time(at, time) => played[Int(at) % played.size].time = time
      :late(at, hundredths) => {
        edit slipped = played[Int(at) % played.size]
        slipped.time =
          Time.of(slipped.time + units.Seconds.units(Int(hundredths) * 10_000)) else continue
      }
      :doubled(at) => played.push(played[Int(at) % played.size])
    }
  }

  connections = trio.network()
  [passage] = passages.gather(takes.split(played), score.unmarked(), connections, longest_note)
    else panic("an unmarked score is one passage")
  printed = text_of(passage, connections)
  expect not printed.contains("NaN") and not printed.contains("inf")

  tried = connections.with_changes("from,to,delay_ms\np0,p1,300\n")
  advised = text_of(passage, connections, Extras { tried, advice: true })
  expect advised.starts_with(printed)
  expect not advised.contains("NaN") and not advised.contains("inf")
}
