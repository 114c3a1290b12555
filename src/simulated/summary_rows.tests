// A passage's row in the summary says just what its own lines do.
import /src/findings { Extras }
import /src/report { TakeBeats, summary_row_of, text_of }
import /src/simulation { Ensemble, Manner, bending, equals, led_by_last }

// The row that a reader would copy out of a passage's text by hand.
fn copied_out(text: Str) -> List<Text> {
  var row: List<Text> = ["-", "-", "-", "-", "-"]
  for printed in text.lines() {
    match printed.words().list() {
      ["Whole", "piece:", "beats", first, "to", last, ..] => {
        row[0] = "Whole piece"
        row[1] = "{first} to {last.trim_suffix(",")}"
      }
      ["Leader:", leader, "ahead", ..] => row[2] = leader.trim_suffix(",")
      ["Tempo:", figure, ..] => row[3] = figure
      ["Delay:", "adds", figure, "±", margin, ..] => row[4] = "{figure} ± {margin} ms"
      else => {}
    }
  }

  row
}

test "the summary's row has just what its passage prints, whoever sits it out" (
  beats: TakeBeats,
  sits_out: [Bool; 3],
  manner: Manner,
  seed: u16,
) {
  steady_quartet = Ensemble { follows: each(equals(0.2), led_by_last()), beats, drift: 0.05 }
  quartet = bending(steady_quartet, 1.0, manner)
  played = quartet.play(seed).filter(found => found.player == 3 or not sits_out[found.player])
  if played.is_empty() { return }

  (passage, real) = (quartet.passage_of(played), quartet.network())
  expected = copied_out(text_of(passage, real))
  tried = Ensemble { ..quartet, delay_ms: 5 }.network()
  for extras in [Extras {}, Extras { tried, advice: true }] {
    expect summary_row_of(passage, real, extras) == expected
  }
}

fn summary_leader(ensemble: Ensemble, seed: Int) -> Text {
  connections = ensemble.network()
  summary_row_of(ensemble.passage(seed), connections)[2]
}

test "the summary seldom makes a leader of whichever equal has the most net following" {
  quartet = Ensemble { follows: equals(0.2), beats: 96 }
  expect List.filled_by(100, seed => summary_leader(quartet, seed)).count(cell => cell != "-") <= 1
}

test "the summary doesn't name the most followed player, if another leads them" {
  follows: simulation.Strengths = [
    [0.0, 0.3, 0.0, 0.0],
    [0.0, 0.0, 0.0, 0.0],
    [0.7, 0.0, 0.0, 0.0],
    [0.7, 0.0, 0.0, 0.0],
  ]
  expect summary_leader(Ensemble { follows, beats: 1000 }, seed: 1) == "-"
}
