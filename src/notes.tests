import ./helpers { duo_delays }
import ./network

fn read_duo(text: Str) -> List<Recording> { read(text, network.read(duo_delays)) }

fn refusal(text: Str) -> Text {
  _ = read_duo(text) catch e { return e.message }
  "accepted"
}

test "beats are rounded to thousandths, and times to microseconds" {
  notes =
    read_duo("player,beat,seconds\nBo,2.3333333,1800000000.25\nann,2.333,0.1234567\n")[0].notes
  expect notes[0] == Note { player: 1, beat: 2.333, time: 1_800_000_000.25 }
  expect notes[1] == Note { player: 0, beat: 2.333, time: 0.123457 }
}

test "notes are grouped by their recording" {
  recordings = read_duo("recording,player,beat,seconds\nx,ann,1,0\ny,ann,1,0\nx,bo,1,0\n")
  expect recordings.map(recording => "{recording.name} {recording.notes.size}") == ["x 2", "y 1"]
}

test refusal {
  ""                                => "it lists no notes"
  "player,beat,seconds\n"           => "it lists no notes"
  "player,beat,seconds\ncy,1,0"     => "no delays were given for the player \"cy\", on line 2"
  "player,beat,seconds\nann,1e10,0" => "the beat is out of range, on line 2"
  "player,beat,seconds\nann,1,1e11" => "the time is out of range, on line 2"
  "player,beat,seconds\nann,1,"     => "seconds: is empty, but must be a number, on line 2"
  "player,beat\nann,1"              => "seconds: there's no column with this name, on line 2"
}
