// Reads when each player started each note, and where that note is in the score.
import csv
import ./network { Network }
import ./sheet { BadInput }
import ./units { Beats, Player, Position, Seconds, Time }

// `time` is when the note was played, and not when anyone else heard it.
pub data Note { player: Player, beat: Position, time: Time }

// The notes that share a clock, in any order. A recording may hold several takes.
pub data Recording { name: Text, notes: List<Note> }

data NoteRow { player: Text, beat: F64, seconds: F64, recording: Text = "" }

NoteRow is csv.Csv

pub fn read(text: Str, network: Network) -> List<Recording> {
  var by_recording = Map<Text, List<Note>>()
  for row in sheet.rows<NoteRow>(text, optional: ["recording"]) {
    cells = row.cells
    player = network.find(cells.player)
      else fail row.problem("no delays were given for the player \"{cells.player}\"")
    beat = position(cells.beat) else fail row.problem("the beat is out of range")
    time = time_from_seconds(cells.seconds) else fail row.problem("the time is out of range")
    by_recording.get_or_insert(cells.recording, []).push(Note { player, beat, time })
  }

  if by_recording.is_empty() { fail BadInput { message: "it lists no notes" } }
  by_recording.map((name, notes) => Recording { name, notes })
}

pub fn position(beat: F64) -> Position? { Position.of(try sheet.rounded<Beats>(beat)) }

fn time_from_seconds(seconds: F64) -> Time? { Time.of(try sheet.rounded<Seconds>(seconds)) }
