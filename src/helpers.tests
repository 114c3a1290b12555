// Notes for the tests of several modules.
import ./notes { Note }
import ./units { Beats, Player, Position, Seconds, Time }

pub fn note(player: Player, beat: Int, ms: Int) -> Note {
  Note { player, beat: Position(Beats(beat)), time: Time(Seconds.units(ms * 1000)) }
}

// Players 0 and 1 play each beat from `first` to `last`, exactly together.
pub fn duet(first: Int, last: Int, start_ms: Int, beat_ms: Int = 500) -> List<Note> {
  var played = List<Note>()
  for beat in first..=last {
    ms = start_ms + (beat - first) * beat_ms
    played.extend([note(0, beat, ms), note(1, beat, ms)])
  }

  played
}
