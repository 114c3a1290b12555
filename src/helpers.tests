// Delays, notes and strengths for the tests of several modules.
import ./fitting
import ./following { Following, Link }
import ./intervals { Interval }
import ./metronome
import ./notes { Note }
import ./passages { Passage }
import ./slowdown { Replays, Slowdown }
import ./tempo { Stretch }
import ./uncertainty { Resampled, Slack }
import ./units { Beats, Player, Position, Seconds, Time }

pub const duo_delays = "from,to,delay_ms\nann,bo,20\nbo,ann,30\n"

pub fn note(player: Player, beat: Int, ms: Int) -> Note {
  Note { player, beat: Position(Beats(beat)), time: Time(Seconds.units(ms * 1000)) }
}

// Players 0 and 1 play each beat from `first` to `last`, exactly together.
pub fn duet(first: Int, last: Int, start_ms: Int, beat_ms: Int = 500) -> List<Note> {
  var played = List<Note>()
  for beat in first..=last {
    ms = start_ms + (beat - first) * beat_ms
    played.extend([note(0, beat, ms), note(1, beat, ms)])
  }

  played
}

// One player's intervals, from beat 0.
pub fn stretch_of(player: Player, lengths_ms: [Int], beats_each: Int = 1) -> Stretch {
  var played = List<Interval>(), ms = 0
  for at, length in lengths_ms {
    from = note(player, at * beats_each, ms)
    ms += length
    played.push(Interval { from, to: note(player, (at + 1) * beats_each, ms), cues: [] })
  }

  played
}

// For a rehearsal that has just this passage.
pub fn following_in(passage: Passage) -> Following {
  fitting.estimate(passage, metronome.find([passage])[0])
}

// Exact strengths, by listener. Leaving a block out moves the one from player 3 to player 0 by
// `wobble` either way, which gives it a margin of 12.47 times that, and moves no other.
pub fn exactly(follows: [List<F64>], wobble: F64 = 0.0) -> Following {
  var links = List<Link>()
  for listener, row in follows {
    for other, whole in row {
      if other == listener { continue }
      shift = if (listener, other) == (3, 0) { wobble } else { 0.0 }
      without = List.filled_by(20, block => whole + if block % 2 == 0 { shift } else { -shift })
      strength = Resampled { whole, without, blocks_used: 20 }
      links.push(Link { listener, other, shared_notes: 100, strength: :measured(strength) })
    }
  }

  Following { links }
}

// Its margin is all from how much lower it would be with the weakest strengths.
pub fn slowdown_of(whole: F64, margin: F64) -> Slowdown {
  fitted = Resampled { whole, without: List.filled(20, whole), blocks_used: 20 }
  ms = Resampled { ..fitted, slack: Slack { below: margin } }.estimate() else panic("it's small")
  Slowdown { ms, replays: Replays { fitted, weakest: whole - margin, strongest: whole } }
}
