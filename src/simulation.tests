// A simulated ensemble whose following is known, for the tests to recover. It plays by the rule in
// README.md, and shares no code with the analysis.
import random
import ./network { Network }
import ./notes { Note }
import ./passages { Passage }
import ./score
import ./takes
import ./units { Beats, Position, Seconds, Time }

// follows[listener][other]
pub type Strengths = List<List<F64>>

pub fn equals(strength: F64, size: Size = 4) -> Strengths {
  List.filled_by(size, i => List.filled_by(size, j => if i == j { 0.0 } else { strength }))
}

// Player 0 follows nobody, and the others mostly follow player 0.
pub fn led_by_first() -> Strengths {
  [[0.0, 0.0, 0.0, 0.0], [0.4, 0.0, 0.1, 0.1], [0.4, 0.1, 0.0, 0.1], [0.4, 0.1, 0.1, 0.0]]
}

// Times are in seconds, and the players intend a beat to last half of one.
pub data Ensemble {
  follows: Strengths,
  delay_ms: Int = 30,
  extra_ms_from_first: Int = 0,  // added to the delay from player 0, but not to player 0
  beats: Int = 400,
  take_count: Int = 1,
  notes_per_beat: Int = 1,
  jitter: List<F64> = [0.004, 0.004, 0.004, 0.004],
  rest_chance: F64 = 0.0,
  drift: F64 = 0.0,   // how much longer the intended beat is by the end of a take
  rubato: F64 = 0.0,  // how far everyone bends the beat, over a phrase of 16
}

fn Ensemble.ms_from(self, from: Int) -> Int {
  @delay_ms + if from == 0 { @extra_ms_from_first } else { 0 }
}

pub fn Ensemble.delays_csv(self) -> Text {
  var text = "from,to,delay_ms\n"
  for from in 0..@follows.size {
    for to in 0..@follows.size {
      if from != to { text.add("p{from},p{to},{@ms_from(from)}\n") }
    }
  }

  text
}

pub fn Ensemble.network(self) -> Network {
  network.read(@delays_csv()) catch e { panic("{e.message}") }
}

pub fn Ensemble.play(self, seed: Int) -> List<Note> {
  var rng = random.new(seed), played = List<Note>()
  for number in 0..@take_count {
    played.append(@play_take(edit rng, start: F64(number * (@beats + 20))))
  }

  played
}

fn Ensemble.play_take(self, edit rng: random.Rng, start: F64) -> List<Note> {
  size = @follows.size
  length = 1.0 / F64(@notes_per_beat)
  var played = List<Note>(), inner = List.filled_by(size, _ => start + 0.01 * rng.normal())
  for step in 0..@beats * @notes_per_beat {
    beat = F64(step) * length
    onsets = List.filled_by(size, i => inner[i] + @jitter[i] * rng.normal())
    sounds = List.filled_by(size, _ => not rng.chance(@rest_chance))
    intended = 0.5 + @drift * beat / F64(@beats) + @rubato * (beat * 0.3927).sin()
    for i in 0..size {
      inner[i] += intended * length + 0.01 * length.sqrt() * rng.normal()
      if not sounds[i] { continue }
      played.push(note_at(i, 1.0 + beat, onsets[i]))
      for j in 0..size {
        heard = onsets[j] + F64(@ms_from(j)) / 1000.0
        if j != i and sounds[j] { inner[i] += @follows[i][j] * (heard - onsets[i]) }
      }
    }
  }

  played
}

fn note_at(player: Size, beat: F64, seconds: F64) -> Note {
  Note {
    player,
    beat: Position(Beats.from_float(beat, :half_even) else panic("the piece is short")),
    time: Time(Seconds.from_float(seconds, :half_even) else panic("the piece is short")),
  }
}

pub fn Ensemble.passage_of(self, played: [Note]) -> Passage {
  passages.gather(takes.split(played), score.unmarked(), @network(), longest_note: 1)[0]
}

pub fn Ensemble.passage(self, seed: Int) -> Passage { @passage_of(@play(seed)) }
