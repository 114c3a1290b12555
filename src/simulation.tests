// A simulated ensemble whose following is known, for the tests to recover. It plays by the rule in
// README.md, and shares no code with the analysis.
import random
import ./network { Network }
import ./notes { Note }
import ./passages { Passage }
import ./score
import ./takes
import ./units { Beats, Position, Seconds, Time }

// follows[listener][other]
pub type Strengths = List<List<F64>>

pub fn equals(strength: F64, size: Size = 4) -> Strengths {
  List.filled_by(size, i => List.filled_by(size, j => if i == j { 0.0 } else { strength }))
}

// Player 0 follows nobody, and the others mostly follow player 0.
pub fn led_by_first() -> Strengths {
  [[0.0, 0.0, 0.0, 0.0], [0.4, 0.0, 0.1, 0.1], [0.4, 0.1, 0.0, 0.1], [0.4, 0.1, 0.1, 0.0]]
}

// What one part has in a bar of four beats.
pub table Bar | notes: Int {
  eighths     | 8
  quarters    | 4
  halves      | 2
  silent      | 0
}

// These players play one place in each bar early. `place` is in beats from the start of the bar.
pub data Early { players: List<Int>, bar: Int, place: F64, seconds: F64 }

// Player 0 plays this many grace notes before every `apart`th beat, timed from the main note.
pub data Grace { apart: Int, count: Int = 1 }

// Times are in seconds.
pub data Ensemble {
  follows: Strengths,
  later_follows: Strengths? = none,  // what they change to, halfway through
  delay_ms: Int = 30,
  extra_ms_from_first: Int = 0,  // added to the delay from player 0, but not to player 0
  spread_ms: Int = 0,  // connections are up to this much quicker or slower than `delay_ms`
  last_player_ms: Int? = none,  // replaces the delays to and from the last player
  beats: Int = 400,
  take_count: Int = 1,
  beat_lengths: List<F64> = [0.5],  // what the players intend, for each take in turn
  own_tempos: F64 = 0.0,  // how far each player's own beat typically is from that, as a share of it
  notes_per_beat: Int = 1,
  jitter: List<F64> = [0.004, 0.004, 0.004, 0.004],
  wander: F64 = 0.01,    // how far each player's inner beat strays in one beat
  bars: List<Bar> = [],  // if there are any, each part draws one of them for each phrase
  phrase_bars: Int = 1,
  last_player_beats: Int? = none,  // how long each of the last player's notes is
  click: F64 = 0.0,  // how much of their distance from a metronome everyone corrects at each note
  free_takes: Int = 0,  // how many takes are played before the metronome is turned on
  rest_chance: F64 = 0.0,
  // a resting player moves with the others, and not by their own beat
  listens_in_rests: Bool = false,
  wrong_time_chance: F64 = 0.0,  // that a note is logged early or late, which nobody hears
  wrong_time_range: (F64, F64) = (0.08, 0.2),
  drift: F64 = 0.0,        // how much longer the intended beat is by the end of a take
  rubato: F64 = 0.0,       // how far everyone bends the beat, over a phrase of 16
  free_rubato: F64 = 0.0,  // how far everyone typically bends it, with no regular phrase
  lilt: F64 = 0.0,         // how far everyone shortens one beat in three, and lengthens another
  early: Early? = none,
  grace: Grace? = none,
  gear_change: F64 = 0.0,  // how much longer the intended beat suddenly gets, halfway through
}

// Each part has its own rhythm, and every strength is 0.2.
pub fn in_bars(bars: List<Bar>) -> Ensemble {
  Ensemble { follows: equals(0.2), notes_per_beat: 2, bars }
}

// Delay barely slows them.
pub fn unsteady_led_quartet() -> Ensemble {
  Ensemble { follows: led_by_first(), jitter: List.filled(4, 0.01), beats: 256, spread_ms: 15 }
}

// The last player has whole notes and follows nobody. The others have eighths.
pub fn over_a_bass(strength: F64 = 0.6) -> Ensemble {
  var follows = equals(0.2)
  for edit row in follows { row[3] = strength }
  follows[3] = List.filled(4, 0.0)
  Ensemble { follows, beats: 256, notes_per_beat: 2, last_player_beats: 4 }
}

// The lower three play the second of every three beats early.
pub fn waltz(follows: Strengths) -> Ensemble {
  Ensemble {
    follows,
    beats: 600,
    early: Early { players: [1, 2, 3], bar: 3, place: 1.0, seconds: 0.03 },
  }
}

// Neither of them leads, but the first is less steady.
pub fn uneven_equals() -> Ensemble {
  Ensemble { follows: equals(0.25, size: 2), jitter: [0.015, 0.004], beats: 256, spread_ms: 15 }
}

// Ways of bending the tempo that all the players share, so none of them is following.
pub type Expression = rubato | lilt | gear_change

pub fn Ensemble.with_expression(self, expression: Expression) -> Ensemble {
  match expression {
    :rubato => Ensemble { ..self, rubato: 0.02 }
    :lilt => Ensemble { ..self, lilt: 0.03 }
    :gear_change => Ensemble { ..self, gear_change: 0.05 }
  }
}

fn Ensemble.ms_between(self, from: Int, to: Int) -> Int {
  if @last_player_ms is some(ms) and max(from, to) == @follows.size - 1 { return ms }
  extra = if from == 0 { @extra_ms_from_first } else { 0 }
  @delay_ms + extra + @spread_ms * ((from + 2 * to) % 3 - 1)
}

pub fn Ensemble.delays_csv(self) -> Text {
  var text = "from,to,delay_ms\n"
  for from in 0..@follows.size {
    for to in 0..@follows.size {
      if from != to { text.add("p{from},p{to},{@ms_between(from, to)}\n") }
    }
  }

  text
}

pub fn Ensemble.network(self) -> Network {
  network.read(@delays_csv()) catch e { panic("{e.message}") }
}

pub fn Ensemble.play(self, seed: Int) -> List<Note> {
  var rng = random.new(seed), played = List<Note>()
  for number in 0..@take_count { played.append(@play_take(edit rng, number)) }

  for edit note in played {
    if not rng.chance(@wrong_time_chance) { continue }
    (least, most) = @wrong_time_range
    error = (least + (most - least) * rng.float()) * if rng.chance(0.5) { 1.0 } else { -1.0 }
    note = note_at(note.player, F64(note.beat), F64(note.time) + error)
  }

  played
}

fn Ensemble.play_take(self, edit rng: random.Rng, number: Size) -> List<Note> {
  start = F64(number * (@beats + 20))
  size = @follows.size
  length = 1.0 / F64(@notes_per_beat)
  var played = List<Note>(), inner = List.filled_by(size, _ => start + 0.01 * rng.normal())
  own_extra =
    List.filled_by(size, _ => if @own_tempos > 0.0 { @own_tempos * rng.normal() } else { 0.0 })
  bar_steps = 4 * @notes_per_beat
  var notes_in_bar = List.filled(size, bar_steps), whim = 0.0
  for step in 0..@beats * @notes_per_beat {
    if step % (@phrase_bars * bar_steps) == 0 and not @bars.is_empty() {
      notes_in_bar = List.filled_by(size, _ => @bars[rng.below(@bars.size)].notes)
    }

    beat = F64(step) * length
    onsets =
      List.filled_by(size, i => inner[i] + @jitter[i] * rng.normal() - @seconds_early(i, beat))
    rests = notes_in_bar.map(count => rng.chance(@rest_chance) or count == 0)
    var sounds = List.filled_by(size, i => not rests[i] and step * notes_in_bar[i] % bar_steps == 0)
    if @last_player_beats is some(held) and step % (held * @notes_per_beat) != 0 {
      sounds[size - 1] = false
    }

    is_later = 2.0 * beat >= F64(@beats)
    follows = if is_later and @later_follows is some(later) { later } else { @follows }
    if @free_rubato > 0.0 { whim = 0.85 * whim + 0.527 * @free_rubato * rng.normal() }
    var waited = 0.0
    intended = @beat_lengths[number % @beat_lengths.size]
      + @drift * beat / F64(@beats)
      + @rubato * (beat * 0.3927).sin()
      + whim
      + @lilt * F64(step / @notes_per_beat % 3 - 1)
      + (if is_later { @gear_change } else { 0.0 })
    for i in 0..size {
      inner[i] += intended * (1.0 + own_extra[i]) * length + @wander * length.sqrt() * rng.normal()
      if not sounds[i] { continue }
      if i == 0 and @grace is some(grace) and beat > 0.0 and beat % F64(grace.apart) == 0.0 {
        for before in reverse 1..=grace.count {
          ahead = F64(before) / 8.0
          played.push(
            note_at(i, 1.0 + beat - ahead, onsets[i] - ahead * intended + 0.004 * rng.normal())
          )
        }
      }

      played.push(note_at(i, 1.0 + beat, onsets[i]))
      if number >= @free_takes {
        inner[i] += @click * (start + beat * @beat_lengths[number % @beat_lengths.size] - onsets[i])
      }

      for j in 0..size {
        if j == i or not sounds[j] { continue }
        heard = onsets[j] + F64(@ms_between(from: j, to: i)) / 1000.0
        wait = follows[i][j] * (heard - onsets[i])
        inner[i] += wait
        waited += wait
      }
    }

    if @listens_in_rests and rests.has(false) {
      for i in 0..size {
        if rests[i] {
          inner[i] += waited / F64(rests.count(is_resting => not is_resting))
        }
      }
    }
  }

  played
}

fn Ensemble.seconds_early(self, player: Int, beat: F64) -> F64 {
  some(early) = @early else return 0.0
  is_early = early.players.has(player) and (beat % F64(early.bar)).is_near(early.place, 1e-6)
  if is_early { early.seconds } else { 0.0 }
}

fn note_at(player: Size, beat: F64, seconds: F64) -> Note {
  Note {
    player,
    beat: Position(Beats.from_float(beat, :half_even) else panic("the piece is short")),
    time: Time(Seconds.from_float(seconds, :half_even) else panic("the piece is short")),
  }
}

pub fn Ensemble.passage_of(self, played: [Note]) -> Passage {
  passages.gather(takes.split(played), score.unmarked(), @network(), longest_note: 1)[0]
}

pub fn Ensemble.passage(self, seed: Int) -> Passage { @passage_of(@play(seed)) }

// What the delay really adds to each beat, in ms. The same players make the same slips, once with
// the delay and once without, and are timed from their first note in each take to their last.
pub fn Ensemble.true_slowdown(self, seed: Int) -> F64 {
  in_one_room = Ensemble {
    ..self,
    delay_ms: 0,
    extra_ms_from_first: 0,
    spread_ms: 0,
    last_player_ms: none,
  }

  1000.0 * (@seconds_per_beat(seed) - in_one_room.seconds_per_beat(seed))
}

fn Ensemble.seconds_per_beat(self, seed: Int) -> F64 {
  var rng = random.new(seed), seconds = 0.0, beats = 0.0
  for number in 0..@take_count {
    for _, part in @play_take(edit rng, number).group_by(note => note.player) {
      seconds += F64(part[part.size - 1].time - part[0].time)
      beats += F64(part[part.size - 1].beat - part[0].beat)
    }
  }

  seconds / beats
}
