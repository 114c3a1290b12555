// A simulated ensemble whose following is known, for the tests to recover. It plays by the rule in
// README.md, and shares no code with the analysis.
import random
import ./network { Network }
import ./notes { Note }
import ./passages { Passage }
import ./score
import ./takes
import ./units { Beats, Position, Seconds, Time }

// follows[listener][other]
pub type Strengths = List<List<F64>>

pub fn equals(strength: F64, size: Size = 4) -> Strengths {
  List.filled_by(size, i => List.filled_by(size, j => if i == j { 0.0 } else { strength }))
}

// Player 0 follows nobody, and the others mostly follow player 0.
pub fn led_by_first() -> Strengths {
  [[0.0, 0.0, 0.0, 0.0], [0.4, 0.0, 0.1, 0.1], [0.4, 0.1, 0.0, 0.1], [0.4, 0.1, 0.1, 0.0]]
}

pub fn led_by_last() -> Strengths { led_by_first().reversed().map(row => row.reversed()) }

// What one part has in a bar of four beats.
pub table Bar | notes: Int {
  eighths     | 8
  quarters    | 4
  halves      | 2
  silent      | 0
}

// These players play some places in each bar early. A place is in beats from the start of the bar.
pub data Lilt { players: List<Int>, bar: Int, places: List<F64>, seconds_early: F64 }

// Player 0 plays this many grace notes before every `apart`th beat, timed from the main note.
pub data Grace { apart: Int, count: Int = 1 }

// Times are in seconds.
pub data Ensemble {
  follows: Strengths,
  later_follows: Strengths? = none,  // what they change to, halfway through
  delay_ms: Int = 30,
  extra_ms_from_first: Int = 0,  // added to the delay from player 0, but not to player 0
  spread_ms: Int = 0,  // connections are up to this much quicker or slower than `delay_ms`
  last_player_ms: Int? = none,  // replaces the delays to and from the last player
  beats: Int = 400,
  take_count: Int = 1,
  beat_lengths: List<F64> = [0.5],  // what the players intend, for each take in turn
  own_tempos: F64 = 0.0,  // how far each player's own beat typically is from that, as a share of it
  notes_per_beat: Int = 1,
  jitter: List<F64> = [0.004, 0.004, 0.004, 0.004],
  wander: F64 = 0.01,    // how far each player's inner beat strays in one beat
  bars: List<Bar> = [],  // if there are any, each part draws one of them for each phrase
  phrase_bars: Int = 1,
  last_player_beats: Int? = none,  // how long each of the last player's notes is
  click: F64 = 0.0,  // how much of their distance from a metronome everyone corrects at each note
  free_takes: Int = 0,  // how many takes are played before the metronome is turned on
  rest_chance: F64 = 0.0,
  // a resting player moves with the others, and not by their own beat
  listens_in_rests: Bool = false,
  wrong_time_chance: F64 = 0.0,  // that a note is logged early or late, which nobody hears
  wrong_time_range: (F64, F64) = (0.08, 0.2),
  drift: F64 = 0.0,        // how much longer the intended beat is by the end of a take
  rubato: F64 = 0.0,       // how far everyone bends the beat, over a phrase of 16
  free_rubato: F64 = 0.0,  // how far everyone typically bends it, with no regular phrase
  lilt: Lilt? = none,
  grace: Grace? = none,
  gear_change: F64 = 0.0,  // how much longer the intended beat suddenly gets, halfway through
}

// Each part has its own rhythm, and every strength is 0.2.
pub fn in_bars(bars: List<Bar>) -> Ensemble {
  Ensemble { follows: equals(0.2), notes_per_beat: 2, bars }
}

// Delay barely slows them.
pub fn unsteady_led_quartet() -> Ensemble {
  Ensemble { follows: led_by_first(), jitter: List.filled(4, 0.01), beats: 256, spread_ms: 15 }
}

// The last player has whole notes and follows nobody. The others have eighths.
pub fn over_a_bass(strength: F64 = 0.6) -> Ensemble {
  var follows = equals(0.2)
  for edit row in follows { row[3] = strength }
  follows[3] = List.filled(4, 0.0)
  Ensemble { follows, beats: 256, notes_per_beat: 2, last_player_beats: 4 }
}

// The lower three play the second of every three beats early.
pub fn waltz(follows: Strengths) -> Ensemble {
  Ensemble {
    follows,
    beats: 600,
    lilt: Lilt { players: [1, 2, 3], bar: 3, places: [1.0], seconds_early: 0.03 },
  }
}

// Neither of them leads, but the first is less steady.
pub fn uneven_equals() -> Ensemble {
  Ensemble { follows: equals(0.25, size: 2), jitter: [0.015, 0.004], beats: 256, spread_ms: 15 }
}

// Ways of bending the tempo that all the players share, so none of them is following.
pub type Expression = rubato | lilt | gear_change

// Everyone shortens the first beat of three, and lengthens the last.
fn shared_lilt(size: Size) -> Lilt {
  Lilt {
    players: List.filled_by(size, at => Int(at)),
    bar: 3,
    places: [1.0, 2.0],
    seconds_early: 0.03,
  }
}

pub fn Ensemble.with_expression(self, expression: Expression) -> Ensemble {
  match expression {
    :rubato => Ensemble { ..self, rubato: 0.02 }
    :lilt => Ensemble { ..self, lilt: shared_lilt(@follows.size) }
    :gear_change => Ensemble { ..self, gear_change: 0.05 }
  }
}

pub type Manner = plain | with_rests | in_four_takes | with_no_regular_phrase

pub fn bending(ensemble: Ensemble, percent: F64, manner: Manner) -> Ensemble {
  bent = Ensemble { ..ensemble, rubato: 0.005 * percent }
  match manner {
    :plain => bent
    :with_rests => Ensemble { ..bent, rest_chance: 0.3 }
    :in_four_takes => Ensemble { ..bent, beats: 64, take_count: 4 }
    :with_no_regular_phrase => Ensemble { ..ensemble, free_rubato: bent.rubato / 2.0.sqrt() }
  }
}

fn Ensemble.ms_between(self, from: Int, to: Int) -> Int {
  if @last_player_ms is some(ms) and max(from, to) == @follows.size - 1 { return ms }
  extra = if from == 0 { @extra_ms_from_first } else { 0 }
  @delay_ms + extra + @spread_ms * ((from + 2 * to) % 3 - 1)
}

pub fn Ensemble.delays_csv(self) -> Text {
  var text = "from,to,delay_ms\n"
  for from in 0..@follows.size {
    for to in 0..@follows.size {
      if from != to { text.add("p{from},p{to},{@ms_between(from, to)}\n") }
    }
  }

  text
}

pub fn Ensemble.network(self) -> Network {
  network.read(@delays_csv()) catch e { panic("{e.message}") }
}

pub fn Ensemble.play(self, seed: Int) -> List<Note> {
  var rng = random.new(seed), played = List<Note>()
  for number in 0..@take_count { played.append(@play_take(edit rng, number)) }

  for edit note in played {
    if not rng.chance(@wrong_time_chance) { continue }
    (least, most) = @wrong_time_range
    error = (least + (most - least) * rng.float()) * if rng.chance(0.5) { 1.0 } else { -1.0 }
    note = note_at(note.player, F64(note.beat), F64(note.time) + error)
  }

  played
}

// A take that's being played. Its lists, but for `played`, have an item for each player.
type Performance {
  ensemble: read Ensemble,
  start: F64,
  beat_length: F64,
  has_click: Bool,
  due: List<F64>,        // when the next step falls by their inner beat
  own_extra: List<F64>,  // the share by which their own beat is longer than the group's
  notes_in_bar: List<Int>,
  whim: F64 = 0.0,  // how far the free rubato now bends the beat
  played: List<Note> = [],
}

// When each player's note starts at one step, if they have one.
type Onsets = List<F64?>

// A seed's rehearsal depends on the order in which the random numbers are drawn.
fn Ensemble.play_take(self, edit rng: random.Rng, number: Size) -> List<Note> {
  start = F64(number * (@beats + 20))
  size = @follows.size
  due = List.filled_by(size, _ => start + 0.01 * rng.normal())
  own_extra =
    List.filled_by(size, _ => if @own_tempos > 0.0 { @own_tempos * rng.normal() } else { 0.0 })
  var performance = Performance {
    ensemble: self,
    start,
    beat_length: @beat_lengths[number % @beat_lengths.size],
    has_click: number >= @free_takes,
    due,
    own_extra,
    notes_in_bar: List.filled(size, @bar_steps()),
  }

  for step in 0..@beats * @notes_per_beat { performance.play_step(edit rng, step) }
  take performance.played
}

fn Ensemble.bar_steps(self) -> Int { 4 * @notes_per_beat }

fn Ensemble.is_in_second_half(self, beat: F64) -> Bool { 2.0 * beat >= F64(@beats) }

fn Performance.play_step(edit self, edit rng: random.Rng, step: Int) {
  length = 1.0 / F64(@ensemble.notes_per_beat)
  beat = F64(step) * length
  @choose_rhythms(edit rng, step)
  times = @draw_times(edit rng, beat)
  rests = @notes_in_bar.map(count => rng.chance(@ensemble.rest_chance) or count == 0)
  onsets: Onsets = List.filled_by(times.size, player => {
    if not rests[player] and @has_note(player, step) { some(times[player]) } else { none }
  })

  intended = @draw_beat_length(edit rng, beat)
  var waited = 0.0
  for player, onset in onsets {
    @keep_own_beat(edit rng, player, intended, length)
    some(time) = onset else continue
    if player == 0 { @add_grace_notes(edit rng, beat, time, intended) }
    @played.push(note_at(player, 1.0 + beat, time))
    @follow_click(player, beat, time)
    waited += @follow_others(player, beat, time, onsets)
  }

  if @ensemble.listens_in_rests { @move_resting_players(rests, waited) }
}

fn Performance.choose_rhythms(edit self, edit rng: random.Rng, step: Int) {
  bars = @ensemble.bars
  if bars.is_empty() or step % (@ensemble.phrase_bars * @ensemble.bar_steps()) != 0 { return }
  @notes_in_bar = List.filled_by(@due.size, _ => bars[rng.below(bars.size)].notes)
}

fn Performance.has_note(self, player: Size, step: Int) -> Bool {
  is_holding = player == @due.size - 1
    and @ensemble.last_player_beats is some(beats)
    and step % (beats * @ensemble.notes_per_beat) != 0
  not is_holding and step * @notes_in_bar[player] % @ensemble.bar_steps() == 0
}

// When each player would start a note on this beat.
fn Performance.draw_times(self, edit rng: random.Rng, beat: F64) -> List<F64> {
  List.filled_by(@due.size, player => {
    early = @ensemble.lilt?.seconds_early_at(player, beat) else 0.0
    @due[player] + @ensemble.jitter[player] * rng.normal() - early
  })
}

fn Lilt.seconds_early_at(self, player: Int, beat: F64) -> F64 {
  is_early = @players.has(player) and @places.any(place => (beat % F64(@bar)).is_near(place, 1e-6))
  if is_early { @seconds_early } else { 0.0 }
}

// How long everyone means this beat to be.
fn Performance.draw_beat_length(edit self, edit rng: random.Rng, beat: F64) -> F64 {
  Ensemble { beats, drift, rubato, free_rubato, gear_change, .. } = @ensemble
  if free_rubato > 0.0 { @whim = 0.85 * @whim + 0.527 * free_rubato * rng.normal() }
  @beat_length
    + drift * beat / F64(beats)
    + rubato * (beat * 0.3927).sin()
    + @whim
    + (if @ensemble.is_in_second_half(beat) { gear_change } else { 0.0 })
}

fn Performance.keep_own_beat(
  edit self,
  edit rng: random.Rng,
  player: Size,
  intended: F64,
  beats: F64,
) {
  @due[player] += intended * (1.0 + @own_extra[player]) * beats
    + @ensemble.wander * beats.sqrt() * rng.normal()
}

fn Performance.add_grace_notes(
  edit self,
  edit rng: random.Rng,
  beat: F64,
  time: F64,
  intended: F64,
) {
  some(grace) = @ensemble.grace else return
  if beat == 0.0 or beat % F64(grace.apart) != 0.0 { return }
  for before in reverse 1..=grace.count {
    ahead = F64(before) / 8.0
    @played.push(note_at(0, 1.0 + beat - ahead, time - ahead * intended + 0.004 * rng.normal()))
  }
}

fn Performance.follow_click(edit self, player: Size, beat: F64, time: F64) {
  if @has_click {
    @due[player] += @ensemble.click * (@start + beat * @beat_length - time)
  }
}

// Returns how long the listener waited in all.
fn Performance.follow_others(
  edit self,
  listener: Size,
  beat: F64,
  time: F64,
  onsets: Onsets,
) -> F64 {
  var waited = 0.0
  for other, onset in onsets {
    if other == listener { continue }
    heard = (onset else continue) + F64(@ensemble.ms_between(from: other, to: listener)) / 1000.0
    wait = @ensemble.strength(listener, other, beat) * (heard - time)
    @due[listener] += wait
    waited += wait
  }

  waited
}

fn Ensemble.strength(self, listener: Size, other: Size, beat: F64) -> F64 {
  if @is_in_second_half(beat) and @later_follows is some(later) { return later[listener][other] }
  @follows[listener][other]
}

// They move by the mean of what the others waited.
fn Performance.move_resting_players(edit self, rests: [Bool], waited: F64) {
  playing = rests.count(is_resting => not is_resting)
  if playing == 0 { return }
  for player, is_resting in rests {
    if is_resting { @due[player] += waited / F64(playing) }
  }
}

fn note_at(player: Size, beat: F64, seconds: F64) -> Note {
  Note {
    player,
    beat: Position(Beats.from_float(beat, :half_even) else panic("the piece is short")),
    time: Time(Seconds.from_float(seconds, :half_even) else panic("the piece is short")),
  }
}

pub fn Ensemble.passage_of(self, played: [Note]) -> Passage {
  passages.gather(takes.split(played), score.unmarked(), @network(), longest_note: 1)[0]
}

pub fn Ensemble.passage(self, seed: Int) -> Passage { @passage_of(@play(seed)) }

// What the delay really adds to each beat, in ms. The same players make the same slips, once with
// the delay and once without, and are timed from their first note in each take to their last.
pub fn Ensemble.true_slowdown(self, seed: Int) -> F64 {
  in_one_room = Ensemble {
    ..self,
    delay_ms: 0,
    extra_ms_from_first: 0,
    spread_ms: 0,
    last_player_ms: none,
  }

  1000.0 * (@seconds_per_beat(seed) - in_one_room.seconds_per_beat(seed))
}

fn Ensemble.seconds_per_beat(self, seed: Int) -> F64 {
  var rng = random.new(seed), seconds = 0.0, beats = 0.0
  for number in 0..@take_count {
    for _, part in @play_take(edit rng, number).group_by(note => note.player) {
      seconds += F64(part[part.size - 1].time - part[0].time)
      beats += F64(part[part.size - 1].beat - part[0].beat)
    }
  }

  seconds / beats
}
