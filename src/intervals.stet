// Reconstructs what each player heard at each note, and how long they then took to play the next.
import ./network { Network }
import ./notes { Note }
import ./score { Score }
import ./takes { Take }
import ./units { Beats, Player, Seconds }

// Another player's note on the same beat. `lateness` is negative if it was heard early.
pub data Cue { player: Player, lateness: Seconds }

// From one note to the same player's next, with what they heard at the first.
pub data Interval { from: Note, to: Note, cues: List<Cue> }

pub fn Interval.beats(self) -> F64 { F64(@to.beat - @from.beat) }

pub fn Interval.seconds(self) -> F64 { F64(@to.time - @from.time) }

// None if the other player has no note where the interval starts.
pub fn Interval.cue_from(self, other: Player) -> Cue? {
  @cues.first_where(cue => cue.player == other)
}

// In seconds.
pub fn Interval.lateness_of(self, other: Player) -> F64? { F64((try @cue_from(other)).lateness) }

// Both ends are one player's notes in this take, so the interval spans no restart. It touches no
// marked pause, and its cues are real.
pub spec fn is_faithful(interval: Interval, played: Take, score: Score, network: Network) -> Bool {
  played.notes.has(interval.from)
    and played.notes.has(interval.to)
    and interval.from.player == interval.to.player
    and interval.from.time < interval.to.time
    and interval.from.beat < interval.to.beat
    and (every pause in score.pauses { pause < interval.from.beat or pause > interval.to.beat })
    and has_real_cues(interval, played.notes, network)
}

// Returns the take's intervals in the score's order. A gap of more than `longest_gap` isn't one.
pub fn measure(played: Take, score: Score, network: Network, longest_gap: Beats) -> List<Interval> {
  claim every interval in result { is_faithful(interval, played, score, network) }
  claim every interval in result { interval.to.beat - interval.from.beat <= longest_gap }

  by_beat = played.notes.group_by(note => note.beat)
  var intervals = List<Interval>()
  for at, from in played.notes {
    to = played.notes[at + 1..].first_where(note => note.player == from.player) else continue
    if to.beat - from.beat > longest_gap or score.pauses_between(from.beat, to.beat) { continue }
    together = by_beat.get(from.beat) else panic("a note is among those on its own beat")
    intervals.push(Interval { from, to, cues: cues_for(from, together, network) })
  }

  intervals.sort_by(interval => (interval.from.beat, interval.from.player))
  intervals
}

// Every cue is a note that someone else really played on that beat, as it reached the listener.
spec fn has_real_cues(interval: Interval, notes: [Note], network: Network) -> Bool {
  every cue in interval.cues {
    any other in notes { is_heard_as(cue, other, interval.from, network) }
  }
}

spec fn is_heard_as(cue: Cue, other: Note, own: Note, network: Network) -> Bool {
  cue.player == other.player
    and other.player != own.player
    and other.beat == own.beat
    and network.delays.get((other.player, own.player)) is some(delay)
    and own.time + cue.lateness == other.time + delay
}

fn cues_for(own: Note, together: [Note], network: Network) -> List<Cue> {
  require every other in together { other.beat == own.beat }

  claim every cue in result {
    any other in together { is_heard_as(cue, other, own, network) }
  }

  var cues = List<Cue>()
  for other in together {
    if other.player == own.player { continue }
    arrival = other.time + network.delay(from: other.player, to: own.player)
    cues.push(Cue { player: other.player, lateness: arrival - own.time })
  }

  cues
}
