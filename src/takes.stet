// Splits a recording into takes, which are played straight through with no restart or stop.
import sorted
import ./notes { Note }
import ./score { Score }
import ./units { Beats, Player, Position }

// The local tempo is judged from at least this many notes on each side.
const tempo_window = 16

// A stop spoils the pace of one note for each player, so it takes more notes to outvote a larger
// group's.
const window_per_player = 4

// A marked pause may be in a held note or a silence of up to two bars. More than that was skipped.
const longest_hold: Beats = 8

// A take is a scrap if no player has more notes in it than this.
const longest_scrap = 4

// Fewer scraps than this may just be false starts.
const many_scraps = 20

// The notes are in the order that they were played.
pub type Take { pub readonly notes: List<Note> }
  claim not @notes.is_empty()

  // Nobody goes back in the score, or plays the same beat twice.
  claim every later in 0..@notes.size {
    every earlier in 0..later {
      if @notes[earlier].player == @notes[later].player {
        @notes[earlier].beat < @notes[later].beat and @notes[earlier].time < @notes[later].time
      }
    }
  }

// The first and last positions that anyone reached.
pub fn Take.span(self) -> (Position, Position) {
  var first = @notes[0].beat, last = first
  for note in @notes {
    first = min(first, note.beat)
    last = max(last, note.beat)
  }

  (first, last)
}

// Returns false, and leaves the note out, unless it moves its player forward.
fn Take.add(edit self, note: Note) -> Bool {
  if @latest_note_like(note) is some(previous) and not advances(previous, note) { return false }
  @notes.push(note)
  true
}

fn Take.latest_note_like(self, note: Note) -> Note? {
  @notes.last_where(earlier => earlier.player == note.player)
}

fn advances(from: Note, to: Note) -> Bool { from.beat < to.beat and from.time < to.time }

// The notes may be in any order. Only the first note of a chord is kept.
pub fn split(notes: [Note], marked: Score = score.unmarked()) -> List<Take> {
  // No note is made up or moved.
  claim every found in result {
    every note in found.notes { notes.has(note) }
  }

  played = notes.sorted_by(note => (note.time, note.beat, note.player))
  paces = own_paces(played)
  var takes = List<Take>()
  for at, note in played {
    beat_length = local_beat_length(played, paces, at)
    if edit takes.last() is some(current)
        and not is_break(played[at - 1], note, beat_length, marked) {
      if current.latest_note_like(note) is some(previous)
          and is_chord(previous, note, beat_length) {
        continue
      }

      if current.add(note) { continue }
    }

    takes.push(Take { notes: [note] })
  }

  takes
}

// Notes on different clocks interrupt each other, which breaks a recording up into scraps.
pub fn seem_to_mix_clocks(found: [Take]) -> Bool {
  scraps = found.filter(played => played.is_scrap())
  scraps.size >= many_scraps and 2 * note_count(scraps) > note_count(found)
}

fn Take.is_scrap(self) -> Bool {
  @notes.group_by(note => note.player).all((_, part) => part.size <= longest_scrap)
}

fn note_count(found: [Take]) -> Int { found.sum(played => played.notes.size) }

// The group stopped or jumped if the clock and the score disagree by more than a beat, unless it
// waited at a marked pause.
fn is_break(before: Note, after: Note, beat_length: F64?, marked: Score) -> Bool {
  some(beat) = beat_length else return false
  wait = F64(after.time - before.time) - F64(after.beat - before.beat) * beat
  wait < -beat or (wait > beat and not is_hold(before.beat, after.beat, marked))
}

fn is_hold(from: Position, to: Position, marked: Score) -> Bool {
  from < to and to - from <= longest_hold and marked.pauses_between(from, to)
}

// A chord may be spread over as much as half a beat.
fn is_chord(first: Note, second: Note, beat_length: F64?) -> Bool {
  first.beat == second.beat
    and beat_length is some(beat)
    and F64(second.time - first.time) <= beat / 2.0
}

// For each note, the seconds per beat since its player's previous note, if that was earlier in the
// score.
fn own_paces(played: [Note]) -> List<F64?> {
  var latest = Map<Int, Note>(), paces = List<F64?>()
  for note in played {
    if latest.get(note.player) is some(previous) and advances(previous, note) {
      paces.push(F64(note.time - previous.time) / F64(note.beat - previous.beat))
    } else {
      paces.push(none)
    }

    latest[note.player] = note
  }

  paces
}

// A median, so that the stops that we're looking for don't sway it. It's local because one
// recording may hold both an adagio and a presto.
fn local_beat_length(played: [Note], paces: [F64?], at: Size) -> F64? {
  var window = tempo_window
  loop {
    (first, end) = (max(at - window, 0), min(at + window + 1, played.size))
    var players = List<Player>()
    for note in played[first..end] { players.push_unique(note.player) }
    needed = window_per_player * players.size
    if window >= needed {
      return (try sorted.quantiles(paces[first..end].filter_map(pace => pace), [0.5]))[0]
    }

    window = needed
  }
}
