// Gathers all that was played of each passage, from every take.
import ./intervals { Interval }
import ./network { Network }
import ./notes { Note }
import ./score { Score }
import ./takes { Take }
import ./tempo { Stretch }
import ./units { Beats, Player, Position }

// In the replay, a player keeps their own beat through a gap of up to four bars, which may be a
// held note or a rest. Through a longer one they keep their place among the others.
const longest_own_count: Beats = 16

// From one note to the same player's next, as the replay needs it. It has no times, so it can cover
// a rest without counting that as lateness.
pub data Stride { player: Player, from: Position, to: Position, heard: List<Player> }

pub data Passage {
  name: Text,
  first_beat: Position,
  last_beat: Position,
  players: List<Player>,  // those who have a note in it, in order
  take_count: Size,
  stretches: List<Stretch>,      // what can be measured
  outlines: List<List<Stride>>,  // what was played in each stretch, with its short gaps
}

// Returns the passages that have any notes, in the score's order.
pub fn gather(
  all_takes: [Take],
  score: Score,
  network: Network,
  longest_note: Beats,
) -> List<Passage> {
  var by_number = Map<Size, Passage>()
  for played in all_takes {
    for number, notes in played.notes.group_by(note => score.passage_at(note.beat)) {
      edit passage = by_number.get_or_insert(number, unplayed(score.passage_name(number), notes[0]))
      passage.add_take(notes)
    }

    found = intervals.measure(played, score, network, max(longest_note, longest_own_count))
    for section in found.chunks_by(interval => score.section_at(interval.from.beat)) {
      edit passage = by_number.get(score.passage_at(section[0].from.beat))
        else panic("an interval starts on a note")
      passage.add_section(section, longest_note)
    }
  }

  by_number.values().sorted_by(passage => passage.first_beat)
}

fn Passage.add_section(edit self, section: [Interval], longest_note: Beats) {
  var stretch = without_late_cues(section)
  @outlines.push(stretch.map(interval => Stride {
    player: interval.from.player,
    from: interval.from.beat,
    to: interval.to.beat,
    heard: interval.cues.map(cue => cue.player),
  }))

  // A longer gap may hold a rest.
  stretch.retain(interval => interval.to.beat - interval.from.beat <= longest_note)
  if not stretch.is_empty() { @stretches.push(stretch) }
}

// Nobody can respond to a sound that arrives after their next note is due. This goes by when it was
// due and not when it was played, since keeping the cues of long intervals would fake following.
fn without_late_cues(stretch: [Interval]) -> List<Interval> {
  beat_length = tempo.beat_length(stretch)
  stretch.map(interval => {
    due = beat_length * interval.beats()
    Interval { ..interval, cues: interval.cues.filter(cue => F64(cue.lateness) < due) }
  })
}

fn unplayed(name: Str, note: Note) -> Passage {
  Passage {
    name,
    first_beat: note.beat,
    last_beat: note.beat,
    players: [],
    take_count: 0,
    stretches: [],
    outlines: [],
  }
}

fn Passage.add_take(edit self, notes: [Note]) {
  @take_count += 1
  for note in notes {
    @first_beat = min(@first_beat, note.beat)
    @last_beat = max(@last_beat, note.beat)
    @players.push_unique(note.player)
  }

  @players.sort()
}
