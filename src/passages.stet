// Gathers all that was played of each passage, from every take.
import ./intervals { Interval }
import ./network { Network }
import ./notes { Note }
import ./score { Score }
import ./takes { Take }
import ./tempo { Stretch }
import ./units { Beats, Player, Position }

pub data Passage {
  name: Text,
  first_beat: Position,
  last_beat: Position,
  players: List<Player>,  // those who have a note in it, in order
  take_count: Size,
  stretches: List<Stretch>,
}

// Returns the passages that have any notes, in the score's order.
pub fn gather(
  all_takes: [Take],
  score: Score,
  network: Network,
  longest_note: Beats,
) -> List<Passage> {
  var by_number = Map<Size, Passage>()
  for played in all_takes {
    for number, notes in played.notes.group_by(note => score.passage_at(note.beat)) {
      edit passage = by_number.get_or_insert(number, unplayed(score.passage_name(number), notes[0]))
      passage.add_take(notes)
    }

    measured = intervals.measure(played, score, network, longest_note)
    for stretch in measured.chunks_by(interval => score.section_at(interval.from.beat)) {
      edit passage = by_number.get(score.passage_at(stretch[0].from.beat))
        else panic("an interval starts on a note")
      passage.stretches.push(without_late_cues(stretch))
    }
  }

  by_number.values().sorted_by(passage => passage.first_beat)
}

// Nobody can respond to a sound that arrives after their next note is due. This goes by when it was
// due and not when it was played, since keeping the cues of long intervals would fake following.
fn without_late_cues(stretch: [Interval]) -> List<Interval> {
  beat_length = tempo.beat_length(stretch)
  stretch.map(interval => {
    due = beat_length * interval.beats()
    Interval { ..interval, cues: interval.cues.filter(cue => F64(cue.lateness) < due) }
  })
}

fn unplayed(name: Str, note: Note) -> Passage {
  Passage {
    name,
    first_beat: note.beat,
    last_beat: note.beat,
    players: [],
    take_count: 0,
    stretches: [],
  }
}

fn Passage.add_take(edit self, notes: [Note]) {
  @take_count += 1
  for note in notes {
    @first_beat = min(@first_beat, note.beat)
    @last_beat = max(@last_beat, note.beat)
    @players.push_unique(note.player)
  }

  @players.sort()
}
