// Gathers all that was played of each passage, from every take.
import ./intervals { Interval }
import ./network { Network }
import ./notes { Note }
import ./outliers { Doubtful }
import ./score { Score }
import ./takes { Take }
import ./tempo { Stretch }
import ./units { Beats, Player, Position }

// In the replay, a player keeps their own beat through a gap of up to four bars, which may be a
// held note or a rest. Through a longer one they keep their place among the others.
const longest_own_count: Beats = 16

// From one note to the same player's next, as the replay needs it. It has no times, so it can cover
// a rest without counting that as lateness.
pub data Stride { player: Player, from: Position, to: Position, heard: List<Player> }

pub data Passage {
  name: Text,
  first_beat: Position,
  last_beat: Position,
  players: List<Player>,  // those who have a note in it, in order
  take_count: Size,
  stretches: List<Stretch>,      // what can be measured
  outlines: List<List<Stride>>,  // what was played in each stretch, with its short gaps
  doubtful_count: Int,           // how many notes aren't measured, since their times may be wrong
}

// Returns the passages that have any notes, in the score's order.
pub fn gather(
  all_takes: [Take],
  score: Score,
  network: Network,
  longest_note: Beats,
) -> List<Passage> {
  var by_number = Map<Size, Passage>(), sections = Map<Size, List<Stretch>>()
  for played in all_takes {
    for number, notes in played.notes.group_by(note => score.passage_at(note.beat)) {
      edit passage = by_number.get_or_insert(number, unplayed(score.passage_name(number), notes[0]))
      passage.add_take(notes)
    }

    found = intervals.measure(played, score, network, max(longest_note, longest_own_count))
    for section in found.chunks_by(interval => score.section_at(interval.from.beat)) {
      number = score.passage_at(section[0].from.beat)
      sections.get_or_insert(number, []).push(without_late_cues(section))
    }
  }

  for number, own in take sections {
    edit passage = by_number.get(number) else panic("an interval starts on a note")
    passage.add_sections(own, longest_note)
  }

  by_number.values().sorted_by(passage => passage.first_beat)
}

// The sections have the gaps that only the replay can use.
fn Passage.add_sections(edit self, take sections: List<Stretch>, longest_note: Beats) {
  doubtful = outliers.doubtful_notes(sections)
  for at, section in take sections {
    @outlines.push(section.map(interval => stride_of(interval)))
    @doubtful_count += doubtful[at].size
    stretch = measurable(section, doubtful[at], longest_note)
    if not stretch.is_empty() { @stretches.push(stretch) }
  }
}

fn stride_of(interval: Interval) -> Stride {
  Stride {
    player: interval.from.player,
    from: interval.from.beat,
    to: interval.to.beat,
    heard: interval.cues.map(cue => cue.player),
  }
}

// Leaves out the gaps that may hold a rest, and treats a doubtful note as if it weren't there.
fn measurable(section: [Interval], doubtful: Doubtful, longest_note: Beats) -> List<Interval> {
  section.filter_map(interval => {
    Interval { from, to, cues } = interval
    if to.beat - from.beat > longest_note
        or doubtful.has((from.player, from.beat))
        or doubtful.has((to.player, to.beat)) {
      return none
    }

    Interval { from, to, cues: cues.filter(cue => not doubtful.has((cue.player, from.beat))) }
  })
}

// Nobody can respond to a sound that arrives after their next note is due. This goes by when it was
// due and not when it was played, since keeping the cues of long intervals would fake following.
fn without_late_cues(stretch: [Interval]) -> List<Interval> {
  beat_length = tempo.beat_length(stretch)
  stretch.map(interval => {
    due = beat_length * interval.beats()
    Interval { ..interval, cues: interval.cues.filter(cue => F64(cue.lateness) < due) }
  })
}

fn unplayed(name: Str, note: Note) -> Passage {
  Passage {
    name,
    first_beat: note.beat,
    last_beat: note.beat,
    players: [],
    take_count: 0,
    stretches: [],
    outlines: [],
    doubtful_count: 0,
  }
}

fn Passage.add_take(edit self, notes: [Note]) {
  @take_count += 1
  for note in notes {
    @first_beat = min(@first_beat, note.beat)
    @last_beat = max(@last_beat, note.beat)
    @players.push_unique(note.player)
  }

  @players.sort()
}
