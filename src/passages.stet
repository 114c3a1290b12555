// Gathers all that was played of each passage, from every take.
import ./intervals { Interval, is_faithful }
import ./lilts { Lilt }
import ./network { Network }
import ./notes { Note }
import ./outliers { Doubtful }
import ./score { Score }
import ./takes { Take }
import ./tempo { Length, Stretch }
import ./units { Beats, Player, Position, TakeNumber }

// In the replay, a player keeps their own beat through a gap of up to four bars, which may be a
// held note or a rest. Through a longer one they keep their place among the others.
const longest_own_count: Beats = 16

// From one note to the same player's next, as the replay needs it. It has no times, so it can cover
// a rest without counting that as lateness.
pub data Stride { player: Player, from: Position, to: Position, heard: List<Player> }

// A stretch that doesn't open its take follows on from a pause or from the previous passage.
pub data Outline { opens_take: Bool, strides: List<Stride> }

pub fn Outline.beats(self) -> F64 {
  end = @strides.map(stride => stride.to).max() else panic("an outline isn't empty")
  F64(end - @strides[0].from)
}

// What one take has of a passage.
pub data PassageTake {
  stretches: List<Stretch> = [],  // what can be measured
  outlines: List<Outline> = [],   // what was played in each stretch, with its short gaps
  lengths: List<Length> = [],     // what the tempo counts, whether or not it's measured
}

pub data Passage {
  name: Text,
  first_beat: Position,
  last_beat: Position,
  players: List<Player>,  // those who have a note in it, in order
  takes: Map<TakeNumber, PassageTake>,  // those that have a note in it, in order
  doubtful_count: Int,  // how many notes aren't measured, since their times may be wrong
  whole_beats: Int,  // how many whole beats anyone starts a note in, over all takes
  whole_beats_by_player: Map<Player, Int>,
  lilt: Lilt,
}

pub fn Passage.is_solo(self) -> Bool { @players.size == 1 }

// Those of every take, in order.
pub fn Passage.stretches(self) -> List<read Stretch> {
  var all = List<read Stretch>()
  for _, played in @takes {
    for stretch in played.stretches { all.push(stretch) }
  }

  all
}

// The intervals are all from the same take, and each is faithful to it.
spec fn is_from_a_take(
  stretch: [Interval],
  all_takes: [Take],
  score: Score,
  network: Network,
) -> Bool {
  any played in all_takes {
    every interval in stretch { is_faithful(interval, played, score, network) }
  }
}

spec fn has_no_gap(stretch: [Interval], longest_note: Beats) -> Bool {
  every interval in stretch { interval.to.beat - interval.from.beat <= longest_note }
}

spec fn has_sound_stretches(
  passage: Passage,
  all_takes: [Take],
  score: Score,
  network: Network,
  longest_note: Beats,
) -> Bool {
  every _, played in passage.takes {
    every stretch in played.stretches {
      is_from_a_take(stretch, all_takes, score, network) and has_no_gap(stretch, longest_note)
    }
  }
}

// Each interval of `part` is one of `whole`'s, though it may have lost some cues.
spec fn is_part_of(part: [Interval], whole: [Interval]) -> Bool {
  every kept in part {
    any given in whole {
      kept.from == given.from
        and kept.to == given.to
        and every cue in kept.cues { given.cues.has(cue) }
    }
  }
}

// Returns the passages that have any notes, in the score's order.
pub fn gather(
  all_takes: [Take],
  score: Score,
  network: Network,
  longest_note: Beats,
) -> List<Passage> {
  claim every passage in result {
    has_sound_stretches(passage, all_takes, score, network, longest_note)
  }

  var by_number = unmeasured_passages(all_takes, score)
  longest_gap = max(longest_note, longest_own_count)
  for number, sections in take sections_by_passage(all_takes, score, network, longest_gap) {
    invariant every _, passage in by_number {
      has_sound_stretches(passage, all_takes, score, network, longest_note)
    }

    edit passage = by_number.get(number) else panic("an interval starts on a note")
    spec given = sections
    prove every section in given { is_from_a_take(section.intervals, all_takes, score, network) }
    passage.add_sections(sections, score, longest_note)
    prove every _, played in passage.takes {
      every stretch in played.stretches {
        every section in given {
          if is_part_of(stretch, section.intervals) {
            is_from_a_take(stretch, all_takes, score, network)
          }
        }
      }
    } by {
      part_is_from_a_take(stretch, section.intervals, all_takes, score, network)
    }
  }

  by_number.values().sorted_by(passage => passage.first_beat)
}

// Who played what in each passage, by its number.
fn unmeasured_passages(all_takes: [Take], score: Score) -> Map<Size, Passage> {
  claim every _, passage in result {
    every _, played in passage.takes { played.stretches.is_empty() }
  }

  var by_number = Map<Size, Passage>()
  for take_number, played in all_takes {
    for number, notes in played.notes.group_by(note => score.passage_at(note.beat)) {
      edit passage = by_number.get_or_insert(number, unplayed(score.passage_name(number), notes[0]))
      passage.add_take(take_number, notes)
    }
  }

  by_number
}

// A stretch that still has its doubtful notes, and the gaps that aren't measured.
type Section { take_number: TakeNumber, opens_take: Bool, intervals: Stretch }

fn sections_by_passage(
  all_takes: [Take],
  score: Score,
  network: Network,
  longest_gap: Beats,
) -> Map<Size, List<Section>> {
  claim every _, sections in result {
    every section in sections { is_from_a_take(section.intervals, all_takes, score, network) }
  }

  var by_number = Map<Size, List<Section>>()
  for take_number, played in all_takes {
    invariant every _, sections in by_number {
      every section in sections { is_from_a_take(section.intervals, all_takes, score, network) }
    }

    found = intervals.measure(played, score, network, longest_gap)
    for at, run in found.chunks_by(interval => score.section_at(interval.from.beat)) {
      prove every interval in run { is_faithful(interval, played, score, network) }
      section = Section { take_number, opens_take: at == 0, intervals: without_late_cues(run) }
      proof part_is_from_a_take(section.intervals, run, all_takes, score, network)
      by_number.get_or_insert(score.passage_at(run[0].from.beat), []).push(section)
    }
  }

  by_number
}

fn Passage.add_sections(
  edit self,
  take sections: List<Section>,
  score: Score,
  longest_note: Beats,
) {
  claim every number, played in @takes {
    every stretch in played.stretches {
      ((old @takes).get(number) is some(before) and before.stretches.has(stretch))
        or (has_no_gap(stretch, longest_note)
          and any section in old sections { is_part_of(stretch, section.intervals) })
    }
  }

  doubtful = outliers.doubtful_notes(sections.map(section => section.intervals[..]))
  for at, section in take sections {
    @doubtful_count += doubtful[at].size
    edit played = @takes.get(section.take_number) else panic("an interval starts on a note")
    strides = section.intervals.map(interval => stride_of(interval))
    played.outlines.push(Outline { opens_take: section.opens_take, strides })
    played.lengths.append(lengths_in(section.intervals, score, longest_note))
    stretch = measurable(section.intervals, doubtful[at], longest_note)
    if not stretch.is_empty() { played.stretches.push(stretch) }
  }

  @lilt = lilts.find(@stretches().map(stretch => stretch[..]))
}

// A gap that ends in another passage may be mostly at that one's tempo.
fn lengths_in(section: [Interval], score: Score, longest_note: Beats) -> List<Length> {
  section.filter_map(interval => {
    Interval { from, to, .. } = interval
    is_gap = to.beat - from.beat > longest_note
    if is_gap and score.passage_at(to.beat) != score.passage_at(from.beat) { return none }
    Length { seconds: to.time - from.time, beats: to.beat - from.beat }
  })
}

fn stride_of(interval: Interval) -> Stride {
  Stride {
    player: interval.from.player,
    from: interval.from.beat,
    to: interval.to.beat,
    heard: interval.cues.map(cue => cue.player),
  }
}

// Leaves out the gaps that may hold a rest, and treats a doubtful note as if it weren't there.
fn measurable(section: [Interval], doubtful: Doubtful, longest_note: Beats) -> List<Interval> {
  claim is_part_of(result, section) and has_no_gap(result, longest_note)

  section.filter_map(interval => {
    Interval { from, to, cues } = interval
    if to.beat - from.beat > longest_note
        or doubtful.has((from.player, from.beat))
        or doubtful.has((to.player, to.beat)) {
      return none
    }

    Interval { from, to, cues: cues.filter(cue => not doubtful.has((cue.player, from.beat))) }
  })
}

// Nobody can respond to a sound that arrives after their next note is due. This goes by when it was
// due and not when it was played, since keeping the cues of long intervals would fake following.
fn without_late_cues(stretch: [Interval]) -> List<Interval> {
  claim is_part_of(result, stretch)

  beat_length = tempo.beat_length(stretch)
  stretch.map(interval => {
    due = beat_length * interval.beats()
    Interval { ..interval, cues: interval.cues.filter(cue => F64(cue.lateness) < due) }
  })
}

fn unplayed(name: Str, note: Note) -> Passage {
  Passage {
    name,
    first_beat: note.beat,
    last_beat: note.beat,
    players: [],
    takes: Map(),
    doubtful_count: 0,
    whole_beats: 0,
    whole_beats_by_player: Map(),
    lilt: Lilt {},
  }
}

fn Passage.add_take(edit self, number: TakeNumber, notes: [Note]) {
  @takes[number] = PassageTake {}
  for note in notes {
    @first_beat = min(@first_beat, note.beat)
    @last_beat = max(@last_beat, note.beat)
    @players.push_unique(note.player)
  }

  @players.sort()
  @whole_beats += count_whole_beats(notes)
  for player, part in notes.group_by(note => note.player) {
    @whole_beats_by_player.get_or_insert(player, 0) += count_whole_beats(part)
  }
}

fn count_whole_beats(notes: [Note]) -> Size {
  Set.of(notes.map(note => note.beat.to_int(:floor))).size
}

proof fn part_is_from_a_take(
  part: [Interval],
  whole: [Interval],
  all_takes: [Take],
  score: Score,
  network: Network,
) {
  require is_part_of(part, whole), is_from_a_take(whole, all_takes, score, network)
  claim is_from_a_take(part, all_takes, score, network)
}
