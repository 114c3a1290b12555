// Builds the regression's rows from a passage's intervals.
import ./intervals { Interval }
import ./metronome { ClickTakes }
import ./passages { Passage }
import ./regression { Context, Observation }
import ./rubato { Ahead }
import ./tempo { Stretch, Trend, by_position }
import ./uncertainty { Block }
import ./units { Player }

// What a row needs to know of an interval, whichever partners are fitted.
pub data Step {
  interval: read Interval,
  change: F64,             // how many seconds longer it was than the group's tempo would make it
  after_click: F64 = 0.0,  // how many seconds after a metronome's click it starts, if there's one
  context: Context,
}

pub spec fn are_steps_in(steps: [Step], passage: Passage) -> Bool {
  every step in steps {
    any _, played in passage.takes {
      any stretch in played.stretches { stretch.has(step.interval) }
    }
  }
}

// There's a trend for each of the passage's stretches, and an item of `ahead` for each interval.
pub fn steps_of(
  passage: Passage,
  trends: [Trend],
  ahead: List<Ahead>?,
  click_takes: ClickTakes,
) -> List<Step> {
  claim are_steps_in(result, passage)

  blocks = blocks_of(passage.stretches())
  var steps = List<Step>(), stretch_number = 0
  for take_number, played in passage.takes {
    for stretch in played.stretches {
      offsets = if click_takes.has(take_number) { metronome.offsets(stretch) } else { none }
      for at, interval in stretch {
        context = Context {
          ahead: if ahead is some(all) { all[steps.size] } else { [] },
          opens_stretch: interval.from.beat == stretch[0].from.beat,
          take_number,
          place: passage.lilt.place_of(interval.from.beat),
          block: blocks[steps.size],
        }

        change = interval.seconds() - trends[stretch_number].expected_seconds(interval)
        after_click = if offsets is some(all) { all[at] } else { 0.0 }
        steps.push(Step { interval, change, after_click, context })
      }

      stretch_number += 1
    }
  }

  steps
}

// For each interval. Those that start together are in the same block.
fn blocks_of(stretches: [read Stretch]) -> List<Block> {
  counts = stretches.flat_map(stretch => by_position(stretch).map(together => together.size))
  var blocks = List<Block>()
  for position, count in counts {
    blocks.grow_by(count, uncertainty.block_of(position, counts.size))
  }

  blocks
}

// The block of each step that begins with a note by `other`.
pub fn blocks_hearing(other: Player, steps: [Step]) -> List<Block> {
  steps.filter_map(step => step.interval.lateness_of(other).map(_ => step.context.block))
}

// A row's columns are, in order:
// - the interval's length, for a player whose own pace differs from the group's
// - its distance from any click
// - for each partner, whether they have a note
// - for each partner, how late they were heard
// - the timing change, which is the response
// Those before the latenesses are controls. Whether a partner has a note absorbs the zero that
// stands for their lateness in a rest, so that zero has no effect on a strength.
pub data Columns { partners: Size }

const beats_column = 0
const click_column = beats_column + 1

fn Columns.has_note(self, partner: Size) -> Int { click_column + 1 + partner }

pub fn Columns.controls(self) -> Int { @has_note(0) + @partners }

fn Columns.lateness(self, partner: Size) -> Int { @controls() + partner }

fn Columns.change(self) -> Int { @lateness(0) + @partners }

pub fn observations(steps: [Step], partners: [Player]) -> List<Observation> {
  claim result.size == steps.size
  claim every at, row in result { shows_cues(row.values, steps[at].interval, partners) }

  // Jitter is only carried over from one row to the next through a note that they share.
  claim every at, row in result {
    row.is_linked == (at > 0 and steps[at - 1].interval.to == steps[at].interval.from)
  }

  List.filled_by(steps.size, at => {
    Step { interval, context, .. } = steps[at]
    is_linked = at > 0 and steps[at - 1].interval.to == interval.from
    Observation {
      values: values_of(steps[at], partners),
      is_heard: partners.map(partner => interval.lateness_of(partner) is not none),
      beats: interval.beats(),
      is_linked,
      context,
    }
  })
}

fn values_of(step: Step, partners: [Player]) -> List<F64> {
  claim shows_cues(result, step.interval, partners)

  columns = Columns { partners: partners.size }
  var values = List.filled(columns.change() + 1, 0.0)
  values[beats_column] = step.interval.beats()
  values[click_column] = step.after_click
  for at, partner in partners {
    lateness = step.interval.lateness_of(partner) else continue
    values[columns.has_note(at)] = 1.0
    values[columns.lateness(at)] = lateness
  }

  values[columns.change()] = step.change
  values
}

// A partner with a cue is marked as playing, with that cue's lateness. One with none is marked as
// resting, and has no lateness. This counts the columns for itself, so that it checks `Columns`
// too.
spec fn shows_cues(values: [F64], interval: Interval, partners: [Player]) -> Bool {
  values.size == 2 * partners.size + 3 and every column, partner in partners {
    shown = (values[2 + column], values[2 + partners.size + column])
    match interval.cues.first_where(cue => cue.player == partner) {
      some(cue) => identical(shown, (1.0, F64(cue.lateness)))
      none => identical(shown, (0.0, 0.0))
    }
  }
}
