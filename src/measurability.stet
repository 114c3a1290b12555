// Decides which strengths the notes can show, before any is fitted.
import ./following { Link, Strength }
import ./lilts { Place }
import ./passages { Passage }
import ./rows { Step, blocks_hearing }
import ./tempo { Stretch }
import ./uncertainty { Block }
import ./units { Player, Seconds }

// With fewer than this, the margin itself can't be trusted.
pub const min_shared_notes = 20

// A stretch is short if nobody has more intervals in it than this. Each stretch has a tempo of its
// own, and a short one leaves too little over to tell following from jitter.
const longest_short_stretch = 5

// Rounding two parts' times to the ms can vary the lateness between them by this much.
const rounding: Seconds = 0.002

// Whether most of the passage is in short stretches, so that no strength can be measured.
pub fn is_broken_up(passage: Passage) -> Bool {
  stretches = passage.stretches()
  in_short = stretches.sum(stretch => if is_short(stretch) { stretch.size } else { 0 })
  2 * in_short > stretches.sum(stretch => stretch.size)
}

fn is_short(stretch: Stretch) -> Bool {
  var counts = Map<Player, Int>()
  for interval in stretch { counts.increment(interval.from.player) }
  counts.all((_, count) => count <= longest_short_stretch)
}

// Someone whose effect on a listener can be fitted, and the block of each note that they share.
pub data Partner { player: Player, blocks: List<Block> }

// The steps are the listener's own.
pub fn partners(others: [Player], steps: [Step]) -> List<Partner> {
  others.filter_map(player => {
    blocks = blocks_hearing(player, steps)
    if not can_fit(blocks, unknowns: others.size) or not lateness_varies(player, steps) {
      return none
    }

    Partner { player, blocks }
  })
}

// Whichever block is left out, enough notes have to remain, or the fit would fail for every
// partner.
fn can_fit(blocks: [Block], unknowns: Size) -> Bool {
  blocks.size >= min_shared_notes
    and Set.of(blocks).all(left_out => blocks.count(block => block != left_out) > unknowns)
}

// With a lilt it has to vary at some place in the bar, since the fit uses nothing else.
fn lateness_varies(other: Player, steps: [Step]) -> Bool {
  var ranges = Map<Place, (Seconds, Seconds)>()
  for step in steps {
    lateness = step.interval.cue_from(other)?.lateness else continue
    edit range = ranges.get_or_insert(step.context.place, (lateness, lateness))
    range = (min(range.0, lateness), max(range.1, lateness))
    if range.1 - range.0 > rounding { return true }
  }

  false
}

// Having too few notes comes before any other reason.
pub fn unfitted_link(listener: Player, other: Player, steps: [Step], reason: Strength) -> Link {
  shared_notes = blocks_hearing(other, steps).size
  strength: Strength = if shared_notes < min_shared_notes { :too_few_notes } else { reason }
  Link { listener, other, shared_notes, strength }
}
