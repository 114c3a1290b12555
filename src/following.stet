// How strongly each player follows each other one in a passage: the fraction of the lateness that
// they hear by which they put off their next note.
import ./intervals { Interval }
import ./lilts { Place }
import ./metronome { ClickTakes }
import ./paces { Spread }
import ./passages { Passage }
import ./regression { Jitter }
import ./rows { Columns, Step, blocks_hearing }
import ./rubato
import ./slips { Slips }
import ./tempo { Stretch, Trend }
import ./uncertainty { Block, Resampled }
import ./units { Player, Seconds }

// With fewer than this, the margin itself can't be trusted.
pub const min_shared_notes = 20

// A stretch is short if nobody has more intervals in it than this. Each stretch has a tempo of its
// own, and a short one leaves too little over to tell following from jitter.
const longest_short_stretch = 5

// Rounding two parts' times to the ms can vary the lateness between them by this much.
const rounding: Seconds = 0.002

// Fitting ends when no strength moves by more than this, which is far less than is printed. Long
// takes get there in three or four rounds, and very short ones in about 20.
const settled = 0.0005
const max_rounds = 30

pub type Strength =
  | measured(Resampled)
  | too_few_notes
  | too_broken_up  // most of the passage is in short stretches
  | inseparable    // the timings don't vary enough to tell whom the listener responds to

// What a listener heard of one other player, and did about it.
pub data Link { listener: Player, other: Player, shared_notes: Size, strength: Strength }

// There's a link for each direction between every two players in the passage.
pub data Following {
  links: List<Link>,
  jitter: Jitter = :inferred,
  click_takes: ClickTakes = Set(),
}

pub fn Following.link(self, listener: Player, other: Player) -> read Link {
  @links.first_where(link => link.listener == listener and link.other == other)
    else panic("two different players in a passage always have a link")
}

// A player's jitter is inferred from how their errors alternate. Rubato hides that, so the margins
// always allow for as much as may have gone unnoticed. A lilt that everyone shares mimics it, so
// if any bending is found, they have to allow for any jitter.
pub fn estimate(passage: Passage, click_takes: ClickTakes) -> Following {
  claim before settle(fitted, _) { fitted == passage }

  unfitted = Following { links: [], click_takes }
  found = settle(passage, unfitted)
  if found.is_bent(passage) {
    settle(passage, Following { ..unfitted, jitter: :unknown })
  } else {
    found
  }
}

// To a metronome, the players' shared slips are just their corrections toward it.
fn Following.is_bent(self, passage: Passage) -> Bool {
  var all_slips = @slips(passage, @trends(passage)).0
  all_slips.retain(stretch => not @click_takes.has(stretch[0].take_number))
  rubato.is_found(all_slips)
}

// The tempo that the players intended is what's left when their corrections are taken out, and the
// corrections are measured against that tempo. So the two are fitted in turn.
fn settle(passage: Passage, take found: Following) -> Following {
  // The regression is only given rows for the passage's own intervals.
  claim before rows.observations(steps, _) { rows.are_steps_in(steps, passage) }
  claim before regression.fit(given, _) {
    any rows.observations(_, _) returned made { identical(given, made) }
  }

  for _ in 0..max_rounds {
    previous = replace(edit found, found.refitted(passage))
    if not previous.links.is_empty() and found.is_near(previous) { break }
  }

  found
}

fn Following.is_near(self, previous: Following) -> Bool {
  @links.all(link => match (link.strength, previous.link(link.listener, link.other).strength) {
    (:measured(now), :measured(before)) => now.whole.is_near(before.whole, settled)
    else => true
  })
}

fn Following.trends(self, passage: Passage) -> List<Trend> {
  tempo.trends(passage.stretches(), interval => @uncorrected(interval))
}

// The slips are without the players' own paces in each take, whose spread is returned too.
fn Following.slips(self, passage: Passage, trends: [Trend]) -> (Slips, Spread) {
  var all_slips =
    slips.measure(passage.takes, trends, interval => @uncorrected(interval), passage.lilt)

  // The paces only show once the corrections are known, and those toward a click never are.
  is_unknown = passage.takes.size > 1 and (@links.is_empty() or not @click_takes.is_empty())
  spread = if is_unknown { paces.unknown } else { paces.spread(all_slips) }
  paces.take_out(edit all_slips, spread)
  (all_slips, spread)
}

fn Following.uncorrected(self, interval: Interval) -> F64 {
  interval.seconds() - @correction(interval)
}

// How many seconds the player added to this interval because of what they heard.
fn Following.correction(self, interval: Interval) -> F64 {
  var total = 0.0
  for link in @links {
    if link.listener == interval.from.player
        and link.strength is :measured(strength)
        and interval.lateness_of(link.other) is some(lateness) {
      total += strength.whole * lateness
    }
  }

  total
}

fn Following.refitted(self, passage: Passage) -> Following {
  trends = @trends(passage)
  (all_slips, pace_spread) = @slips(passage, trends)
  most_rubato = rubato.most(all_slips)

  // Tracing the bend only adds noise where none was found.
  ahead = if @jitter == :unknown {
    all_slips.flat_map(stretch => rubato.ahead(stretch))
  } else {
    none
  }

  steps = rows.steps_of(passage, trends, ahead, @click_takes)
  is_broken_up = is_mostly_short(passage.stretches())
  Following {
    links: passage.players.flat_map(listener => {
      own_steps = steps.filter(step => step.interval.from.player == listener)
      others = passage.players.filter(other => other != listener)
      if is_broken_up {
        others.map(other => unfitted_link(listener, other, own_steps, reason: :too_broken_up))
      } else {
        links_of(listener, others, own_steps, @jitter, most_rubato, pace_spread)
      }
    }),
    jitter: @jitter,
    click_takes: @click_takes,
  }
}

fn is_mostly_short(stretches: [read Stretch]) -> Bool {
  in_short = stretches.sum(stretch => if is_short(stretch) { stretch.size } else { 0 })
  2 * in_short > stretches.sum(stretch => stretch.size)
}

fn is_short(stretch: Stretch) -> Bool {
  var counts = Map<Player, Int>()
  for interval in stretch { counts.increment(interval.from.player) }
  counts.all((_, count) => count <= longest_short_stretch)
}

// The others are fitted together, so that following one isn't credited to another who's in step
// with them.
fn links_of(
  listener: Player,
  others: [Player],
  steps: [Step],
  jitter: Jitter,
  most_rubato: F64,
  pace_spread: Spread,
) -> List<Link> {
  partners = others.filter(other => {
    can_fit(blocks_hearing(other, steps), unknowns: others.size) and lateness_varies(other, steps)
  })

  fits = if partners.is_empty() {
    none
  } else {
    regression.fit(
      rows.observations(steps, partners),
      controls: Columns { partners: partners.size }.controls(),
      jitter: jitter,
      most_rubato: most_rubato,
      pace_spread: pace_spread,
    )
  }

  others.map(other => {
    (some(column), some(found)) = (partners.find(other), fits)
      else return unfitted_link(listener, other, steps, reason: :inseparable)
    blocks = blocks_hearing(other, steps)
    strength = Resampled {
      whole: found.whole[column],
      without: found.without.map(coefficients => coefficients[column]),
      blocks_used: Set.of(blocks).size,
      slack: found.slack[column],
    }

    Link { listener, other, shared_notes: blocks.size, strength: :measured(strength) }
  })
}

// Having too few notes comes before any other reason.
fn unfitted_link(listener: Player, other: Player, steps: [Step], reason: Strength) -> Link {
  shared_notes = blocks_hearing(other, steps).size
  strength: Strength = if shared_notes < min_shared_notes { :too_few_notes } else { reason }
  Link { listener, other, shared_notes, strength }
}

// Whichever block is left out, enough notes have to remain, or the fit would fail for every
// partner.
fn can_fit(blocks: [Block], unknowns: Size) -> Bool {
  blocks.size >= min_shared_notes
    and Set.of(blocks).all(left_out => blocks.count(block => block != left_out) > unknowns)
}

// With a lilt it has to vary at some place in the bar, since the fit uses nothing else.
fn lateness_varies(other: Player, steps: [Step]) -> Bool {
  var ranges = Map<Place, (Seconds, Seconds)>()
  for step in steps {
    lateness = step.interval.cue_from(other)?.lateness else continue
    edit range = ranges.get_or_insert(step.context.place, (lateness, lateness))
    range = (min(range.0, lateness), max(range.1, lateness))
    if range.1 - range.0 > rounding { return true }
  }

  false
}
