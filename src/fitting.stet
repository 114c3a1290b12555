// Fits a passage's strengths, in rounds.
import ./following { Following, Link }
import ./intervals { Interval }
import ./measurability { unfitted_link }
import ./metronome { ClickTakes }
import ./paces { Spread }
import ./passages { Passage }
import ./regression
import ./rows { Columns, Step }
import ./rubato
import ./slips { Slips }
import ./tempo { Trend }
import ./uncertainty { Resampled }
import ./units { Player }

// Fitting ends when no strength moves by more than this, which is far less than is printed. Long
// takes get there in three or four rounds, and very short ones in about 20.
const settled = 0.0005
const max_rounds = 30

// What stays the same through all the rounds of a fit.
type Fit { passage: read Passage, click_takes: ClickTakes, is_broken_up: Bool, is_tempo_bent: Bool }

// What's left of the timing when the players' corrections are taken out. The slips are without
// their own paces in each take too.
type Residue { trends: List<Trend>, slips: Slips, pace_spread: Spread }

// A player's jitter is inferred from how their errors alternate. Rubato hides that, so the margins
// always allow for as much as may have gone unnoticed. A lilt that everyone shares mimics it, so
// if any bending is found, they have to allow for any jitter.
pub fn estimate(passage: Passage, click_takes: ClickTakes) -> Following {
  claim before Fit.settle(fitted) { fitted.passage == passage }

  is_broken_up = measurability.is_broken_up(passage)
  var fit = Fit { passage, click_takes, is_broken_up, is_tempo_bent: false }
  var links = fit.settle()
  if fit.shows_bending(links) {
    fit.is_tempo_bent = true
    links = fit.settle()
  }

  Following { links, click_takes, is_tempo_bent: fit.is_tempo_bent }
}

// To a metronome, the players' shared slips are just their corrections toward it.
fn Fit.shows_bending(self, links: [Link]) -> Bool {
  var residue = @residue(links)
  residue.slips.retain(stretch => not @click_takes.has(stretch[0].take_number))
  rubato.is_found(residue.slips)
}

// The tempo that the players intended is what's left when their corrections are taken out, and the
// corrections are measured against that tempo. So the two are fitted in turn.
fn Fit.settle(self) -> List<Link> {
  // The regression is only given rows for the passage's own intervals.
  claim before rows.observations(steps, _) { rows.are_steps_in(steps, @passage) }
  claim before regression.fit(given, _) {
    any rows.observations(_, _) returned made { identical(given, made) }
  }

  var links = @round(previous: none)
  for _ in 1..max_rounds {
    next = @round(previous: links)
    has_settled = are_near(next, links)
    links = next
    if has_settled { break }
  }

  links
}

// Every round lists the links in the same order.
fn are_near(links: [Link], previous: [Link]) -> Bool {
  every at, link in links {
    match (link.strength, previous[at].strength) {
      (:measured(now), :measured(before)) => now.whole.is_near(before.whole, settled)
      else => true
    }
  }
}

// `previous` is none in the first round.
fn Fit.round(self, previous: [Link]?) -> List<Link> {
  residue = @residue(previous)
  most_rubato = rubato.most(residue.slips)

  // Tracing the bend only adds noise where none was found.
  ahead = if @is_tempo_bent {
    residue.slips.flat_map(stretch => rubato.ahead(stretch))
  } else {
    none
  }

  steps = rows.steps_of(@passage, residue.trends, ahead, @click_takes)
  @passage.players.flat_map(listener => {
    own_steps = steps.filter(step => step.interval.from.player == listener)
    @links_of(listener, own_steps, most_rubato, residue.pace_spread)
  })
}

// With no links, the corrections aren't known yet, and none is taken out.
fn Fit.residue(self, links: [Link]?) -> Residue {
  known = links else []
  trends = tempo.trends(@passage.stretches(), interval => uncorrected(interval, known))
  var left =
    slips.measure(@passage.takes, trends, interval => uncorrected(interval, known), @passage.lilt)

  // The paces only show once the corrections are known, and those toward a click never are.
  is_unknown = @passage.takes.size > 1 and (links is none or not @click_takes.is_empty())
  pace_spread = if is_unknown { paces.unknown } else { paces.spread(left) }
  paces.take_out(edit left, pace_spread)
  Residue { trends, slips: left, pace_spread }
}

// The interval's seconds, less what its player added because of what they heard.
fn uncorrected(interval: Interval, links: [Link]) -> F64 {
  var correction = 0.0
  for link in links {
    if link.listener == interval.from.player
        and link.strength is :measured(strength)
        and interval.lateness_of(link.other) is some(lateness) {
      correction += strength.whole * lateness
    }
  }

  interval.seconds() - correction
}

// The others are fitted together, so that following one isn't credited to another who's in step
// with them.
fn Fit.links_of(
  self,
  listener: Player,
  steps: [Step],
  most_rubato: F64,
  pace_spread: Spread,
) -> List<Link> {
  others = @passage.players.filter(other => other != listener)
  if @is_broken_up {
    return others.map(other => unfitted_link(listener, other, steps, reason: :too_broken_up))
  }

  partners = measurability.partners(others, steps)
  fitted = if partners.is_empty() {
    none
  } else {
    regression.fit(
      rows.observations(steps, partners.map(partner => partner.player)),
      controls: Columns { partners: partners.size }.controls(),
      jitter: if @is_tempo_bent { :unknown } else { :inferred },
      most_rubato: most_rubato,
      pace_spread: pace_spread,
    )
  }

  others.map(other => {
    (some(column), some(found)) = (partners.find_where(partner => partner.player == other), fitted)
      else return unfitted_link(listener, other, steps, reason: :inseparable)
    blocks = partners[column].blocks
    strength = Resampled {
      whole: found.whole[column],
      without: found.without.map(coefficients => coefficients[column]),
      blocks_used: Set.of(blocks).size,
      slack: found.slack[column],
    }

    Link { listener, other, shared_notes: blocks.size, strength: :measured(strength) }
  })
}
