// How much of each beat is due to delay.
//
// Corrections are linear, so the effect of delay can be replayed by itself: each player's notes are
// shifted by what they add for the delay, and for the shifts of those whom they follow. Averaging
// strength times delay would be wrong, since a player who follows nobody holds the others in tempo.
// The replay covers the gaps that can't be measured too, since nobody waits for anyone during one.
import math
import ./following { Following, Link }
import ./network { Network }
import ./passages { Outline, Passage, Stride }
import ./uncertainty { Estimate, Resampled, Slack, block_count }
import ./units { Player, Position, TakeNumber }

// A take's players start level, and have settled in behind each other within this many notes.
const settling_positions = 32

// Players who wait for each other settle behind a click, by up to this many times the delay if its
// pull is the weakest that can be found.
const most_delays_behind_a_click = 10.0

// How strongly an unmeasured player is supposed to be followed, where that isn't measured either.
// Any strength would hold the others in the end, so it only sets how soon.
const supposed_strength = 0.5

// In milliseconds per beat. The figure counts only the pairs that were measured in both directions,
// and is none if there aren't any, or if the replay runs away.
pub fn estimate(passage: Passage, found: Following, network: Network) -> Estimate? {
  measure(passage, found, network)?.ms
}

// `ms` is what's printed, and `replays` is for working out the margin of a sum or a difference.
pub data Slowdown { ms: Estimate, replays: Replays }

// A figure from the fitted strengths, and from the weakest and the strongest that they may be.
// Those two move all the connections' costs together, so they partly cancel in a difference.
pub data Replays { fitted: Resampled, weakest: F64, strongest: F64 }

pub fn Replays.plus(self, other: Replays) -> Replays {
  Replays {
    fitted: @fitted.plus(other.fitted),
    weakest: @weakest + other.weakest,
    strongest: @strongest + other.strongest,
  }
}

pub fn Replays.lead_over(self, other: Replays) -> Estimate? {
  lead = @fitted.minus(other.fitted)
  possible = [@weakest - other.weakest, @strongest - other.strongest]
  Resampled { ..lead, slack: Slack.reaching(possible, from: lead.whole) }.estimate()
}

pub fn measure(passage: Passage, found: Following, network: Network) -> Slowdown? {
  strengths = mutual_strengths(found)
  blocks_used = try strengths.map((_, strength) => strength.blocks_used).min()

  // Each beat of the score counts once, however many play on it.
  beats = math.sum_of(outlines_of(passage), outline => outline.beats())

  // Delay can't slow a metronome, so it only costs those takes their settling in.
  free = outlines_of(passage, except: found.click_takes)
  click_lag =
    F64(found.click_takes.size) * most_delays_behind_a_click * F64(network.longest_delay())
  whole = ms_per_beat(free, beats, network, strengths, strength => strength.whole)
  weakest =
    ms_per_beat(free, beats, network, still_following(strengths), strength => strength.least())
  strongest = ms_per_beat(free, beats, network, strengths, strength => strength.most())

  // The others may follow an unmeasured player who follows nobody, and so holds them in tempo.
  if_led =
    ms_per_beat(free, beats, network, with_unmeasured_leaders(found), strength => strength.whole)
  fitted = Resampled {
    whole,
    without: List.filled_by(block_count, block => {
      ms_per_beat(free, beats, network, strengths, strength => strength.without[block])
    }),
    blocks_used,
  }

  slack = Slack.reaching([min(weakest, whole), strongest], from: whole)
  figure = try Resampled { ..fitted, slack }.estimate()
  Slowdown {
    ms: try figure.widened(max(whole - if_led, 0.0) + 1000.0 * click_lag / beats),
    replays: Replays { fitted, weakest, strongest },
  }
}

fn outlines_of(passage: Passage, except: Set<TakeNumber> = Set()) -> List<read Outline> {
  var outlines = List<read Outline>()
  for number, played in passage.takes {
    if except.has(number) { continue }
    for outline in played.outlines { outlines.push(outline) }
  }

  outlines
}

// By listener, and then by the player whom they hear.
type Strengths = Map<(Player, Player), Resampled>

// Half of a pair is left out too, or its unmeasured player would seem to follow nobody.
fn mutual_strengths(found: Following) -> Strengths {
  var strengths = Strengths()
  for link in found.links {
    back = found.link(listener: link.other, other: link.listener)
    if link.strength is :measured(strength) and back.strength is :measured(_) {
      strengths[(link.listener, link.other)] = strength
    }
  }

  strengths
}

// A listener whose strengths may add up to less than zero is taken to follow nobody. Replaying
// those strengths would have them run away from the others.
fn still_following(strengths: Strengths) -> Strengths {
  var totals = Map<Player, F64>(), kept = copy strengths
  for (listener, _), strength in strengths {
    totals.get_or_insert(listener, 0.0) += strength.least()
  }

  for (listener, _), edit strength in kept {
    if totals.get(listener) is some(total) and total < 0.0 {
      strength.whole = 0.0
      strength.slack = Slack {}
    }
  }

  kept
}

// Adds any following of a player whose own response wasn't measured. If they have too few notes
// even for that, they may still be followed.
fn with_unmeasured_leaders(found: Following) -> Strengths {
  var strengths = mutual_strengths(found), measured = Set<Player>()
  for link in found.links {
    if link.strength is :measured(_) { measured.add(link.listener) }
  }

  for link in found.links {
    Link { listener, other, shared_notes, .. } = link
    if link.strength is :measured(strength) {
      if strength.whole >= 0.0 { strengths[(listener, other)] = strength }
    } else if shared_notes > 0 and measured.has(listener) and not measured.has(other) {
      strengths[(listener, other)] = Resampled {
        whole: supposed_strength,
        without: List.filled(block_count, supposed_strength),
        blocks_used: block_count,
      }
    }
  }

  strengths
}

// What delay adds in these outlines, shared among this many beats.
fn ms_per_beat(
  outlines: [read Outline],
  beats: F64,
  network: Network,
  strengths: Strengths,
  pick: fn(Resampled) -> F64,
) -> F64 {
  var counted = Set<Player>()
  for (listener, other), _ in strengths { counted.extend([listener, other]) }

  var added = 0.0
  for outline in outlines {
    positions = outline.strides.chunks_by(stride => stride.from)
    var parts = List.filled(network.players.size, Part {})

    // Partway through a take they have settled in already, so replay that without counting it.
    warm_ups = if outline.opens_take { 0 } else { settling_positions.ceil_div(positions.size) }
    for _ in 0..warm_ups {
      replay(edit parts, positions, counted, network, strengths, pick)
    }

    before = mean_shift(parts, counted)
    replay(edit parts, positions, counted, network, strengths, pick)
    added += mean_shift(parts, counted) - before
  }

  1000.0 * added / beats
}

fn replay(
  edit parts: List<Part>,
  positions: [[Stride]],
  counted: Set<Player>,
  network: Network,
  strengths: Strengths,
  pick: fn(Resampled) -> F64,
) {
  for edit part in parts { part.next_note = none }
  for together in positions {
    var changes = List<Change>()
    for stride in together {
      listener = stride.player
      if not counted.has(listener) { continue }
      seconds = math.sum_of(stride.heard, other => {
        strength = strengths.get((listener, other)) else return 0.0
        delay = F64(network.delay(from: other, to: listener))
        pick(strength) * (parts[other].shift + delay - parts[listener].shift)
      })

      changes.push(Change { player: listener, seconds, next_note: stride.to })
    }

    advance(edit parts, changes, now: together[0].from)
  }
}

fn mean_shift(parts: [Part], players: Set<Player>) -> F64 {
  math.sum_of(players.keys(), player => parts[player].shift) / F64(players.size)
}

// `shift` is how many seconds later the player's next note is than it would be with no delay.
type Part { shift: F64 = 0.0, next_note: Position? = none }

fn Part.is_playing(self, now: Position) -> Bool { @next_note is some(beat) and beat > now }

type Change { player: Player, seconds: F64, next_note: Position }

// A player who's in a long rest keeps their place among those who are playing.
fn advance(edit parts: List<Part>, changes: [Change], now: Position) {
  if changes.is_empty() { return }
  for change in changes {
    parts[change.player].shift += change.seconds
    parts[change.player].next_note = change.next_note
  }

  playing = parts.count(part => part.is_playing(now))
  group_change = math.sum_of(changes, change => change.seconds) / F64(playing)
  for edit part in parts {
    if not part.is_playing(now) { part.shift += group_change }
  }
}
