// Analyzes a passage, and decides which figures can be given. report.stet puts them into words.
import math
import ./costs { Cost }
import ./fitting
import ./following { Following }
import ./leaders { Contest, GroupVerdict, Pair }
import ./metronome { ClickTakes }
import ./network { Network }
import ./passages { Passage }
import ./slowdown
import ./tempo { Tempo }
import ./timekeepers { Candidate }
import ./uncertainty { Estimate }
import ./units { Delay, Player }

// Listeners begin to notice a change of tempo at about 2%.
const noticeable_drift = 1.02

// What the options add to the findings for a group.
pub data Extras { tried: Network? = none, advice: Bool = false }

pub data Findings {
  passage: read Passage,
  speed: Tempo? = none,  // none if there's nothing to measure
  group: Group? = none,  // none for a solo too
}

// What's found where two or more play.
pub data Group {
  strengths: Following,
  heard_late_ms: Map<Player, F64>,  // the mean, for each player who heard anyone
  pairs: List<Pair>,
  verdict: GroupVerdict,
  delay: DelayEffect?,  // none if it can't be estimated
  tried: TriedEffect?,
  advice: Advice?,
}

// `ms` is what delay adds to each beat. `drag` is none unless that's a clear slowdown.
pub data DelayEffect { ms: Estimate, drag: Drag? }

pub data Drag { lost_beats_a_minute: F64, keeps_falling: Bool }

// There's only a length for the beat if the real figure or the tried one is a clear slowdown.
pub type TriedEffect = withheld | adds(ms: Estimate, beat_seconds: F64?)

pub data Advice {
  connections: Connections?,  // none unless the slowdown is clear
  candidates: List<Candidate>,
  timekeeper: Candidate?,
}

pub data Connections { costs: List<Cost>, costliest: Contest? }

pub fn Findings.leader(self) -> Player? {
  if @group is some(group) and group.verdict is :led(closest) { closest.player } else { none }
}

pub fn Findings.added_ms(self) -> Estimate? { @group?.delay?.ms }

pub fn analyze(
  passage: Passage,
  click_takes: ClickTakes,
  network: Network,
  extras: Extras,
) -> Findings {
  from passage

  // The leaders are the ones that were worked out for this passage's players.
  claim identical(result.passage, passage)
  claim before fitting.estimate(analyzed, _) { analyzed == passage }
  claim if result.group is some(group) {
    any fitting.estimate(_, _) returned fitted {
      group.verdict == leaders.group_verdict(passage.players, fitted)
        and group.pairs == leaders.pairs(passage.players, fitted)
    }
  }

  // The leader is never anyone whose lead is in doubt.
  claim if result.leader() is some(named) {
    any fitting.estimate(_, _) returned fitted {
      leaders.is_ahead_of_all(named, passage.players, fitted)
    }
  }

  // The costliest is worked out for this passage's players and the costs that are listed.
  claim if result.group?.advice?.connections is some(listed) {
    listed.costliest == costs.costliest(passage.players, listed.costs)
      and any costs.of_pairs(_, _, _, _) returned all { identical(listed.costs, all) }
  }

  if passage.stretches().is_empty() { return Findings { passage } }
  speed = tempo.summarize(passage.takes.map((_, played) => played.lengths[..]))
  if passage.is_solo() { return Findings { passage, speed } }

  strengths = fitting.estimate(passage, click_takes)
  pairs = leaders.pairs(passage.players, strengths)
  verdict = leaders.group_verdict(passage.players, strengths)
  added_ms = slowdown.estimate(passage, strengths, network)
  delay = delay_effect(added_ms, speed, network.longest_delay())
  tried = extras.tried.map(changed => {
    tried_ms = slowdown.estimate(passage, strengths, changed)
    tried_effect(delay?.ms, tried_ms, speed, changed.longest_delay())
  })

  advice: Advice? = if extras.advice {
    advise(passage, strengths, pairs, delay, network)
  } else {
    none
  }

  heard_late_ms = mean_lateness_ms(passage)
  group = Group { strengths, heard_late_ms, pairs, verdict, delay, tried, advice }
  Findings { passage, speed, group }
}

fn mean_lateness_ms(passage: Passage) -> Map<Player, F64> {
  var by_listener = Map<Player, List<F64>>()
  for stretch in passage.stretches() {
    for interval in stretch {
      for cue in interval.cues {
        by_listener.get_or_insert(interval.from.player, []).push(F64(cue.lateness))
      }
    }
  }

  Map.of_pairs(
    by_listener.map((listener, all) => (listener, 1000.0 * math.sum(all) / F64(all.size)))
  )
}

// A figure says nothing if it could be as large as the beat itself, or if it could mean that delay
// speeds the group up by more than twice the longest delay.
fn is_believable(ms: Estimate, beat_seconds: F64, longest_delay: Delay) -> Bool {
  longest_microseconds = longest_delay.units
  lowest_microseconds = 10 * (ms.value - ms.margin).units
  F64(ms.value.abs() + ms.margin) < 1000.0 * beat_seconds
    and lowest_microseconds >= -2 * longest_microseconds
}

pub fn delay_effect(added_ms: Estimate?, speed: Tempo, longest_delay: Delay) -> DelayEffect? {
  ms = try added_ms
  if not is_believable(ms, speed.overall, longest_delay) { return none }
  if not ms.is_surely_positive() { return DelayEffect { ms, drag: none } }

  undelayed = speed.overall - F64(ms.value) / 1000.0
  drag = Drag {
    lost_beats_a_minute: 60.0 / undelayed - 60.0 / speed.overall,
    keeps_falling: speed.late > speed.early * noticeable_drift,
  }

  DelayEffect { ms, drag }
}

// `real_ms` is the Delay line's figure, and `longest_delay` is the longest of the tried delays.
pub fn tried_effect(
  real_ms: Estimate?,
  tried_ms: Estimate?,
  speed: Tempo,
  longest_delay: Delay,
) -> TriedEffect {
  (some(real), some(tried)) = (real_ms, tried_ms) else return :withheld

  // The tried beat may be far shorter than the measured one, or have no length at all.
  beat_seconds = speed.overall + F64(tried.value - real.value) / 1000.0
  if not is_believable(tried, min(speed.overall, beat_seconds), longest_delay) { return :withheld }

  is_either_clear = real.is_surely_positive() or tried.is_surely_positive()
  :adds(tried, if is_either_clear { beat_seconds } else { none })
}

fn advise(
  passage: Passage,
  strengths: Following,
  pairs: [Pair],
  delay: DelayEffect?,
  network: Network,
) -> Advice {
  var connections: Connections? = none
  if delay?.drag is not none {
    all_costs = costs.of_pairs(pairs, passage, strengths, network)
    costliest = costs.costliest(passage.players, all_costs)
    connections = Connections { costs: all_costs, costliest }
  }

  candidates = timekeepers.candidates(passage, network)
  timekeeper = timekeepers.choose(candidates)
  Advice { connections, candidates, timekeeper }
}
