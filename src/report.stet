// Puts the findings into words and tables.
import math
import printf
import unicode { Align }
import ./costs { Cost }
import ./following { Following, Link }
import ./leaders { Contest, GroupVerdict, Pair }
import ./network { Network }
import ./passages { Passage }
import ./slowdown
import ./takes { Take }
import ./tempo { Tempo }
import ./timekeepers { Candidate }
import ./uncertainty { Estimate }
import ./units { Delay, Player, Position, Time, nearest_ms }

// Listeners begin to notice a change of tempo at about 2%.
const noticeable_drift = 1.02

pub const legend = """
  "Follows" is the share of another's lateness that a player adds to their next note:
  0 ignores them, and 1 waits for them fully. Each ± is a 99% margin.
  Net following is how much the others follow a player, less how much that player follows them.

  """

// Shows where restarts and stops were found, so that the reader can check them.
pub fn takes_section(recording_name: Str, found: [Take]) -> Text {
  var rows: List<List<Text>> = [["Take", "Starts at", "Beats"]]
  for at, played in found {
    (first, last) = played.span()
    rows.push(["{at + 1}", "{nearest_tenth(played.notes[0].time)} s", beat_span(first, last)])
  }

  heading = if recording_name.is_empty() { "" } else { line("Recording {recording_name}") }
  heading + unicode.format_table(rows, [:right, :right, :left])
}

fn nearest_tenth(time: Time) -> Text {
  text = F64(time).to_fixed(1)
  if text == "-0.0" { "0.0" } else { text }
}

// What the options add to the end of each passage that has a Delay line.
pub data Extras { tried: Network? = none, advice: Bool = false }

// A passage's part of the report, and the main findings that its text gives.
pub data Section {
  text: Text,
  name: Text,
  span: Text,
  leader: Player? = none,
  speed: Tempo? = none,
  added_ms: Estimate? = none,
}

pub fn passage_section(passage: Passage, network: Network, extras: Extras = Extras {}) -> Section {
  // The leaders that are printed are the ones that were worked out for this passage's players.
  claim before following.estimate(analyzed) { analyzed == passage }
  claim before leader_line(verdict, shown) {
    shown == network.players and any following.estimate(_) returned fitted {
      verdict == leaders.group_verdict(passage.players, fitted)
    }
  }

  claim before pair_table(listed, _, shown) {
    shown == network.players and any following.estimate(_) returned fitted {
      listed == leaders.pairs(passage.players, fitted)
    }
  }

  // The summary is given the Leader line's leader, and never anyone whose lead is in doubt.
  claim every leader_line(announced, _) returned _ {
    if announced is :led(closest) { result.leader == closest.player } else { result.leader is none }
  }

  claim if result.leader is some(named) {
    any following.estimate(_) returned fitted {
      leaders.is_ahead_of_all(named, passage.players, fitted)
    }
  }

  // It's given the numbers that the Tempo and Delay lines were written from.
  claim every tempo_line(shown) returned _ { result.speed is some(kept) and identical(kept, shown) }
  claim every delay_lines(figure, beat, _, longest) returned _ {
    result.added_ms == shown_figure(figure, beat, longest)
  }

  names = network.players
  name = printf.replace_control_chars(passage.name)
  span = beat_span(passage.first_beat, passage.last_beat)
  heading = line("{name}: beats {span}, {passage.takes.size.with_noun("take", "takes")}")
    + doubtful_line(passage.doubtful_count)
  if passage.stretches().is_empty() {
    reason = line("Nothing to measure: every note is followed by a gap. See --longest-note.")
    return Section { text: heading + reason, name, span }
  }

  speed = tempo.summarize(passage.takes.map((_, played) => played.lengths[..]))
  if passage.players is [soloist] {
    text = heading + line("Only {names[soloist]} plays.") + tempo_line(speed)
    return Section { text, name, span, speed }
  }

  found = following.estimate(passage)
  pairs = leaders.pairs(passage.players, found)
  added_ms = slowdown.estimate(passage, found, network)
  verdict = leaders.group_verdict(passage.players, found)
  var findings = leader_line(verdict, names)
    + tempo_line(speed)
    + delay_lines(added_ms, speed, pairs, network.longest_delay())
    + metronome_line(found, passage.takes.size)
    + bent_tempo_line(found)
  today = shown_figure(added_ms, speed, network.longest_delay())
  if extras.tried is some(tried) {
    tried_ms = slowdown.estimate(passage, found, tried)
    findings.add(tried_line(today, tried_ms, speed, tried.longest_delay()))
  }

  if extras.advice {
    if today is some(ms) and ms.is_surely_positive() {
      findings.add(connection_lines(pairs, passage, found, network))
    }

    findings.add(timekeeper_lines(passage, network))
  }

  parts = [
    heading,
    following_table(passage, found, names),
    pair_table(pairs, found, names),
    findings,
  ]
  leader: Player? = if verdict is :led(closest) { closest.player } else { none }
  Section { text: parts.join("\n"), name, span, leader, speed, added_ms: today }
}

// Names come from the input, so they mustn't reach the terminal as control codes.
fn line(text: Str) -> Text { "{printf.replace_control_chars(text)}\n" }

fn beat_span(first: Position, last: Position) -> Text {
  "{first.text().without_trailing_zeros()} to {last.text().without_trailing_zeros()}"
}

fn doubtful_line(count: Int) -> Text {
  if count == 0 { return "" }
  line(
    "Left out {count.with_commas()} notes around times that are far out of line, and may be wrong."
  )
}

fn following_table(passage: Passage, found: Following, names: [Text]) -> Text {
  var header: List<Text> = ["Player"]
  for other in passage.players { header.push("Follows {names[other]}") }
  header.push("Hears the others")

  var rows: List<List<Text>> = [header]
  for listener in passage.players {
    var row: List<Text> = [names[listener]]
    for other in passage.players {
      row.push(if other == listener { "-" } else { strength_cell(found.link(listener, other)) })
    }

    row.push(heard_cell(passage, listener))
    rows.push(row)
  }

  unicode.format_table(rows, List.filled_by(header.size, at => if at == 0 {
    Align.left
  } else {
    :right
  }))
}

fn strength_cell(link: Link) -> Text {
  match link.strength {
    :measured(strength) => strength.estimate()?.text() else "can't tell"
    :too_few_notes => "too few notes"
    :too_broken_up | :inseparable => "can't tell"
  }
}

fn heard_cell(passage: Passage, listener: Player) -> Text {
  var lateness = List<F64>()
  for stretch in passage.stretches() {
    for interval in stretch {
      if interval.from.player == listener {
        lateness.append(interval.cues.map(cue => F64(cue.lateness)))
      }
    }
  }

  if lateness.is_empty() { return "-" }
  ms = (1000.0 * math.sum(lateness) / F64(lateness.size)).round()
  if ms == 0.0 {
    "on time"
  } else {
    "{ms.abs().to_fixed(0)} ms {if ms > 0.0 { "late" } else { "early" }}"
  }
}

fn pair_table(pairs: [Pair], found: Following, names: [Text]) -> Text {
  claim before unicode.format_table(rows, _) {
    rows.size == 1 + pairs.size
      and every at, pair in pairs { shows_pair(rows[1 + at], pair, names) }
  }

  var rows: List<List<Text>> = [["A", "B", "Shared notes", "B follows A more by", "Leader"]]
  rows.append(pairs.map(pair => pair_row(pair, found, names)))
  var text = unicode.format_table(rows, [:left, :left, :right, :right, :left])
  if found.links.any(link => link.strength is :too_broken_up) {
    text.add(line("The pauses or restarts are too close together to tell who follows whom."))
  }

  if found.links.any(link => link.strength is :too_few_notes) {
    text.add(
      line(
        "A pair needs {following.min_shared_notes} shared notes. Those before a gap don't count: see --longest-note."
      )
    )
  }

  text
}

// The row names the pair, and its last cell names their leader, or else nobody.
spec fn shows_pair(row: [Text], pair: Pair, names: [Text]) -> Bool {
  row.size == 5
    and row[0] == names.get(pair.first)
    and row[1] == names.get(pair.second)
    and match pair.leader() {
      some(leader) => row[4] == names.get(leader)
      none => row[4] == "not measured" or row[4] == "too close to call"
    }
}

fn pair_row(pair: Pair, found: Following, names: [Text]) -> List<Text> {
  claim shows_pair(result, pair, names)

  shared = min(
    found.link(pair.first, pair.second).shared_notes,
    found.link(pair.second, pair.first).shared_notes,
  )
  difference = pair.difference?.text() else "-"
  [names[pair.first], names[pair.second], "{shared}", difference, leader_cell(pair, names)]
}

fn leader_cell(pair: Pair, names: [Text]) -> Text {
  if pair.leader() is some(leader) { return names[leader] }
  if pair.difference is none { "not measured" } else { "too close to call" }
}

const no_leader_line = "Leader: nobody clearly leads the whole group.\n"
const unknown_leader_line = "Leader: unknown, since not every pair could be measured.\n"

// The line names the verdict's leader, or else nobody.
spec fn announces(text: Str, verdict: GroupVerdict, names: [Text]) -> Bool {
  match verdict {
    :led(closest) => names.get(closest.player) is some(name)
      and text.starts_with("Leader: {printf.replace_control_chars(name)}, ahead of ")
    :unclear => text == no_leader_line
    :unmeasured => text == unknown_leader_line
  }
}

fn leader_line(verdict: GroupVerdict, names: [Text]) -> Text {
  claim announces(result, verdict, names)

  match verdict {
    :led(closest) => "Leader: {printf.replace_control_chars(names[closest.player])}, ahead of "
      + line("{names[closest.rival]} in net following by {closest.lead}.")
    :unclear => no_leader_line
    :unmeasured => unknown_leader_line
  }
}

fn tempo_line(speed: Tempo) -> Text {
  drift = "{per_minute(speed.early)} early in a take, {per_minute(speed.late)} late"
  line("Tempo:  {per_minute(speed.overall)} beats a minute ({drift}).")
}

fn metronome_line(found: Following, take_count: Size) -> Text {
  held = found.held_takes.size
  if held == 0 or not found.links.any(link => link.strength is :measured(_)) { return "" }
  takes_meant = if held == take_count { "" } else { " in {held} of the {take_count} takes" }
  line("The beat is as steady as a metronome's{takes_meant}, and delay can't slow that.")
}

fn bent_tempo_line(found: Following) -> Text {
  if found.jitter == :inferred { return "" }
  line("The margins are wider because the players bend the tempo together.")
}

fn per_minute(beat_seconds: F64) -> Text { (60.0 / beat_seconds).to_fixed(1) }

// A figure says nothing if it could be as large as the beat itself, or if it could mean that delay
// speeds the group up by more than twice the longest delay.
fn is_believable(ms: Estimate, beat_seconds: F64, longest_delay: Delay) -> Bool {
  longest_microseconds = longest_delay.units
  lowest_microseconds = 10 * (ms.value - ms.margin).units
  F64(ms.value.abs() + ms.margin) < 1000.0 * beat_seconds
    and lowest_microseconds >= -2 * longest_microseconds
}

fn shown_figure(added_ms: Estimate?, speed: Tempo, longest_delay: Delay) -> Estimate? {
  ms = try added_ms
  if is_believable(ms, speed.overall, longest_delay) { ms } else { none }
}

fn no_estimate_lines(pairs: [Pair]) -> Text {
  verdict = line("Delay:  its effect can't be estimated.")
  if pairs.any(pair => pair.difference is none) { return verdict }
  verdict
    + line("        If the lead or the tempo changes in this passage, mark a new passage there.")
}

fn delay_lines(added_ms: Estimate?, speed: Tempo, pairs: [Pair], longest_delay: Delay) -> Text {
  ms = shown_figure(added_ms, speed, longest_delay) else return no_estimate_lines(pairs)
  meaning = if ms.is_surely_positive() {
    undelayed = speed.overall - F64(ms.value) / 1000.0
    "That costs about {(60.0 / undelayed - 60.0 / speed.overall).to_fixed(1)} beats a minute."
  } else {
    "That's no clear slowdown."
  }

  var text = line("Delay:  adds {ms} ms to each beat. {meaning}")
  if ms.is_surely_positive() and speed.late > speed.early * noticeable_drift {
    text.add(
      line(
        "        The tempo also keeps falling. That isn't counted here, but it too may come from"
      )
    )
    text.add(line("        the delay, if the players adopt each slower beat as their own."))
  }

  if pairs.any(pair => pair.difference is none) {
    text.add(line("        This leaves out the pairs that weren't measured."))
    text.add(
      line("        The margin allows for one of those players holding the others in tempo.")
    )
  }

  text
}

const no_tried_figure_line = "Tried:  its effect can't be estimated.\n"

// `today` is the Delay line's figure, and `longest_delay` is the longest of the tried delays.
fn tried_line(today: Estimate?, tried_ms: Estimate?, speed: Tempo, longest_delay: Delay) -> Text {
  some(real) = today else return no_tried_figure_line
  ms = shown_figure(tried_ms, speed, longest_delay) else return no_tried_figure_line

  // The tried beat may be far shorter than the measured one, or have no length at all.
  beat_seconds = speed.overall + F64(ms.value - real.value) / 1000.0
  if not is_believable(ms, beat_seconds, longest_delay) { return no_tried_figure_line }

  var text = "Tried:  delay would add {ms} ms to each beat."
  if real.is_surely_positive() or ms.is_surely_positive() {
    text.add(" The tempo would be about {per_minute(beat_seconds)}.")
  }

  line(text)
}

fn connection_lines(pairs: [Pair], passage: Passage, found: Following, network: Network) -> Text {
  // The verdict that's printed is the one for this passage's players and the costs in the table.
  claim before costliest_line(verdict, shown) {
    shown == network.players and any costs.of_pairs(_, _, _, _) returned listed {
      verdict == costs.costliest(passage.players, listed)
    }
  }

  all_costs = costs.of_pairs(pairs, passage, found, network)
  var text = "\n{cost_table(all_costs, network)}"
  if passage.players.size >= 3 {
    text.add("\n{costliest_line(costs.costliest(passage.players, all_costs), network.players)}")
  }

  text
}

fn cost_table(all_costs: [Cost], network: Network) -> Text {
  var rows: List<List<Text>> = [["A", "B", "Round trip", "Adds to each beat"]]
  for cost in all_costs {
    Cost { first, second, .. } = cost
    round_trip = network.delay(from: first, to: second) + network.delay(from: second, to: first)
    added = if cost.added is some(figure) { "{figure.ms} ms" } else { "not measured" }
    rows.push([
      network.players[first],
      network.players[second],
      "{nearest_ms(round_trip)} ms",
      added,
    ])
  }

  unicode.format_table(rows, [:left, :left, :right, :right])
}

const no_costliest_line = "Costliest: nobody's connections clearly cost most.\n"

fn costliest_line(verdict: Contest?, names: [Text]) -> Text {
  claim match verdict {
    some(named) => names.get(named.player) is some(name)
      and result.starts_with(
        "Costliest: {printf.replace_control_chars(name)}'s connections, ahead of "
      )
    none => result == no_costliest_line
  }

  some(closest) = verdict else return no_costliest_line
  "Costliest: {printf.replace_control_chars(names[closest.player])}'s connections, ahead of "
    + line("{names[closest.rival]}'s by {closest.lead} ms.")
}

fn timekeeper_lines(passage: Passage, network: Network) -> Text {
  names = network.players
  candidates = timekeepers.candidates(passage, network)
  "\n{timekeeper_table(candidates, names)}\n{keep_time_line(timekeepers.choose(candidates), names)}"
}

fn timekeeper_table(candidates: [Candidate], names: [Text]) -> Text {
  var rows: List<List<Text>> = [["Timekeeper", "Plays in", "Worst lateness"]]
  for candidate in candidates {
    Candidate { player, percent_played, worst_lateness_ms } = candidate
    rows.push([names[player], "{percent_played}%", "{worst_lateness_ms} ms"])
  }

  unicode.format_table(rows, [:left, :right, :right])
}

fn keep_time_line(chosen: Candidate?, names: [Text]) -> Text {
  some(keeper) = chosen else return line("Keep time: nobody plays enough.")
  line("Keep time: {names[keeper.player]}, with everyone else following only them.")
}

pub fn summary_table(sections: [Section], names: [Text]) -> Text {
  var rows: List<List<Text>> = [["Passage", "Beats", "Leader", "Tempo", "Delay adds"]]
  rows.append(sections.map(section => summary_row(section, names)))
  unicode.format_table(rows, [:left, :left, :left, :right, :right])
}

fn summary_row(section: Section, names: [Text]) -> List<Text> {
  claim result.size == 5 and match section.leader {
    some(named) => result[2] == names.get(named)
    none => result[2] == "-"
  }

  [
    section.name,
    section.span,
    if section.leader is some(leader) { names[leader] } else { "-" },
    if section.speed is some(speed) { per_minute(speed.overall) } else { "-" },
    if section.added_ms is some(ms) { "{ms} ms" } else { "-" },
  ]
}
