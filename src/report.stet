// Puts the findings into words and tables.
import printf
import unicode { Align }
import ./costs { Cost }
import ./findings { Advice, Connections, DelayEffect, Findings, Group, TriedEffect }
import ./following { Following, Link }
import ./leaders { Contest, GroupVerdict, Pair }
import ./measurability { min_shared_notes }
import ./network { Network }
import ./passages { Passage }
import ./takes { Take }
import ./tempo { Tempo }
import ./timekeepers { Candidate }
import ./units { Player, Position, Time, nearest_ms }

pub const legend = """
  "Follows" is the share of another's lateness that a player adds to their next note:
  0 ignores them, and 1 waits for them fully. Each ± is a 99% margin.
  Net following is how much the others follow a player, less how much that player follows them.

  """

// Shows where restarts and stops were found, so that the reader can check them.
pub fn takes_text(recording_name: Str, found: [Take]) -> Text {
  var rows: List<List<Text>> = [["Take", "Starts at", "Beats"]]
  for at, played in found {
    (first, last) = played.span()
    rows.push(["{at + 1}", "{nearest_tenth(played.notes[0].time)} s", beat_span(first, last)])
  }

  heading = if recording_name.is_empty() { "" } else { line("Recording {recording_name}") }
  heading + unicode.format_table(rows, [:right, :right, :left])
}

fn nearest_tenth(time: Time) -> Text {
  text = F64(time).to_fixed(1)
  if text == "-0.0" { "0.0" } else { text }
}

pub fn passage_text(found: Findings, network: Network) -> Text {
  // The names that are printed are the ones that were found.
  claim before leader_line(verdict, shown) {
    shown == network.players and verdict == found.group?.verdict
  }

  claim before pair_table(listed, _, shown) {
    shown == network.players and found.group is some(group) and listed == group.pairs
  }

  claim before costliest_line(verdict, shown) {
    shown == network.players
      and found.group?.advice?.connections is some(listed)
      and verdict == listed.costliest
  }

  // The Leader, Tempo and Delay lines are written from just what the summary's row is.
  claim before leader_line(announced, _) {
    if announced is :led(closest) {
      found.leader() == closest.player
    } else {
      found.leader() is none
    }
  }

  claim before tempo_line(shown) { found.speed is some(kept) and identical(kept, shown) }
  claim before delay_lines(effect, _) { found.added_ms() == effect?.ms }

  passage = found.passage
  names = network.players
  heading = heading_line(passage) + doubtful_line(passage.doubtful_count)
  some(speed) = found.speed else return heading
    + line("Nothing to measure: every note is followed by a gap. See --longest-note.")

  some(group) = found.group
    else return heading + line("Only {names[passage.players[0]]} plays.") + tempo_line(speed)

  var verdicts = leader_line(group.verdict, names)
    + tempo_line(speed)
    + delay_lines(group.delay, group.pairs)
    + metronome_line(group.strengths, passage.takes.size)
    + bent_tempo_line(group.strengths)
  if group.tried is some(effect) { verdicts.add(tried_line(effect)) }
  if group.advice is some(advice) { verdicts.add(advice_lines(advice, network)) }

  parts = [
    heading,
    following_table(passage.players, group, names),
    pair_table(group.pairs, group.strengths, names),
    verdicts,
  ]
  parts.join("\n")
}

fn heading_line(passage: Passage) -> Text {
  span = beat_span(passage.first_beat, passage.last_beat)
  line("{passage.name}: beats {span}, {passage.takes.size.with_noun("take", "takes")}")
}

// Names come from the input, so they mustn't reach the terminal as control codes.
fn line(text: Str) -> Text { "{printf.replace_control_chars(text)}\n" }

fn beat_span(first: Position, last: Position) -> Text {
  "{first.text().without_trailing_zeros()} to {last.text().without_trailing_zeros()}"
}

fn doubtful_line(count: Int) -> Text {
  if count == 0 { return "" }
  line(
    "Left out {count.with_commas()} notes around times that are far out of line, and may be wrong."
  )
}

fn following_table(players: [Player], group: Group, names: [Text]) -> Text {
  var header: List<Text> = ["Player"]
  for other in players { header.push("Follows {names[other]}") }
  header.push("Hears the others")

  var rows: List<List<Text>> = [header]
  for listener in players {
    var row: List<Text> = [names[listener]]
    for other in players {
      row.push(
        if other == listener { "-" } else { strength_cell(group.strengths.link(listener, other)) }
      )
    }

    row.push(heard_cell(group.heard_late_ms.get(listener)))
    rows.push(row)
  }

  unicode.format_table(rows, List.filled_by(header.size, at => if at == 0 {
    Align.left
  } else {
    :right
  }))
}

fn strength_cell(link: Link) -> Text {
  match link.strength {
    :measured(strength) => strength.estimate()?.text() else "can't tell"
    :too_few_notes => "too few notes"
    :too_broken_up | :inseparable => "can't tell"
  }
}

fn heard_cell(late_ms: F64?) -> Text {
  ms = late_ms?.round() else return "-"
  if ms == 0.0 {
    "on time"
  } else {
    "{ms.abs().to_fixed(0)} ms {if ms > 0.0 { "late" } else { "early" }}"
  }
}

fn pair_table(pairs: [Pair], found: Following, names: [Text]) -> Text {
  claim before unicode.format_table(rows, _) {
    rows.size == 1 + pairs.size
      and every at, pair in pairs { shows_pair(rows[1 + at], pair, names) }
  }

  var rows: List<List<Text>> = [["A", "B", "Shared notes", "B follows A more by", "Leader"]]
  rows.append(pairs.map(pair => pair_row(pair, found, names)))
  var text = unicode.format_table(rows, [:left, :left, :right, :right, :left])
  if found.links.any(link => link.strength is :too_broken_up) {
    text.add(line("The pauses or restarts are too close together to tell who follows whom."))
  }

  if found.links.any(link => link.strength is :too_few_notes) {
    text.add(
      line(
        "A pair needs {min_shared_notes} shared notes. Those before a gap don't count: see --longest-note."
      )
    )
  }

  text
}

// The row names the pair, and its last cell names their leader, or else nobody.
spec fn shows_pair(row: [Text], pair: Pair, names: [Text]) -> Bool {
  row.size == 5
    and row[0] == names.get(pair.first)
    and row[1] == names.get(pair.second)
    and match pair.leader() {
      some(leader) => row[4] == names.get(leader)
      none => row[4] == "not measured" or row[4] == "too close to call"
    }
}

fn pair_row(pair: Pair, found: Following, names: [Text]) -> List<Text> {
  claim shows_pair(result, pair, names)

  shared = min(
    found.link(pair.first, pair.second).shared_notes,
    found.link(pair.second, pair.first).shared_notes,
  )
  difference = pair.difference?.text() else "-"
  [names[pair.first], names[pair.second], "{shared}", difference, leader_cell(pair, names)]
}

fn leader_cell(pair: Pair, names: [Text]) -> Text {
  if pair.leader() is some(leader) { return names[leader] }
  if pair.difference is none { "not measured" } else { "too close to call" }
}

const no_leader_line = "Leader: nobody clearly leads the whole group.\n"
const unknown_leader_line = "Leader: unknown, since not every pair could be measured.\n"

// The line names the verdict's leader, or else nobody.
spec fn announces(text: Str, verdict: GroupVerdict, names: [Text]) -> Bool {
  match verdict {
    :led(closest) => names.get(closest.player) is some(name)
      and text.starts_with("Leader: {printf.replace_control_chars(name)}, ahead of ")
    :unclear => text == no_leader_line
    :unmeasured => text == unknown_leader_line
  }
}

fn leader_line(verdict: GroupVerdict, names: [Text]) -> Text {
  claim announces(result, verdict, names)

  match verdict {
    :led(closest) => "Leader: {printf.replace_control_chars(names[closest.player])}, ahead of "
      + line("{names[closest.rival]} in net following by {closest.lead}.")
    :unclear => no_leader_line
    :unmeasured => unknown_leader_line
  }
}

fn tempo_line(speed: Tempo) -> Text {
  drift = "{per_minute(speed.early)} early in a take, {per_minute(speed.late)} late"
  line("Tempo:  {per_minute(speed.overall)} beats a minute ({drift}).")
}

fn metronome_line(found: Following, take_count: Size) -> Text {
  count = found.click_takes.size
  if count == 0 or not found.links.any(link => link.strength is :measured(_)) { return "" }
  takes_meant = if count == take_count { "" } else { " in {count} of the {take_count} takes" }
  line("The beat is as steady as a metronome's{takes_meant}, and delay can't slow that.")
}

fn bent_tempo_line(found: Following) -> Text {
  if not found.is_tempo_bent { return "" }
  line("The margins are wider because the players bend the tempo together.")
}

fn per_minute(beat_seconds: F64) -> Text { (60.0 / beat_seconds).to_fixed(1) }

fn no_estimate_lines(pairs: [Pair]) -> Text {
  verdict = line("Delay:  its effect can't be estimated.")
  if pairs.any(pair => pair.difference is none) { return verdict }
  verdict
    + line("        If the lead or the tempo changes in this passage, mark a new passage there.")
}

fn delay_lines(effect: DelayEffect?, pairs: [Pair]) -> Text {
  some(DelayEffect { ms, drag }) = effect else return no_estimate_lines(pairs)
  meaning = if drag is some(clear) {
    "That costs about {clear.lost_beats_a_minute.to_fixed(1)} beats a minute."
  } else {
    "That's no clear slowdown."
  }

  var text = line("Delay:  adds {ms} ms to each beat. {meaning}")
  if drag is some(clear) and clear.keeps_falling {
    text.add(
      line(
        "        The tempo also keeps falling. That isn't counted here, but it too may come from"
      )
    )
    text.add(line("        the delay, if the players adopt each slower beat as their own."))
  }

  if pairs.any(pair => pair.difference is none) {
    text.add(line("        This leaves out the pairs that weren't measured."))
    text.add(
      line("        The margin allows for one of those players holding the others in tempo.")
    )
  }

  text
}

fn tried_line(effect: TriedEffect) -> Text {
  :adds(ms, beat_seconds) = effect else return line("Tried:  its effect can't be estimated.")
  var text = "Tried:  delay would add {ms} ms to each beat."
  if beat_seconds is some(seconds) { text.add(" The tempo would be about {per_minute(seconds)}.") }
  line(text)
}

fn advice_lines(advice: Advice, network: Network) -> Text {
  var text = ""
  if advice.connections is some(listed) { text.add(connection_lines(listed, network)) }
  text.add("\n{timekeeper_table(advice.candidates, network.players)}")
  text.add("\n{keep_time_line(advice.timekeeper, network.players)}")
  text
}

// A duo has only one connection, so it gets no Costliest line.
fn connection_lines(listed: Connections, network: Network) -> Text {
  var text = "\n{cost_table(listed.costs, network)}"
  if listed.costs.size > 1 {
    text.add("\n{costliest_line(listed.costliest, network.players)}")
  }

  text
}

fn cost_table(all_costs: [Cost], network: Network) -> Text {
  var rows: List<List<Text>> = [["A", "B", "Round trip", "Adds to each beat"]]
  for cost in all_costs {
    Cost { first, second, .. } = cost
    round_trip = network.delay(from: first, to: second) + network.delay(from: second, to: first)
    added = if cost.added is some(figure) { "{figure.ms} ms" } else { "not measured" }
    rows.push([
      network.players[first],
      network.players[second],
      "{nearest_ms(round_trip)} ms",
      added,
    ])
  }

  unicode.format_table(rows, [:left, :left, :right, :right])
}

const no_costliest_line = "Costliest: nobody's connections clearly cost most.\n"

fn costliest_line(verdict: Contest?, names: [Text]) -> Text {
  claim match verdict {
    some(named) => names.get(named.player) is some(name)
      and result.starts_with(
        "Costliest: {printf.replace_control_chars(name)}'s connections, ahead of "
      )
    none => result == no_costliest_line
  }

  some(closest) = verdict else return no_costliest_line
  "Costliest: {printf.replace_control_chars(names[closest.player])}'s connections, ahead of "
    + line("{names[closest.rival]}'s by {closest.lead} ms.")
}

fn timekeeper_table(candidates: [Candidate], names: [Text]) -> Text {
  var rows: List<List<Text>> = [["Timekeeper", "Plays in", "Worst lateness"]]
  for candidate in candidates {
    Candidate { player, percent_played, worst_lateness_ms } = candidate
    rows.push([names[player], "{percent_played}%", "{worst_lateness_ms} ms"])
  }

  unicode.format_table(rows, [:left, :right, :right])
}

fn keep_time_line(chosen: Candidate?, names: [Text]) -> Text {
  some(keeper) = chosen else return line("Keep time: nobody plays enough.")
  line("Keep time: {names[keeper.player]}, with everyone else following only them.")
}

pub fn summary_table(all: [Findings], names: [Text]) -> Text {
  var rows: List<List<Text>> = [["Passage", "Beats", "Leader", "Tempo", "Delay adds"]]
  rows.append(all.map(found => summary_row(found, names)))
  unicode.format_table(rows, [:left, :left, :left, :right, :right])
}

fn summary_row(found: Findings, names: [Text]) -> List<Text> {
  claim result.size == 5 and match found.leader() {
    some(named) => result[2] == names.get(named)
    none => result[2] == "-"
  }

  [
    printf.replace_control_chars(found.passage.name),
    beat_span(found.passage.first_beat, found.passage.last_beat),
    if found.leader() is some(leader) { names[leader] } else { "-" },
    if found.speed is some(speed) { per_minute(speed.overall) } else { "-" },
    if found.added_ms() is some(ms) { "{ms} ms" } else { "-" },
  ]
}
