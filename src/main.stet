// The command: reads the files that it's given, and prints the report.
import cli
import io
import system
import ./findings
import ./fitting
import ./metronome
import ./network
import ./notes
import ./passages
import ./report
import ./score
import ./sheet { BadInput }
import ./takes
import ./units { Beats }

// Estimates who follows whom in a remote ensemble, and how much connection delay slows it down.
data Options {
  notes: cli.File,  // CSV with the columns player, beat and seconds, and optionally recording
  delays: cli.File,  // CSV with the columns from, to and delay_ms, one row for each direction
  marks: cli.File?,  // CSV with the columns beat, mark (passage or pause) and name
  longest_note: NoteLength = 1,  // a gap of more beats than this is taken to hold a rest
  tried: cli.File?,  // say what these delays would add; list only the directions that would change
  advice: Bool,  // say what each connection costs, and who should keep time
  summary: Bool,  // end with a table of each passage's leader, tempo and what delay adds
}

type NoteLength = Beats where it > 0, "must be more than 0"

Options is cli.Cli {
  notes as "NOTES",
  delays as "DELAYS",
  marks as "--marks MARKS",
  longest_note as "--longest-note BEATS",
  tried as "--try DELAYS"
}

type Failure { exit_code: u8, message: Text }

fn load<T: Owned>(file: cli.File, parse: fn(Str) -> T fails BadInput) -> T {
  text = io.read_text(file.path()) catch e { fail Failure { exit_code: 2, message: e.unquoted() } }
  parse(text) catch e {
    fail Failure { exit_code: 1, message: "{file.text()}: {e.message}" }
  }
}

fn mixed_clocks(file: cli.File, recording_name: Str) -> Failure {
  whose = if recording_name.is_empty() { "" } else { " of the recording \"{recording_name}\"" }
  advice = "Give each clock its own name in the `recording` column"
  Failure {
    exit_code: 1,
    message: "{file.text()}: the notes{whose} don't seem to share a clock. {advice}",
  }
}

fn run(options: Options) {
  // What's proved of the gathered passages holds of all that's analyzed.
  claim before fitting.estimate(passage, _) {
    any passages.gather(_, _, _, longest_note) returned gathered {
      gathered.has(passage) and longest_note == options.longest_note
    }
  }

  // They're gathered with the delays and the marks that were read.
  claim before passages.gather(_, used_marks, used_delays, _) {
    (any network.read(_) returned given { used_delays == given })
      and (options.marks is none or any score.read(_) returned given { used_marks == given })
  }

  // What's printed of a passage is what was found in it, with the same players.
  claim before report.passage_text(shown, shown_delays) {
    any findings.analyze(_, _, used_delays, _) returned found {
      identical(shown, found) and shown_delays == used_delays
    }
  }

  // The summary's rows are made from findings that were printed.
  claim before report.summary_table(listed, _) {
    every found in listed {
      any report.passage_text(shown, _) returned _ { identical(shown, found) }
    }
  }

  connections = load(options.delays, text => network.read(text))
  recordings = load(options.notes, text => notes.read(text, connections))
  marked = if options.marks is some(file) {
    load(file, text => score.read(text))
  } else {
    score.unmarked()
  }

  var extras = findings.Extras { advice: options.advice }
  if options.tried is some(file) {
    extras.tried = load(file, text => connections.with_changes(text))
  }

  var texts = List<Text>(), all_takes = List<takes.Take>()
  for recording in recordings {
    found = takes.split(recording.notes, marked)
    if takes.seem_to_mix_clocks(found) { fail mixed_clocks(options.notes, recording.name) }
    texts.push(report.takes_text(recording.name, found))
    all_takes.append(found)
  }

  gathered = passages.gather(all_takes, marked, connections, options.longest_note)
  click_takes = metronome.find(gathered)
  var all_findings = List<findings.Findings>()
  for at, passage in gathered {
    found = findings.analyze(passage, click_takes[at], connections, extras)
    texts.push(report.passage_text(found, connections))
    all_findings.push(found)
  }

  texts.push(report.legend)
  if options.summary {
    texts.push(report.summary_table(all_findings, connections.players))
  }

  io.write_stdout(texts.join("\n")) catch e {
    fail Failure { exit_code: 3, message: "the output is incomplete: {e}" }
  }
}

fn main() -> u8 {
  options = cli.read<Options>("who-follows-whom") catch e { return cli.report(e) }
  run(options) catch e {
    return io.report(e.exit_code, "who-follows-whom: {system.unquoted_line(e.message)}")
  }

  0
}
