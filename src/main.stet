// The command: reads the files that it's given, and prints the report.
import cli
import io
import system
import ./network
import ./notes
import ./sheet { BadInput }
import ./takes

// Estimates who follows whom in a remote ensemble, and how much connection delay slows it down.
data Options {
  notes: cli.File,   // CSV with the columns player, beat and seconds, and optionally recording
  delays: cli.File,  // CSV with the columns from, to and delay_ms, one row for each direction
}

Options is cli.Cli { notes as "NOTES", delays as "DELAYS" }

type Failure { exit_code: u8, message: Text }

fn load<T: Owned>(file: cli.File, parse: fn(Str) -> T fails BadInput) -> T {
  text = io.read_text(file.path()) catch e { fail Failure { exit_code: 2, message: e.unquoted() } }
  parse(text) catch e {
    fail Failure { exit_code: 1, message: "{file.text()}: {e.message}" }
  }
}

fn run(options: Options) {
  connections = load(options.delays, text => network.read(text))
  recordings = load(options.notes, text => notes.read(text, connections))
  take_count = recordings.sum(recording => takes.split(recording.notes).size)
  io.write_stdout(
    "{connections.players.size} players, {take_count.with_noun("take", "takes")}\n"
  ) catch e {
    fail Failure { exit_code: 3, message: "the output is incomplete: {e}" }
  }
}

fn main() -> u8 {
  options = cli.read<Options>("who-follows-whom") catch e { return cli.report(e) }
  run(options) catch e {
    return io.report(e.exit_code, "who-follows-whom: {system.unquoted_line(e.message)}")
  }

  0
}
