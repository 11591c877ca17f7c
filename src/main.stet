// magnet [OPTIONS] SCHEDULE...
//
// Exits with 2 for a command line that's refused, and with 3 if the output couldn't be written.
import cli
import io
import system
import ./export
import ./options { Options }
import ./placings
import ./report

fn complain(exit_code: u8, message: Str) -> u8 {
  io.report(exit_code, "magnet: {system.unquoted_line(message)}")
}

fn main() -> u8 {
  chosen = cli.read<Options>("magnet") catch e { return cli.report(e) }
  experiment = chosen.experiment() catch e { return complain(2, e.message) }
  runs = experiment.run() catch reason { return complain(2, report.refusal(reason)) }
  averages = placings.averages(runs)
  output = if chosen.csv {
    export.csv(averages)
  } else {
    report.text(experiment, averages, with_pictures: chosen.picture)
  }

  io.with_stdout(print => print(output)) catch e {
    return complain(3, "the output is incomplete: {e.text()}")
  }

  0
}
