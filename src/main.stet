// which-link [FILE] [--seed N] [--ticks N] [--recheck N] [--impact] [--full]
//
// Reads a scenario, runs its agents on a simulated network, and prints each round's diagnoses.
import cli
import io
import system
import ./agent
import ./ledger
import ./page { Detail }
import ./report
import ./scenario { Scenario }
import ./simulation { RoundLength, Simulation }

// Every request comes from planning, so what's claimed there holds of them all.
claim never uses ledger.Ledger.request except [agent.Agent.plan]

// Simulates monitoring agents that work out which links are broken, and prints their diagnoses.
data Options {
  file: cli.File?,            // the scenario, which is otherwise read from standard input
  seed: Int = 1,              // decides the order of gossip, and which of it is lost or late
  ticks: RoundLength = 120,   // how long each round lasts
  recheck: ledger.Interval?,  // rerun each failed probe every N ticks, until it passes
  impact: Bool,               // say which sites are out of service, or partly so
  full: Bool,                 // print long lists of names in full
}

Options is cli.Cli { file as "FILE" }

type Failure = read_failed(Text) | invalid(Text) | write_failed(Text)

fn read_scenario(file: cli.File?) -> Scenario {
  input = io.reader_or_stdin(file?.path()).read_all() catch e { fail Failure.read_failed("{e}") }
  text = input.utf8() else fail Failure.invalid("the scenario isn't UTF-8")
  scenario.parse(text) catch e {
    fail Failure.invalid(if e.line is some(line) { "line {line}: {e.message}" } else { e.message })
  }
}

fn run(options: Options) {
  given = read_scenario(options.file)
  detail: Detail = if options.full { :full } else { :brief }
  var simulation = Simulation(given.topology, options.ticks, options.seed, options.recheck)
  io.with_stdout(print => {
    for at, conditions in given.rounds {
      if at > 0 { print("\n") }
      round = simulation.run_round(conditions)
      print(report.describe(given.topology, round, detail, options.impact))
    }
  }) catch e {
    fail Failure.write_failed("the output is incomplete: {e.text()}")
  }
}

// Prints the message on standard error, with any control characters escaped, and returns the code.
fn report_error(exit_code: u8, message: Str) -> u8 {
  io.report(exit_code, "which-link: {system.unquoted_line(message)}")
}

fn main() -> u8 {
  options = cli.read<Options>("which-link") catch e { return cli.report(e) }
  run(options) catch failure {
    return match failure {
      :invalid(message) => report_error(1, message)
      :read_failed(message) => report_error(2, message)
      :write_failed(message) => report_error(3, message)
    }
  }

  0
}
