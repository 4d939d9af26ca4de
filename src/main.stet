// outages NETWORK
//
// Reads outage calls and crews' reports on standard input, and prints what happens to the tickets.
import cli
import io
import system
import ./blame { FaultWeight }
import ./network { InvalidNetwork, Network }
import ./sorter { Policy, Sorter }

// Sorts outage calls into repair tickets.
data Options {
  network: cli.File,               // CSV with the columns id, kind and parent
  fault_weight: FaultWeight = 40,  // how many silent customers are as unlikely as one more fault
}

Options is cli.Cli { network as "NETWORK" }

fn report_error(exit_code: u8, message: Str) -> u8 {
  io.report(exit_code, "outages: {system.unquoted_line(message)}")
}

fn run(take desk: Sorter) -> u8 {
  var line_number = 0, exit_code: u8 = 0
  io.each_stdin_line(line => {
    line_number += 1
    if not desk.read_line(line, line_number, Clock.now()) { exit_code = 1 }
  })

  desk.revise_tickets()
  io.write_stdout(desk.outbox.text())
  exit_code
}

fn main() -> u8 {
  options = cli.read<Options>("outages") catch e { return cli.report(e) }
  grid = Network.parse(io.read_text(options.network.path())) catch e {
    return match e {
      io.Error(error) => report_error(2, "{error}")
      InvalidNetwork(invalid) => report_error(2, "{options.network}: {invalid.reason}")
    }
  }

  run(Sorter.new(grid, Policy { fault_weight: options.fault_weight })) catch e {
    report_error(3, "{e}")
  }
}
