// outages NETWORK FOLDER
//
// Reads outage calls and crews' reports on standard input, and prints what happens to the tickets.
import cli
import io
import sockets
import system
import ./blame { FaultWeight }
import ./checks { Count, Sampling }
import ./evidence
import ./network { InvalidNetwork, Network }
import ./sorter { Policy, Sorter }
import ./storage { Storage, Unusable }
import ./tickets
import ./worker

// How long the worker has to finish after a signal.
const stopping_time = 10s

// The claims about ending a ticket, letting a caller go, withdrawing a report and sending a check
// are on these functions, so nothing may go around them.
claim never uses evidence.Evidence.settle except [Sorter.revise_tickets]
claim never uses tickets.Board.revise except [Sorter.revise_tickets]
claim never uses evidence.Evidence.withdraw except [Sorter.withdraw, evidence.Evidence.restore]
claim never uses Sorter.send_check except [Sorter.take_turn]
claim never uses Sorter.send_requested_check except [Sorter.send_check]
claim never uses Sorter.send_routine_check except [Sorter.send_check]

// Sorts outage calls into repair tickets.
data Options {
  network: cli.File,               // CSV with the columns id, kind and parent
  folder: cli.File,                // where to keep the tickets from one run to the next
  fault_weight: FaultWeight = 40,  // how many silent customers are as unlikely as one more fault
  sample: Count = 2,               // how many customers on each branch to ask in a round
  rounds: Count = 3,               // how many rounds a silent branch gets
  wait: Interval = 15m,            // how long a round waits for answers
  pace: Interval = 1s,             // the least time between two check messages
}

type Interval = Duration where it > 0s, "must be more than 0s"

Options is cli.Cli { network as "NETWORK", folder as "FOLDER" }

fn Options.policy(self) -> Policy {
  Policy {
    fault_weight: @fault_weight,
    sampling: Sampling { size: @sample, rounds: @rounds, wait: @wait },
    pace: @pace,
  }
}

fn report_error(exit_code: u8, message: Str) -> u8 {
  io.report(exit_code, "outages: {system.unquoted_line(message)}")
}

fn run(options: Options) -> u8 {
  grid = Network.parse(io.read_text(options.network.path()))
  store = Storage.open(options.folder.path(), grid)
  desk = Sorter.new(grid, options.policy(), store.load())
  lines_refused = worker.run(desk, store) catch e { return report_error(3, "{e}") }
  if lines_refused > 0 { 1 } else { 0 }
}

fn main() -> u8 {
  options = cli.read<Options>("outages") catch e { return cli.report(e) }
  (exit_code, received) = sockets.until_signal([:int, :term, :hup], stopping_time, () => {
    run(options) catch e {
      match e {
        io.Error(error) => report_error(2, "{error}")
        InvalidNetwork(invalid) => report_error(2, "{options.network}: {invalid.reason}")
        Unusable(problem) => report_error(2, "{options.folder}: {problem.message}")
      }
    }
  })

  if received is some(signal) { Signals.exit_with_signal(signal) }
  exit_code
}
