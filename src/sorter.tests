// Drives the sorter without ports, for the tests in rules/.
import bytes { Bytes }
import ./checks { Survey }
import ./samples { ask, clock, event, minute, village, withdraw }

pub const one_question = Sampling { size: 1, rounds: 1, wait: 1m }
pub const two_questions = Sampling { size: 1, rounds: 2, wait: 1m }

// By this clock, a year on, every repair's time has come.
const all_checks = Duty.all_checks(minute(365 * 24 * 60))

data Saved { snapshot: Snapshot }
Saved is Bytes

// A sorter, driven as the worker would drive it.
pub type Desk { sorter: Sorter, lines_read: Int = 0 }

pub fn Desk.new(
  sampling: Sampling = Sampling { size: 2, rounds: 3, wait: 1m },
  fault_weight: FaultWeight = 40,
  take grid: Network = village(),
  pace: Duration = 1s,
) -> Desk {
  Desk { sorter: Sorter.new(grid, Policy { fault_weight, sampling, pace }, Snapshot {}) }
}

pub fn Desk.restart(edit self) {
  saved = bytes.try_decode<Saved>(bytes.encode(Saved { snapshot: @sorter.snapshot() }))
    else panic("it reads back")
  @sorter = Sorter.new(@sorter.known.power.grid, @sorter.policy, saved.snapshot)
}

// Returns false if the line is refused.
pub fn Desk.read(edit self, line: [u8], now: Moment) -> Bool {
  @lines_read += 1
  @sorter.read_line(line, @lines_read, now)
}

// Takes reports such as "off ana 06:00, repaired T1 09:00". One that begins with a minus is
// withdrawn.
pub fn Desk.tell(edit self, reports: Str) {
  for report in reports.split(',') {
    [kind, name, time] = report.words().list() else panic("a report has three words")
    line = event(kind.trim_prefix("-"), name, clock(time))
    expect @read(if kind.starts_with("-") { withdraw(line) } else { line }, clock(time))
  }
}

pub fn Desk.request(edit self, names: Str) { expect @read(ask(names), clock("00:00")) }

pub fn Desk.revise_tickets(edit self) { @sorter.revise_tickets() }
pub fn Desk.check(edit self, uptime: Duration) { @sorter.run_checks(all_checks, uptime) }

pub fn Desk.check_with_input_closed(edit self, uptime: Duration) {
  @sorter.run_checks(:requested_checks, uptime)
}

pub fn Desk.mark_printing(edit self) { @sorter.mark_printing() }

// Prints the notices, and returns who was asked.
pub fn Desk.print(edit self, uptime: Duration) -> List<Text> {
  var asked = List<Text>()
  for notice in @sorter.outbox.waiting {
    if notice is :check(question) { asked.push(question.customer) }
  }

  @sorter.mark_delivered(@sorter.outbox.waiting.size, uptime)
  asked
}

// Checks and prints at each of these times, and lists who was asked.
pub fn Desk.work(edit self, uptimes: [Duration]) -> Text {
  var asked = List<Text>()
  for uptime in uptimes {
    @check(uptime)
    asked.append(@print(uptime))
  }

  asked.join(" ")
}

pub fn Desk.next_due(self, uptime: Duration) -> Duration? { @sorter.next_due(all_checks, uptime) }
pub fn Desk.has_requests(self) -> Bool { @sorter.has_requests() }
pub fn Desk.blames(self, device: Str) -> Bool { @tickets().has(Cause { device: @place(device) }) }

pub fn Desk.place(self, name: Str) -> Id {
  @sorter.known.power.grid.find(name) else panic("{name} is in the network")
}

pub fn Desk.sampling(self) -> Sampling { @sorter.policy.sampling }
pub fn Desk.known(self) -> read Evidence { @sorter.known }
pub fn Desk.tickets(self) -> read Map<Cause, Ticket> { @sorter.board.tickets }
pub fn Desk.surveys(self) -> read Map<Id, Survey> { @sorter.surveys.by_branch }
pub fn Desk.outbox(self) -> read Outbox { @sorter.outbox }
