// Drives the sorter without ports, for the tests in rules/.
import bytes { Bytes }
import ./checks { Survey }
import ./samples { ask, clock, event, minute, village, withdraw }
import ./storms { Storm, storm_end }

pub const one_question = Sampling { size: 1, rounds: 1, wait: 1m }
pub const two_questions = Sampling { size: 1, rounds: 2, wait: 1m }

// By this clock, a year on, every repair's time has come.
const all_checks = Duty.all_checks(minute(365 * 24 * 60))

data Saved { snapshot: Snapshot }
Saved is Bytes

// A sorter, driven as the worker would drive it.
pub type Desk { sorter: Sorter, lines_read: Int = 0 }

pub fn Desk.new(
  sampling: Sampling = Sampling { size: 2, rounds: 3, wait: 1m },
  fault_weight: FaultWeight = 40,
  take grid: Network = village(),
  pace: Duration = 1s,
) -> Desk {
  Desk { sorter: Sorter.new(grid, Policy { fault_weight, sampling, pace }, Snapshot {}) }
}

pub fn Desk.restart(edit self) {
  saved = bytes.try_decode<Saved>(bytes.encode(Saved { snapshot: @sorter.snapshot() }))
    else panic("it reads back")
  @sorter = Sorter.new(@sorter.known.power.grid, @sorter.policy, saved.snapshot)
}

// Returns false if the line is refused.
pub fn Desk.read(edit self, line: [u8], now: Moment) -> Bool {
  @lines_read += 1
  @sorter.read_line(line, @lines_read, now)
}

// Takes reports such as "off ana 06:00, repaired T1 09:00". One that begins with a minus is
// withdrawn.
pub fn Desk.tell(edit self, reports: Str) {
  for report in reports.split(',') {
    [kind, name, time] = report.words().list() else panic("a report has three words")
    line = event(kind.trim_prefix("-"), name, clock(time))
    expect @read(if kind.starts_with("-") { withdraw(line) } else { line }, clock(time))
  }
}

pub fn Desk.request(edit self, names: Str) { expect @read(ask(names), clock("00:00")) }

pub fn Desk.revise_tickets(edit self) { @sorter.revise_tickets() }
pub fn Desk.check(edit self, uptime: Duration) { @sorter.run_checks(all_checks, uptime) }

pub fn Desk.check_with_input_closed(edit self, uptime: Duration) {
  @sorter.run_checks(:requested_checks, uptime)
}

pub fn Desk.mark_printing(edit self) { @sorter.mark_printing() }

// Prints the notices, and returns who was asked.
pub fn Desk.print(edit self, uptime: Duration) -> List<Text> {
  var asked = List<Text>()
  for notice in @sorter.outbox.waiting {
    if notice is :check(question) { asked.push(question.customer) }
  }

  @sorter.mark_delivered(@sorter.outbox.waiting.size, uptime)
  asked
}

// Checks and prints at each of these times, and lists who was asked.
pub fn Desk.work(edit self, uptimes: [Duration]) -> Text {
  var asked = List<Text>()
  for uptime in uptimes {
    @check(uptime)
    asked.append(@print(uptime))
  }

  asked.join(" ")
}

pub fn Desk.next_due(self, uptime: Duration) -> Duration? { @sorter.next_due(all_checks, uptime) }
pub fn Desk.has_requests(self) -> Bool { @sorter.has_requests() }
pub fn Desk.blames(self, device: Str) -> Bool { @tickets().has(Cause { device: @place(device) }) }

pub fn Desk.place(self, name: Str) -> Id {
  @sorter.known.power.grid.find(name) else panic("{name} is in the network")
}

pub fn Desk.sampling(self) -> Sampling { @sorter.policy.sampling }
pub fn Desk.known(self) -> read Evidence { @sorter.known }
pub fn Desk.tickets(self) -> read Map<Cause, Ticket> { @sorter.board.tickets }
pub fn Desk.surveys(self) -> read Map<Id, Survey> { @sorter.surveys.by_branch }
pub fn Desk.outbox(self) -> read Outbox { @sorter.outbox }

test "a branch is checked even if all its customers have tickets from before its repair" {
  var desk = Desk.new()
  desk.tell("off jun 00:10, live T4 00:11, repaired T4 00:30")
  expect desk.work([1m, 2m, 3m]) == "jun jun jun" and not desk.blames("T4")
  expect desk.work([4m]) == "" and desk.blames("T4")
}

test "a branch waits its turn while its only customer is asked about their own wire" {
  var desk = Desk.new(one_question)
  desk.tell("repaired jun 00:30, repaired T4 00:30")
  expect desk.work([1s, 2s]) == "jun"
  expect desk.work([61s]) == "jun" and desk.blames("jun")
  expect desk.work([121s]) == "" and desk.blames("T4")
}

// Whether a ticket has the customer as a branch of their own, or as a caller who waits for no
// repair.
fn Desk.suspects(self, customer: Id) -> Bool {
  @tickets().any((cause, ticket) => {
    ticket.group.branches.has(customer)
      or ticket.group.callers.has(customer) and not cause.is_repair()
  })
}

test "on any network, each check goes by all the reports that came before it" (seed: u64) {
  var storm = Storm.new(seed)
  sampling = Sampling { size: 1 + storm.below(3), rounds: 3, wait: 3s }
  var desk = storm.desk(sampling)
  for index in 0..40 {
    expect desk.read(storm.line(), storm_end)
    before = copy desk.surveys()
    name = desk.work([500ms * index])
    for branch, survey in desk.surveys() {
      customer = survey.asked.last() else continue
      if before.get(branch) is some(was)
          and (was.repaired_at, was.asked) == (survey.repaired_at, survey.asked) {
        continue
      }

      expect desk.place(name) == customer
      expect Set.of(survey.asked_this_round).size == survey.asked_this_round.size <= sampling.size
      expect not (desk.known().unexplained_call(customer) is some(at) and at >= survey.repaired_at)
      expect customer == branch or desk.known().doubts.get(customer)?.is_dark() != false
      expect not desk.suspects(customer)
        or desk.known().power.grid.customers_on(branch).all(other => desk.suspects(other))
    }
  }
}

test "replacing someone uses up no round" {
  var desk = Desk.new(two_questions)
  desk.tell("off ana 06:00, repaired T1 09:00")
  expect desk.work([0s]) == ""
  desk.tell("on cora 06:05")
  expect desk.work([1s, 60s]) == "ben"
  expect desk.work([61s, 120s]) == "cora" and not desk.blames("T1")
  expect desk.work([121s]) == "" and desk.blames("T1")
}

test "the rest of a round goes to a new caller, or to nobody if the others are all passed over" {
  (reports, expected) =
    each(("off cora 00:20", "cora"), ("off ben 00:01, off cora 00:01, live T1 00:02", ""))
  var desk = Desk.new()
  desk.tell("repaired T1 00:30")
  expect desk.work([1s]) == "ana"
  desk.tell(reports)
  expect desk.work([2s, 3s, 60s]) == expected
}

test "nobody is chosen for a routine check while the printer is busy" {
  var desk = Desk.new()
  desk.tell("off ana 06:00, off ben 06:01, repaired T1 09:00")
  desk.check(0s)
  desk.mark_printing()
  desk.check(1s)
  expect desk.next_due(1s) is none
  desk.tell("on cora 06:05")
  expect desk.print(2s).is_empty() and desk.work([2s, 3s]) == "cora"
}
