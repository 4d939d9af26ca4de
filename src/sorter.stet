// All that the worker knows, and how each event changes it. It uses no ports.
part sending

import ./blame { FaultWeight }
import ./calls
import ./checks { Surveys, Sampling }
import ./clearances
import ./events { Citation, Event, Refusal }
import ./evidence { Evidence, Facts, Report, ReportKind }
import ./leads { Cause }
import ./network { Id, Network }
import ./notices { Notice, Outbox, Question, RefusedLine }
import ./power { PowerReport }
import ./tickets { Board, Number, Occasion, Ticket }

// How far ahead of ours a sender's clock may be. A report from further in the future would outrank
// every true one until then.
const max_clock_skew = 1m

pub data Policy {
  fault_weight: FaultWeight,
  sampling: Sampling,
  pace: Duration,  // The least time between two check messages.
}

// A Duration called `uptime` is how long the worker has been running.
pub type Sorter {
  policy: Policy,
  known: Evidence,
  board: Board,
  surveys: Surveys,
  // Those whom the dispatcher has named, and whose checks are still to send.
  pub readonly requests: List<Id>,
  pub readonly outbox: Outbox,
  // Whether the evidence may have changed since the tickets were revised.
  pub readonly is_stale: Bool = true,
  // Whether the printer is busy with some of the outbox.
  pub readonly is_printing: Bool = false,
  // When the last check was printed. An earlier run may have printed one just before this began.
  last_check: Duration = 0s,
}
  claim @is_stale or @known.is_settled()
  claim @is_stale or misses_nothing(@board, @known)
  claim @is_stale or blames_fairly(@board, @known)
  claim @is_stale or lists_nobody_twice(@board)

  // Whatever happens to a ticket's number or its crew is announced, and a notice only leaves the
  // outbox by being delivered.
  claim every method except [mark_delivered] {
    (old @outbox.waiting).is_prefix_of(@outbox.waiting)
      and @outbox.delivered == old @outbox.delivered
      and @last_check == old @last_check
      and every _, before in old @board.tickets {
        tickets.lives_on(before, @board.tickets)
          or is_announced_closed(before, @outbox.waiting)
          or is_announced_reassigned(before, @outbox.waiting[(old @outbox.waiting).size..])
      }
  }

  // A request only leaves the queue from its front, and only as its check joins the outbox.
  claim every method {
    (old @requests).is_prefix_of(@requests)
      or (old @requests).first() is some(customer)
        and @requests == (old @requests)[1..]
        and @outbox.waiting.size > (old @outbox.waiting).size
        and is_requested_check(@known.power.grid, @board, customer, @outbox.waiting.last())
  }

// It names the customer, and the ticket that lists them as a caller if there is one.
spec fn is_requested_check(grid: Network, board: Board, customer: Id, notice: Notice?) -> Bool {
  place = grid.places.get(customer) else return false
  some(:check(question)) = notice else return false
  question.requested == true
    and question.customer == place.name
    and board.is_ticket_of(customer, question.ticket)
}

// Every caller who hasn't been let go is in a ticket, and so is every branch that's in doubt.
spec fn misses_nothing(board: Board, known: Evidence) -> Bool {
  every place: Id {
    if place < known.power.grid.size() {
      is_outstanding = known.calls.get(place) is some(call) and call.state is not :let_go
      is_outstanding == (any _, ticket in board.tickets { ticket.group.callers.has(place) })
        and known.doubts.has(place)
          == any _, ticket in board.tickets { ticket.group.branches.has(place) }
    }
  }
}

// A call stays open until its caller reports power, so nobody else's word lets these go.
pub proof fn keeps_those_who_must_answer(desk: Sorter, customer: Id) {
  require not desk.is_stale and customer < desk.known.power.grid.size()
  claim if desk.known.calls.get(customer) is some(call)
      and calls.must_answer(desk.known.power, desk.known.repairs, customer, call) {
    any _, ticket in desk.board.tickets { ticket.group.callers.has(customer) }
  }
}

spec fn blames_fairly(board: Board, known: Evidence) -> Bool {
  every _, ticket in board.tickets {
    if ticket.cause.repaired_at is none {
      every place: Id {
        if ticket.group.callers.has(place) or ticket.group.branches.has(place) {
          leads.supports(known, ticket.cause.device, place)
            and not leads.refutes(known, ticket.cause.device, place)
        }
      }
    }
  }
}

spec fn lists_nobody_twice(board: Board) -> Bool {
  every cause, ticket in board.tickets {
    every other_cause, other in board.tickets {
      cause == other_cause
        or every caller in ticket.group.callers { not other.group.callers.has(caller) }
    }
  }
}

// What one run leaves for the next. The default is for a first run.
pub data Snapshot {
  facts: Facts = Facts {},
  board: Board = Board.new(),
  surveys: Surveys = Surveys {},
  outbox: Outbox = Outbox {},
  requests: List<Id> = [],
}

pub fn Sorter.new(take grid: Network, policy: Policy, take snapshot: Snapshot) -> Sorter {
  Snapshot { facts, board, surveys, outbox, requests } = take snapshot
  Sorter { policy, known: Evidence.restore(grid, facts), board, surveys, requests, outbox }
}

pub fn Sorter.snapshot(self) -> Snapshot {
  Snapshot {
    facts: @known.facts(),
    board: @board,
    surveys: @surveys,
    outbox: @outbox,
    requests: @requests,
  }
}

// Returns false if the line is refused, which changes nothing but the outbox.
pub fn Sorter.read_line(edit self, line: [u8], line_number: Int, now: Moment) -> Bool {
  claim result or @outbox.waiting.last() is some(:refused(refusal)) and refusal.line == line_number

  // No line is dropped quietly.
  claim if result and not line.trim().is_empty() { Sorter.apply returned _ }

  if line.trim().is_empty() { return true }
  @apply(events.parse(line), now) catch refusal {
    @outbox.waiting.push(:refused(RefusedLine { line: line_number, reason: refusal.reason }))
    return false
  }

  true
}

fn Sorter.apply(edit self, event: Event, now: Moment) {
  claim if succeeds { is_recorded(@known, event) }
  claim if succeeds and event is :ask(request) {
    every name in request.customers {
      @known.power.grid.find(name) is some(place) and @requests.has(place)
    }
  }

  match event {
    :off(message) => @record(@identify(:off(message), now))
    :on(message) => @record(@identify(:on(message), now))
    :live(report) => @record(@identify(:live(report), now))
    :repaired(report) => @record(@identify(:repaired(report), now))
    :assign(assignment) => {
      @revise_tickets()
      change =
        @board.assign(assignment.ticket, assignment.crew) else fail not_open(assignment.ticket)
      @outbox.waiting.push(:assigned(notices.revision(@known.power.grid, change)))
    }
    :list => {
      @revise_tickets()
      @outbox.waiting.push(:listed(notices.listing(@known.power.grid, @board.tickets.values())))
    }
    :why(inquiry) => @explain(inquiry.ticket)
    :withdraw(withdrawal) => {
      report = @identify(withdrawal.report.value, now)
      @revise_tickets()
      @withdraw(report)
    }
    :ask(request) => @ask(request.customers)
  }
}

// A report only adds to the evidence, so that a flood of them costs one revision.
fn Sorter.record(edit self, report: Report) {
  @known.record(report)
  @is_stale = true
}

fn not_open(number: Number) -> Refusal { Refusal { reason: "ticket {number} isn't open" } }

// Says why nothing above a ticket's device is blamed.
fn Sorter.explain(edit self, number: Number) {
  @revise_tickets()
  ticket = @board.find(number) else fail not_open(number)
  clearance = if ticket.cause.is_repair() {
    none
  } else {
    clearances.find(@known, ticket.cause.device, ticket.group.callers)
  }

  @outbox.waiting.push(:explained(notices.explanation(@known.power.grid, number, clearance)))
}

// The tickets are up to date before and after, so what it causes is kept apart from other news.
fn Sorter.withdraw(edit self, report: Report) {
  proved require not @is_stale
  claim not @is_stale and @known.withdrawn.has(report)
  claim restores_nothing(@outbox.waiting[(old @outbox.waiting).size..])
  claim (old @known).holds(report) or identical(@board, old @board)

  // A report in this same batch may have ended a survey. Withdrawing it mustn't resume those
  // rounds.
  @surveys.drop_ended(@known)
  status = @known.withdraw(report)
  @outbox.waiting.push(:withdrawn(notices.receipt(@known.power.grid, report, status)))
  if status is :done {
    @is_stale = true
    @revise_tickets(:withdrawal)
    @surveys.drop_ended(@known)
  }
}

// The checks only join a queue here, since they have to keep to the pace like any others.
fn Sorter.ask(edit self, names: [Text]) {
  spec grid = (old @known).power.grid
  claim succeeds == (not names.is_empty() and every name in names { is_customer(grid, name) })
  claim if fails { identical(self, old self) } else { not @is_stale }

  // Those who are named join the queue, once each, and nobody else does.
  claim if succeeds {
    (old @requests).is_prefix_of(@requests)
      and are_named(grid, names, @requests[(old @requests).size..])
  }

  // Once the tickets are up to date, asking changes nothing else.
  claim old @is_stale or identical(self, Sorter { ..old self, requests: @requests })

  if names.is_empty() { fail Refusal { reason: "nobody to ask" } }
  customers = @distinct_customers(names)
  @revise_tickets()
  @requests.append(customers)
}

fn Sorter.distinct_customers(self, names: [Text]) -> List<Id> {
  claim succeeds == every name in names { is_customer(@known.power.grid, name) }
  claim if succeeds { are_named(@known.power.grid, names, result) }

  var customers = Set<Id>()
  for name in names { customers.add(@customer(name)) }
  customers.keys()
}

spec fn is_customer(grid: Network, name: Str) -> Bool {
  grid.find(name) is some(place) and grid.is_customer(place)
}

spec fn are_named(grid: Network, names: [Text], customers: [Id]) -> Bool {
  customers.all_distinct(customer => customer)
    and (every name in names { grid.find(name) is some(place) and customers.has(place) })
    and every customer in customers {
      any name in names { grid.find(name) == customer }
    }
}

// A report and its withdrawal both come through here, so they're refused alike.
fn Sorter.identify(self, cited: Citation, now: Moment) -> Report {
  (kind, place, at) = match cited {
    :off(message) => (ReportKind.outage, @customer(message.customer), message.at)
    :on(message) => (ReportKind.power, @customer(message.customer), message.at)
    :live(report) => (ReportKind.power, @device(report.device), report.at)
    :repaired(report) => (ReportKind.repair, @device(report.device), report.at)
  }

  if at > now + max_clock_skew { fail Refusal { reason: "{at} is in the future" } }
  Report { kind, place, at }
}

spec fn is_recorded(known: Evidence, event: Event) -> Bool {
  match event {
    :off(message) => has_taken(known, :outage, message.customer, message.at)
    :on(message) => has_taken(known, :power, message.customer, message.at)
    :live(report) => has_taken(known, :power, report.device, report.at)
    :repaired(report) => has_taken(known, :repair, report.device, report.at)
    :withdraw(withdrawal) => any report in known.withdrawn {
      cites(known.power.grid, withdrawal.report.value, report)
    }
    :assign(_) | :list | :why(_) | :ask(_) => true
  }
}

spec fn has_taken(known: Evidence, kind: ReportKind, name: Str, at: Moment) -> Bool {
  known.power.grid.find(name) is some(place) and known.has_taken(Report { kind, place, at })
}

spec fn cites(grid: Network, cited: Citation, report: Report) -> Bool {
  Report { kind, place, at } = report
  match cited {
    :off(sent) => kind is :outage and grid.find(sent.customer) == place and sent.at == at
    :on(sent) => kind is :power and grid.find(sent.customer) == place and sent.at == at
    :live(sent) => kind is :power and grid.find(sent.device) == place and sent.at == at
    :repaired(sent) => kind is :repair and grid.find(sent.device) == place and sent.at == at
  }
}

fn Sorter.customer(self, name: Str) -> Id {
  grid = @known.power.grid
  if grid.find(name) is some(place) and grid.is_customer(place) { return place }
  fail Refusal { reason: "the network has no customer {name}" }
}

// A customer's id will do, for the wire to their house.
fn Sorter.device(self, name: Str) -> Id {
  @known.power.grid.find(name) else fail Refusal { reason: "the network has no device {name}" }
}

// Brings the tickets up to date with the evidence.
pub fn Sorter.revise_tickets(edit self, occasion: Occasion = :news) {
  // A ticket keeps its number and its crew, or else a notice names both as it closes.
  claim every _, before in old @board.tickets {
    tickets.lives_on(before, @board.tickets) or is_announced_closed(before, @outbox.waiting)
  }

  // A crew isn't left at a device that its ticket has moved away from.
  claim every _, before in old @board.tickets {
    every _, after in @board.tickets {
      if tickets.has_moved(before, after) {
        is_announced_moved(@known.power.grid, after, @outbox.waiting[(old @outbox.waiting).size..])
      }
    }
  }

  // Nobody is let go without a notice that names them.
  claim every customer, call in @known.calls {
    if call.state is :let_go and (old @known.calls).get(customer)?.state is not some(:let_go) {
      is_announced_unheard(@known.power.grid, customer, @outbox.waiting)
    }
  }

  claim occasion is :news or restores_nothing(@outbox.waiting[(old @outbox.waiting).size..])
  claim not @is_stale

  if not @is_stale { return }
  grid = @known.power.grid
  announce_unheard(edit @outbox.waiting, grid, @known.settle())
  changes = @board.revise(grid, leads.find(@known, @policy.fault_weight), occasion)
  @outbox.waiting.append(changes.opened.map(ticket => :opened(notices.summary(grid, ticket))))
  @outbox.waiting.append(changes.revised.map(change => :revised(notices.revision(grid, change))))
  @outbox.waiting.append(changes.closed.map(closure => :closed(notices.ending(grid, closure))))
  @is_stale = false
}

fn announce_unheard(edit waiting: List<Notice>, grid: Network, unheard: Map<Id, List<Id>>) {
  claim (old waiting).is_prefix_of(waiting) and restores_nothing(waiting[(old waiting).size..])
  claim every _, callers in unheard {
    every caller in callers { is_announced_unheard(grid, caller, waiting) }
  }

  for branch, callers in unheard {
    waiting.push(:unheard(notices.unheard(grid, branch, callers)))
  }
}

spec fn restores_nothing(waiting: [Notice]) -> Bool {
  every notice in waiting {
    not (notice is :closed(ending) and ending.outcome is :restored)
  }
}

spec fn is_announced_unheard(grid: Network, customer: Id, waiting: [Notice]) -> Bool {
  place = grid.places.get(customer) else return false
  any notice in waiting { notice is :unheard(left) and left.customers.has(place.name) }
}

spec fn is_announced_closed(ticket: Ticket, waiting: [Notice]) -> Bool {
  any notice in waiting {
    notice is :closed(ending) and ending.ticket == ticket.number and ending.crew == ticket.crew
  }
}

spec fn is_announced_moved(grid: Network, ticket: Ticket, waiting: [Notice]) -> Bool {
  place = grid.places.get(ticket.cause.device) else return false
  any notice in waiting {
    notice is :revised(summary) and summary.ticket == ticket.number and summary.device == place.name
  }
}

spec fn is_announced_reassigned(ticket: Ticket, waiting: [Notice]) -> Bool {
  any notice in waiting {
    notice is :assigned(summary)
      and summary.ticket == ticket.number
      and summary.previous_crew == ticket.crew
  }
}
