// What the worker says, as one JSON object on each line.
import format
import json { Json }
import ./clearances { Clearance }
import ./evidence { Report, WithdrawalStatus }
import ./network { Id, Kind, Network }
import ./tickets { Closure, Number, Outcome, Revision, Ticket }

const max_reports_shown = 10

pub type Notice =
  | opened(Summary)
  | revised(Summary)
  | assigned(Summary)
  | closed(Ending)
  | check(Question)
  | unheard(Unheard)
  | listed(Listing)
  | refused(RefusedLine)
  | explained(Explanation)
  | withdrawn(ShownReport)

pub type Status = out | checking

pub data Summary {
  ticket: Number,
  device: Text,
  kind: Kind,
  status: Status,
  callers: Int,
  customers: Int,
  unconfirmed_branches: Int?,
  crew: Text?,
  previous_device: Text? = none,
  previous_crew: Text? = none,
  caller_ids: List<Text>? = none,
}

pub data Ending { ticket: Number, device: Text, crew: Text?, outcome: Outcome, see: List<Number> }
pub data Question { ticket: Number?, customer: Text, requested: Bool? = none }
pub data Unheard { branch: Text, customers: List<Text> }
pub data Listing { tickets: List<Summary> }
pub data RefusedLine { line: Int, reason: Text }
pub data Explanation { ticket: Number, cleared: Text?, total: Int, reports: List<ShownReport> }

pub type ReportType = off | on | live | repaired

pub data ShownReport {
  report: ReportType,
  customer: Text? = none,
  device: Text? = none,
  at: Moment,
  status: WithdrawalStatus? = none,
}

pub Notice is Json { tag = :member("type") }

data Line { seq: Int, notice: format.Flat<Notice> }
Line is Json

pub fn line(seq: Int, notice: Notice) -> Text {
  json.encode(Line { seq, notice: format.Flat(notice) }) + "\n"
}

pub fn summary(grid: Network, ticket: Ticket) -> Summary {
  device = grid.places[ticket.cause.device]
  branches = ticket.group.branches
  Summary {
    ticket: ticket.number,
    device: device.name,
    kind: device.kind,
    status: if ticket.cause.is_repair() { :checking } else { :out },
    callers: ticket.group.callers.size,
    customers: ticket.group.customers,
    unconfirmed_branches: if branches.is_empty() { none } else { branches.size },
    crew: ticket.crew,
  }
}

pub fn revision(grid: Network, change: Revision) -> Summary {
  Revision { before, after } = change
  var result = summary(grid, after)
  if before.cause.device != after.cause.device {
    result.previous_device = grid.name(before.cause.device)
  }

  if before.crew != after.crew { result.previous_crew = before.crew }
  result
}

pub fn ending(grid: Network, closure: Closure) -> Ending {
  Ending {
    ticket: closure.ticket.number,
    device: grid.name(closure.ticket.cause.device),
    crew: closure.ticket.crew,
    outcome: closure.outcome,
    see: closure.successors,
  }
}

pub fn unheard(grid: Network, branch: Id, callers: [Id]) -> Unheard {
  Unheard { branch: grid.name(branch), customers: names(grid, callers) }
}

fn names(grid: Network, places: [Id]) -> List<Text> { places.map(place => copy grid.name(place)) }

pub fn listing(grid: Network, open: [Ticket]) -> Listing {
  Listing {
    tickets: open.map(ticket => Summary {
      ..summary(grid, ticket),
      caller_ids: names(grid, ticket.group.callers),
    }),
  }
}

pub fn explanation(grid: Network, ticket: Number, clearance: Clearance?) -> Explanation {
  found = clearance else return Explanation { ticket, cleared: none, total: 0, reports: [] }
  reports = found.reports.keys().sorted_by(report => (report.at, grid.name(report.place)))
  Explanation {
    ticket,
    cleared: grid.name(found.device),
    total: reports.size,
    reports: reports.first_items(max_reports_shown)
      .map(report => show_power(grid, report.place, report.at)),
  }
}

pub fn receipt(grid: Network, report: Report, status: WithdrawalStatus) -> ShownReport {
  shown = match report.kind {
    :outage => ShownReport { report: :off, customer: grid.name(report.place), at: report.at }
    :power => show_power(grid, report.place, report.at)
    :repair => ShownReport { report: :repaired, device: grid.name(report.place), at: report.at }
  }

  ShownReport { ..shown, status }
}

// `live` for a customer's wire is the same report as their `on`.
fn show_power(grid: Network, place: Id, at: Moment) -> ShownReport {
  if grid.is_customer(place) {
    ShownReport { report: :on, customer: grid.name(place), at }
  } else {
    ShownReport { report: :live, device: grid.name(place), at }
  }
}

// The notices that haven't been printed yet. `delivered` counts all those before them.
pub data Outbox { delivered: Int = 0, waiting: List<Notice> = [] }

pub fn Outbox.text(self) -> Text {
  var text = ""
  for index, notice in @waiting { text.add(line(@delivered + index + 1, notice)) }
  text
}

pub fn Outbox.mark_delivered(edit self, count: Size) {
  @waiting.remove_range(0, count)
  @delivered += count
}
