// The repairs that crews have reported, and which calls each one accounts for.
import ./network { Id, Network }
import ./power { Power, Report }

// The device is known to have worked at `worked_at`, so its failure explains no call before that.
pub data Repair { device: Id, worked_at: Moment?, at: Moment }

pub fn Repair.is_in_outage(self, time: Moment) -> Bool { (@worked_at else time) <= time < @at }

// Of two repairs at the same instant, the higher one counts.
pub fn Repair.replaces(self, other: Repair) -> Bool {
  @at > other.at or @at == other.at and @device < other.device
}

// `by_branch` has the positions in `all` of the repairs that should have lit each branch.
pub type Repairs { pub readonly all: List<Repair> = [], by_branch: Map<Id, List<Size>> = Map() }

pub fn Repairs.new() -> Repairs { Repairs {} }

pub fn Repairs.add(edit self, seen: Power, device: Id, at: Moment) {
  if @all.any(repair => repair.device == device and repair.at == at) { return }
  for branch in seen.grid.branches(device) { @by_branch.get_or_insert(branch, []).push(@all.size) }
  @all.push(Repair { device, worked_at: seen.last_seen_before(device, at), at })
}

// A report of power may arrive after a repair, and show that the device failed later than it
// seemed.
pub fn Repairs.note_power(edit self, seen: Power, report: Report) {
  for edit repair in @all {
    if repair.is_in_outage(report.at) and seen.grid.covers(repair.device, report.place) {
      repair.worked_at = report.at
    }
  }
}

// Returns when the customer's own wire was first repaired since they last reported power.
pub fn Repairs.rewired_at(self, seen: Power, customer: Id) -> Moment? {
  positions = try @by_branch.get(customer)
  positions
    .map(position => @all[position].at)
    .filter(at => not seen.is_seen_since(customer, at))
    .min()
}

// Returns the first repair that accounts for the customer's call. Of two at once, it's the higher.
pub fn Repairs.first_for(self, grid: Network, customer: Id, called_at: Moment) -> Repair? {
  if @all.is_empty() { return none }  // This saves time in the first flood of calls.
  var first: Repair? = none
  for branch in [grid.branch_of(customer), customer] {
    positions = @by_branch.get(branch) else continue
    for position in positions {
      repair = @all[position]
      if first is some(other) and (other.at, other.device) <= (repair.at, repair.device) {
        continue
      }

      if repair.is_in_outage(called_at) { first = repair }
    }
  }

  first
}

// Returns the latest repair of each branch that hasn't reported power since.
pub fn Repairs.unconfirmed(self, seen: Power) -> Map<Id, Repair> {
  var latest = Map<Id, Repair>()
  for branch, positions in @by_branch {
    for position in positions {
      repair = @all[position]
      if not seen.is_seen_since(branch, repair.at) { keep_latest(edit latest, branch, repair) }
    }
  }

  latest
}

// A branch is checked for its latest repair.
pub fn keep_latest(edit latest: Map<Id, Repair>, branch: Id, repair: Repair) {
  if latest.get(branch) is some(other) and not repair.replaces(other) { return }
  latest[branch] = repair
}
