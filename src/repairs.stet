// The repairs that crews have reported, and which calls each one accounts for.
import ./network { Id, Network }
import ./power { Power, PowerReport }

// How late a crew may date a repair. Power in that time may come from the repair itself.
const max_lateness = 15m

// Two repairs of a device that are this close may be one, reported twice.
const repeat_span = 15m

// The device still worked at `worked_at`, so its failure explains no call before that.
pub data Repair { device: Id, worked_at: Moment?, at: Moment }

pub fn Repair.is_in_outage(self, time: Moment) -> Bool { (@worked_at else time) <= time < @at }

// Which repair counts, of several that feed the same place.
pub type Preference = earliest | latest

// Of two at the same instant, the higher device counts. As both feed one place, one is above the
// other, and that has the smaller id because a network lists each device before all that it feeds.
fn Repair.outranks(self, other: Repair, preference: Preference) -> Bool {
  if @at == other.at { return @device < other.device }
  match preference {
    :earliest => @at < other.at
    :latest => @at > other.at
  }
}

pub fn pick(preference: Preference, a: Repair?, b: Repair?) -> Repair? {
  first = a else return b
  second = b else return a
  if second.outranks(first, preference) { second } else { first }
}

// `by_branch` has the positions in `all` of the repairs that should have lit each branch.
pub type Repairs { pub readonly all: List<Repair> = [], by_branch: Map<Id, List<Size>> = Map() }

// The index is right, and each `worked_at` takes all the reports of power into account.
pub spec fn Repairs.agrees_with(self, seen: Power) -> Bool {
  @is_indexed(seen.grid) and every repair in @all {
    seen.is_last_seen_before(repair.device, repair.at - max_lateness, repair.worked_at)
  }
}

pub spec fn Repairs.is_indexed(self, grid: Network) -> Bool {
  (every repair in @all { repair.device < grid.size() }) and every branch: Id {
    every position: Size {
      is_listed(@by_branch, branch, position)
        == (position < @all.size and grid.lights(@all[position].device, branch))
    }
  }
}

spec fn is_listed(by_branch: Map<Id, List<Size>>, branch: Id, position: Size) -> Bool {
  by_branch.get(branch) is some(positions) and positions.has(position)
}

pub spec fn Repairs.has(self, device: Id, at: Moment) -> Bool {
  any repair in @all { repair.device == device and repair.at == at }
}

pub spec fn Repairs.has_above(self, grid: Network, place: Id, repair: Repair) -> Bool {
  @all.has(repair) and grid.feeds(repair.device, place)
}

pub spec fn Repairs.has_any_of(self, device: Id) -> Bool {
  any repair in @all { repair.device == device }
}

// The device feeds the customer, and isn't their own wire.
pub spec fn Repair.is_above(self, grid: Network, customer: Id) -> Bool {
  @device != customer and grid.feeds(@device, customer)
}

// The device feeds the customer, and isn't known to have worked between their call and the last 15
// minutes before its repair.
pub spec fn Repair.accounts_for(self, seen: Power, customer: Id, called_at: Moment) -> Bool {
  seen.grid.feeds(@device, customer) and called_at < @at and every report in seen.reports {
    if seen.grid.feeds(@device, report.place) { not called_at < report.at < @at - 15m }
  }
}

// The same device was repaired at most 15 minutes before `second`, and the call came between them.
pub spec fn Repairs.is_repeat(self, second: Repair, called_at: Moment) -> Bool {
  any first in @all {
    first.device == second.device and second.at - 15m <= first.at <= called_at < second.at
  }
}

// No other repair accounts for the call sooner, or at the same instant and higher up.
pub spec fn Repairs.is_first_for(
  self,
  seen: Power,
  repair: Repair,
  customer: Id,
  called_at: Moment,
) -> Bool {
  repair.accounts_for(seen, customer, called_at) and every other in @all {
    if other.accounts_for(seen, customer, called_at) { repair.is_no_later_than(other) }
  }
}

// `found` is the first repair that accounts for the call, or none if no repair does.
pub spec fn Repairs.is_first_or_none(
  self,
  seen: Power,
  found: Repair?,
  customer: Id,
  called_at: Moment,
) -> Bool {
  if found is some(repair) {
    @all.has(repair) and @is_first_for(seen, repair, customer, called_at)
  } else {
    every repair in @all { not repair.accounts_for(seen, customer, called_at) }
  }
}

pub spec fn Repair.is_no_later_than(self, other: Repair) -> Bool {
  @at < other.at or @at == other.at and @device <= other.device
}

// The branch hasn't reported power since some repair that should have lit it.
pub spec fn Repairs.is_unconfirmed(self, seen: Power, branch: Id) -> Bool {
  any repair in @all {
    seen.grid.lights(repair.device, branch) and not seen.has_reported(branch, repair.at)
  }
}

pub fn Repairs.new() -> Repairs { Repairs {} }

pub fn Repairs.contains(self, device: Id, at: Moment) -> Bool {
  @all.any(repair => repair.device == device and repair.at == at)
}

pub fn Repairs.add(edit self, seen: Power, device: Id, at: Moment) {
  require device < seen.grid.size()
  proved require @agrees_with(seen)
  claim @agrees_with(seen)
  claim @has(device, at) and (old @all).is_prefix_of(@all)

  if @contains(device, at) { return }
  list_under(edit @by_branch, seen.grid.branches(device), @all.size)
  @all.push(Repair { device, worked_at: seen.last_seen_before(device, at - max_lateness), at })
}

pub fn Repairs.forget(edit self, grid: Network, device: Id, at: Moment) {
  proved require @is_indexed(grid)
  claim @is_indexed(grid)
  claim every repair: Repair {
    @all.has(repair) == ((old @all).has(repair) and (repair.device != device or repair.at != at))
  }

  @all.retain(repair => repair.device != device or repair.at != at)
  @by_branch.clear()
  for position, repair in @all {
    list_under(edit @by_branch, grid.branches(repair.device), position)
  }
}

fn list_under(edit by_branch: Map<Id, List<Size>>, branches: [Id], added: Size) {
  claim every branch: Id {
    every position: Size {
      is_listed(by_branch, branch, position)
        == (is_listed(old by_branch, branch, position)
          or position == added and branches.has(branch))
    }
  }

  for branch in branches { by_branch.get_or_insert(branch, []).push(added) }
}

// A report of power may arrive after a repair, and show that the device failed later than it
// seemed.
pub fn Repairs.note_power(edit self, seen: Power, report: PowerReport) {
  for edit repair in @all {
    if repair.is_in_outage(report.at)
        and report.at < repair.at - max_lateness
        and seen.grid.covers(repair.device, report.place) {
      repair.worked_at = report.at
    }
  }
}

// With a report gone from `seen`, a device may have failed earlier than it seemed.
pub fn Repairs.forget_power(edit self, seen: Power, report: PowerReport) {
  for edit repair in @all {
    if repair.worked_at == report.at and seen.grid.covers(repair.device, report.place) {
      repair.worked_at = seen.last_seen_before(repair.device, repair.at - max_lateness)
    }
  }
}

// Returns the positions in `all` of the repairs that should have lit the branch.
fn Repairs.positions_on(self, grid: Network, branch: Id) -> [Size] {
  proved require @is_indexed(grid)
  claim every position in result { position < @all.size }
  claim every position, repair in @all {
    result.has(position) == grid.lights(repair.device, branch)
  }

  @by_branch.get(branch) else []
}

// Picks among the repairs that should have lit the branch. If a call is given, only those that
// account for it take part.
fn Repairs.pick_on(
  self,
  grid: Network,
  preference: Preference,
  branch: Id,
  called_at: Moment?,
) -> Repair? {
  proved require @is_indexed(grid)
  claim if result is some(repair) {
    @all.has(repair) and grid.lights(repair.device, branch) and repair.takes_part(called_at)
  }

  claim every repair in @all {
    if grid.lights(repair.device, branch) and repair.takes_part(called_at) {
      is_as_good(result, repair, preference)
    }
  }

  positions = @positions_on(grid, branch)
  var best: Repair? = none
  for index, position in positions {
    invariant every done in positions[..index] {
      if @all[done].takes_part(called_at) { is_as_good(best, @all[done], preference) }
    }

    if @all[position].takes_part(called_at) { best = pick(preference, best, @all[position]) }
  }

  best
}

fn Repair.takes_part(self, called_at: Moment?) -> Bool {
  at = called_at else return true
  @is_in_outage(at)
}

spec fn is_as_good(picked: Repair?, other: Repair, preference: Preference) -> Bool {
  repair = picked else return false
  match preference {
    :earliest => repair.is_no_later_than(other)
    :latest => repair.at >= other.at
  }
}

// Returns when the branch was first repaired since it last reported power. For a wire, only its own
// repairs count.
pub fn Repairs.unconfirmed_since(self, seen: Power, branch: Id) -> Moment? {
  proved require @is_indexed(seen.grid)
  claim result is none or any repair in @all { seen.grid.lights(repair.device, branch) }
  claim every repair in @all {
    if seen.grid.lights(repair.device, branch) and not seen.has_reported(branch, repair.at) {
      result is some(first) and first <= repair.at
    }
  }

  var first: Moment? = none
  for position in @positions_on(seen.grid, branch) {
    at = @all[position].at
    if not seen.is_seen_since(branch, at) { first = min(at, first else at) }
  }

  first
}

// Returns the first repair that accounts for the customer's call.
pub fn Repairs.first_for(self, grid: Network, customer: Id, called_at: Moment) -> Repair? {
  proved require @is_indexed(grid)
  require grid.is_customer(customer)
  claim if result is some(repair) {
    @all.has(repair) and grid.feeds(repair.device, customer) and repair.is_in_outage(called_at)
  }

  claim every repair in @all {
    if grid.feeds(repair.device, customer) and repair.is_in_outage(called_at) {
      result is some(first) and first.is_no_later_than(repair)
    }
  }

  branch = grid.branch_of(customer)
  prove every repair in @all {
    grid.feeds(repair.device, customer)
      == (grid.lights(repair.device, branch) or grid.lights(repair.device, customer))
  } by {
    network.reaches_customer(grid, repair.device, customer)
  }

  above = @pick_on(grid, :earliest, branch, called_at)
  pick(:earliest, above, @pick_on(grid, :earliest, customer, called_at))
}

// Returns the latest repair above the customer's wire, of those that account for the call if one is
// given.
pub fn Repairs.latest_above(self, grid: Network, customer: Id, called_at: Moment?) -> Repair? {
  proved require @is_indexed(grid)
  require grid.is_customer(customer)
  claim if result is some(repair) { @has_above(grid, customer, repair) }
  claim every repair in @all {
    if repair.is_above(grid, customer) and if called_at is some(at) { repair.is_in_outage(at) } {
      result is some(latest) and latest.at >= repair.at
    }
  }

  branch = grid.branch_of(customer)
  prove every repair in @all {
    repair.is_above(grid, customer) == grid.lights(repair.device, branch)
  } by {
    network.reaches_customer(grid, repair.device, customer)
  }

  @pick_on(grid, :latest, branch, called_at)
}

// If the call came between two reports of what may be one repair above the customer, returns the
// time of the earliest such second report.
pub fn Repairs.repeated_at(self, grid: Network, customer: Id, called_at: Moment) -> Moment? {
  proved require @is_indexed(grid)
  require grid.is_customer(customer)
  claim if result is some(at) {
    any second in @all {
      second.at == at and second.is_above(grid, customer) and @is_repeat(second, called_at)
    }
  }

  claim every second in @all {
    if second.is_above(grid, customer) and @is_repeat(second, called_at) {
      result is some(at) and at <= second.at
    }
  }

  branch = grid.branch_of(customer)
  prove every repair in @all {
    repair.is_above(grid, customer) == grid.lights(repair.device, branch)
  } by {
    network.reaches_customer(grid, repair.device, customer)
  }

  positions = @positions_on(grid, branch)
  var earliest: Moment? = none
  for position in positions {
    second = @all[position]
    if @repeats(positions, second, called_at) { earliest = min(second.at, earliest else second.at) }
  }

  earliest
}

// Whether `second` repeats one of the repairs at these positions, with the call between them.
fn Repairs.repeats(self, positions: [Size], second: Repair, called_at: Moment) -> Bool {
  since = second.at - repeat_span
  since <= called_at < second.at and positions.any(position => {
    first = @all[position]
    first.device == second.device and since <= first.at <= called_at
  })
}

// Returns the branches that some repair should have lit.
pub fn Repairs.branches(self, grid: Network) -> List<Id> {
  proved require @is_indexed(grid)
  claim every repair in @all {
    every branch: Id {
      if grid.lights(repair.device, branch) { result.has(branch) }
    }
  }

  @by_branch.keys()
}

// Returns the branch's latest repair, unless it has reported power since. For a wire, only its own
// repairs count.
pub fn Repairs.latest_unconfirmed(self, seen: Power, branch: Id) -> Repair? {
  proved require @is_indexed(seen.grid)
  claim if result is some(repair) {
    @all.has(repair)
      and seen.grid.lights(repair.device, branch)
      and not seen.has_reported(branch, repair.at)
  }

  claim every repair in @all {
    if seen.grid.lights(repair.device, branch) and not seen.has_reported(branch, repair.at) {
      result is some(latest) and latest.at >= repair.at
    }
  }

  latest = try @pick_on(seen.grid, :latest, branch, none)
  if seen.is_seen_since(branch, latest.at) { none } else { latest }
}
