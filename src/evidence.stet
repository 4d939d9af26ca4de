// What has been reported, and what each outstanding report is put down to. Reports count by when
// they were sent, so they may arrive late, out of order or twice.
import ./blame { FaultWeight }
import ./network { Id, Network }
import ./power { Power, Report }

// One customer who is still out after a repair may have a broken wire. This many point to their
// branch.
const calls_for_dark_branch = 2

// What one ticket is about: a device that's blamed, or one whose repair is being checked.
pub data Cause { device: Id, repaired_at: Moment? = none }

pub fn Cause.is_repair(self) -> Bool { @repaired_at is not none }

// Why a place is in a ticket.
pub data Lead { cause: Cause, is_caller: Bool, is_branch: Bool }

// A customer's calls since they last reported power.
pub data Call { first: Moment, latest: Moment, state: CallState = :unexplained }

pub type CallState =
  | unexplained  // It counts toward blaming a device.
  | waiting(Id)  // A repair may have answered it, but this branch hasn't reported power yet.
  | let_go       // That branch has reported power, though the caller hasn't.

// The device is known to have worked at `worked_at`, so its failure explains no call before that.
pub data Repair { device: Id, worked_at: Moment?, at: Moment }

// A branch that hasn't reported power since a repair. Once it's given up on, it's taken for dark.
pub data Doubt { repair: Repair, is_given_up: Bool = false }

pub type Evidence {
  pub readonly power: Power,
  pub readonly calls: Map<Id, Call> = Map(),
  pub readonly doubts: Map<Id, Doubt> = Map(),
  pub readonly repairs: List<Repair> = [],
}
  // Silence never counts as restored power: a doubt ends only by a report from since the repair.
  claim every method {
    every branch, doubt in old @doubts {
      @doubts.get(branch) is some(still) and still.repair.at >= doubt.repair.at
        or has_reported(@power, branch, doubt.repair.at)
    }
  }

spec fn has_reported(seen: Power, device: Int, since: Moment) -> Bool {
  any report in seen.reports { seen.grid.feeds(device, report.place) and report.at >= since }
}

pub fn Evidence.new(take grid: Network) -> Evidence { Evidence { power: Power.new(grid) } }

// The evidence without the network, for saving.
pub data Facts {
  reports: List<Report> = [],
  calls: Map<Id, Call> = Map(),
  doubts: Map<Id, Doubt> = Map(),
  repairs: List<Repair> = [],
}

pub fn Evidence.facts(self) -> Facts {
  Facts { reports: @power.reports.keys(), calls: @calls, doubts: @doubts, repairs: @repairs }
}

pub fn Evidence.restore(take grid: Network, take facts: Facts) -> Evidence {
  var seen = Power.new(grid)
  for report in facts.reports { seen.record(report) }
  Evidence { power: seen, calls: facts.calls, doubts: facts.doubts, repairs: facts.repairs }
}

pub fn Evidence.report_outage(edit self, customer: Id, at: Moment) {
  // A customer's newest word is never passed over.
  claim if old (not @power.is_seen_after(customer, at)
      and (@calls.get(customer) is none or @calls[customer].latest < at)) {
    @calls.get(customer) is some(made) and made.latest == at and made.state is not :let_go
  }

  if @power.is_seen_after(customer, at) { return }
  var call = Call { first: at, latest: at }
  if @calls.get(customer) is some(earlier) {
    if earlier.first <= at <= earlier.latest { return }
    call.latest = max(at, earlier.latest)
    if earlier.state is not :let_go { call.first = min(at, earlier.first) }
  }

  @calls[customer] = call
  if @repairs.last_where(repair => repair.explains(@power.grid, customer, call)) is some(repair) {
    @hold(customer, repair)
  }
}

// `place` is a customer, or a device that a crew has found live.
pub fn Evidence.report_power(edit self, place: Id, at: Moment) {
  claim @power.reports.has(Report { place, at })

  @power.record(Report { place, at })
  edit call = @calls.get(place) else return
  if at > call.latest {
    @calls.swap_remove(place)
  } else if at > call.first {
    call.first = call.latest
  }
}

pub fn Evidence.report_repair(edit self, device: Id, at: Moment) {
  if @repairs.any(repair => repair.device == device and repair.at == at) { return }
  repair = Repair { device, worked_at: @power.last_seen_before(device, at), at }
  @repairs.push(repair)
  for branch in @power.grid.branches(device) { @doubt(branch, repair) }
  explained = @calls.filter_map((customer, call) => {
    is_explained = call.state is :unexplained and repair.explains(@power.grid, customer, call)
    if is_explained { customer } else { none }
  })

  for customer in explained { @hold(customer, repair) }
}

fn Repair.explains(self, grid: Network, customer: Id, call: Call) -> Bool {
  grid.covers(@device, customer) and @is_in_outage(call.latest)
}

fn Repair.is_in_outage(self, time: Moment) -> Bool { (@worked_at else time) <= time < @at }

// Has a call wait for word from its branch. If the caller was out before the device failed, or it
// was their own wire that was repaired, no neighbor can answer for them.
fn Evidence.hold(edit self, customer: Id, repair: Repair) {
  is_alone = repair.device == customer or not repair.is_in_outage(@calls[customer].first)
  parent = @power.grid.places[customer].parent else panic("something feeds every customer")
  branch = if is_alone { customer } else { parent }
  @doubt(branch, repair)
  @calls[customer].state = :waiting(branch)
}

// A branch is checked for its latest repair.
fn Evidence.doubt(edit self, branch: Id, repair: Repair) {
  if @doubts.get(branch) is some(doubt) and doubt.repair.at >= repair.at { return }
  @doubts[branch] = Doubt { repair }
}

// Stops checking a branch. It stays in doubt, and so in a ticket, until it reports power.
pub fn Evidence.give_up(edit self, branch: Id) { @doubts[branch].is_given_up = true }

// Draws the conclusions about the branches in doubt. Returns the callers who are let go on the word
// of others, by branch.
pub fn Evidence.settle(edit self) -> Map<Id, List<Id>> {
  @doubts.retain((branch, doubt) => not @power.is_seen_since(branch, doubt.repair.at))
  var unheard = Map<Id, List<Id>>()
  for customer, edit call in @calls {
    if call.state is :waiting(branch) and not @doubts.has(branch) and not @doubts.has(customer) {
      unheard.get_or_insert(branch, []).push(customer)
      call.state = :let_go
    }
  }

  for branch in @doubts.keys() {
    if @is_reported_dark(branch) { @give_up(branch) }
  }

  unheard
}

fn Evidence.is_reported_dark(self, branch: Id) -> Bool {
  customers = @power.grid.customers_on(branch)
  calls = customers.count(customer => {
    @unexplained_call(customer) is some(at) and not @power.is_seen_after(branch, at)
  })

  calls >= min(calls_for_dark_branch, customers.size)
}

// Returns when the customer called, if no repair accounts for it.
pub fn Evidence.unexplained_call(self, customer: Id) -> Moment? {
  call = try @calls.get(customer)
  if call.state is :unexplained { call.latest } else { none }
}

// Returns the lead at each place in the network that has one. Call `settle` first.
pub fn Evidence.leads(self, fault_weight: FaultWeight) -> List<Lead?> {
  claim result.size == @power.grid.size()

  // Every outstanding call and every doubt has a lead.
  claim every place, lead in result {
    is_outstanding = @calls.get(place) is some(call) and call.state is not :let_go
    (lead is some(found) and found.is_caller) == is_outstanding
      and (lead is some(found) and found.is_branch) == @doubts.has(place)
  }

  // A device is never blamed while a fresher report shows power below it.
  claim every place, lead in result {
    if lead is some(found) and found.cause.repaired_at is none {
      @supports(found.cause.device, place)
    }
  }

  size = @power.grid.size()
  blamed = blame.blame(@power, List.filled_by(size, place => @dark_since(place)), fault_weight)
  List.filled_by(size, place => {
    state = @calls.get(place)?.state
    is_caller = state is some(:unexplained | :waiting(_))
    is_branch = @doubts.has(place)
    if not is_caller and not is_branch { return none }
    source = if not is_branch and state is some(:waiting(branch)) { branch } else { place }
    Lead { cause: @cause_at(source, blamed), is_caller, is_branch }
  })
}

// A caller who waits for word from a branch goes wherever that branch does.
pub spec fn Evidence.supports(self, device: Int, place: Id) -> Bool {
  if not @doubts.has(place) and @calls.get(place) is some(call) and call.state is :waiting(branch) {
    @is_explained_by(device, branch)
  } else {
    @is_explained_by(device, place)
  }
}

// The place has called or has been given up on, and no report of power below the device is fresher
// than that call, or than the repair that the place never confirmed.
spec fn Evidence.is_explained_by(self, device: Int, place: Id) -> Bool {
  call = @calls.get(place)
  doubt = @doubts.get(place)
  (call?.state is some(:unexplained) or doubt?.is_given_up == true)
    and (if call is some(made) and made.state is :unexplained {
      blame.can_explain(@power, device, place, made.latest)
    })
    and (if doubt is some(left) and left.is_given_up {
      blame.can_explain(@power, device, place, left.repair.at)
    })
}

fn Evidence.dark_since(self, place: Id) -> Moment? {
  called = @unexplained_call(place)
  if @doubts.get(place) is some(doubt) and doubt.is_given_up {
    return min(doubt.repair.at, called else doubt.repair.at)
  }

  called
}

fn Evidence.cause_at(self, place: Id, blamed: [Id?]) -> Cause {
  if @dark_since(place) is not none {
    return Cause {
      device: blamed[place] else panic("power at a place ends its call and its doubt"),
    }
  }

  repair = @doubts[place].repair
  Cause { device: repair.device, repaired_at: repair.at }
}
