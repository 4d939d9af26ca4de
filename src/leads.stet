// Puts each outstanding call and each doubt down to a cause: a device that has failed, or a repair
// that's still being checked.
import ./blame { FaultWeight }
import ./evidence { Evidence }
import ./network { Id }
import ./repairs { Repair }

// What one ticket is about: a device that's blamed, or one whose repair is being checked.
pub data Cause { device: Id, repaired_at: Moment? = none }

pub fn Cause.of_repair(repair: Repair) -> Cause {
  Cause { device: repair.device, repaired_at: repair.at }
}

pub fn Cause.is_repair(self) -> Bool { @repaired_at is not none }

// Why a place is in a ticket.
pub data Lead { cause: Cause, is_caller: Bool, is_branch: Bool }

// Returns the lead at each place in the network that has one. Settle the evidence first.
pub fn find(known: Evidence, fault_weight: FaultWeight) -> List<Lead?> {
  claim result.size == known.power.grid.size()

  // Every outstanding call and every doubt has a lead.
  claim every place, lead in result {
    is_outstanding = known.calls.get(place) is some(call) and call.state is not :let_go
    (lead is some(found) and found.is_caller) == is_outstanding
      and (lead is some(found) and found.is_branch) == known.doubts.has(place)
  }

  // A device is never blamed while a fresher report shows power below it.
  claim every place, lead in result {
    if lead is some(found) and found.cause.repaired_at is none {
      supports(known, found.cause.device, place) and not refutes(known, found.cause.device, place)
    }
  }

  blamed = blame.blame(known.power, outage_starts(known), fault_weight)
  List.filled_by(known.power.grid.size(), place => {
    state = known.calls.get(place)?.state
    is_caller = state is some(:unexplained | :waiting(_))
    is_branch = known.doubts.has(place)
    if not is_caller and not is_branch { return none }
    Lead { cause: cause_at(known, source_of(known, place), blamed), is_caller, is_branch }
  })
}

// The device has had power since the place's latest call, or since the last moment before the
// repair that left it dark.
pub spec fn refutes(known: Evidence, device: Int, place: Id) -> Bool {
  call = known.calls.get(place)
  doubt = known.doubts.get(place)
  any report in known.power.reports {
    is_after_call = call is some(made) and made.state is not :let_go and report.at > made.latest
    is_since_repair = doubt is some(left) and left.is_dark() and report.at > left.repair.at - 1us
    known.power.grid.feeds(device, report.place) and (is_after_call or is_since_repair)
  }
}

// A caller who waits for word from a branch goes wherever that branch does, unless they're
// stranded.
pub spec fn supports(known: Evidence, device: Int, place: Id) -> Bool {
  if awaited_by(known, place) is some(branch) and not is_stranded(known, place) {
    is_explained_by(known, device, branch)
  } else {
    is_explained_by(known, device, place)
  }
}

spec fn awaited_by(known: Evidence, caller: Id) -> Id? {
  if known.doubts.has(caller) { return none }
  if known.calls.get(caller)?.state is some(:waiting(branch)) { branch } else { none }
}

// The caller waits for a branch that's taken for dark, but has reported power since their call.
spec fn is_stranded(known: Evidence, caller: Id) -> Bool {
  branch = awaited_by(known, caller) else return false
  call = known.calls.get(caller) else return false
  known.doubts.get(branch) is some(doubt)
    and doubt.is_dark()
    and any report in known.power.reports {
      known.power.grid.feeds(branch, report.place) and report.at > call.latest
    }
}

// The place has called or is taken for dark, and no report of power below the device is fresher
// than that call, or than the repair that the place never confirmed.
spec fn is_explained_by(known: Evidence, device: Int, place: Id) -> Bool {
  call = known.calls.get(place)
  doubt = known.doubts.get(place)
  is_ordinary = call?.state is some(:unexplained) or is_stranded(known, place)
  (is_ordinary or doubt is some(dark) and dark.is_dark())
    and (if call is some(made) and is_ordinary {
      blame.can_explain(known.power, device, place, made.latest)
    })
    and (if doubt is some(left) and left.is_dark() {
      blame.can_explain(known.power, device, place, left.repair.at)
    })
}

// Returns when the customer called, if they wait for a dark branch that has had power since. The
// branch can't be blamed for that call, which leaves their own wire.
fn stranded_call(known: Evidence, customer: Id) -> Moment? {
  call = try known.calls.get(customer)
  :waiting(branch) = call.state else return none
  if known.doubts.has(customer) or not known.power.is_seen_after(branch, call.latest) {
    return none
  }

  if known.doubts.get(branch) is some(doubt) and doubt.is_dark() { call.latest } else { none }
}

// Returns the branch whose ticket a waiting caller shares, or else the place itself.
fn source_of(known: Evidence, place: Id) -> Id {
  if known.doubts.has(place) or stranded_call(known, place) is not none { return place }
  if known.calls.get(place)?.state is some(:waiting(branch)) { branch } else { place }
}

// Returns since when each place seems to have been without power. A repair doesn't renew a call, so
// a dark branch has been out for as long as any caller who shares its ticket.
fn outage_starts(known: Evidence) -> List<Moment?> {
  claim result.size == known.power.grid.size()
  claim every place, start in result {
    if dark_since(known, place) is some(since) { start is some(at) and at <= since }
  }

  claim every caller, call in known.calls {
    if call.state is :waiting(_) and result.get(source_of(known, caller)) is some(some(start)) {
      start <= call.latest
    }
  }

  var starts = List.filled_by(known.power.grid.size(), place => dark_since(known, place))
  for caller, call in known.calls {
    if call.state is not :waiting(_) { continue }
    source = source_of(known, caller)
    if starts[source] is some(since) { starts[source] = min(since, call.latest) }
  }

  starts
}

fn dark_since(known: Evidence, place: Id) -> Moment? {
  called = known.unexplained_call(place) else stranded_call(known, place)
  if known.doubts.get(place) is some(doubt) and doubt.is_dark() {
    // It was out before the repair, so power from the very instant of the repair is fresher.
    before_repair = doubt.repair.at - 1us
    return min(before_repair, called else before_repair)
  }

  called
}

fn cause_at(known: Evidence, place: Id, blamed: [Id?]) -> Cause {
  if dark_since(known, place) is not none {
    return Cause {
      device: blamed[place] else panic("power at a place ends its call and its doubt"),
    }
  }

  Cause.of_repair(known.doubts[place].repair)
}
