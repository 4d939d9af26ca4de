// Works out from the reports which branches are in doubt, and which callers wait for them.
part of evidence

// A branch that hasn't reported power since a repair.
pub data Doubt {
  repair: Repair,
  is_given_up: Bool = false,       // It has been silent through all its checks.
  is_reported_dark: Bool = false,  // Enough of its customers have said that they're still out.
}

pub fn Doubt.is_dark(self) -> Bool { @is_given_up or @is_reported_dark }

pub spec fn Evidence.is_settled(self) -> Bool {
  @doubts_are_complete()
    and @own_checks_are_complete()
    and (every branch, doubt in @doubts { @is_up_to_date(branch, doubt.repair) })
    and (every branch, doubt in @doubts { @repairs.has_above(@power.grid, branch, doubt.repair) })
    and every customer, call in @calls {
      calls.is_justified(@power, @repairs, customer, call, call.state)
    }
}

// Whoever has to answer for themselves has a check of their own, unless no repair accounts for
// their latest call.
spec fn Evidence.own_checks_are_complete(self) -> Bool {
  every customer, call in @calls {
    if calls.must_answer(@power, @repairs, customer, call) {
      call.state is :unexplained or @doubts.has(customer)
    }
  }
}

// If this is a wire, no repair above it is later, except those that leave its caller's latest call
// unaccounted for.
spec fn Evidence.is_up_to_date(self, wire: Id, checked_for: Repair) -> Bool {
  if @power.grid.places.get(wire)?.kind is not some(:customer) { return true }
  every repair in @repairs.all {
    if repair.is_above(@power.grid, wire) and repair.at > checked_for.at {
      @calls.get(wire) is some(call)
        and call.state is not :let_go
        and not repair.accounts_for(@power, wire, call.latest)
    }
  }
}

// Every branch that a repair should have lit is in doubt, until it reports power.
spec fn Evidence.doubts_are_complete(self) -> Bool {
  every repair in @repairs.all {
    every branch: Id {
      if @power.grid.lights(repair.device, branch) and not @power.has_reported(branch, repair.at) {
        @doubts.get(branch) is some(doubt) and doubt.repair.at >= repair.at
      }
    }
  }
}

// Stops checking a branch. It stays in doubt, and so in a ticket, until it reports power.
pub fn Evidence.give_up(edit self, branch: Id) { @doubts[branch].is_given_up = true }

// Works out where each call stands, and which branches are in doubt. Returns the callers who have
// just been let go on the word of others, by branch.
pub fn Evidence.settle(edit self) -> Map<Id, List<Id>> {
  claim @is_settled()

  // Nobody is let go without being named.
  claim every customer, call in @calls {
    if call.state is :let_go and (old @calls).get(customer)?.state is not some(:let_go) {
      any _, callers in result { callers.has(customer) }
    }
  }

  // Only a caller is checked without a repair that their branch has left unconfirmed.
  claim every branch, doubt in @doubts {
    @calls.has(branch) or not @power.has_reported(branch, doubt.repair.at)
  }

  var unconfirmed = @repairs.unconfirmed(@power), unheard = Map<Id, List<Id>>()
  spec after_repairs = unconfirmed
  for customer, edit call in @calls {
    invariant every branch, repair in after_repairs {
      unconfirmed.get(branch) is some(latest) and latest.at >= repair.at
    }

    invariant every branch, repair in unconfirmed {
      @repairs.has_above(@power.grid, branch, repair)
    }

    invariant every caller, done in @calls {
      if not _rest.has(caller) and calls.must_answer(@power, @repairs, caller, done) {
        done.state is :unexplained or unconfirmed.has(caller)
      }
    }

    now = calls.standing(@power, @repairs, customer, call)
    if now.own_check is some(repair) { repairs.keep_latest(edit unconfirmed, customer, repair) }
    if now.state is :let_go and call.state is not :let_go {
      unheard.get_or_insert(@power.grid.branch_of(customer), []).push(customer)
    }

    call.state = now.state
  }

  @doubts = @doubts_about(unconfirmed)
  unheard
}

fn Evidence.doubts_about(self, unconfirmed: Map<Id, Repair>) -> Map<Id, Doubt> {
  claim every branch, _ in unconfirmed { result.has(branch) }
  claim every branch, doubt in result {
    unconfirmed.get(branch) is some(repair) and @is_renewal(branch, repair, doubt.repair)
  }

  var doubts = Map<Id, Doubt>()
  for branch, repair in unconfirmed { doubts[branch] = @doubt(branch, @renew(branch, repair)) }
  doubts
}

spec fn Evidence.is_renewal(self, branch: Id, before: Repair, after: Repair) -> Bool {
  @is_up_to_date(branch, after)
    and (after == before or after.at > before.at and @repairs.has_above(@power.grid, branch, after))
}

// Returns the repair that a branch is checked for. A repair above a wire doesn't put it in doubt,
// but takes over a doubt that's already there.
fn Evidence.renew(self, branch: Id, repair: Repair) -> Repair {
  claim @is_renewal(branch, repair, result)

  if not @power.grid.is_customer(branch) { return repair }
  called_at = if @calls.get(branch) is some(call) and call.state is not :let_go {
    call.latest
  } else {
    none
  }

  latest = @repairs.latest_above(@power.grid, branch, called_at) else return repair
  if latest.at > repair.at { latest } else { repair }
}

// Silence isn't a report, so it's carried over for as long as it's about the same repair.
fn Evidence.doubt(self, branch: Id, repair: Repair) -> Doubt {
  claim result.repair == repair

  is_given_up = @doubts.get(branch) is some(was) and was.is_given_up and was.repair.at == repair.at
  is_reported_dark = darkness.is_reported_dark(@power, @repairs, @calls, branch, repair)
  Doubt { repair, is_given_up, is_reported_dark }
}

// Returns when the customer called, if no repair accounts for it.
pub fn Evidence.unexplained_call(self, customer: Id) -> Moment? {
  call = try @calls.get(customer)
  if call.state is :unexplained { call.latest } else { none }
}
