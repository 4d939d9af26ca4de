// Works out from the reports which branches are in doubt, and which callers wait for them.
part of evidence

// A branch that hasn't reported power since a repair.
pub data Doubt {
  repair: Repair,
  is_given_up: Bool = false,       // It has been silent through all its checks.
  is_reported_dark: Bool = false,  // Enough of its customers have said that they're still out.
}

pub fn Doubt.is_dark(self) -> Bool { @is_given_up or @is_reported_dark }

pub spec fn Evidence.is_settled(self) -> Bool {
  @doubts_are_complete()
    and @checks_all_who_must_answer()
    and (every branch, doubt in @doubts { @is_up_to_date(branch, doubt.repair) })
    and (every branch, doubt in @doubts { @repairs.has_above(@power.grid, branch, doubt.repair) })
    and every customer, call in @calls {
      calls.is_justified(@power, @repairs, customer, call, call.state)
    }
}

// Whoever has to answer for themselves has a check of their own, unless no repair accounts for
// their latest call.
spec fn Evidence.checks_all_who_must_answer(self) -> Bool {
  every customer, call in @calls {
    if calls.must_answer(@power, @repairs, customer, call) {
      call.state is :unexplained or @doubts.has(customer)
    }
  }
}

// If this is a wire, no repair above it is later, except those that leave its caller's latest call
// unaccounted for.
spec fn Evidence.is_up_to_date(self, wire: Id, checked_for: Repair) -> Bool {
  if @power.grid.places.get(wire)?.kind is not some(:customer) { return true }
  every repair in @repairs.all {
    if repair.is_above(@power.grid, wire) and repair.at > checked_for.at {
      @calls.get(wire) is some(call)
        and call.state is not :let_go
        and not repair.accounts_for(@power, wire, call.latest)
    }
  }
}

// Every branch that a repair should have lit is in doubt, until it reports power.
spec fn Evidence.doubts_are_complete(self) -> Bool {
  every repair in @repairs.all {
    every branch: Id {
      if @power.grid.lights(repair.device, branch) and not @power.has_reported(branch, repair.at) {
        @doubts.get(branch) is some(doubt) and doubt.repair.at >= repair.at
      }
    }
  }
}

// Stops checking a branch. It stays in doubt, and so in a ticket, until it reports power.
pub fn Evidence.give_up(edit self, branch: Id) { @doubts[branch].is_given_up = true }

// Works out where each call stands, and which branches are in doubt. Returns the callers who have
// just been let go on the word of others, by branch.
pub fn Evidence.settle(edit self) -> Map<Id, List<Id>> {
  claim @is_settled()

  // Nobody is let go without being named.
  claim every customer, call in @calls {
    if call.state is :let_go and (old @calls).get(customer)?.state is not some(:let_go) {
      any _, callers in result { callers.has(customer) }
    }
  }

  // Only a caller is checked without a repair that their branch has left unconfirmed.
  claim every branch, doubt in @doubts {
    @calls.has(branch) or not @power.has_reported(branch, doubt.repair.at)
  }

  var must_answer = Map<Id, Repair>(), unheard = Map<Id, List<Id>>()
  for customer, edit call in @calls {
    invariant every caller, repair in must_answer {
      @calls.has(caller) and @repairs.has_above(@power.grid, caller, repair)
    }

    invariant every caller, done in @calls {
      if not _rest.has(caller) and calls.must_answer(@power, @repairs, caller, done) {
        done.state is :unexplained
          or must_answer.has(caller)
          or @repairs.is_unconfirmed(@power, caller)
      }
    }

    now = calls.standing(@power, @repairs, customer, call)
    if now.must_answer_for is some(repair) { must_answer[customer] = repair }
    if now.state is :let_go and call.state is not :let_go {
      unheard.get_or_insert(@power.grid.branch_of(customer), []).push(customer)
    }

    call.state = now.state
  }

  @doubts = @find_doubts(must_answer)
  unheard
}

// `must_answer` has the callers who answer for themselves, each with the repair that they answer
// for.
fn Evidence.find_doubts(self, must_answer: Map<Id, Repair>) -> Map<Id, Doubt> {
  claim every branch, doubt in result {
    @is_checked_for(branch, must_answer.get(branch), doubt.repair)
  }

  claim every branch: Id {
    if must_answer.has(branch) or @repairs.is_unconfirmed(@power, branch) { result.has(branch) }
  }

  var doubts = Map<Id, Doubt>()
  doubts.reserve(must_answer.size)
  others = @repairs.branches(@power.grid).filter(branch => not must_answer.has(branch))
  branches = others + must_answer.keys()
  prove every branch: Id {
    if must_answer.has(branch) or @repairs.is_unconfirmed(@power, branch) { branches.has(branch) }
  }

  for index, branch in branches {
    invariant every done in branches[..index] {
      if must_answer.has(done) or @repairs.is_unconfirmed(@power, done) { doubts.has(done) }
    }

    repair = @repair_to_check(branch, must_answer.get(branch)) else continue
    doubts[branch] = @doubt(branch, repair)
  }

  doubts
}

// Returns the repair that a branch is checked for, or none if it isn't in doubt.
fn Evidence.repair_to_check(self, branch: Id, must_answer_for: Repair?) -> Repair? {
  claim (result is not none)
    == (must_answer_for is not none or @repairs.is_unconfirmed(@power, branch))
  claim if result is some(repair) { @is_checked_for(branch, must_answer_for, repair) }

  unconfirmed =
    try repairs.pick(:latest, @repairs.latest_unconfirmed(@power, branch), must_answer_for)
  if not @power.grid.is_customer(branch) { return unconfirmed }

  // A repair above a wire doesn't put it in doubt, but a later one takes over a doubt that's
  // already there. It has to account for the customer's call, if they have one.
  above = @repairs.latest_above(@power.grid, branch, @outstanding_call(branch))
  if above is some(later) and later.at > unconfirmed.at { later } else { unconfirmed }
}

spec fn Evidence.is_checked_for(
  self,
  branch: Id,
  must_answer_for: Repair?,
  chosen: Repair,
) -> Bool {
  @is_up_to_date(branch, chosen)
    and (chosen == must_answer_for or @repairs.has_above(@power.grid, branch, chosen))
    and (must_answer_for is not none or not @power.has_reported(branch, chosen.at))
    and (if must_answer_for is some(own) { chosen.at >= own.at })
    and every repair in @repairs.all {
      if @power.grid.lights(repair.device, branch) and not @power.has_reported(branch, repair.at) {
        chosen.at >= repair.at
      }
    }
}

// Silence isn't a report, so it's carried over for as long as it's about the same repair.
fn Evidence.doubt(self, branch: Id, repair: Repair) -> Doubt {
  claim result.repair == repair

  is_given_up = @doubts.get(branch) is some(was) and was.is_given_up and was.repair.at == repair.at
  is_reported_dark = darkness.is_reported_dark(@power, @repairs, @calls, branch, repair)
  Doubt { repair, is_given_up, is_reported_dark }
}

// Returns when the customer called, if no repair accounts for it.
pub fn Evidence.unexplained_call(self, customer: Id) -> Moment? {
  call = try @calls.get(customer)
  if call.state is :unexplained { call.latest } else { none }
}

// Returns when the customer called, unless they've been let go.
fn Evidence.outstanding_call(self, customer: Id) -> Moment? {
  call = try @calls.get(customer)
  if call.state is :let_go { none } else { call.latest }
}
