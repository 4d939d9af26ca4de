// Where one customer's calls stand. It's worked out from when each report was sent, so it doesn't
// matter in what order they arrived.
import bytes { Bytes }
import ./network { Id }
import ./power { Power }
import ./repairs { Repair, Repairs }

// Power on a branch this close to a call suggests that the fault is in the caller's own wire.
const nearby_span = 15m

// A customer's calls since they last reported power.
pub data Call { earlier: List<Moment> = [], latest: Moment, state: CallState = :unexplained }

pub type CallState =
  | unexplained  // It counts toward blaming a device.
  | waiting(Id)  // A repair may have answered it, but this branch hasn't reported power yet.
  | let_go       // That branch has reported power, though the caller hasn't.

pub Call is Bytes {
  version = 2
  fn upgrade(take old: CallV1) -> Call {
    earlier: List<Moment> = if old.first < old.latest { [old.first] } else { [] }
    Call { earlier, latest: old.latest, state: old.state }
  }
}

data CallV1 { first: Moment, latest: Moment, state: CallState = :unexplained }
pub CallV1 is Bytes

pub fn Call.times(self) -> List<Moment> { @earlier + [@latest] }

pub fn Call.times_in_order(self) -> List<Moment> {
  claim result.is_sorted() and result.size == @earlier.size + 1
  claim every at: Moment { result.has(at) == (at == @latest or @earlier.has(at)) }

  var times = @times()
  times.sort()
  times
}

pub fn record(edit open: Map<Id, Call>, customer: Id, at: Moment) {
  proved require every _, call in open { call.is_in_order() }
  claim every _, call in open { call.is_in_order() }
  claim every caller: Id {
    every time: Moment {
      is_open(open, caller, time)
        == (is_open(old open, caller, time) or caller == customer and time == at)
    }
  }

  edit call = open.get_or_insert(customer, Call { latest: at })
  if at > call.latest {
    call.earlier.push(replace(edit call.latest, at))
    call.state = :unexplained
  } else if at < call.latest {
    call.earlier.push_unique(at)
  }
}

// Leaves the customer's other calls, and their state, so that nobody is let go twice in a row.
pub fn forget(edit open: Map<Id, Call>, customer: Id, at: Moment) {
  proved require every _, call in open { call.is_in_order() }
  claim every _, call in open { call.is_in_order() }
  claim every caller: Id {
    every time: Moment {
      is_open(open, caller, time)
        == (is_open(old open, caller, time) and (caller != customer or time != at))
    }
  }

  edit call = open.get(customer) else return
  others = call.times().filter(time => time != at)
  if others.max() is some(latest) {
    call = Call { ..call, earlier: others.filter(time => time < latest), latest }
  } else {
    open.swap_remove(customer)
  }
}

pub spec fn Call.has(self, at: Moment) -> Bool {
  at == @latest or at < @latest and @earlier.has(at)
}

pub spec fn Call.is_in_order(self) -> Bool {
  every at in @earlier { at < @latest }
}

pub spec fn is_open(open: Map<Id, Call>, customer: Id, at: Moment) -> Bool {
  open.get(customer) is some(call) and call.has(at)
}

// What a call's state has to mean, in terms of the reports alone.
pub spec fn is_justified(
  seen: Power,
  repairs: Repairs,
  customer: Id,
  call: Call,
  state: CallState,
) -> Bool {
  is_accounted_for = any repair in repairs.all { repair.accounts_for(seen, customer, call.latest) }

  // An answer is enough for someone who called once, if their wire is untouched and they have no
  // other reason to answer for themselves.
  is_plainly_answered = call.earlier.is_empty()
    and not repairs.has_any_of(customer)
    and not had_power_nearby(seen, repairs, customer, call.latest)
    and not called_between_repairs(seen, repairs, customer, call.latest)
    and is_answered(seen, repairs, customer, call.latest, none)
  match state {
    :unexplained => not is_accounted_for
    :waiting(branch) =>
      is_accounted_for and seen.grid.feeds(branch, customer) and not is_plainly_answered
    :let_go => not must_answer(seen, repairs, customer, call) and every at: Moment {
      not call.has(at) or is_answered(seen, repairs, customer, at, none)
    }
  }
}

// On these reports, nobody else can answer for the caller. The four reasons follow, in the order
// that NOTES.md has them.
pub spec fn must_answer(seen: Power, repairs: Repairs, customer: Id, call: Call) -> Bool {
  had_wire_repaired(seen, repairs, customer, call.latest) or any at: Moment {
    call.has(at)
      and ((any first in call.earlier { was_out_already(seen, repairs, customer, first, at) })
        or had_power_nearby(seen, repairs, customer, at)
        or called_between_repairs(seen, repairs, customer, at))
  }
}

// They haven't confirmed a repair of their own wire, and no neighbor had answered for them by then.
spec fn had_wire_repaired(seen: Power, repairs: Repairs, customer: Id, called_at: Moment) -> Bool {
  any repair in repairs.all {
    repair.device == customer
      and not seen.has_reported(customer, repair.at)
      and not is_answered(seen, repairs, customer, called_at, repair.at)
  }
}

// They called at `first` and `again`, and no neighbor answered in between. The device that was then
// repaired had still worked after the first call.
spec fn was_out_already(
  seen: Power,
  repairs: Repairs,
  customer: Id,
  first: Moment,
  again: Moment,
) -> Bool {
  first < again
    and not is_answered(seen, repairs, customer, first, again)
    and any repair in repairs.all {
      repairs.is_first_for(seen, repair, customer, again)
        and not repair.accounts_for(seen, customer, first)
    }
}

// Their branch reported power within 15 minutes of the call, and before the repair that accounts
// for it.
spec fn had_power_nearby(seen: Power, repairs: Repairs, customer: Id, called_at: Moment) -> Bool {
  branch = seen.grid.places.get(customer)?.parent else return false
  any repair in repairs.all {
    repairs.is_first_for(seen, repair, customer, called_at) and any report in seen.reports {
      seen.grid.feeds(branch, report.place)
        and called_at - 15m <= report.at <= called_at + 15m
        and report.at < repair.at
    }
  }
}

// They called between two reports of what may be one repair. By the second, their branch hadn't
// confirmed another repair that accounts for the call.
spec fn called_between_repairs(
  seen: Power,
  repairs: Repairs,
  customer: Id,
  called_at: Moment,
) -> Bool {
  branch = seen.grid.places.get(customer)?.parent else return false
  any repair in repairs.all {
    repairs.is_first_for(seen, repair, customer, called_at) and any second in repairs.all {
      second.is_above(seen.grid, customer)
        and repairs.is_repeat(second, called_at)
        and not seen.has_reported_between(branch, repair.at, second.at)
    }
  }
}

// A repair of something other than the customer's own wire accounts for the call, and their branch
// has reported power since that repair, and before `end` if there is one.
spec fn is_answered(
  seen: Power,
  repairs: Repairs,
  customer: Id,
  called_at: Moment,
  end: Moment?,
) -> Bool {
  branch = seen.grid.places.get(customer)?.parent else return false
  any repair in repairs.all {
    repair.device != customer
      and repair.accounts_for(seen, customer, called_at)
      and seen.has_reported_between(branch, repair.at, end)
  }
}

pub data Standing {
  state: CallState = :unexplained,
  must_answer_for: Repair? = none,  // A repair that no neighbor can confirm for this caller.
}

// A call, with the one that began its outage and the one that came after it.
data Step {
  out_since: Moment,
  at: Moment,
  next: Moment?,
  repair: Repair?,           // The first one that accounts for the call.
  has_lasting_reason: Bool,  // This call or an earlier one gives one.
}

// Goes through the calls in the order that they were sent.
pub fn standing(seen: Power, repairs: Repairs, customer: Id, call: Call) -> Standing {
  require seen.grid.is_customer(customer)
  require call.earlier.all(at => at < call.latest)
  proved require repairs.agrees_with(seen)
  claim is_justified(seen, repairs, customer, call, result.state)
  claim if result.must_answer_for is some(repair) { repairs.has_above(seen.grid, customer, repair) }

  // A repair of their wire has a check anyway. Each of the other three reasons brings one.
  claim if result.state is not :unexplained and result.must_answer_for is none {
    every at: Moment {
      if call.has(at) {
        (every first in call.earlier { not was_out_already(seen, repairs, customer, first, at) })
          and not had_power_nearby(seen, repairs, customer, at)
          and not called_between_repairs(seen, repairs, customer, at)
      }
    }
  }

  if repairs.all.is_empty() { return Standing {} }  // This saves time in the first flood of calls.
  times = call.times_in_order()
  prove times[times.size - 1] == call.latest
  var current = Standing {}, out_since = times[0], has_lasting_reason = false
  for index, at in times {
    invariant index < times.size and out_since <= times[index]
    invariant every time in times {
      time >= out_since or is_answered(seen, repairs, customer, time, out_since)
    }

    invariant every again in times {
      again >= out_since
        or every first in times { not was_out_already(seen, repairs, customer, first, again) }
    }

    invariant if current.must_answer_for is none {
      every time in times[..index] {
        time < out_since or is_one_outage(seen, repairs, customer, out_since, time, times[index])
      }
    }

    invariant has_lasting_reason == any time in times[..index] {
      had_power_nearby(seen, repairs, customer, time)
        or called_between_repairs(seen, repairs, customer, time)
    }

    invariant if index == 0 { current.must_answer_for is none and out_since == times[0] }

    prove every time in times[..index + 1] { time <= at }
    next = times.get(index + 1)
    repair = repairs.first_for(seen.grid, customer, at)
    has_lasting_reason =
      has_lasting_reason or gives_lasting_reason(seen, repairs, customer, at, repair)
    step = Step { out_since, at, next, repair, has_lasting_reason }
    current = follow(seen, repairs, customer, step, current.must_answer_for)
    prove if current.must_answer_for is none {
      every time in times[..index + 1] {
        time < out_since or is_one_outage(seen, repairs, customer, out_since, time, next)
      }
    }

    prove every first in times {
      every again in times[..index + 1] {
        if current.state is :let_go and again >= out_since {
          not was_out_already(seen, repairs, customer, first, again)
        }
      }
    } by {
      is_no_new_outage(seen, repairs, customer, out_since, first, again, next)
    }

    called_again = next else break
    if current.state is :let_go { out_since = called_again }
  }

  // The calls since they were last let go are one outage too, unless they must answer for a repair.
  prove every first in times {
    every again in times {
      if current.must_answer_for is none {
        not was_out_already(seen, repairs, customer, first, again)
      }
    }
  } by {
    is_no_new_outage(seen, repairs, customer, out_since, first, again, none)
  }

  prove has_lasting_reason or every time in times {
    not had_power_nearby(seen, repairs, customer, time)
      and not called_between_repairs(seen, repairs, customer, time)
  }

  // Whoever is let go has no reason to answer for themselves, and has had every call answered.
  prove if current.state is :let_go {
    not must_answer(seen, repairs, customer, call)
      and every time in times { is_answered(seen, repairs, customer, time, none) }
  }

  current
}

// The last two reasons to answer for oneself each rest on a single call, and last through the
// caller's later ones.
fn gives_lasting_reason(
  seen: Power,
  repairs: Repairs,
  customer: Id,
  called_at: Moment,
  first_repair: Repair?,
) -> Bool {
  proved require repairs.agrees_with(seen) and seen.grid.is_customer(customer)
  proved require repairs.is_first_or_none(seen, first_repair, customer, called_at)
  claim result
    == (had_power_nearby(seen, repairs, customer, called_at)
      or called_between_repairs(seen, repairs, customer, called_at))

  repair = first_repair else return false
  branch = seen.grid.branch_of(customer)
  end = min(called_at + nearby_span + 1us, repair.at)  // The span's last instant is within it.
  if seen.is_seen_between(branch, called_at - nearby_span, end) { return true }

  // The call no longer counts if another repair had let them go by then.
  repeated_at = repairs.repeated_at(seen.grid, customer, called_at) else return false
  not seen.is_seen_between(branch, repair.at, repeated_at)
}

// The first repair for the call at `at` reaches back to `since`, unless it comes after `until`.
spec fn is_one_outage(
  seen: Power,
  repairs: Repairs,
  customer: Id,
  since: Moment,
  at: Moment,
  until: Moment?,
) -> Bool {
  every repair in repairs.all {
    if repairs.is_first_for(seen, repair, customer, at) {
      repair.accounts_for(seen, customer, since) or until is some(limit) and limit < repair.at
    }
  }
}

// A repair that reaches back to `since` accounts for every call from then on, and a neighbor has
// answered for those before it.
proof fn is_no_new_outage(
  seen: Power,
  repairs: Repairs,
  customer: Id,
  since: Moment,
  first: Moment,
  again: Moment,
  until: Moment?,
) {
  claim if since <= again
      and is_one_outage(seen, repairs, customer, since, again, until)
      and (first >= since or is_answered(seen, repairs, customer, first, since))
      and (until is none or is_answered(seen, repairs, customer, again, until)) {
    not was_out_already(seen, repairs, customer, first, again)
  }
}

// Returns what has become of a call by the time of the next one, or else by now.
fn follow(
  seen: Power,
  repairs: Repairs,
  customer: Id,
  step: Step,
  must_answer_for: Repair?,
) -> Standing {
  proved require repairs.agrees_with(seen) and seen.grid.is_customer(customer)
  proved require repairs.is_first_or_none(seen, step.repair, customer, step.at)
  claim if result.state is :let_go {
    result.must_answer_for is none and every at: Moment {
      if step.out_since <= at <= step.at { is_answered(seen, repairs, customer, at, step.next) }
    }
  }

  claim if result.state is :let_go { not had_wire_repaired(seen, repairs, customer, step.at) }
  claim if result.must_answer_for is none {
    every at: Moment {
      if step.out_since <= at <= step.at
          and is_one_outage(seen, repairs, customer, step.out_since, at, step.at) {
        is_one_outage(seen, repairs, customer, step.out_since, at, step.next)
      }
    }
  }

  claim if step.out_since == step.at
      and step.next is none
      and must_answer_for is none
      and not step.has_lasting_reason
      and not repairs.has_any_of(customer)
      and is_answered(seen, repairs, customer, step.at, none) {
    result.state is :let_go
  }

  claim if step.has_lasting_reason and result.state is not :unexplained {
    result.must_answer_for is not none
  }

  claim result.must_answer_for == must_answer_for
    or result.must_answer_for is some(repair) and repairs.has_above(seen.grid, customer, repair)
  claim if result.state is :waiting(branch) { seen.grid.feeds(branch, customer) }
  claim if step.next is none {
    (result.state is not :unexplained)
      == any repair in repairs.all { repair.accounts_for(seen, customer, step.at) }
  }

  repair = step.repair else return Standing { must_answer_for }
  if step.next is some(next) and next < repair.at { return Standing { must_answer_for } }

  // These are the four reasons: their wire was repaired, they were out already, or a lasting one.
  if repair.device == customer
      or not repair.is_in_outage(step.out_since)
      or step.has_lasting_reason {
    return Standing { state: :waiting(customer), must_answer_for: repair }
  }

  branch = seen.grid.branch_of(customer)
  deadline = first_deadline(step.next, repairs.unconfirmed_since(seen, customer))
  is_let_go = must_answer_for is none and seen.is_seen_between(branch, repair.at, deadline)
  Standing { state: if is_let_go { :let_go } else { :waiting(branch) }, must_answer_for }
}

// A deadline of none never comes.
pub fn first_deadline(a: Moment?, b: Moment?) -> Moment? {
  if a is some(first) and b is some(second) { min(first, second) } else { a else b }
}
