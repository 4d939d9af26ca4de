// Where one customer's calls stand. It's worked out from when each report was sent, so it doesn't
// matter in what order they arrived.
import bytes { Bytes }
import ./network { Id }
import ./power { Power }
import ./repairs { Repair, Repairs }

// Power on a branch this close to a call suggests that the fault is in the caller's own wire.
const nearby_span = 15m

// A customer's calls since they last reported power.
pub data Call { earlier: List<Moment> = [], latest: Moment, state: CallState = :unexplained }

pub type CallState =
  | unexplained  // It counts toward blaming a device.
  | waiting(Id)  // A repair may have answered it, but this branch hasn't reported power yet.
  | let_go       // That branch has reported power, though the caller hasn't.

pub Call is Bytes {
  version = 2
  fn upgrade(take old: CallV1) -> Call {
    earlier: List<Moment> = if old.first < old.latest { [old.first] } else { [] }
    Call { earlier, latest: old.latest, state: old.state }
  }
}

data CallV1 { first: Moment, latest: Moment, state: CallState = :unexplained }
pub CallV1 is Bytes

pub fn Call.times(self) -> List<Moment> { @earlier + [@latest] }

pub fn record(edit open: Map<Id, Call>, customer: Id, at: Moment) {
  proved require every _, call in open { call.is_in_order() }
  claim every _, call in open { call.is_in_order() }
  claim every caller: Id {
    every time: Moment {
      is_open(open, caller, time)
        == (is_open(old open, caller, time) or caller == customer and time == at)
    }
  }

  edit call = open.get_or_insert(customer, Call { latest: at })
  if at > call.latest {
    call.earlier.push(replace(edit call.latest, at))
    call.state = :unexplained
  } else if at < call.latest {
    call.earlier.push_unique(at)
  }
}

// Leaves the customer's other calls, and their state, so that nobody is let go twice in a row.
pub fn forget(edit open: Map<Id, Call>, customer: Id, at: Moment) {
  proved require every _, call in open { call.is_in_order() }
  claim every _, call in open { call.is_in_order() }
  claim every caller: Id {
    every time: Moment {
      is_open(open, caller, time)
        == (is_open(old open, caller, time) and (caller != customer or time != at))
    }
  }

  edit call = open.get(customer) else return
  others = call.times().filter(time => time != at)
  if others.max() is some(latest) {
    call = Call { ..call, earlier: others.filter(time => time < latest), latest }
  } else {
    open.swap_remove(customer)
  }
}

pub spec fn Call.has(self, at: Moment) -> Bool {
  at == @latest or at < @latest and @earlier.has(at)
}

pub spec fn Call.is_in_order(self) -> Bool {
  every at in @earlier { at < @latest }
}

pub spec fn is_open(open: Map<Id, Call>, customer: Id, at: Moment) -> Bool {
  open.get(customer) is some(call) and call.has(at)
}

// What a call's state has to mean, in terms of the reports alone.
pub spec fn is_justified(
  seen: Power,
  repairs: Repairs,
  customer: Id,
  call: Call,
  state: CallState,
) -> Bool {
  is_accounted_for = any repair in repairs.all { repair.accounts_for(seen, customer, call.latest) }

  // An answer is enough for someone who called once, isn't singled out and has their wire
  // untouched.
  is_plainly_answered = call.earlier.is_empty()
    and not repairs.has_rewired(customer)
    and not is_set_apart(seen, repairs, customer, call.latest)
    and is_answered(seen, repairs, customer, call.latest, none)
  match state {
    :unexplained => not is_accounted_for
    :waiting(branch) =>
      is_accounted_for and seen.grid.feeds(branch, customer) and not is_plainly_answered
    :let_go => not must_answer(seen, repairs, customer, call) and every at: Moment {
      not call.has(at) or is_answered(seen, repairs, customer, at, none)
    }
  }
}

// On these reports, nobody else can answer for the caller.
pub spec fn must_answer(seen: Power, repairs: Repairs, customer: Id, call: Call) -> Bool {
  is_rewired(seen, repairs, customer, call.latest)
    or suggests_own_fault(seen, repairs, customer, call)
}

// They haven't confirmed a repair of their own wire, and no neighbor had answered for them by then.
spec fn is_rewired(seen: Power, repairs: Repairs, customer: Id, called_at: Moment) -> Bool {
  any repair in repairs.all {
    repair.device == customer
      and not seen.has_reported(customer, repair.at)
      and not is_answered(seen, repairs, customer, called_at, repair.at)
  }
}

spec fn suggests_own_fault(seen: Power, repairs: Repairs, customer: Id, call: Call) -> Bool {
  any at: Moment {
    call.has(at)
      and (is_set_apart(seen, repairs, customer, at)
        or any first in call.earlier { was_out_already(seen, repairs, customer, first, at) })
  }
}

// This one call is enough to single the caller out.
spec fn is_set_apart(seen: Power, repairs: Repairs, customer: Id, called_at: Moment) -> Bool {
  had_power_nearby(seen, repairs, customer, called_at)
    or outlasted_repair(seen, repairs, customer, called_at)
}

// They called between two reports of what may be one repair. By the second, their branch hadn't
// confirmed another repair that accounts for the call.
spec fn outlasted_repair(seen: Power, repairs: Repairs, customer: Id, called_at: Moment) -> Bool {
  branch = seen.grid.places.get(customer)?.parent else return false
  any repair in repairs.all {
    repairs.is_first_for(seen, repair, customer, called_at) and any second in repairs.all {
      second.is_above(seen.grid, customer)
        and repairs.is_repeat(second, called_at)
        and not seen.has_reported_between(branch, repair.at, second.at)
    }
  }
}

// Their branch reported power within 15 minutes of the call, and before the repair that accounts
// for it.
spec fn had_power_nearby(seen: Power, repairs: Repairs, customer: Id, called_at: Moment) -> Bool {
  branch = seen.grid.places.get(customer)?.parent else return false
  any repair in repairs.all {
    repairs.is_first_for(seen, repair, customer, called_at) and any report in seen.reports {
      seen.grid.feeds(branch, report.place)
        and called_at - 15m <= report.at <= called_at + 15m
        and report.at < repair.at
    }
  }
}

// They called at `first` and `again`, and no neighbor answered in between. The device that was then
// repaired had still worked after the first call.
spec fn was_out_already(
  seen: Power,
  repairs: Repairs,
  customer: Id,
  first: Moment,
  again: Moment,
) -> Bool {
  first < again
    and not is_answered(seen, repairs, customer, first, again)
    and any repair in repairs.all {
      repairs.is_first_for(seen, repair, customer, again)
        and not repair.accounts_for(seen, customer, first)
    }
}

// A repair of something other than the customer's own wire accounts for the call, and their branch
// has reported power since that repair, and before `end` if there is one.
spec fn is_answered(
  seen: Power,
  repairs: Repairs,
  customer: Id,
  called_at: Moment,
  end: Moment?,
) -> Bool {
  branch = seen.grid.places.get(customer)?.parent else return false
  any repair in repairs.all {
    repair.device != customer
      and repair.accounts_for(seen, customer, called_at)
      and seen.has_reported_between(branch, repair.at, end)
  }
}

// `own_check` is a repair that no neighbor can confirm for this caller.
pub data Standing { state: CallState = :unexplained, own_check: Repair? = none }

// A call, with the one that began its outage and the one that came after it. The caller is singled
// out by this call or an earlier one, if their branch had power near it or it came between two
// reports of a repair.
data Step { out_since: Moment, at: Moment, next: Moment?, is_singled_out: Bool }

// Goes through the calls in the order that they were sent.
pub fn standing(seen: Power, repairs: Repairs, customer: Id, call: Call) -> Standing {
  require seen.grid.is_customer(customer)
  require call.earlier.all(at => at < call.latest)
  proved require repairs.agrees_with(seen)
  claim is_justified(seen, repairs, customer, call, result.state)
  claim if result.own_check is some(repair) { repairs.has_above(seen.grid, customer, repair) }
  claim if result.state is not :unexplained and suggests_own_fault(seen, repairs, customer, call) {
    result.own_check is not none
  }

  earlier = call.earlier.sorted()
  var current = Standing {}, out_since = earlier.first() else call.latest, is_singled_out = false
  for index, at in earlier {
    invariant every time in earlier {
      time >= out_since or is_answered(seen, repairs, customer, time, out_since)
    }

    invariant every again in earlier {
      again >= out_since
        or every first in earlier { not was_out_already(seen, repairs, customer, first, again) }
    }

    invariant out_since <= (earlier.get(index) else call.latest)
    invariant if current.own_check is none {
      every time in earlier[..index] {
        time < out_since
          or is_one_outage(
            seen,
            repairs,
            customer,
            out_since,
            time,
            earlier.get(index) else call.latest,
          )
      }
    }

    invariant is_singled_out
      == any time in earlier[..index] { is_set_apart(seen, repairs, customer, time) }

    invariant if index == 0 {
      current.own_check is none and out_since == (earlier.first() else call.latest)
    }

    next = earlier.get(index + 1) else call.latest
    is_singled_out = is_singled_out or singles_out(seen, repairs, customer, at)
    step = Step { out_since, at, next, is_singled_out }
    current = follow(seen, repairs, customer, step, current.own_check)
    if current.state is :let_go { out_since = next }
  }

  is_singled_out = is_singled_out or singles_out(seen, repairs, customer, call.latest)
  last = Step { out_since, at: call.latest, next: none, is_singled_out }
  current = follow(seen, repairs, customer, last, current.own_check)
  prove if current.own_check is none {
    every time in earlier {
      time < out_since or is_one_outage(seen, repairs, customer, out_since, time, none)
    }
  }

  prove if current.own_check is none {
    is_one_outage(seen, repairs, customer, out_since, call.latest, none)
  }

  prove if current.own_check is none {
    every first in earlier {
      not was_out_already(seen, repairs, customer, first, call.latest)
        and every again in earlier { not was_out_already(seen, repairs, customer, first, again) }
    }
  }

  prove is_singled_out
    or every time in call.earlier { not is_set_apart(seen, repairs, customer, time) }
  current
}

fn singles_out(seen: Power, repairs: Repairs, customer: Id, called_at: Moment) -> Bool {
  proved require repairs.agrees_with(seen)
  claim result == is_set_apart(seen, repairs, customer, called_at)

  repair = repairs.first_for(seen.grid, customer, called_at) else return false
  branch = seen.grid.branch_of(customer)
  end = min(called_at + nearby_span + 1us, repair.at)  // The span's last instant is within it.
  if seen.is_seen_between(branch, called_at - nearby_span, end) { return true }

  // The call no longer counts if another repair had let them go by then.
  repeated_at = repairs.repeated_at(seen.grid, customer, called_at) else return false
  not seen.is_seen_between(branch, repair.at, repeated_at)
}

// The first repair for the call at `at` reaches back to `since`, unless it comes after `until`.
spec fn is_one_outage(
  seen: Power,
  repairs: Repairs,
  customer: Id,
  since: Moment,
  at: Moment,
  until: Moment?,
) -> Bool {
  every repair in repairs.all {
    if repairs.is_first_for(seen, repair, customer, at) {
      repair.accounts_for(seen, customer, since) or until is some(limit) and limit < repair.at
    }
  }
}

// Returns what has become of a call by the time of the next one, or else by now.
fn follow(seen: Power, repairs: Repairs, customer: Id, step: Step, own_check: Repair?) -> Standing {
  proved require repairs.agrees_with(seen)
  claim if result.state is :let_go {
    result.own_check is none and every at: Moment {
      if step.out_since <= at <= step.at { is_answered(seen, repairs, customer, at, step.next) }
    }
  }

  claim if result.state is :let_go { not is_rewired(seen, repairs, customer, step.at) }
  claim if result.own_check is none {
    every at: Moment {
      if step.out_since <= at <= step.at
          and is_one_outage(seen, repairs, customer, step.out_since, at, step.at) {
        is_one_outage(seen, repairs, customer, step.out_since, at, step.next)
      }
    }
  }

  claim if step.out_since == step.at
      and step.next is none
      and own_check is none
      and not step.is_singled_out
      and not repairs.has_rewired(customer)
      and is_answered(seen, repairs, customer, step.at, none) {
    result.state is :let_go
  }

  claim if step.is_singled_out and result.state is not :unexplained { result.own_check is not none }
  claim result.own_check == own_check
    or result.own_check is some(repair) and repairs.has_above(seen.grid, customer, repair)
  claim if result.state is :waiting(branch) { seen.grid.feeds(branch, customer) }
  claim if step.next is none {
    (result.state is not :unexplained)
      == any repair in repairs.all { repair.accounts_for(seen, customer, step.at) }
  }

  repair = repairs.first_for(seen.grid, customer, step.at) else return Standing { own_check }
  if step.next is some(next) and next < repair.at { return Standing { own_check } }

  // No neighbor can answer for a caller who is singled out, whose own wire was repaired, or who was
  // out before the device failed.
  if step.is_singled_out or repair.device == customer or not repair.is_in_outage(step.out_since) {
    return Standing { state: :waiting(customer), own_check: repair }
  }

  branch = seen.grid.branch_of(customer)
  deadline = first_deadline(step.next, repairs.unconfirmed_since(seen, customer))
  is_let_go = own_check is none and seen.is_seen_between(branch, repair.at, deadline)
  Standing { state: if is_let_go { :let_go } else { :waiting(branch) }, own_check }
}

// A deadline of none never comes.
pub fn first_deadline(a: Moment?, b: Moment?) -> Moment? {
  if a is some(first) and b is some(second) { min(first, second) } else { a else b }
}
