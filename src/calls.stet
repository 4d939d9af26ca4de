// Where one customer's calls stand. It's worked out from when each report was sent, so it doesn't
// matter in what order they arrived.
import bytes { Bytes }
import ./network { Id }
import ./power { Power }
import ./repairs { Repair, Repairs }

// A customer's calls since they last reported power.
pub data Call { earlier: List<Moment> = [], latest: Moment, state: CallState = :unexplained }

pub type CallState =
  | unexplained  // It counts toward blaming a device.
  | waiting(Id)  // A repair may have answered it, but this branch hasn't reported power yet.
  | let_go       // That branch has reported power, though the caller hasn't.

pub Call is Bytes {
  version = 2
  fn upgrade(take old: CallV1) -> Call {
    earlier: List<Moment> = if old.first < old.latest { [old.first] } else { [] }
    Call { earlier, latest: old.latest, state: old.state }
  }
}

data CallV1 { first: Moment, latest: Moment, state: CallState = :unexplained }
pub CallV1 is Bytes

pub fn Call.times(self) -> List<Moment> { @earlier + [@latest] }

// `own_check` is a repair that no neighbor can confirm for this caller.
pub data Standing { state: CallState = :unexplained, own_check: Repair? = none }

// A call, with the one that began its outage and the one that came after it.
data Step { out_since: Moment, at: Moment, next: Moment? }

// Goes through the calls in the order that they were sent.
pub fn standing(seen: Power, repairs: Repairs, customer: Id, call: Call) -> Standing {
  proved require repairs.agrees_with(seen)

  earlier = call.earlier.sorted()
  var current = Standing {}, out_since = earlier.first() else call.latest
  for index, at in earlier {
    next = earlier.get(index + 1) else call.latest
    current = follow(seen, repairs, customer, Step { out_since, at, next }, current.own_check)
    if current.state is :let_go { out_since = next }
  }

  follow(
    seen,
    repairs,
    customer,
    Step { out_since, at: call.latest, next: none },
    current.own_check,
  )
}

// Returns what has become of a call by the time of the next one, or else by now.
fn follow(seen: Power, repairs: Repairs, customer: Id, step: Step, own_check: Repair?) -> Standing {
  proved require repairs.agrees_with(seen)

  repair = repairs.first_for(seen.grid, customer, step.at) else return Standing { own_check }
  if step.next is some(next) and next < repair.at { return Standing { own_check } }

  // If the caller was out before the device failed, or it was their own wire that was repaired, no
  // neighbor can answer for them.
  if repair.device == customer or not repair.is_in_outage(step.out_since) {
    return Standing { state: :waiting(customer), own_check: repair }
  }

  branch = seen.grid.branch_of(customer)
  is_answered = own_check is none
    and seen.is_seen_between(
      branch,
      repair.at,
      sooner(step.next, repairs.rewired_at(seen, customer)),
    )
  Standing { state: if is_answered { :let_go } else { :waiting(branch) }, own_check }
}

fn sooner(a: Moment?, b: Moment?) -> Moment? {
  if a is some(first) and b is some(second) { min(first, second) } else { a else b }
}
