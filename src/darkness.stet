// When calls show that a branch is still dark after its repair.
import ./calls { Call }
import ./network { Id }
import ./power { Power }
import ./repairs { Repair, Repairs }

// One customer who is still out after a repair may have a broken wire. This many point to their
// branch.
const calls_for_dark_branch = 2

// A time in which a customer was out, by a call that no repair had accounted for yet. It ends at
// that repair or at their next call, so one customer's spells never overlap.
data Spell { start: Moment, end: Moment? }

fn Spell.lasts_past(self, time: Moment) -> Bool {
  end = @end else return true
  end > time
}

// Whether enough customers have been out together at some time since the repair. So the branch
// stays dark if one of them has their wire repaired later.
pub fn is_reported_dark(
  seen: Power,
  repairs: Repairs,
  open: Map<Id, Call>,
  branch: Id,
  repair: Repair,
) -> Bool {
  proved require repairs.is_indexed(seen.grid)

  // A call only counts if it came after some repair that the branch hasn't confirmed.
  counts_from = repairs.unconfirmed_since(seen, branch) else repair.at
  customers = seen.grid.customers_on(branch)
  needed = min(calls_for_dark_branch, customers.size)
  callers =
    customers.filter(customer => open.get(customer) is some(call) and call.latest >= counts_from)
  if callers.size < needed { return false }

  var spells = List<Spell>()
  for caller in callers {
    times = open[caller].times_in_order()
    for index, start in times {
      if start < counts_from { continue }
      repaired_at = repairs.first_for(seen.grid, caller, start)?.at
      spell = Spell { start, end: calls.first_deadline(repaired_at, times.get(index + 1)) }
      if spell.lasts_past(repair.at) { spells.push(spell) }
    }
  }

  overlap(spells, needed)
}

// Whether `count` of the spells share an instant.
fn overlap(take spells: List<Spell>, count: Int) -> Bool {
  spells.sort_by(spell => spell.start)
  var ongoing = List<Spell>()
  for spell in spells {
    ongoing.retain(earlier => earlier.lasts_past(spell.start))
    ongoing.push(spell)
    if ongoing.size >= count { return true }
  }

  false
}
