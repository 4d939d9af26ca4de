// What has been reported. Reports count by when they were sent, so they may arrive late, out of
// order or twice.
part doubts

import bytes { Bytes }
import ./calls { Call }
import ./darkness
import ./network { Id, Network }
import ./power { Power, PowerReport }
import ./repairs { Repair, Repairs }

pub type ReportKind = outage | power | repair

// A call, a report of power or a repair. Two that are equal are the same report. Power may be
// reported by a customer, or by a crew that has found a device live.
pub data Report { kind: ReportKind, place: Id, at: Moment }

// A call whose sender has reported power since. It counts again if that's withdrawn.
pub data EndedCall { customer: Id, at: Moment }
pub EndedCall is Bytes { customer as "place" }

pub type WithdrawalStatus =
  | done
  | pending   // The report hasn't arrived.
  | repeated  // It was withdrawn before.

// A report is only recorded as it arrives. `settle` works out the doubts and the state of each call
// afresh from all the reports, so a late one can undo what was concluded without it.
pub type Evidence {
  pub readonly power: Power,
  pub readonly calls: Map<Id, Call> = Map(),
  pub readonly doubts: Map<Id, Doubt> = Map(),
  pub readonly repairs: Repairs = Repairs.new(),
  ended_calls: Set<EndedCall> = Set(),
  // These are kept out of all the other fields, so no rule has to know about them.
  pub readonly withdrawn: Set<Report> = Set(),
}
  claim @repairs.agrees_with(@power)
  claim every _, call in @calls { call.is_in_order() }

  // A withdrawn report is never on record, and only a report that's on record ends a call.
  claim every report in @withdrawn { not @holds(report) }
  claim every call in @ended_calls { @power.has_reported_after(call.customer, call.at) }

  // Only a withdrawal takes a report off the record, and nothing undoes one.
  claim every method except [withdraw] {
    identical(@power.grid, old @power.grid)
      and identical(@withdrawn, old @withdrawn)
      and (every call in old @ended_calls { @ended_calls.has(call) })
      and (every report in old @power.reports { @power.reports.has(report) })
      and (every repair in old @repairs.all { @repairs.has(repair.device, repair.at) })
      and every customer, call in old @calls {
        every at: Moment {
          if call.has(at) { @has_heard(customer, at) }
        }
      }
  }

  // Silence never counts as restored power: a doubt ends only by a report from since the repair.
  // `settle` claims `is_settled` instead, as a late report may show that a caller never had to
  // answer for themselves.
  claim every method except [settle] {
    every branch, doubt in old @doubts {
      @doubts.get(branch) is some(still) and still.repair.at >= doubt.repair.at
        or @power.has_reported(branch, doubt.repair.at)
    }
  }

// The report is on record.
pub spec fn Evidence.holds(self, report: Report) -> Bool {
  match report.kind {
    :outage => @has_heard(report.place, report.at)
    :power => @power.reports.has(PowerReport { place: report.place, at: report.at })
    :repair => @repairs.has(report.place, report.at)
  }
}

pub spec fn Evidence.has_heard(self, customer: Id, at: Moment) -> Bool {
  calls.is_open(@calls, customer, at) or @ended_calls.has(EndedCall { customer, at })
}

pub spec fn Evidence.has_taken(self, report: Report) -> Bool {
  @holds(report) or @withdrawn.has(report)
}

pub fn Evidence.new(take grid: Network) -> Evidence { Evidence { power: Power.new(grid) } }

// The evidence without the network, for saving.
pub data Facts {
  reports: List<PowerReport> = [],
  calls: Map<Id, Call> = Map(),
  doubts: Map<Id, Doubt> = Map(),
  repairs: List<Repair> = [],
  ended_calls: List<EndedCall> = [],
  withdrawn: List<Report> = [],
}

pub fn Evidence.facts(self) -> Facts {
  Facts {
    reports: @power.reports.keys(),
    calls: @calls,
    doubts: @doubts,
    repairs: @repairs.all,
    ended_calls: @ended_calls.keys(),
    withdrawn: @withdrawn.keys(),
  }
}

pub fn Evidence.restore(take grid: Network, take facts: Facts) -> Evidence {
  require facts.calls.all((_, call) => call.earlier.all(at => at < call.latest))

  var seen = Power.new(grid)
  for report in facts.reports { seen.record(report) }
  var repaired = Repairs.new()
  for repair in facts.repairs { repaired.add(seen, repair.device, repair.at) }
  var known = Evidence { power: seen, calls: facts.calls, doubts: facts.doubts, repairs: repaired }

  for call in facts.ended_calls {
    known.record(Report { kind: :outage, place: call.customer, at: call.at })
  }

  for report in facts.withdrawn { _ = known.withdraw(report) }
  known
}

// A report that has been withdrawn has no effect.
pub fn Evidence.record(edit self, report: Report) {
  claim @has_taken(report)

  // A customer's newest word is never passed over.
  claim if report.kind is :outage
      and old (not @power.has_reported_after(report.place, report.at)
        and not @withdrawn.has(report)
        and (@calls.get(report.place) is none or @calls[report.place].latest < report.at)) {
    @calls.get(report.place) is some(made)
      and made.latest == report.at
      and made.state is not :let_go
  }

  if @withdrawn.has(report) { return }
  Report { kind, place, at } = report
  match kind {
    :outage => if @power.is_seen_after(place, at) {
      @ended_calls.add(EndedCall { customer: place, at })
    } else {
      calls.record(edit @calls, place, at)
    }
    :power => {
      @power.record(PowerReport { place, at })
      @repairs.note_power(@power, PowerReport { place, at })
      end_calls(edit @calls, edit @ended_calls, place, at)
    }
    :repair => @repairs.add(@power, place, at)
  }
}

// Ends the customer's calls from before `time`.
fn end_calls(edit open: Map<Id, Call>, edit ended: Set<EndedCall>, customer: Id, time: Moment) {
  proved require every _, call in open { call.is_in_order() }
  claim every _, call in open { call.is_in_order() }
  claim every call: EndedCall {
    is_due =
      call.customer == customer and call.at < time and calls.is_open(old open, customer, call.at)
    ended.has(call) == (is_due or (old ended).has(call))
  }

  claim every place: Id {
    every at: Moment {
      calls.is_open(open, place, at)
        == (calls.is_open(old open, place, at) and (place != customer or at >= time))
    }
  }

  edit call = open.get(customer) else return
  ended.extend(call.times().filter(at => at < time).map(at => EndedCall { customer, at }))
  call.earlier.retain(at => at >= time)
  if call.latest < time { open.swap_remove(customer) }
}

// Takes a report back for good, whether or not it has arrived.
pub fn Evidence.withdraw(edit self, report: Report) -> WithdrawalStatus {
  claim (result is :repeated) == (old @withdrawn).has(report)
  claim (result is :done) == (old self).holds(report)
  claim identical(@power.grid, old @power.grid)
  claim result is :done or identical(self, Evidence { ..old self, withdrawn: @withdrawn })

  // No other report is lost or made up.
  claim every other: Report {
    @holds(other) == (other != report and (old self).holds(other))
  }

  claim every other: Report {
    @withdrawn.has(other) == (other == report or (old @withdrawn).has(other))
  }

  if @withdrawn.has(report) { return :repeated }
  has_arrived = @has_arrived(report)
  @withdrawn.add(report)
  if not has_arrived { return :pending }

  Report { kind, place, at } = report
  match kind {
    :outage => {
      @ended_calls.swap_remove(EndedCall { customer: place, at })
      calls.forget(edit @calls, place, at)
    }
    :power => {
      @power.forget(PowerReport { place, at })
      @repairs.forget_power(@power, PowerReport { place, at })
      bring_back(@power, edit @ended_calls, edit @calls)
    }
    :repair => @repairs.forget(@power.grid, place, at)
  }

  :done
}

fn Evidence.has_arrived(self, report: Report) -> Bool {
  claim result == @holds(report)

  Report { kind, place, at } = report
  match kind {
    :outage => @ended_calls.has(EndedCall { customer: place, at })
      or @calls.get(place) is some(call) and call.times().has(at)
    :power => @power.reports.has(PowerReport { place, at })
    :repair => @repairs.contains(place, at)
  }
}

// Opens the calls that no report of power ends any more.
fn bring_back(seen: Power, edit ended: Set<EndedCall>, edit open: Map<Id, Call>) {
  proved require every _, call in open { call.is_in_order() }
  claim every _, call in open { call.is_in_order() }
  claim every call: EndedCall {
    ended.has(call) == ((old ended).has(call) and seen.has_reported_after(call.customer, call.at))
  }

  claim every customer: Id {
    every at: Moment {
      is_revived =
        (old ended).has(EndedCall { customer, at }) and not ended.has(EndedCall { customer, at })
      calls.is_open(open, customer, at) == (is_revived or calls.is_open(old open, customer, at))
    }
  }

  revived = ended.filter(call => not seen.is_seen_after(call.customer, call.at))
  ended.retain(call => seen.is_seen_after(call.customer, call.at))
  for call in revived {
    invariant every customer: Id {
      every at: Moment {
        is_done =
          revived.has(EndedCall { customer, at }) and not _rest.has(EndedCall { customer, at })
        calls.is_open(open, customer, at) == (is_done or calls.is_open(old open, customer, at))
      }
    }

    calls.record(edit open, call.customer, call.at)
  }
}
