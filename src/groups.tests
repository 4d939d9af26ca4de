import ./evidence { Evidence }
import ./samples { id, minute, report, village }

test "a large fault doesn't count the customers of a small one inside it" {
  var known = Evidence.new(village())
  for name in ["ana", "ben"] { known.record(report(:outage, name, minute(1))) }
  known.record(report(:power, "dan", minute(2)))
  for name in ["dan", "jun"] { known.record(report(:outage, name, minute(3))) }

  expect gather(village(), leads.find(known, 40)) == Map.of_pairs([
    (Cause { device: id("T1") }, Group { callers: [id("ana"), id("ben")], customers: 3 }),
    (Cause { device: id("L1") }, Group { callers: [id("dan"), id("jun")], customers: 7 }),
  ])
}

test "a repair counts the customers of its unconfirmed branches, and leaves the rest to a new fault" {
  var known = Evidence.new(village())
  known.record(report(:outage, "dan", minute(1)))
  known.record(report(:repair, "F1", minute(2)))
  known.record(report(:power, "ana", minute(3)))
  for name in ["gil", "jun", "ben"] { known.record(report(:outage, name, minute(4))) }
  _ = known.settle()

  groups = gather(village(), leads.find(known, 40))
  expect groups[Cause { device: id("F1"), repaired_at: minute(2) }]
    == Group { callers: [id("dan")], branches: [id("T2")], customers: 3 }
  expect groups[Cause { device: id("L1") }].customers == 7

  // With ben's call gone, the new fault is below the line, and T1's customers count nowhere.
  known.record(report(:power, "ben", minute(5)))
  _ = known.settle()
  expect gather(village(), leads.find(known, 40)).map((_, group) => group.customers) == [3, 4]
}

test "a blamed device counts all its customers, even if none of them called" {
  var leads = List<Lead?>.filled(village().size(), none)
  leads[id("T1")] = Lead { cause: Cause { device: id("F1") }, is_caller: false, is_branch: true }
  expect gather(village(), leads).values() == [Group { branches: [id("T1")], customers: 6 }]
}
