import ./evidence { Evidence }
import ./samples { id, minute, village }

test "a large fault doesn't count the customers of a small one inside it" {
  var known = Evidence.new(village())
  for name in ["ana", "ben"] { known.report_outage(id(name), minute(1)) }
  known.report_power(id("dan"), minute(2))
  for name in ["dan", "jun"] { known.report_outage(id(name), minute(3)) }

  expect gather(village(), known.leads(40)) == Map.of_pairs([
    (Cause { device: id("T1") }, Group { callers: [id("ana"), id("ben")], customers: 3 }),
    (Cause { device: id("L1") }, Group { callers: [id("dan"), id("jun")], customers: 7 }),
  ])
}
