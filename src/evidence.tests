import ./leads
import ./samples { id, minute, report, village }

fn Evidence.off(edit self, name: Str, at: Int) { @record(report(:outage, name, minute(at))) }
fn Evidence.on(edit self, name: Str, at: Int) { @record(report(:power, name, minute(at))) }
fn Evidence.repair(edit self, name: Str, at: Int) { @record(report(:repair, name, minute(at))) }

// Lists the callers who have been let go, as in "-ana", and then each place that has a lead with
// the device that it's put down to. A + marks a device that has been repaired.
fn Evidence.summary(edit self) -> Text {
  grid = village()
  var parts = @settle().values().flat_map(callers => callers.map(caller => "-{grid.name(caller)}"))
  for place, found in leads.find(self, 40) {
    cause = found?.cause else continue
    mark = if cause.is_repair() { "+" } else { "" }
    parts.push("{grid.name(place)}:{mark}{grid.name(cause.device)}")
  }

  parts.join(" ")
}

test "a customer's latest word counts, whichever arrives first" {
  var known = Evidence.new(village())
  known.on("ana", 5)
  known.off("ana", 4)
  expect known.summary() == ""
  known.off("ana", 7)
  known.on("ana", 6)
  expect known.summary() == "ana:ana"
  known.on("ana", 8)
  expect known.summary() == ""
}

test "a customer who says both at the same instant is still out" {
  var known = Evidence.new(village())
  known.on("ana", 5)
  known.off("ana", 5)
  known.on("ana", 5)
  expect known.summary() == "ana:ana"
}

test "calling again renews a call" {
  var known = Evidence.new(village())
  for name in ["ana", "ben"] { known.off(name, 1) }
  known.on("cora", 2)
  expect known.summary() == "ana:ana ben:ben"
  for name in ["ana", "ben"] { known.off(name, 3) }
  expect known.summary() == "ana:T1 ben:T1"
}

// F1 has blown, ana and dan have called at minute 10, and it's repaired at minute 20.
fn after_repair() -> Evidence {
  var known = Evidence.new(village())
  for name in ["ana", "dan"] { known.off(name, 10) }
  known.repair("F1", 20)
  known
}

test "a repair waits for a report of power from each branch, sent since the repair" {
  var known = after_repair()
  known.on("ben", -10)
  expect known.summary() == "T1:+F1 ana:+F1 T2:+F1 dan:+F1"
  known.on("ben", 21)
  expect known.summary() == "-ana T2:+F1 dan:+F1"
  known.on("dan", 20)
  expect known.summary() == ""
}

test "one customer who is still out is a fault at their house, and two are one on their branch" {
  var known = after_repair()
  known.on("ana", 21)
  known.off("eva", 22)
  expect known.summary() == "T2:+F1 dan:+F1 eva:eva"
  known.off("fe", 22)
  expect known.summary() == "T2:T2 dan:T2 eva:T2 fe:T2"
  known.on("dan", 23)
  expect known.summary() == "eva:eva fe:fe"
}

test "a call from before the repair that arrives after it opens nothing" {
  var known = after_repair()
  known.off("ben", 11)
  known.on("dan", 21)
  expect known.summary() == "T1:+F1 ana:+F1 ben:+F1"
  known.off("eva", 11)
  expect known.summary() == "-eva T1:+F1 ana:+F1 ben:+F1"
  known.off("eva", 11)
  known.repair("F1", 20)
  expect known.summary() == "T1:+F1 ana:+F1 ben:+F1"
}

test "answers may arrive before the crew's report" {
  var known = Evidence.new(village())
  for name in ["ana", "dan"] { known.off(name, 10) }
  known.on("ben", 21)
  expect known.summary() == "ana:ana dan:dan"
  known.repair("F1", 20)
  expect known.summary() == "-ana T2:+F1 dan:+F1"
}

test "a repair doesn't answer for someone who was out while the device still worked" {
  var known = Evidence.new(village())
  for name in ["ana", "ben"] { known.off(name, 1) }
  known.on("cora", 2)
  for name in ["ben", "cora"] { known.off(name, 10) }
  known.repair("T1", 20)
  known.on("cora", 21)
  expect known.summary() == "ana:ana ben:+T1"
}

test "a later repair takes over the branches of an earlier one" {
  var known = after_repair()
  known.repair("T2", 30)
  known.repair("T1", 15)
  expect known.summary() == "T1:+F1 ana:+F1 T2:+T2 dan:+T2"

  // This confirms the first repair, which dan was waiting for, but not the second.
  known.on("eva", 25)
  expect known.summary() == "-dan T1:+F1 ana:+F1 T2:+T2"
}

test "a neighbor can't answer for a caller whose own wire was repaired as well" {
  var known = after_repair()
  known.repair("ana", 25)
  expect known.summary() == "T1:+F1 ana:+ana T2:+F1 dan:+F1"
  known.on("ben", 26)
  expect known.summary() == "ana:+ana T2:+F1 dan:+F1"
}

test "a late report of power brings back a caller whom the repair turns out not to account for" {
  var known = Evidence.new(village())
  for (name, at) in [("ana", 360), ("dan", 420), ("eva", 421)] { known.off(name, at) }
  known.repair("F1", 540)
  for name in ["ben", "dan"] { known.on(name, 545) }
  expect known.summary() == "-ana -eva"
  known.on("ben", 390)
  expect known.summary() == "ana:ana"
}

test "a late report of power shows that no neighbor can answer for a caller" {
  var known = Evidence.new(village())
  for at in [1, 10] { known.off("ana", at) }
  known.repair("T1", 20)
  known.on("cora", 21)
  expect known.summary() == "-ana"
  known.on("cora", 2)
  expect known.summary() == "ana:+T1"
}

test "a late report takes back a branch that was taken for dark on two old calls" {
  var known = Evidence.new(village())
  for name in ["ana", "ben"] { known.off(name, 1) }
  known.on("dan", 2)
  known.repair("F1", 20)
  expect known.summary() == "T1:+F1 ana:T1 ben:T1 T2:+F1"
  known.repair("T1", 1)
  expect known.summary() == "T1:T1 ana:T1 ben:T1 T2:+F1"
  known.on("ana", 3)
  expect known.summary() == "T1:+F1 ben:ben T2:+F1"
}

test "a caller who was let go starts afresh in a second outage, even if the first is told late" {
  var known = Evidence.new(village())
  for at in [10, 100] { known.off("ana", at) }
  known.repair("T1", 120)
  for at in [21, 121] { known.on("ben", at) }
  expect known.summary() == "ana:+T1"
  known.repair("T1", 20)
  expect known.summary() == "-ana"
}

test "of two repairs at the same instant, the higher one is checked" {
  var known = Evidence.new(village()), devices = each(["T1", "F1"], ["F1", "T1"])
  for device in devices { known.repair(device, 20) }
  expect known.summary() == "T1:+F1 T2:+F1"
}

test "a dark branch stays dark when one caller's wire is repaired" {
  var known = after_repair()
  for name in ["ana", "ben"] { known.off(name, 21) }
  known.repair("ana", 25)
  expect known.summary() == "T1:T1 ana:+ana ben:T1 T2:+F1 dan:+F1"
}

test "a caller who is being checked alone isn't let go by a neighbor after the next repair" {
  var known = Evidence.new(village())
  for at in [10, 40, 55] { known.off("ana", at) }
  known.on("dan", 30)
  known.repair("F1", 50)
  known.repair("T1", 70)
  for name in ["ben", "dan"] { known.on(name, 71) }
  expect known.summary() == "ana:+T1"
  expect leads.find(known, 40)[id("ana")]?.is_caller == true
}

fn Evidence.run_out_of_checks(edit self) {
  _ = @settle()
  for branch in @doubts.keys() { @give_up(branch) }
}

test "silence after repairs doesn't blame a device that has worked since the calls" {
  var known = Evidence.new(village())
  for name in ["ana", "ben"] { known.off(name, 10) }
  known.on("cora", 15)
  for name in ["ana", "ben"] { known.repair(name, 20) }
  known.run_out_of_checks()
  expect known.summary() == "ana:ana ben:ben"
}

test "a silent branch whose caller was out before the line failed stays a separate fault" {
  var known = Evidence.new(village())
  known.off("ana", 10)
  known.on("gil", 15)
  known.repair("T1", 20)
  for name in ["dan", "jun"] { known.off(name, 30) }
  known.run_out_of_checks()
  expect known.summary() == "T1:F1 ana:F1 dan:F1 jun:jun"
  known.on("eva", 15)
  expect known.summary() == "T1:T1 ana:T1 dan:L1 jun:L1"
}

test "silence doesn't blame a device that was found live at the instant of its repair" {
  var known = Evidence.new(village())
  known.repair("F1", 20)
  known.on("F1", 20)
  known.run_out_of_checks()
  expect known.summary() == "T1:T1 T2:T2"
}

test "a caller whose dark branch has had power doesn't date it, and is let go like any other" {
  var known = Evidence.new(village())
  for name in ["ana", "dan"] { known.off(name, 10) }
  for name in ["T1", "T2"] { known.on(name, 59) }
  known.repair("F1", 60)
  expect known.summary() == "T1:+F1 ana:+F1 T2:+F1 dan:+F1"
  known.run_out_of_checks()
  expect known.summary() == "T1:F1 ana:ana T2:F1 dan:dan"
  known.on("ben", 120)
  expect known.summary() == "-ana T2:T2 dan:dan"
}

test "power on a caller's branch singles them out up to 15 minutes either side of their call" {
  (gap, expected) = each((15m, "ana:+T1"), (15m + 1us, "-ana"))
  var known = Evidence.new(village())
  known.off("ana", 100)
  known.record(report(:power, each("ben", "T1"), each(minute(100) - gap, minute(100) + gap)))
  known.repair("T1", 120)
  known.on("cora", 121)
  expect known.summary() == expected
}

test "a caller's own report singles them out, but not another branch's or one since the repair" {
  (name, at, expected) = each(("ana", 99, "ana:+T1"), ("dan", 99, "-ana"), ("ben", 105, "-ana"))
  var known = Evidence.new(village())
  known.off("ana", 100)
  known.on(name, at)
  known.repair("T1", 105)
  known.on("cora", 106)
  expect known.summary() == expected
}

test "a caller stays singled out through later calls and repairs, until they report power" {
  var known = Evidence.new(village())
  known.on("ben", 0)
  for at in [1, 50] { known.off("ana", at) }
  known.repair("T1", 100)
  expect known.summary() == "T1:+T1 ana:+T1" and known.doubts.has(id("ana"))
  known.off("ana", 150)
  expect known.summary() == "T1:+T1 ana:ana"
  known.repair("T1", 200)
  known.on("ben", 201)
  expect known.summary() == "ana:+T1"
  known.on("ana", 120)
  expect known.summary() == "-ana"
}

test "the calls that a report of power ends are kept, whichever arrives first" {
  var known = Evidence.new(village())
  for at in [1, 2, 5] { known.off("ana", at) }
  known.on("ana", 5)
  for at in [3, 2] { known.off("ana", at) }
  facts = Evidence.restore(village(), known.facts()).facts()
  expect facts.ended_calls == [1, 2, 3].map(at => EndedCall { customer: id("ana"), at: minute(at) })
  expect facts.calls[id("ana")].times() == [minute(5)]
}

test "a call is between two repairs from the first one's instant, if they're within 15 minutes" {
  (called, repeated, expected) = each(
    (0s, 15m, "ana:+F1"),
    (15m - 1us, 15m, "ana:+F1"),
    (0s - 1us, 10m, "-ana"),
    (5m, 15m + 1us, "-ana"),
    (15m, 15m, "ana:ana"),
  )

  var known = Evidence.new(village())
  known.repair("F1", 100)
  known.record(report(:outage, "ana", minute(100) + called))
  known.record(report(:repair, "F1", minute(100) + repeated))
  for name in ["ben", "dan"] { known.on(name, 120) }
  expect known.summary() == expected
}

test "a call between the repairs of two devices, or of one elsewhere, singles nobody out" {
  var known = Evidence.new(village())
  for (device, at) in [("F1", 100), ("T2", 100), ("T1", 110), ("T2", 110)] {
    known.repair(device, at)
  }

  known.off("ana", 105)
  for name in ["ben", "dan"] { known.on(name, 120) }
  expect known.summary() == "-ana"
}

test "a call between two repairs counts through later calls, until its caller reports power" {
  var known = Evidence.new(village())
  for at in [100, 110, 200] { known.repair("T1", at) }
  for at in [105, 150] { known.off("ana", at) }
  known.on("ben", 201)
  expect known.summary() == "ana:+T1"
  known.on("ana", 120)
  expect known.summary() == "-ana"
}

test "a call between two repairs doesn't count if its caller was let go before the second" {
  (answered, expected) = each((109, "-ana T1:+T1"), (110, "ana:+T1"))
  var known = Evidence.new(village())
  for (device, at) in [("T1", 100), ("F1", 106), ("T1", 110)] { known.repair(device, at) }
  known.off("ana", 105)
  for name in ["ben", "dan"] { known.on(name, answered) }
  expect known.summary() == expected
}
