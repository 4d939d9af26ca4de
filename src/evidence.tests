import ./samples { id, minute, village }

fn Evidence.off(edit self, name: Str, at: Int) { @report_outage(id(name), minute(at)) }
fn Evidence.on(edit self, name: Str, at: Int) { @report_power(id(name), minute(at)) }

// Lists each place that has a lead, and the device that it's put down to.
fn Evidence.summary(self) -> Text {
  grid = @power.grid
  var parts = List<Text>()
  for place, found in @leads(40) {
    if found is some(lead) {
      parts.push("{grid.name(place)}:{grid.name(lead.cause.device)}")
    }
  }

  parts.join(" ")
}

test "a customer's latest word counts, whichever arrives first" {
  var known = Evidence.new(village())
  known.on("ana", 5)
  known.off("ana", 4)
  expect known.summary() == ""
  known.off("ana", 7)
  known.on("ana", 6)
  expect known.summary() == "ana:ana"
  known.on("ana", 8)
  expect known.summary() == ""
}

test "a customer who says both at the same instant is still out" {
  var known = Evidence.new(village())
  known.on("ana", 5)
  known.off("ana", 5)
  known.on("ana", 5)
  expect known.summary() == "ana:ana"
}

test "calling again renews a call" {
  var known = Evidence.new(village())
  for name in ["ana", "ben"] { known.off(name, 1) }
  known.on("cora", 2)
  expect known.summary() == "ana:ana ben:ben"
  for name in ["ana", "ben"] { known.off(name, 3) }
  expect known.summary() == "ana:T1 ben:T1"
}
