import ./samples { id, minute, village }

test "power at a house speaks for the devices above it, and no others" {
  var power = Power.new(village())
  power.record(PowerReport { place: id("dan"), at: minute(5) })
  names = power.grid.places.map(place => place.name)
  expect names.filter(name => power.is_seen_after(id(name), minute(4))) == ["L1", "F1", "T2", "dan"]
}

test "a report from the same instant isn't fresher" {
  var power = Power.new(village())
  power.record(PowerReport { place: id("dan"), at: minute(5) })
  expect not power.is_seen_after(id("T2"), minute(5))
}

test "an old report that arrives late doesn't hide a fresh one" {
  var power = Power.new(village())
  power.record(PowerReport { place: id("dan"), at: minute(9) })
  power.record(PowerReport { place: id("ana"), at: minute(2) })
  expect power.is_seen_after(id("F1"), minute(8))
  expect power.is_seen_after(id("T1"), minute(1)) and not power.is_seen_after(id("T1"), minute(2))
}

test "a span of time has its start and not its end, even when there are fresher reports" {
  var power = Power.new(village())
  for at in [9, 5] {
    power.record(PowerReport { place: id("dan"), at: minute(at) })
  }

  expect power.is_seen_between(id("T2"), minute(5), minute(6))
  expect not power.is_seen_between(id("T2"), minute(6), minute(9))
  expect not power.is_seen_between(id("T1"), minute(0), minute(10))
  expect power.is_seen_between(id("T2"), minute(9), none)
}

test "a branch's reports include those from the branches below it" {
  grid = Network.parse("id,kind,parent\nL,line,\nana,customer,L\nT,transformer,L\nben,customer,T")
  (line, ana, transformer, ben) = (0, 1, 2, 3)
  var power = Power.new(grid)
  power.record(PowerReport { place: ana, at: minute(9) })
  power.record(PowerReport { place: ben, at: minute(5) })
  expect power.is_seen_between(line, minute(5), minute(6))
  expect not power.is_seen_between(line, minute(6), minute(9))
  expect not power.is_seen_between(transformer, minute(6), minute(10))
}

test "a forgotten report leaves another from the same instant" {
  var power = Power.new(village())
  (dan, eva) = (
    PowerReport { place: id("dan"), at: minute(5) },
    PowerReport { place: id("eva"), at: minute(5) },
  )
  for report in [dan, eva] { power.record(report) }
  power.forget(dan)
  expect power.is_seen_between(id("T2"), minute(5), minute(6))
  expect power.is_seen_after(id("L1"), minute(4)) and not power.is_seen_after(id("dan"), minute(4))
  power.forget(eva)
  expect not power.is_seen_between(id("T2"), minute(5), minute(6))
  expect not power.is_seen_after(id("L1"), minute(4))
}
