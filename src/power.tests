import ./samples { id, minute, village }

test "power at a house speaks for the devices above it, and no others" {
  var power = Power.new(village())
  power.record(Report { place: id("dan"), at: minute(5) })
  names = power.grid.places.map(place => place.name)
  expect names.filter(name => power.is_seen_after(id(name), minute(4))) == ["L1", "F1", "T2", "dan"]
}

test "a report from the same instant isn't fresher" {
  var power = Power.new(village())
  power.record(Report { place: id("dan"), at: minute(5) })
  expect not power.is_seen_after(id("T2"), minute(5))
}

test "an old report that arrives late doesn't hide a fresh one" {
  var power = Power.new(village())
  power.record(Report { place: id("dan"), at: minute(9) })
  power.record(Report { place: id("ana"), at: minute(2) })
  expect power.is_seen_after(id("F1"), minute(8))
  expect power.is_seen_after(id("T1"), minute(1)) and not power.is_seen_after(id("T1"), minute(2))
}
