import random
import ./power { PowerReport }
import ./samples { Spot, id, minute, spot, village }

// Takes names with the minute of each report, and says what's blamed for each call.
fn blamed(off: [(Str, Int)], on: [(Str, Int)] = [], fault_weight: FaultWeight = 40) -> Text {
  var seen = Power.new(village())
  for (name, at) in on { seen.record(PowerReport { place: id(name), at: minute(at) }) }
  var dark_since = List<Moment?>.filled(seen.grid.size(), none)
  for (name, at) in off { dark_since[id(name)] = minute(at) }
  devices = blame(seen, dark_since, fault_weight)
  off.map(((name, _)) => devices[id(name)].map(device => seen.grid.name(device)) else "-").join(" ")
}

test "calls roll up to the lowest device that they share" {
  expect blamed([("ana", 1)]) == "ana"
  expect blamed([("jun", 1)]) == "jun"
  expect blamed([("ana", 1), ("ben", 2)]) == "T1 T1"
  expect blamed([("ana", 1), ("dan", 2)]) == "F1 F1"
  expect blamed([("ana", 1), ("jun", 2)]) == "L1 L1"
}

test "enough silent customers make separate faults likelier" {
  expect blamed([("ana", 1), ("dan", 2)], fault_weight: 4) == "ana dan"
  expect blamed([("ana", 1), ("dan", 2)], fault_weight: 5) == "F1 F1"
}

test "a fresher report of power clears every device above it" {
  calls = [("ana", 1), ("ben", 2), ("gil", 3), ("jun", 3)]
  expect blamed(calls, on: [("dan", 0)]) == "L1 L1 L1 L1"
  expect blamed(calls, on: [("dan", 4)]) == "T1 T1 F2 F2"
  expect blamed(calls, on: [("cora", 4)]) == "ana ben F2 F2"
  expect blamed(calls, on: [("ana", 4)]) == "- ben F2 F2"
}

test "a fault from before the line failed stays a separate one" {
  expect blamed([("ana", 1), ("ben", 9), ("dan", 9), ("gil", 9)], on: [("eva", 5)]) == "T1 T1 L1 L1"
}

test "a device can be dark with no call below it" {
  expect blamed([("T1", 1)]) == "T1"
  expect blamed([("T1", 1), ("ana", 2), ("T2", 1)]) == "F1 F1 F1"
}

const device_names: List<Text> = ["L1", "F1", "F2", "T1", "T2", "T3", "T4"]

// Each caller whom none of the failed places covers has a fault of their own.
fn cost(failed: [Id], callers: [Id], fault_weight: Int) -> Int {
  grid = village()
  var total = failed.size * fault_weight
  for place in 0..grid.size() {
    is_covered = failed.any(device => grid.covers(device, place))
    if callers.has(place) and not is_covered { total += fault_weight }
    if grid.is_customer(place) and not callers.has(place) and is_covered { total += 1 }
  }

  total
}

type SmallWeight = u8 where it <= 10

test "no other set of faults is cheaper" (calling: [Bool; 10], fault_weight: SmallWeight) {
  grid = village()
  customers = grid.places.filter(place => place.kind is :customer).map(place => id(place.name))
  var callers = List<Id>(), dark_since = List<Moment?>.filled(grid.size(), none)
  for index, customer in customers {
    if not calling[index] { continue }
    callers.push(customer)
    dark_since[customer] = minute(0)
  }

  chosen = Set.of(blame(Power.new(grid), dark_since, fault_weight).filter_map(device => device))
  least = cost(chosen.keys(), callers, fault_weight)
  ids = device_names.map(name => id(name))
  for bits in 0..(1 << ids.size) {
    var failed = List<Id>()
    for index, device in ids {
      if ((bits >> index) & 1) == 1 { failed.push(device) }
    }

    expect least <= cost(failed, callers, fault_weight)
  }
}

// Since when each place seems dark, and when power was reported where.
data Scene { dark: Map<Spot, Int>, power: List<(Spot, Int)>, fault_weight: Int }

fn Scene.explains(self, device: Spot, place: Spot) -> Bool {
  device.is_above(place)
    and not @power.any(((source, at)) => device.is_above(source) and at > @dark[place])
}

fn Scene.is_dark(self, place: Spot) -> Bool { @dark.has(place) and @explains(place, place) }

// Adds a fault at each dark place that none of the failed devices explains.
fn Scene.complete(self, devices: [Spot]) -> List<Spot> {
  var failed = copy devices
  for place in Spot.all {
    if @is_dark(place) and not failed.any(device => @explains(device, place)) { failed.push(place) }
  }

  failed
}

// A fault below another began while the upper one still worked, so its customers' silence counts
// against it even though they're dark now. That's not held against the `kept` faults, since those
// keep their tickets.
fn Scene.cost(self, failed: [Spot], kept: [Spot]) -> Int {
  var total = failed.size * @fault_weight
  for house in Spot.all.filter(place => place.depth() == 4 and not @is_dark(place)) {
    above = failed.filter(device => device.is_above(house)).sorted_by(device => device.depth())
    if not above.is_empty() {
      total += 1 + above[1..].count(device => not kept.has(device))
    }
  }

  total
}

fn draw_scene(edit rng: random.Rng) -> Scene {
  var dark = Map<Spot, Int>()
  for place in Spot.all {
    if rng.below(if place.depth() == 4 { 2 } else { 16 }) == 0 { dark[place] = rng.below(4) }
  }

  power = List.filled_by(rng.below(4), _ => (Spot.all[rng.below(Spot.all.size)], rng.below(4)))
  Scene { dark, power, fault_weight: rng.below(7) }
}

// Returns the devices that the real code blames.
fn Scene.blamed(self) -> List<Spot> {
  var seen = Power.new(village())
  for (place, at) in @power {
    seen.record(PowerReport { place: id(place.id()), at: minute(at) })
  }

  dark_since = seen.grid.places.map(place => @dark.get(spot(place.name)).map(at => minute(at)))
  devices = blame(seen, dark_since, FaultWeight(@fault_weight)).filter_map(device => device)
  Set.of(devices.map(device => spot(seen.grid.name(device)))).keys()
}

test "with times and reports of power too, no other set of faults is likelier" (seed: u64) {
  var rng = random.new(seed)
  scene = draw_scene(edit rng)
  chosen = scene.blamed()
  expect scene.complete(chosen) == chosen
  least = scene.cost(chosen, chosen)
  devices = Spot.all.filter(place => place.depth() < 4)
  for bits in 0..(1 << devices.size) {
    other = scene.complete(devices.filter(device => ((bits >> Int(device)) & 1) == 1))
    other_cost = scene.cost(other, chosen)
    expect least <= other_cost

    // In a tie, the lower devices are blamed.
    expect least < other_cost or chosen.all(place => other.any(device => device.is_above(place)))
  }
}

test "later calls elsewhere don't turn two earlier faults into one" {
  earlier = [("dan", 1), ("fe", 1)]
  later = [("ana", 3), ("ben", 3), ("cora", 3), ("gil", 3), ("hugo", 3), ("ines", 3), ("jun", 3)]
  expect blamed(earlier, on: [("T1", 2)], fault_weight: 1) == "dan fe"
  expect blamed(earlier[..] + later, on: [("T1", 2)], fault_weight: 1)
    == "dan fe T1 T1 T1 F2 F2 F2 F2"
}
