// The power network: a tree of lines, fuses and transformers, with the customers as its leaves.
import csv

// A position in `Network.places`. A device has a smaller one than all that it feeds.
pub type Id = Size

pub type Kind = line | fuse | transformer | customer

// A device or a customer. What it feeds comes straight after it in the network, and stops before
// `end`. When a customer is blamed, that stands for the wire to their house.
pub data Place { name: Text, kind: Kind, parent: Id?, end: Id }

pub type Network { pub readonly places: List<Place>, ids: Map<Text, Id> }
  claim parents_come_first(@places)
  claim every id, _ in @places { is_nested(@places, id) }
  claim has_no_strangers(@places)
  claim customers_feed_nothing(@places)

pub spec fn parents_come_first(places: [Place]) -> Bool {
  every id, place in places {
    if place.parent is some(parent) { parent < id }
  }
}

spec fn is_nested(places: [Place], id: Int) -> Bool {
  place = places.get(id) else return false
  id < place.end
    and if place.parent is some(parent) { parent < id and place.end <= places[parent].end }
}

spec fn customers_feed_nothing(places: [Place]) -> Bool {
  every place in places {
    if place.parent is some(parent) {
      places.get(parent)?.kind is some(:line | :fuse | :transformer)
    }
  }
}

// Whatever lies between a device and its `end` hangs on it, or on something else in there.
spec fn has_no_strangers(places: [Place]) -> Bool {
  every id, place in places { hangs_within(places, id, place.end) }
}

spec fn hangs_within(places: [Place], device: Int, end: Int) -> Bool {
  every id, place in places {
    if device < id < end { place.parent is some(parent) and parent >= device }
  }
}

spec fn is_depth_first(places: [Place]) -> Bool {
  every id, place in places {
    if place.parent is some(parent) { hangs_within(places, parent, id) }
  }
}

pub data InvalidNetwork { reason: Text }

data Row { id: Text, kind: Kind, parent: Text? }
Row is csv.Csv

// Reads CSV with the columns id, kind and parent. The rows may be in any order.
pub fn Network.parse(text: Str) -> Network {
  rows = csv.decode<Row>(text, ',', csv.RecordOptions { trim_cells: true }) catch e {
    fail InvalidNetwork { reason: "{e}" }
  }

  var places = depth_first(rows, find_children(rows))
  set_ends(edit places)
  var ids = Map<Text, Id>()
  for id, place in places { ids[place.name] = id }
  if rows.first_where(row => not ids.has(row.id)) is some(row) {
    fail InvalidNetwork { reason: "{row.id} is in a loop, or is fed by one" }
  }

  Network { places, ids }
}

// Returns the rows that each row feeds directly.
fn find_children(rows: [Row]) -> List<List<Size>> {
  claim if succeeds { only_devices_have(rows, result) }

  var indexes = Map<Text, Size>()
  for index, row in rows {
    if row.id.is_empty() { fail InvalidNetwork { reason: "a row has no id" } }
    if indexes.has(row.id) { fail InvalidNetwork { reason: "{row.id} is listed twice" } }
    indexes[row.id] = index
  }

  var children = List.filled(rows.size, List<Size>())
  for index, row in rows {
    name = row.parent else {
      if row.kind is :customer { fail InvalidNetwork { reason: "nothing feeds {row.id}" } }
      continue
    }

    parent = indexes.get(name)
      else fail InvalidNetwork { reason: "{row.id} is fed by {name}, which isn't listed" }
    if rows[parent].kind is :customer {
      fail InvalidNetwork { reason: "{row.id} is fed by {name}, which is a customer" }
    }

    children[parent].push(index)
  }

  children
}

spec fn only_devices_have(rows: [Row], children: [List<Size>]) -> Bool {
  every index, fed in children {
    fed.is_empty() or rows.get(index)?.kind is not some(:customer)
  }
}

// Lists the rows that can be reached from a root, each followed by all that it feeds.
fn depth_first(rows: [Row], children: [List<Size>]) -> List<Place> {
  proved require only_devices_have(rows, children)
  claim parents_come_first(result) and is_depth_first(result) and customers_feed_nothing(result)
  claim every place in result { place.end == 0 }

  var places = List<Place>(), to_visit = List<(Size, Id?)>()
  for index, row in reverse rows {
    if row.parent is none { to_visit.push((index, none)) }
  }

  while to_visit.pop() is some((index, parent)) {
    invariant every (_, above) in to_visit {
      if above is some(device) {
        device < places.size and places[device].kind is not :customer
      }
    }

    invariant every (_, above) in to_visit {
      if above is some(device) {
        device < places.size and hangs_within(places, device, places.size)
      }
    }

    invariant every i in 0..to_visit.size {
      every j in i..to_visit.size { (to_visit[i].1 else -1) <= (to_visit[j].1 else -1) }
    }

    id = places.size
    places.push(Place { name: rows[index].id, kind: rows[index].kind, parent, end: 0 })
    for child in reverse children[index] { to_visit.push((child, id)) }
  }

  places
}

fn set_ends(edit places: [Place]) {
  proved require parents_come_first(places) and is_depth_first(places)
  proved require every place in places { place.end == 0 }
  proved require customers_feed_nothing(places)
  claim parents_come_first(places) and has_no_strangers(places) and customers_feed_nothing(places)
  claim every id, _ in places { is_nested(places, id) }

  for id in reverse 0..places.size {
    places[id].end = max(places[id].end, id + 1)
    parent = places[id].parent else continue
    places[parent].end = max(places[parent].end, places[id].end)
  }
}

pub fn Network.size(self) -> Size { @places.size }
pub fn Network.find(self, name: Str) -> Id? { @ids.get(name) }
pub fn Network.name(self, place: Id) -> Str { @places[place].name }
pub fn Network.is_customer(self, place: Id) -> Bool { @places[place].kind is :customer }

pub fn Network.branch_of(self, customer: Id) -> Id {
  @places[customer].parent else panic("something feeds every customer")
}

// The customers who hang directly on `branch`. A customer's own wire is a branch with just them.
pub fn Network.customers_on(self, branch: Id) -> List<Id> {
  if @is_customer(branch) { return [branch] }
  var customers = List<Id>(), child = branch + 1
  while child < @places[branch].end {
    if @is_customer(child) { customers.push(child) }
    child = @places[child].end
  }

  customers
}

// The branches that `device` feeds: the devices with customers on them, usually transformers.
pub fn Network.branches(self, device: Id) -> List<Id> {
  claim every branch: Id { result.has(branch) == @lights(device, branch) }

  if @is_customer(device) { return [device] }
  prove every id, _ in @places { @feeds(device, id) == (device <= id < @places[device].end) }

  below = @places[device..@places[device].end]
  Set.of(below.filter_map(place => if place.kind is :customer { place.parent } else { none }))
    .keys()
}

// Whether `place` is `device` or is below it.
pub fn Network.covers(self, device: Id, place: Id) -> Bool {
  claim if device < @places.size and place < @places.size { result == @feeds(device, place) } by {
    range_is_fed(self, device, place)
  }

  device <= place < @places[device].end
}

pub proof fn range_is_fed(grid: Network, device: Int, place: Int) {
  require 0 <= device < grid.places.size and 0 <= place < grid.places.size
  claim grid.feeds(device, place) == (device <= place < grid.places[device].end)
  decreases place

  if grid.places[place].parent is some(parent) { range_is_fed(grid, device, parent) }
}

// A repair reaches a customer by way of their branch, unless it's of their own wire.
pub proof fn reaches_customer(grid: Network, device: Int, customer: Id) {
  require customer < grid.places.size and grid.places[customer].kind is :customer
  claim grid.lights(device, customer) == (device == customer)
  claim if grid.places[customer].parent is some(branch) {
    grid.lights(device, branch) == (device != customer and grid.feeds(device, customer))
  }

  if grid.places[customer].parent is some(branch) { feeder_is_a_device(grid, device, branch) }
}

proof fn feeder_is_a_device(grid: Network, device: Int, place: Int) {
  claim if grid.feeds(device, place) and device != place {
    grid.places.get(device)?.kind is not some(:customer)
  }

  decreases max(place, 0)

  if grid.places.get(place)?.parent is some(parent) { feeder_is_a_device(grid, device, parent) }
}

// A repair of the device should bring power to this branch.
pub spec fn Network.lights(self, device: Int, branch: Int) -> Bool {
  if @places.get(device)?.kind is some(:customer) { return branch == device }
  @feeds(device, branch)
    and any place in @places { place.kind is :customer and place.parent == branch }
}

// Whether `place` is `device` or is below it. Unlike `covers`, this goes by the parent links alone.
pub spec fn Network.feeds(self, device: Int, place: Int) -> Bool {
  claim if result { device <= place }
  claim if result and 0 <= device and place < @places.size {
    @places[place].end <= @places[device].end
  }

  decreases max(place, 0)

  if place == device { return true }
  if not 0 <= place < @places.size { return false }
  parent = @places[place].parent else return false
  @feeds(device, parent)
}
