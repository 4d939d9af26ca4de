import ./samples { id, village }

fn problem(rows: Str) -> Text {
  _ = Network.parse("id,kind,parent\n{rows}") catch e { return e.reason }
  "none"
}

test "a device covers what it feeds, and nothing else" {
  grid = village()
  covered = grid.places.map(place => place.name).filter(name => grid.covers(id("F2"), id(name)))
  expect covered.join(" ") == "F2 T3 gil hugo ines T4 jun"
}

test "rows may come in any order, and there may be several feeders" {
  grid = Network.parse("kind,id,parent\ncustomer, ana ,T\nline,M,\ntransformer,T,L\nline,L,\n")
  expect grid.places.map(place => place.name) == ["M", "L", "T", "ana"]
  expect grid.places.map(place => place.parent) == [none, none, 1, 2]
}

test "anything but a tree is refused" {
  expect problem("L,line,\nL,fuse,") == "L is listed twice"
  expect problem(",line,") == "a row has no id"
  expect problem("F,fuse,L") == "F is fed by L, which isn't listed"
  expect problem("ana,customer,") == "nothing feeds ana"
  expect problem("L,line,\na,customer,L\nb,customer,a") == "b is fed by a, which is a customer"
  expect problem("L,line,M\nM,line,L") == "L is in a loop, or is fed by one"
  expect problem("L,line,L") == "L is in a loop, or is fed by one"
  expect problem("L,pole,").contains("kind")
}

test "covering agrees with following the parents" (links: List<u8>) {
  var text = "id,kind,parent\nn0,line,\n"
  for index, link in links { text.add("n{index + 1},line,n{Int(link) % (index + 1)}\n") }
  grid = Network.parse(text)
  for place in 0..grid.size() {
    var above: List<Id> = [place]
    while grid.places[above[above.size - 1]].parent is some(parent) { above.push(parent) }
    for device in 0..grid.size() { expect grid.covers(device, place) == above.has(device) }
  }
}
