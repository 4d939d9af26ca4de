import ./samples { id, minute, village }

// Revises the board with leads such as "ana:T1 ben:T1", and describes what changed. "ana:+T1"
// means that T1 has been repaired.
fn Board.follow(edit self, blamed: Str) -> List<Text> {
  grid = village()
  var leads = List<Lead?>.filled(grid.size(), none)
  for word in blamed.words() {
    (place, some(device)) = word.cut(':') else panic("a lead has a colon")
    repaired_at = device.strip_prefix("+").map(_ => minute(0))
    cause = Cause { device: id(device.trim_prefix("+")), repaired_at }
    is_caller = grid.is_customer(id(place))
    leads[id(place)] = Lead { cause, is_caller, is_branch: not is_caller }
  }

  changes = @revise(grid, leads, :news)
  changes.opened.map(ticket => "opened {label(ticket)}")
    + changes.revised.map(revision => "revised {label(revision.after)}")
    + changes.closed.map(end => "{end.outcome.name} {label(end.ticket)} {end.successors}")
}

fn label(ticket: Ticket) -> Text {
  crew = ticket.crew.map(name => " with {name}") else ""
  "#{ticket.number} {village().name(ticket.cause.device)}{crew}"
}

test "a ticket follows its callers up and down the tree" {
  var board = Board.new()
  expect board.follow("ana:ana") == ["opened #1 ana"]
  expect board.follow("ana:ana") == []
  expect board.follow("ana:F1 dan:F1 eva:F1") == ["revised #1 F1"]
  expect board.follow("ana:ana dan:T2 eva:T2") == ["opened #2 ana", "revised #1 T2"]
  expect board.follow("ana:ana") == ["restored #1 T2 []"]
  expect board.follow("ana:ana jun:jun") == ["opened #3 jun"]
}

test "a ticket with a crew outlives an older one that it merges with" {
  var board = Board.new()
  _ = board.follow("ana:ana dan:dan")
  expect board.assign(2, "Alpha") is not none
  expect board.follow("ana:F1 dan:F1") == ["revised #2 F1 with Alpha", "merged #1 ana [2]"]
}

test "when two crews' tickets merge, the second crew is told where its ticket went" {
  var board = Board.new()
  _ = board.follow("ana:ana dan:dan")
  _ = board.assign(1, "Alpha")
  _ = board.assign(2, "Bravo")
  expect board.follow("ana:F1 dan:F1")
    == ["revised #1 F1 with Alpha", "merged #2 dan with Bravo [1]"]
  expect board.assign(2, "Bravo") is none
}

test "a ticket isn't restored while a smaller one is open below it" {
  var board = Board.new()
  _ = board.follow("ana:ana dan:F1 ben:F1")
  expect board.follow("ana:ana") == ["narrowed #2 F1 [1]"]
}

test "a repaired ticket reopens on its own device, and leaves a smaller fault to a new ticket" {
  var board = Board.new()
  _ = board.follow("ana:F1 dan:F1")
  expect board.follow("ana:+F1 dan:+F1") == ["revised #1 F1"]
  expect board.follow("ana:F1 dan:F1") == ["revised #1 F1"]
  expect board.follow("ana:+F1 dan:+F1") == ["revised #1 F1"]
  expect board.follow("dan:T2") == ["opened #2 T2", "narrowed #1 F1 [2]"]
}

test "an assignment changes one ticket, and a closed ticket's number isn't used again" {
  var board = Board.new()
  _ = board.follow("ana:ana dan:dan gil:gil")
  _ = board.assign(2, "Alpha")
  expect board.tickets.values().map(ticket => label(ticket))
    == ["#1 ana", "#2 dan with Alpha", "#3 gil"]
  expect board.follow("").size == 3
  expect board.follow("ana:ana") == ["opened #4 ana"]
}

test "a ticket with no callers follows its branches, and keeps its crew" {
  var board = Board.new()
  _ = board.follow("T2:T2")
  _ = board.assign(1, "Alpha")
  expect board.follow("T1:F1 T2:F1") == ["revised #1 F1 with Alpha"]
  expect board.follow("T1:+F1 T2:+F1") == ["revised #1 F1 with Alpha"]
}
