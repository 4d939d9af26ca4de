// A branch or a wire is checked for the latest repair that reaches it.
import server/scenarios
import ../leads { Cause }
import ../main { expect_run, with_tool }
import ../samples { assign, clock, event, list }
import ../sorter { Desk, one_question }
import ../storms { five_storms, storm_end }

test "a repair above takes over the checks of another from the same instant" with scenarios {
  input = [
    event("repaired", "T1", clock("09:00")),
    list,
    event("repaired", "F1", clock("09:00")),
    list,
    event("off", "ana", clock("06:00")),
    list,
    event("on", "ben", clock("09:05")),
    list,
    event("on", "dan", clock("09:06")),
    list,
  ]

  notices = [
    `{"type":"opened","seq":1,"ticket":1,"device":"T1","kind":"transformer","status":"checking","callers":0,"customers":3,"unconfirmed_branches":1}`,
    `{"type":"listed","seq":2,"tickets":[{"ticket":1,"device":"T1","kind":"transformer","status":"checking","callers":0,"customers":3,"unconfirmed_branches":1,"caller_ids":[]}]}`,
    `{"type":"opened","seq":3,"ticket":2,"device":"F1","kind":"fuse","status":"checking","callers":0,"customers":6,"unconfirmed_branches":2}`,
    `{"type":"closed","seq":4,"ticket":1,"device":"T1","outcome":"merged","see":[2]}`,
    `{"type":"listed","seq":5,"tickets":[{"ticket":2,"device":"F1","kind":"fuse","status":"checking","callers":0,"customers":6,"unconfirmed_branches":2,"caller_ids":[]}]}`,
    `{"type":"revised","seq":6,"ticket":2,"device":"F1","kind":"fuse","status":"checking","callers":1,"customers":6,"unconfirmed_branches":2}`,
    `{"type":"listed","seq":7,"tickets":[{"ticket":2,"device":"F1","kind":"fuse","status":"checking","callers":1,"customers":6,"unconfirmed_branches":2,"caller_ids":["ana"]}]}`,
    `{"type":"unheard","seq":8,"branch":"T1","customers":["ana"]}`,
    `{"type":"revised","seq":9,"ticket":2,"device":"F1","kind":"fuse","status":"checking","callers":0,"customers":3,"unconfirmed_branches":1}`,
    `{"type":"listed","seq":10,"tickets":[{"ticket":2,"device":"F1","kind":"fuse","status":"checking","callers":0,"customers":3,"unconfirmed_branches":1,"caller_ids":[]}]}`,
    `{"type":"closed","seq":11,"ticket":2,"device":"F1","outcome":"restored","see":[]}`,
    `{"type":"listed","seq":12,"tickets":[]}`,
  ]

  with_tool(() => expect_run(input, notices))
}

test "a wire with no caller is checked for a later repair above it" with scenarios {
  input = [
    event("repaired", "ana", clock("07:00")) + list,
    event("repaired", "T1", clock("09:00")) + list,
    event("on", "ben", clock("09:05")) + list,
    event("on", "ana", clock("09:06")) + list,
  ]

  notices = [
    `{"type":"opened","seq":1,"ticket":1,"device":"ana","kind":"customer","status":"checking","callers":0,"customers":1,"unconfirmed_branches":1}`,
    `{"type":"listed","seq":2,"tickets":[{"ticket":1,"device":"ana","kind":"customer","status":"checking","callers":0,"customers":1,"unconfirmed_branches":1,"caller_ids":[]}]}`,
    `{"type":"opened","seq":3,"ticket":2,"device":"T1","kind":"transformer","status":"checking","callers":0,"customers":3,"unconfirmed_branches":2}`,
    `{"type":"closed","seq":4,"ticket":1,"device":"ana","outcome":"merged","see":[2]}`,
    `{"type":"listed","seq":5,"tickets":[{"ticket":2,"device":"T1","kind":"transformer","status":"checking","callers":0,"customers":3,"unconfirmed_branches":2,"caller_ids":[]}]}`,
    `{"type":"revised","seq":6,"ticket":2,"device":"T1","kind":"transformer","status":"checking","callers":0,"customers":1,"unconfirmed_branches":1}`,
    `{"type":"listed","seq":7,"tickets":[{"ticket":2,"device":"T1","kind":"transformer","status":"checking","callers":0,"customers":1,"unconfirmed_branches":1,"caller_ids":[]}]}`,
    `{"type":"closed","seq":8,"ticket":2,"device":"T1","outcome":"restored","see":[]}`,
    `{"type":"listed","seq":9,"tickets":[]}`,
  ]

  with_tool(() => expect_run(input, notices))
}

test "a transformer's repair turns its ticket to checking, though two wires were dark"
    with scenarios {
  input = [
    event("repaired", "ana", clock("07:00")) + list,
    event("off", "ana", clock("07:05")) + list,
    event("repaired", "ben", clock("08:00")) + list,
    event("off", "ben", clock("08:05")) + list,
    assign(1, "Alpha"),
    event("repaired", "T1", clock("09:00")) + list,
    event("on", "cora", clock("09:05")) + list,
    event("on", "ana", clock("09:06")) + list,
    event("off", "ben", clock("09:07")) + list,
  ]

  notices = [
    `{"type":"opened","seq":1,"ticket":1,"device":"ana","kind":"customer","status":"checking","callers":0,"customers":1,"unconfirmed_branches":1}`,
    `{"type":"listed","seq":2,"tickets":[{"ticket":1,"device":"ana","kind":"customer","status":"checking","callers":0,"customers":1,"unconfirmed_branches":1,"caller_ids":[]}]}`,
    `{"type":"revised","seq":3,"ticket":1,"device":"ana","kind":"customer","status":"out","callers":1,"customers":1,"unconfirmed_branches":1}`,
    `{"type":"listed","seq":4,"tickets":[{"ticket":1,"device":"ana","kind":"customer","status":"out","callers":1,"customers":1,"unconfirmed_branches":1,"caller_ids":["ana"]}]}`,
    `{"type":"opened","seq":5,"ticket":2,"device":"ben","kind":"customer","status":"checking","callers":0,"customers":1,"unconfirmed_branches":1}`,
    `{"type":"listed","seq":6,"tickets":[{"ticket":1,"device":"ana","kind":"customer","status":"out","callers":1,"customers":1,"unconfirmed_branches":1,"caller_ids":["ana"]},{"ticket":2,"device":"ben","kind":"customer","status":"checking","callers":0,"customers":1,"unconfirmed_branches":1,"caller_ids":[]}]}`,
    `{"type":"revised","seq":7,"ticket":1,"device":"T1","kind":"transformer","status":"out","callers":2,"customers":3,"unconfirmed_branches":2,"previous_device":"ana"}`,
    `{"type":"closed","seq":8,"ticket":2,"device":"ben","outcome":"merged","see":[1]}`,
    `{"type":"listed","seq":9,"tickets":[{"ticket":1,"device":"T1","kind":"transformer","status":"out","callers":2,"customers":3,"unconfirmed_branches":2,"caller_ids":["ana","ben"]}]}`,
    `{"type":"assigned","seq":10,"ticket":1,"device":"T1","kind":"transformer","status":"out","callers":2,"customers":3,"unconfirmed_branches":2,"crew":"Alpha"}`,
    `{"type":"revised","seq":11,"ticket":1,"device":"T1","kind":"transformer","status":"checking","callers":2,"customers":3,"unconfirmed_branches":3,"crew":"Alpha"}`,
    `{"type":"listed","seq":12,"tickets":[{"ticket":1,"device":"T1","kind":"transformer","status":"checking","callers":2,"customers":3,"unconfirmed_branches":3,"crew":"Alpha","caller_ids":["ana","ben"]}]}`,
    `{"type":"revised","seq":13,"ticket":1,"device":"T1","kind":"transformer","status":"checking","callers":2,"customers":2,"unconfirmed_branches":2,"crew":"Alpha"}`,
    `{"type":"listed","seq":14,"tickets":[{"ticket":1,"device":"T1","kind":"transformer","status":"checking","callers":2,"customers":2,"unconfirmed_branches":2,"crew":"Alpha","caller_ids":["ana","ben"]}]}`,
    `{"type":"revised","seq":15,"ticket":1,"device":"T1","kind":"transformer","status":"checking","callers":1,"customers":1,"unconfirmed_branches":1,"crew":"Alpha"}`,
    `{"type":"listed","seq":16,"tickets":[{"ticket":1,"device":"T1","kind":"transformer","status":"checking","callers":1,"customers":1,"unconfirmed_branches":1,"crew":"Alpha","caller_ids":["ben"]}]}`,
    `{"type":"opened","seq":17,"ticket":3,"device":"ben","kind":"customer","status":"out","callers":1,"customers":1,"unconfirmed_branches":1}`,
    `{"type":"closed","seq":18,"ticket":1,"device":"T1","crew":"Alpha","outcome":"narrowed","see":[3]}`,
    `{"type":"listed","seq":19,"tickets":[{"ticket":3,"device":"ben","kind":"customer","status":"out","callers":1,"customers":1,"unconfirmed_branches":1,"caller_ids":["ben"]}]}`,
  ]

  with_tool(() => expect_run(input, notices))
}

test "a dark wire keeps its ticket if a repair above it doesn't account for the call"
    with scenarios {
  input = [
    event("repaired", "ana", clock("07:00")) + list,
    event("off", "ana", clock("07:05")) + list,
    event("on", "ben", clock("07:30")) + list,
    event("repaired", "T1", clock("09:00")) + list,
    event("on", "cora", clock("09:05")) + list,
  ]

  notices = [
    `{"type":"opened","seq":1,"ticket":1,"device":"ana","kind":"customer","status":"checking","callers":0,"customers":1,"unconfirmed_branches":1}`,
    `{"type":"listed","seq":2,"tickets":[{"ticket":1,"device":"ana","kind":"customer","status":"checking","callers":0,"customers":1,"unconfirmed_branches":1,"caller_ids":[]}]}`,
    `{"type":"revised","seq":3,"ticket":1,"device":"ana","kind":"customer","status":"out","callers":1,"customers":1,"unconfirmed_branches":1}`,
    `{"type":"listed","seq":4,"tickets":[{"ticket":1,"device":"ana","kind":"customer","status":"out","callers":1,"customers":1,"unconfirmed_branches":1,"caller_ids":["ana"]}]}`,
    `{"type":"listed","seq":5,"tickets":[{"ticket":1,"device":"ana","kind":"customer","status":"out","callers":1,"customers":1,"unconfirmed_branches":1,"caller_ids":["ana"]}]}`,
    `{"type":"opened","seq":6,"ticket":2,"device":"T1","kind":"transformer","status":"checking","callers":0,"customers":2,"unconfirmed_branches":1}`,
    `{"type":"listed","seq":7,"tickets":[{"ticket":1,"device":"ana","kind":"customer","status":"out","callers":1,"customers":1,"unconfirmed_branches":1,"caller_ids":["ana"]},{"ticket":2,"device":"T1","kind":"transformer","status":"checking","callers":0,"customers":2,"unconfirmed_branches":1,"caller_ids":[]}]}`,
    `{"type":"closed","seq":8,"ticket":2,"device":"T1","outcome":"narrowed","see":[1]}`,
    `{"type":"listed","seq":9,"tickets":[{"ticket":1,"device":"ana","kind":"customer","status":"out","callers":1,"customers":1,"unconfirmed_branches":1,"caller_ids":["ana"]}]}`,
  ]

  with_tool(() => expect_run(input, notices))
}

test "those whose wires were dark by their own word are asked after a repair above them" {
  var desk = Desk.new(one_question)
  desk.tell(
    "repaired ana 07:00, off ana 07:05, repaired ben 08:00, off ben 08:05, repaired T1 09:00"
  )
  expect desk.work([1s, 2s, 3s, 4s]) == "cora ana ben" and not desk.blames("T1")
}

test "those whose wires were dark through silence are asked after a repair above them" {
  var desk = Desk.new(one_question)
  desk.tell("on cora 05:55, off ana 06:00, off ben 06:01, repaired F1 09:00, on dan 09:01")
  expect desk.work([1s, 2s, 3s, 2m]) == "cora ana ben" and desk.blames("T1")
  desk.tell("repaired T1 12:00")
  expect desk.work([121s, 122s, 123s, 124s]) == "cora ana ben" and not desk.blames("T1")
}

test "a branch whose only wire was dark is checked once that wire has been checked afresh" {
  var desk = Desk.new()
  desk.tell("off jun 00:10, repaired jun 00:20, off jun 00:21, repaired T4 00:30")
  expect desk.work([1m, 2m, 3m]) == "jun jun jun" and not desk.blames("jun")
  expect desk.work([4m, 5m, 6m]) == "jun jun jun" and desk.blames("jun") and not desk.blames("T4")
  expect desk.work([7m]) == "" and desk.blames("T4")
}

test "on any network, a device isn't blamed while its repair is the latest report" (seed: u64) {
  var storms = five_storms(seed)
  for edit storm in storms {
    before = storm.play_in_silence()
    for device, place in before.known().power.grid.places {
      var desk = copy before
      at = storm_end - 1m * storm.below(16)
      expect desk.read(event("repaired", place.name, at), at)
      _ = desk.work([1h, 1h + 30s, 1h + 59s])  // No new round has had its whole wait.
      expect not desk.tickets().has(Cause { device })
    }
  }
}
