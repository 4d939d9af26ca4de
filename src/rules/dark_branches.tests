// Calls since a repair can show that a branch is still dark, and older ones can't.
import server/scenarios { wait }
import ../main { expect_run, gist, start_repaired, with_tool }
import ../samples { clock, event, list }
import ../sorter { Desk }
import ../storms { five_storms, storm_end }

test "checks uncover a transformer that was hidden behind the fuse" with scenarios {
  with_tool(() => {
    process = start_repaired()
    wait(4500ms)
    for (answer, name) in [("on", "ana"), ("off", "dan"), ("off", "eva")] {
      process.type_text(event(answer, name, clock("00:31")))
      wait(1s)
    }

    expect gist(process.stdout())[3..] == [
      "check 1 ana",
      "check 1 dan",
      "check 1 ben",
      "check 1 eva",
      "revised 1 F1 checking Alpha",
      "opened 2 dan out",
      "revised 1 F1 checking Alpha",
      "revised 2 T2 out",
      "closed 1 F1 Alpha narrowed [2]",
    ]
  })
}

test "a caller whose wire is unconfirmed counts toward taking their branch for dark"
    with scenarios {
  input = [
    event("repaired", "ana", clock("07:00")),
    list,
    event("on", "ben", clock("07:30")),
    list,
    event("repaired", "T1", clock("09:00")),
    list,
    event("off", "ana", clock("09:05")),
    list,
    event("off", "cora", clock("09:06")),
    list,
    event("on", "ben", clock("09:10")),
    list,
  ]

  notices = [
    `{"type":"opened","seq":1,"ticket":1,"device":"ana","kind":"customer","status":"checking","callers":0,"customers":1,"unconfirmed_branches":1}`,
    `{"type":"listed","seq":2,"tickets":[{"ticket":1,"device":"ana","kind":"customer","status":"checking","callers":0,"customers":1,"unconfirmed_branches":1,"caller_ids":[]}]}`,
    `{"type":"listed","seq":3,"tickets":[{"ticket":1,"device":"ana","kind":"customer","status":"checking","callers":0,"customers":1,"unconfirmed_branches":1,"caller_ids":[]}]}`,
    `{"type":"opened","seq":4,"ticket":2,"device":"T1","kind":"transformer","status":"checking","callers":0,"customers":3,"unconfirmed_branches":2}`,
    `{"type":"closed","seq":5,"ticket":1,"device":"ana","outcome":"merged","see":[2]}`,
    `{"type":"listed","seq":6,"tickets":[{"ticket":2,"device":"T1","kind":"transformer","status":"checking","callers":0,"customers":3,"unconfirmed_branches":2,"caller_ids":[]}]}`,
    `{"type":"opened","seq":7,"ticket":3,"device":"ana","kind":"customer","status":"out","callers":1,"customers":1,"unconfirmed_branches":1}`,
    `{"type":"revised","seq":8,"ticket":2,"device":"T1","kind":"transformer","status":"checking","callers":0,"customers":2,"unconfirmed_branches":1}`,
    `{"type":"listed","seq":9,"tickets":[{"ticket":2,"device":"T1","kind":"transformer","status":"checking","callers":0,"customers":2,"unconfirmed_branches":1,"caller_ids":[]},{"ticket":3,"device":"ana","kind":"customer","status":"out","callers":1,"customers":1,"unconfirmed_branches":1,"caller_ids":["ana"]}]}`,
    `{"type":"revised","seq":10,"ticket":2,"device":"T1","kind":"transformer","status":"out","callers":1,"customers":2,"unconfirmed_branches":1}`,
    `{"type":"listed","seq":11,"tickets":[{"ticket":2,"device":"T1","kind":"transformer","status":"out","callers":1,"customers":2,"unconfirmed_branches":1,"caller_ids":["cora"]},{"ticket":3,"device":"ana","kind":"customer","status":"out","callers":1,"customers":1,"unconfirmed_branches":1,"caller_ids":["ana"]}]}`,
    `{"type":"revised","seq":12,"ticket":2,"device":"cora","kind":"customer","status":"out","callers":1,"customers":1,"previous_device":"T1"}`,
    `{"type":"listed","seq":13,"tickets":[{"ticket":2,"device":"cora","kind":"customer","status":"out","callers":1,"customers":1,"caller_ids":["cora"]},{"ticket":3,"device":"ana","kind":"customer","status":"out","callers":1,"customers":1,"unconfirmed_branches":1,"caller_ids":["ana"]}]}`,
  ]

  with_tool(() => expect_run(input, notices))
}

test "repairing one of its two callers' wires leaves a branch dark" with scenarios {
  input = [
    event("repaired", "F1", clock("09:00")),
    list,
    event("off", "ana", clock("09:05")),
    list,
    event("off", "ben", clock("09:06")),
    list,
    event("repaired", "ana", clock("09:30")),
    list,
    event("on", "dan", clock("09:31")),
    list,
  ]

  notices = [
    `{"type":"opened","seq":1,"ticket":1,"device":"F1","kind":"fuse","status":"checking","callers":0,"customers":6,"unconfirmed_branches":2}`,
    `{"type":"listed","seq":2,"tickets":[{"ticket":1,"device":"F1","kind":"fuse","status":"checking","callers":0,"customers":6,"unconfirmed_branches":2,"caller_ids":[]}]}`,
    `{"type":"opened","seq":3,"ticket":2,"device":"ana","kind":"customer","status":"out","callers":1,"customers":1}`,
    `{"type":"revised","seq":4,"ticket":1,"device":"F1","kind":"fuse","status":"checking","callers":0,"customers":5,"unconfirmed_branches":2}`,
    `{"type":"listed","seq":5,"tickets":[{"ticket":1,"device":"F1","kind":"fuse","status":"checking","callers":0,"customers":5,"unconfirmed_branches":2,"caller_ids":[]},{"ticket":2,"device":"ana","kind":"customer","status":"out","callers":1,"customers":1,"caller_ids":["ana"]}]}`,
    `{"type":"revised","seq":6,"ticket":1,"device":"F1","kind":"fuse","status":"checking","callers":0,"customers":3,"unconfirmed_branches":1}`,
    `{"type":"revised","seq":7,"ticket":2,"device":"T1","kind":"transformer","status":"out","callers":2,"customers":3,"unconfirmed_branches":1,"previous_device":"ana"}`,
    `{"type":"listed","seq":8,"tickets":[{"ticket":1,"device":"F1","kind":"fuse","status":"checking","callers":0,"customers":3,"unconfirmed_branches":1,"caller_ids":[]},{"ticket":2,"device":"T1","kind":"transformer","status":"out","callers":2,"customers":3,"unconfirmed_branches":1,"caller_ids":["ana","ben"]}]}`,
    `{"type":"opened","seq":9,"ticket":3,"device":"ana","kind":"customer","status":"checking","callers":1,"customers":1,"unconfirmed_branches":1}`,
    `{"type":"revised","seq":10,"ticket":2,"device":"T1","kind":"transformer","status":"out","callers":1,"customers":2,"unconfirmed_branches":1}`,
    `{"type":"listed","seq":11,"tickets":[{"ticket":1,"device":"F1","kind":"fuse","status":"checking","callers":0,"customers":3,"unconfirmed_branches":1,"caller_ids":[]},{"ticket":2,"device":"T1","kind":"transformer","status":"out","callers":1,"customers":2,"unconfirmed_branches":1,"caller_ids":["ben"]},{"ticket":3,"device":"ana","kind":"customer","status":"checking","callers":1,"customers":1,"unconfirmed_branches":1,"caller_ids":["ana"]}]}`,
    `{"type":"closed","seq":12,"ticket":1,"device":"F1","outcome":"narrowed","see":[2,3]}`,
    `{"type":"listed","seq":13,"tickets":[{"ticket":2,"device":"T1","kind":"transformer","status":"out","callers":1,"customers":2,"unconfirmed_branches":1,"caller_ids":["ben"]},{"ticket":3,"device":"ana","kind":"customer","status":"checking","callers":1,"customers":1,"unconfirmed_branches":1,"caller_ids":["ana"]}]}`,
  ]

  with_tool(() => expect_run(input, notices))
}

test "only calls since an unconfirmed repair take a branch for dark" with scenarios {
  input = [
    event("off", "ana", clock("05:00")) + list,
    event("off", "ben", clock("05:01")) + list,
    event("on", "dan", clock("05:30")) + list,
    event("repaired", "F1", clock("09:00")) + list,
    event("off", "ana", clock("09:05")) + list,
    event("off", "ben", clock("09:06")) + list,
    event("on", "dan", clock("09:10")) + list,
    event("repaired", "F1", clock("12:00")) + list,
  ]

  notices = [
    `{"type":"opened","seq":1,"ticket":1,"device":"ana","kind":"customer","status":"out","callers":1,"customers":1}`,
    `{"type":"listed","seq":2,"tickets":[{"ticket":1,"device":"ana","kind":"customer","status":"out","callers":1,"customers":1,"caller_ids":["ana"]}]}`,
    `{"type":"opened","seq":3,"ticket":2,"device":"ben","kind":"customer","status":"out","callers":1,"customers":1}`,
    `{"type":"listed","seq":4,"tickets":[{"ticket":1,"device":"ana","kind":"customer","status":"out","callers":1,"customers":1,"caller_ids":["ana"]},{"ticket":2,"device":"ben","kind":"customer","status":"out","callers":1,"customers":1,"caller_ids":["ben"]}]}`,
    `{"type":"listed","seq":5,"tickets":[{"ticket":1,"device":"ana","kind":"customer","status":"out","callers":1,"customers":1,"caller_ids":["ana"]},{"ticket":2,"device":"ben","kind":"customer","status":"out","callers":1,"customers":1,"caller_ids":["ben"]}]}`,
    `{"type":"opened","seq":6,"ticket":3,"device":"F1","kind":"fuse","status":"checking","callers":0,"customers":4,"unconfirmed_branches":2}`,
    `{"type":"listed","seq":7,"tickets":[{"ticket":1,"device":"ana","kind":"customer","status":"out","callers":1,"customers":1,"caller_ids":["ana"]},{"ticket":2,"device":"ben","kind":"customer","status":"out","callers":1,"customers":1,"caller_ids":["ben"]},{"ticket":3,"device":"F1","kind":"fuse","status":"checking","callers":0,"customers":4,"unconfirmed_branches":2,"caller_ids":[]}]}`,
    `{"type":"listed","seq":8,"tickets":[{"ticket":1,"device":"ana","kind":"customer","status":"out","callers":1,"customers":1,"caller_ids":["ana"]},{"ticket":2,"device":"ben","kind":"customer","status":"out","callers":1,"customers":1,"caller_ids":["ben"]},{"ticket":3,"device":"F1","kind":"fuse","status":"checking","callers":0,"customers":4,"unconfirmed_branches":2,"caller_ids":[]}]}`,
    `{"type":"revised","seq":9,"ticket":1,"device":"T1","kind":"transformer","status":"out","callers":2,"customers":3,"unconfirmed_branches":1,"previous_device":"ana"}`,
    `{"type":"revised","seq":10,"ticket":3,"device":"F1","kind":"fuse","status":"checking","callers":0,"customers":3,"unconfirmed_branches":1}`,
    `{"type":"closed","seq":11,"ticket":2,"device":"ben","outcome":"merged","see":[1]}`,
    `{"type":"listed","seq":12,"tickets":[{"ticket":1,"device":"T1","kind":"transformer","status":"out","callers":2,"customers":3,"unconfirmed_branches":1,"caller_ids":["ana","ben"]},{"ticket":3,"device":"F1","kind":"fuse","status":"checking","callers":0,"customers":3,"unconfirmed_branches":1,"caller_ids":[]}]}`,
    `{"type":"closed","seq":13,"ticket":3,"device":"F1","outcome":"narrowed","see":[1]}`,
    `{"type":"listed","seq":14,"tickets":[{"ticket":1,"device":"T1","kind":"transformer","status":"out","callers":2,"customers":3,"unconfirmed_branches":1,"caller_ids":["ana","ben"]}]}`,
    `{"type":"opened","seq":15,"ticket":4,"device":"F1","kind":"fuse","status":"checking","callers":0,"customers":3,"unconfirmed_branches":1}`,
    `{"type":"listed","seq":16,"tickets":[{"ticket":1,"device":"T1","kind":"transformer","status":"out","callers":2,"customers":3,"unconfirmed_branches":1,"caller_ids":["ana","ben"]},{"ticket":4,"device":"F1","kind":"fuse","status":"checking","callers":0,"customers":3,"unconfirmed_branches":1,"caller_ids":[]}]}`,
  ]

  with_tool(() => expect_run(input, notices, options: "--fault-weight 1"))
}

test "a branch with older calls is asked after a repair, and they keep their tickets" {
  var desk = Desk.new(fault_weight: 1)
  desk.tell("off ana 05:00, off ben 05:01, off jun 05:02, on dan 05:30, repaired L1 09:00")
  expect desk.work([1s, 2s, 3s, 4s]) == "cora dan gil jun"
  expect ["ana", "ben", "jun"].all(name => desk.blames(name))
}

test "on any network, a repair alone takes no branch for dark" (seed: u64) {
  var storms = five_storms(seed)
  for edit storm in storms {
    before = storm.play_in_silence()
    for place in before.known().power.grid.places {
      var desk = copy before
      expect desk.read(event("repaired", place.name, storm_end), storm_end)
      desk.revise_tickets()
      for branch, doubt in desk.known().doubts {
        expect not doubt.is_dark() or before.known().doubts.get(branch)?.is_dark() == true
      }
    }
  }
}
