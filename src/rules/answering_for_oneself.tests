// Some callers can't be let go on a neighbor's word.
import server/scenarios
import ../main { expect_run, with_tool }
import ../samples { assign, clock, event, list, withdraw }

test "a caller whose neighbor just had power stays in a ticket until they answer" with scenarios {
  input = [
    event("on", "ben", clock("09:32")) + list,
    event("off", "ana", clock("09:33")) + assign(1, "Alpha"),
    event("repaired", "T1", clock("12:00")) + list,
    event("on", "ben", clock("12:05")) + list,
    event("on", "ana", clock("12:10")),
  ]

  notices = [
    `{"type":"listed","seq":1,"tickets":[]}`,
    `{"type":"opened","seq":2,"ticket":1,"device":"ana","kind":"customer","status":"out","callers":1,"customers":1}`,
    `{"type":"assigned","seq":3,"ticket":1,"device":"ana","kind":"customer","status":"out","callers":1,"customers":1,"crew":"Alpha"}`,
    `{"type":"revised","seq":4,"ticket":1,"device":"T1","kind":"transformer","status":"checking","callers":1,"customers":3,"unconfirmed_branches":2,"crew":"Alpha","previous_device":"ana"}`,
    `{"type":"listed","seq":5,"tickets":[{"ticket":1,"device":"T1","kind":"transformer","status":"checking","callers":1,"customers":3,"unconfirmed_branches":2,"crew":"Alpha","caller_ids":["ana"]}]}`,
    `{"type":"revised","seq":6,"ticket":1,"device":"T1","kind":"transformer","status":"checking","callers":1,"customers":1,"unconfirmed_branches":1,"crew":"Alpha"}`,
    `{"type":"listed","seq":7,"tickets":[{"ticket":1,"device":"T1","kind":"transformer","status":"checking","callers":1,"customers":1,"unconfirmed_branches":1,"crew":"Alpha","caller_ids":["ana"]}]}`,
    `{"type":"closed","seq":8,"ticket":1,"device":"T1","crew":"Alpha","outcome":"restored","see":[]}`,
  ]

  with_tool(() => expect_run(input, notices))
}

test "power 15 minutes from a call singles the caller out, and a second more doesn't"
    with scenarios {
  input = [
    event("on", "ben", clock("09:00")),
    event("on", "eva", clock("09:00")),
    event("off", "ana", clock("09:15")) + assign(1, "Alpha"),
    event("off", "dan", clock("09:15") + 1s) + list,
    event("repaired", "F1", clock("12:00")) + list,
    event("on", "ben", clock("12:05")) + list,
    event("on", "eva", clock("12:06")) + list,
  ]

  notices = [
    `{"type":"opened","seq":1,"ticket":1,"device":"ana","kind":"customer","status":"out","callers":1,"customers":1}`,
    `{"type":"assigned","seq":2,"ticket":1,"device":"ana","kind":"customer","status":"out","callers":1,"customers":1,"crew":"Alpha"}`,
    `{"type":"revised","seq":3,"ticket":1,"device":"F1","kind":"fuse","status":"out","callers":2,"customers":6,"crew":"Alpha","previous_device":"ana"}`,
    `{"type":"listed","seq":4,"tickets":[{"ticket":1,"device":"F1","kind":"fuse","status":"out","callers":2,"customers":6,"crew":"Alpha","caller_ids":["ana","dan"]}]}`,
    `{"type":"revised","seq":5,"ticket":1,"device":"F1","kind":"fuse","status":"checking","callers":2,"customers":6,"unconfirmed_branches":3,"crew":"Alpha"}`,
    `{"type":"listed","seq":6,"tickets":[{"ticket":1,"device":"F1","kind":"fuse","status":"checking","callers":2,"customers":6,"unconfirmed_branches":3,"crew":"Alpha","caller_ids":["ana","dan"]}]}`,
    `{"type":"revised","seq":7,"ticket":1,"device":"F1","kind":"fuse","status":"checking","callers":2,"customers":4,"unconfirmed_branches":2,"crew":"Alpha"}`,
    `{"type":"listed","seq":8,"tickets":[{"ticket":1,"device":"F1","kind":"fuse","status":"checking","callers":2,"customers":4,"unconfirmed_branches":2,"crew":"Alpha","caller_ids":["ana","dan"]}]}`,
    `{"type":"unheard","seq":9,"branch":"T2","customers":["dan"]}`,
    `{"type":"revised","seq":10,"ticket":1,"device":"F1","kind":"fuse","status":"checking","callers":1,"customers":1,"unconfirmed_branches":1,"crew":"Alpha"}`,
    `{"type":"listed","seq":11,"tickets":[{"ticket":1,"device":"F1","kind":"fuse","status":"checking","callers":1,"customers":1,"unconfirmed_branches":1,"crew":"Alpha","caller_ids":["ana"]}]}`,
  ]

  with_tool(() => expect_run(input, notices))
}

test "a broken wire isn't taken for a repair that came just after a neighbor had power"
    with scenarios {
  input = [
    event("off", "ana", clock("09:21")) + assign(1, "Alpha"),
    event("on", "ben", clock("09:22")) + list,
    event("repaired", "T1", clock("09:30")) + list,
    event("on", "ben", clock("09:31")) + list,
    event("off", "ana", clock("09:40")) + list,
  ]

  notices = [
    `{"type":"opened","seq":1,"ticket":1,"device":"ana","kind":"customer","status":"out","callers":1,"customers":1}`,
    `{"type":"assigned","seq":2,"ticket":1,"device":"ana","kind":"customer","status":"out","callers":1,"customers":1,"crew":"Alpha"}`,
    `{"type":"listed","seq":3,"tickets":[{"ticket":1,"device":"ana","kind":"customer","status":"out","callers":1,"customers":1,"crew":"Alpha","caller_ids":["ana"]}]}`,
    `{"type":"revised","seq":4,"ticket":1,"device":"T1","kind":"transformer","status":"checking","callers":1,"customers":3,"unconfirmed_branches":2,"crew":"Alpha","previous_device":"ana"}`,
    `{"type":"listed","seq":5,"tickets":[{"ticket":1,"device":"T1","kind":"transformer","status":"checking","callers":1,"customers":3,"unconfirmed_branches":2,"crew":"Alpha","caller_ids":["ana"]}]}`,
    `{"type":"revised","seq":6,"ticket":1,"device":"T1","kind":"transformer","status":"checking","callers":1,"customers":1,"unconfirmed_branches":1,"crew":"Alpha"}`,
    `{"type":"listed","seq":7,"tickets":[{"ticket":1,"device":"T1","kind":"transformer","status":"checking","callers":1,"customers":1,"unconfirmed_branches":1,"crew":"Alpha","caller_ids":["ana"]}]}`,
    `{"type":"opened","seq":8,"ticket":2,"device":"ana","kind":"customer","status":"out","callers":1,"customers":1,"unconfirmed_branches":1}`,
    `{"type":"closed","seq":9,"ticket":1,"device":"T1","crew":"Alpha","outcome":"narrowed","see":[2]}`,
    `{"type":"listed","seq":10,"tickets":[{"ticket":2,"device":"ana","kind":"customer","status":"out","callers":1,"customers":1,"unconfirmed_branches":1,"caller_ids":["ana"]}]}`,
  ]

  with_tool(() => expect_run(input, notices))
}

test "a repair that's reported twice doesn't lose a caller who was still out in between"
    with scenarios {
  input = [
    event("off", "ana", clock("06:00")) + list,
    event("off", "ben", clock("06:01")) + list,
    event("repaired", "T1", clock("09:00")) + list,
    event("off", "ana", clock("09:05")) + list,
    event("repaired", "T1", clock("09:10")) + list,
    event("on", "ben", clock("09:25")) + list,
    event("off", "ana", clock("09:30")) + list,
  ]

  notices = [
    `{"type":"opened","seq":1,"ticket":1,"device":"ana","kind":"customer","status":"out","callers":1,"customers":1}`,
    `{"type":"listed","seq":2,"tickets":[{"ticket":1,"device":"ana","kind":"customer","status":"out","callers":1,"customers":1,"caller_ids":["ana"]}]}`,
    `{"type":"revised","seq":3,"ticket":1,"device":"T1","kind":"transformer","status":"out","callers":2,"customers":3,"previous_device":"ana"}`,
    `{"type":"listed","seq":4,"tickets":[{"ticket":1,"device":"T1","kind":"transformer","status":"out","callers":2,"customers":3,"caller_ids":["ana","ben"]}]}`,
    `{"type":"revised","seq":5,"ticket":1,"device":"T1","kind":"transformer","status":"checking","callers":2,"customers":3,"unconfirmed_branches":1}`,
    `{"type":"listed","seq":6,"tickets":[{"ticket":1,"device":"T1","kind":"transformer","status":"checking","callers":2,"customers":3,"unconfirmed_branches":1,"caller_ids":["ana","ben"]}]}`,
    `{"type":"opened","seq":7,"ticket":2,"device":"ana","kind":"customer","status":"out","callers":1,"customers":1}`,
    `{"type":"revised","seq":8,"ticket":1,"device":"T1","kind":"transformer","status":"checking","callers":1,"customers":2,"unconfirmed_branches":1}`,
    `{"type":"listed","seq":9,"tickets":[{"ticket":1,"device":"T1","kind":"transformer","status":"checking","callers":1,"customers":2,"unconfirmed_branches":1,"caller_ids":["ben"]},{"ticket":2,"device":"ana","kind":"customer","status":"out","callers":1,"customers":1,"caller_ids":["ana"]}]}`,
    `{"type":"revised","seq":10,"ticket":1,"device":"T1","kind":"transformer","status":"checking","callers":2,"customers":3,"unconfirmed_branches":2}`,
    `{"type":"closed","seq":11,"ticket":2,"device":"ana","outcome":"merged","see":[1]}`,
    `{"type":"listed","seq":12,"tickets":[{"ticket":1,"device":"T1","kind":"transformer","status":"checking","callers":2,"customers":3,"unconfirmed_branches":2,"caller_ids":["ana","ben"]}]}`,
    `{"type":"revised","seq":13,"ticket":1,"device":"T1","kind":"transformer","status":"checking","callers":1,"customers":1,"unconfirmed_branches":1}`,
    `{"type":"listed","seq":14,"tickets":[{"ticket":1,"device":"T1","kind":"transformer","status":"checking","callers":1,"customers":1,"unconfirmed_branches":1,"caller_ids":["ana"]}]}`,
    `{"type":"opened","seq":15,"ticket":3,"device":"ana","kind":"customer","status":"out","callers":1,"customers":1,"unconfirmed_branches":1}`,
    `{"type":"closed","seq":16,"ticket":1,"device":"T1","outcome":"narrowed","see":[3]}`,
    `{"type":"listed","seq":17,"tickets":[{"ticket":3,"device":"ana","kind":"customer","status":"out","callers":1,"customers":1,"unconfirmed_branches":1,"caller_ids":["ana"]}]}`,
  ]

  with_tool(() => expect_run(input, notices))
}

test "two repairs 15 minutes apart single out a caller, and 16 minutes don't" with scenarios {
  input = [
    event("repaired", "T1", clock("09:00")) + list,
    event("off", "ana", clock("09:00")) + list,
    event("repaired", "T1", clock("09:15")) + list,
    event("on", "ben", clock("09:20")) + list,
    event("repaired", "T2", clock("09:00")) + list,
    event("off", "dan", clock("09:05")) + list,
    event("repaired", "T2", clock("09:16")) + list,
    event("on", "eva", clock("09:20")) + list,
  ]

  notices = [
    `{"type":"opened","seq":1,"ticket":1,"device":"T1","kind":"transformer","status":"checking","callers":0,"customers":3,"unconfirmed_branches":1}`,
    `{"type":"listed","seq":2,"tickets":[{"ticket":1,"device":"T1","kind":"transformer","status":"checking","callers":0,"customers":3,"unconfirmed_branches":1,"caller_ids":[]}]}`,
    `{"type":"opened","seq":3,"ticket":2,"device":"ana","kind":"customer","status":"out","callers":1,"customers":1}`,
    `{"type":"revised","seq":4,"ticket":1,"device":"T1","kind":"transformer","status":"checking","callers":0,"customers":2,"unconfirmed_branches":1}`,
    `{"type":"listed","seq":5,"tickets":[{"ticket":1,"device":"T1","kind":"transformer","status":"checking","callers":0,"customers":2,"unconfirmed_branches":1,"caller_ids":[]},{"ticket":2,"device":"ana","kind":"customer","status":"out","callers":1,"customers":1,"caller_ids":["ana"]}]}`,
    `{"type":"revised","seq":6,"ticket":1,"device":"T1","kind":"transformer","status":"checking","callers":1,"customers":3,"unconfirmed_branches":2}`,
    `{"type":"closed","seq":7,"ticket":2,"device":"ana","outcome":"merged","see":[1]}`,
    `{"type":"listed","seq":8,"tickets":[{"ticket":1,"device":"T1","kind":"transformer","status":"checking","callers":1,"customers":3,"unconfirmed_branches":2,"caller_ids":["ana"]}]}`,
    `{"type":"revised","seq":9,"ticket":1,"device":"T1","kind":"transformer","status":"checking","callers":1,"customers":1,"unconfirmed_branches":1}`,
    `{"type":"listed","seq":10,"tickets":[{"ticket":1,"device":"T1","kind":"transformer","status":"checking","callers":1,"customers":1,"unconfirmed_branches":1,"caller_ids":["ana"]}]}`,
    `{"type":"opened","seq":11,"ticket":3,"device":"T2","kind":"transformer","status":"checking","callers":0,"customers":3,"unconfirmed_branches":1}`,
    `{"type":"listed","seq":12,"tickets":[{"ticket":1,"device":"T1","kind":"transformer","status":"checking","callers":1,"customers":1,"unconfirmed_branches":1,"caller_ids":["ana"]},{"ticket":3,"device":"T2","kind":"transformer","status":"checking","callers":0,"customers":3,"unconfirmed_branches":1,"caller_ids":[]}]}`,
    `{"type":"opened","seq":13,"ticket":4,"device":"dan","kind":"customer","status":"out","callers":1,"customers":1}`,
    `{"type":"revised","seq":14,"ticket":3,"device":"T2","kind":"transformer","status":"checking","callers":0,"customers":2,"unconfirmed_branches":1}`,
    `{"type":"listed","seq":15,"tickets":[{"ticket":1,"device":"T1","kind":"transformer","status":"checking","callers":1,"customers":1,"unconfirmed_branches":1,"caller_ids":["ana"]},{"ticket":3,"device":"T2","kind":"transformer","status":"checking","callers":0,"customers":2,"unconfirmed_branches":1,"caller_ids":[]},{"ticket":4,"device":"dan","kind":"customer","status":"out","callers":1,"customers":1,"caller_ids":["dan"]}]}`,
    `{"type":"revised","seq":16,"ticket":3,"device":"T2","kind":"transformer","status":"checking","callers":1,"customers":3,"unconfirmed_branches":1}`,
    `{"type":"closed","seq":17,"ticket":4,"device":"dan","outcome":"merged","see":[3]}`,
    `{"type":"listed","seq":18,"tickets":[{"ticket":1,"device":"T1","kind":"transformer","status":"checking","callers":1,"customers":1,"unconfirmed_branches":1,"caller_ids":["ana"]},{"ticket":3,"device":"T2","kind":"transformer","status":"checking","callers":1,"customers":3,"unconfirmed_branches":1,"caller_ids":["dan"]}]}`,
    `{"type":"unheard","seq":19,"branch":"T2","customers":["dan"]}`,
    `{"type":"closed","seq":20,"ticket":3,"device":"T2","outcome":"restored","see":[]}`,
    `{"type":"listed","seq":21,"tickets":[{"ticket":1,"device":"T1","kind":"transformer","status":"checking","callers":1,"customers":1,"unconfirmed_branches":1,"caller_ids":["ana"]}]}`,
  ]

  with_tool(() => expect_run(input, notices))
}

test "the first of two repairs may arrive late, or be withdrawn" with scenarios {
  input = [
    event("off", "ana", clock("09:05")) + list,
    event("repaired", "T1", clock("09:10")) + list,
    event("on", "ben", clock("09:25")) + list,
    event("repaired", "T1", clock("09:00")) + list,
    withdraw(event("repaired", "T1", clock("09:00"))) + list,
  ]

  notices = [
    `{"type":"opened","seq":1,"ticket":1,"device":"ana","kind":"customer","status":"out","callers":1,"customers":1}`,
    `{"type":"listed","seq":2,"tickets":[{"ticket":1,"device":"ana","kind":"customer","status":"out","callers":1,"customers":1,"caller_ids":["ana"]}]}`,
    `{"type":"revised","seq":3,"ticket":1,"device":"T1","kind":"transformer","status":"checking","callers":1,"customers":3,"unconfirmed_branches":1,"previous_device":"ana"}`,
    `{"type":"listed","seq":4,"tickets":[{"ticket":1,"device":"T1","kind":"transformer","status":"checking","callers":1,"customers":3,"unconfirmed_branches":1,"caller_ids":["ana"]}]}`,
    `{"type":"unheard","seq":5,"branch":"T1","customers":["ana"]}`,
    `{"type":"closed","seq":6,"ticket":1,"device":"T1","outcome":"restored","see":[]}`,
    `{"type":"listed","seq":7,"tickets":[]}`,
    `{"type":"opened","seq":8,"ticket":2,"device":"T1","kind":"transformer","status":"checking","callers":1,"customers":1,"unconfirmed_branches":1}`,
    `{"type":"listed","seq":9,"tickets":[{"ticket":2,"device":"T1","kind":"transformer","status":"checking","callers":1,"customers":1,"unconfirmed_branches":1,"caller_ids":["ana"]}]}`,
    `{"type":"withdrawn","seq":10,"report":"repaired","device":"T1","at":"2026-11-01T01:00:00.000Z","status":"done"}`,
    `{"type":"unheard","seq":11,"branch":"T1","customers":["ana"]}`,
    `{"type":"closed","seq":12,"ticket":2,"device":"T1","outcome":"withdrawn","see":[]}`,
    `{"type":"listed","seq":13,"tickets":[]}`,
  ]

  with_tool(() => expect_run(input, notices))
}

test "a repair's second report doesn't bring back a caller who was let go before it"
    with scenarios {
  input = [
    event("repaired", "T1", clock("09:00")),
    list,
    event("off", "ana", clock("09:05")),
    list,
    event("repaired", "F1", clock("09:06")),
    list,
    event("on", "ben", clock("09:07")),
    list,
    event("repaired", "T1", clock("09:10")),
    list,
  ]

  notices = [
    `{"type":"opened","seq":1,"ticket":1,"device":"T1","kind":"transformer","status":"checking","callers":0,"customers":3,"unconfirmed_branches":1}`,
    `{"type":"listed","seq":2,"tickets":[{"ticket":1,"device":"T1","kind":"transformer","status":"checking","callers":0,"customers":3,"unconfirmed_branches":1,"caller_ids":[]}]}`,
    `{"type":"opened","seq":3,"ticket":2,"device":"ana","kind":"customer","status":"out","callers":1,"customers":1}`,
    `{"type":"revised","seq":4,"ticket":1,"device":"T1","kind":"transformer","status":"checking","callers":0,"customers":2,"unconfirmed_branches":1}`,
    `{"type":"listed","seq":5,"tickets":[{"ticket":1,"device":"T1","kind":"transformer","status":"checking","callers":0,"customers":2,"unconfirmed_branches":1,"caller_ids":[]},{"ticket":2,"device":"ana","kind":"customer","status":"out","callers":1,"customers":1,"caller_ids":["ana"]}]}`,
    `{"type":"revised","seq":6,"ticket":2,"device":"F1","kind":"fuse","status":"checking","callers":1,"customers":6,"unconfirmed_branches":2,"previous_device":"ana"}`,
    `{"type":"closed","seq":7,"ticket":1,"device":"T1","outcome":"merged","see":[2]}`,
    `{"type":"listed","seq":8,"tickets":[{"ticket":2,"device":"F1","kind":"fuse","status":"checking","callers":1,"customers":6,"unconfirmed_branches":2,"caller_ids":["ana"]}]}`,
    `{"type":"unheard","seq":9,"branch":"T1","customers":["ana"]}`,
    `{"type":"revised","seq":10,"ticket":2,"device":"F1","kind":"fuse","status":"checking","callers":0,"customers":3,"unconfirmed_branches":1}`,
    `{"type":"listed","seq":11,"tickets":[{"ticket":2,"device":"F1","kind":"fuse","status":"checking","callers":0,"customers":3,"unconfirmed_branches":1,"caller_ids":[]}]}`,
    `{"type":"opened","seq":12,"ticket":3,"device":"T1","kind":"transformer","status":"checking","callers":0,"customers":3,"unconfirmed_branches":1}`,
    `{"type":"listed","seq":13,"tickets":[{"ticket":2,"device":"F1","kind":"fuse","status":"checking","callers":0,"customers":3,"unconfirmed_branches":1,"caller_ids":[]},{"ticket":3,"device":"T1","kind":"transformer","status":"checking","callers":0,"customers":3,"unconfirmed_branches":1,"caller_ids":[]}]}`,
  ]

  with_tool(() => expect_run(input, notices))
}
