// A repair may be dated up to 15 minutes late.
import server/scenarios
import ../main { expect_run, with_tool }
import ../samples { assign, clock, event, list }

test "a repair dated a minute after the fuse was found live accounts for its calls" with scenarios {
  input = [
    event("off", "ana", clock("06:00")) + assign(1, "Alpha"),
    event("off", "dan", clock("06:02")) + list,
    event("live", "F1", clock("09:29")) + list,
    event("repaired", "F1", clock("09:30")) + list,
    event("on", "ana", clock("09:33")) + list,
    event("on", "eva", clock("09:34")),
  ]

  notices = [
    `{"type":"opened","seq":1,"ticket":1,"device":"ana","kind":"customer","status":"out","callers":1,"customers":1}`,
    `{"type":"assigned","seq":2,"ticket":1,"device":"ana","kind":"customer","status":"out","callers":1,"customers":1,"crew":"Alpha"}`,
    `{"type":"revised","seq":3,"ticket":1,"device":"F1","kind":"fuse","status":"out","callers":2,"customers":6,"crew":"Alpha","previous_device":"ana"}`,
    `{"type":"listed","seq":4,"tickets":[{"ticket":1,"device":"F1","kind":"fuse","status":"out","callers":2,"customers":6,"crew":"Alpha","caller_ids":["ana","dan"]}]}`,
    `{"type":"opened","seq":5,"ticket":2,"device":"dan","kind":"customer","status":"out","callers":1,"customers":1}`,
    `{"type":"revised","seq":6,"ticket":1,"device":"ana","kind":"customer","status":"out","callers":1,"customers":1,"crew":"Alpha","previous_device":"F1"}`,
    `{"type":"listed","seq":7,"tickets":[{"ticket":1,"device":"ana","kind":"customer","status":"out","callers":1,"customers":1,"crew":"Alpha","caller_ids":["ana"]},{"ticket":2,"device":"dan","kind":"customer","status":"out","callers":1,"customers":1,"caller_ids":["dan"]}]}`,
    `{"type":"revised","seq":8,"ticket":1,"device":"F1","kind":"fuse","status":"checking","callers":2,"customers":6,"unconfirmed_branches":2,"crew":"Alpha","previous_device":"ana"}`,
    `{"type":"closed","seq":9,"ticket":2,"device":"dan","outcome":"merged","see":[1]}`,
    `{"type":"listed","seq":10,"tickets":[{"ticket":1,"device":"F1","kind":"fuse","status":"checking","callers":2,"customers":6,"unconfirmed_branches":2,"crew":"Alpha","caller_ids":["ana","dan"]}]}`,
    `{"type":"revised","seq":11,"ticket":1,"device":"F1","kind":"fuse","status":"checking","callers":1,"customers":3,"unconfirmed_branches":1,"crew":"Alpha"}`,
    `{"type":"listed","seq":12,"tickets":[{"ticket":1,"device":"F1","kind":"fuse","status":"checking","callers":1,"customers":3,"unconfirmed_branches":1,"crew":"Alpha","caller_ids":["dan"]}]}`,
    `{"type":"unheard","seq":13,"branch":"T2","customers":["dan"]}`,
    `{"type":"closed","seq":14,"ticket":1,"device":"F1","crew":"Alpha","outcome":"restored","see":[]}`,
  ]

  with_tool(() => expect_run(input, notices))
}

test "a repair may be dated 15 minutes after a report of power, and no more" with scenarios {
  input = [
    event("off", "ana", clock("06:00")) + assign(1, "Alpha"),
    event("off", "dan", clock("06:02")) + list,
    event("repaired", "F1", clock("09:30")) + list,
    event("live", "F1", clock("09:15")) + list,
    event("live", "F1", clock("09:14") + 59s) + list,
  ]

  notices = [
    `{"type":"opened","seq":1,"ticket":1,"device":"ana","kind":"customer","status":"out","callers":1,"customers":1}`,
    `{"type":"assigned","seq":2,"ticket":1,"device":"ana","kind":"customer","status":"out","callers":1,"customers":1,"crew":"Alpha"}`,
    `{"type":"revised","seq":3,"ticket":1,"device":"F1","kind":"fuse","status":"out","callers":2,"customers":6,"crew":"Alpha","previous_device":"ana"}`,
    `{"type":"listed","seq":4,"tickets":[{"ticket":1,"device":"F1","kind":"fuse","status":"out","callers":2,"customers":6,"crew":"Alpha","caller_ids":["ana","dan"]}]}`,
    `{"type":"revised","seq":5,"ticket":1,"device":"F1","kind":"fuse","status":"checking","callers":2,"customers":6,"unconfirmed_branches":2,"crew":"Alpha"}`,
    `{"type":"listed","seq":6,"tickets":[{"ticket":1,"device":"F1","kind":"fuse","status":"checking","callers":2,"customers":6,"unconfirmed_branches":2,"crew":"Alpha","caller_ids":["ana","dan"]}]}`,
    `{"type":"listed","seq":7,"tickets":[{"ticket":1,"device":"F1","kind":"fuse","status":"checking","callers":2,"customers":6,"unconfirmed_branches":2,"crew":"Alpha","caller_ids":["ana","dan"]}]}`,
    `{"type":"opened","seq":8,"ticket":2,"device":"ana","kind":"customer","status":"out","callers":1,"customers":1}`,
    `{"type":"opened","seq":9,"ticket":3,"device":"dan","kind":"customer","status":"out","callers":1,"customers":1}`,
    `{"type":"revised","seq":10,"ticket":1,"device":"F1","kind":"fuse","status":"checking","callers":0,"customers":4,"unconfirmed_branches":2,"crew":"Alpha"}`,
    `{"type":"listed","seq":11,"tickets":[{"ticket":1,"device":"F1","kind":"fuse","status":"checking","callers":0,"customers":4,"unconfirmed_branches":2,"crew":"Alpha","caller_ids":[]},{"ticket":2,"device":"ana","kind":"customer","status":"out","callers":1,"customers":1,"caller_ids":["ana"]},{"ticket":3,"device":"dan","kind":"customer","status":"out","callers":1,"customers":1,"caller_ids":["dan"]}]}`,
  ]

  with_tool(() => expect_run(input, notices))
}

test "power just before a repair ends its sender's call, and lets nobody else go" with scenarios {
  input = [
    event("off", "ana", clock("06:00")) + assign(1, "Alpha"),
    event("off", "ben", clock("06:01")) + list,
    event("repaired", "T1", clock("09:30")) + list,
    event("on", "ana", clock("09:28")) + list,
    event("on", "cora", clock("09:35")),
  ]

  notices = [
    `{"type":"opened","seq":1,"ticket":1,"device":"ana","kind":"customer","status":"out","callers":1,"customers":1}`,
    `{"type":"assigned","seq":2,"ticket":1,"device":"ana","kind":"customer","status":"out","callers":1,"customers":1,"crew":"Alpha"}`,
    `{"type":"revised","seq":3,"ticket":1,"device":"T1","kind":"transformer","status":"out","callers":2,"customers":3,"crew":"Alpha","previous_device":"ana"}`,
    `{"type":"listed","seq":4,"tickets":[{"ticket":1,"device":"T1","kind":"transformer","status":"out","callers":2,"customers":3,"crew":"Alpha","caller_ids":["ana","ben"]}]}`,
    `{"type":"revised","seq":5,"ticket":1,"device":"T1","kind":"transformer","status":"checking","callers":2,"customers":3,"unconfirmed_branches":1,"crew":"Alpha"}`,
    `{"type":"listed","seq":6,"tickets":[{"ticket":1,"device":"T1","kind":"transformer","status":"checking","callers":2,"customers":3,"unconfirmed_branches":1,"crew":"Alpha","caller_ids":["ana","ben"]}]}`,
    `{"type":"revised","seq":7,"ticket":1,"device":"T1","kind":"transformer","status":"checking","callers":1,"customers":3,"unconfirmed_branches":1,"crew":"Alpha"}`,
    `{"type":"listed","seq":8,"tickets":[{"ticket":1,"device":"T1","kind":"transformer","status":"checking","callers":1,"customers":3,"unconfirmed_branches":1,"crew":"Alpha","caller_ids":["ben"]}]}`,
    `{"type":"unheard","seq":9,"branch":"T1","customers":["ben"]}`,
    `{"type":"closed","seq":10,"ticket":1,"device":"T1","crew":"Alpha","outcome":"restored","see":[]}`,
  ]

  with_tool(() => expect_run(input, notices))
}

test "a dark branch isn't blamed for a caller if it has had power since their call" with scenarios {
  input = [
    event("off", "ben", clock("06:00")) + assign(1, "Alpha"),
    event("repaired", "T1", clock("09:30")) + list,
    event("live", "T1", clock("09:29")) + list,
    event("off", "ana", clock("09:35")) + list,
    event("off", "cora", clock("09:36")) + list,
  ]

  notices = [
    `{"type":"opened","seq":1,"ticket":1,"device":"ben","kind":"customer","status":"out","callers":1,"customers":1}`,
    `{"type":"assigned","seq":2,"ticket":1,"device":"ben","kind":"customer","status":"out","callers":1,"customers":1,"crew":"Alpha"}`,
    `{"type":"revised","seq":3,"ticket":1,"device":"T1","kind":"transformer","status":"checking","callers":1,"customers":3,"unconfirmed_branches":1,"crew":"Alpha","previous_device":"ben"}`,
    `{"type":"listed","seq":4,"tickets":[{"ticket":1,"device":"T1","kind":"transformer","status":"checking","callers":1,"customers":3,"unconfirmed_branches":1,"crew":"Alpha","caller_ids":["ben"]}]}`,
    `{"type":"listed","seq":5,"tickets":[{"ticket":1,"device":"T1","kind":"transformer","status":"checking","callers":1,"customers":3,"unconfirmed_branches":1,"crew":"Alpha","caller_ids":["ben"]}]}`,
    `{"type":"opened","seq":6,"ticket":2,"device":"ana","kind":"customer","status":"out","callers":1,"customers":1}`,
    `{"type":"revised","seq":7,"ticket":1,"device":"T1","kind":"transformer","status":"checking","callers":1,"customers":2,"unconfirmed_branches":1,"crew":"Alpha"}`,
    `{"type":"listed","seq":8,"tickets":[{"ticket":1,"device":"T1","kind":"transformer","status":"checking","callers":1,"customers":2,"unconfirmed_branches":1,"crew":"Alpha","caller_ids":["ben"]},{"ticket":2,"device":"ana","kind":"customer","status":"out","callers":1,"customers":1,"caller_ids":["ana"]}]}`,
    `{"type":"opened","seq":9,"ticket":3,"device":"ben","kind":"customer","status":"out","callers":1,"customers":1}`,
    `{"type":"revised","seq":10,"ticket":1,"device":"T1","kind":"transformer","status":"out","callers":2,"customers":2,"unconfirmed_branches":1,"crew":"Alpha"}`,
    `{"type":"closed","seq":11,"ticket":2,"device":"ana","outcome":"merged","see":[1]}`,
    `{"type":"listed","seq":12,"tickets":[{"ticket":1,"device":"T1","kind":"transformer","status":"out","callers":2,"customers":2,"unconfirmed_branches":1,"crew":"Alpha","caller_ids":["ana","cora"]},{"ticket":3,"device":"ben","kind":"customer","status":"out","callers":1,"customers":1,"caller_ids":["ben"]}]}`,
  ]

  with_tool(() => expect_run(input, notices))
}
