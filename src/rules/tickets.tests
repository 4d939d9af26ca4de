// Calls become tickets, which move and merge as more is reported.
import server/scenarios { run_command }
import ../main { command, expect_run, with_tool }
import ../samples { assign, clock, event, list }

test "calls become a ticket, which a crew gets and a report of power moves" with scenarios {
  input = [
    event("off", "ana", clock("00:01")),
    event("off", "ben", clock("00:02")),
    event("off", "dan", clock("00:02")),
    assign(1, "Alpha"),
    assign(1, "Bravo"),
    event("on", "dan", clock("00:03")),
    list,
    event("live", "T1", clock("00:04")),
    event("on", "ana", clock("00:05")),
    event("on", "ben", clock("00:05")),
  ]

  with_tool(() => {
    result = run_command(command, input: input.join(""))
    expect result.exit_code == 0 and result.stderr == ""
    expect result.stdout.lines() == [
      `{"type":"opened","seq":1,"ticket":1,"device":"F1","kind":"fuse","status":"out","callers":3,"customers":6}`,
      `{"type":"assigned","seq":2,"ticket":1,"device":"F1","kind":"fuse","status":"out","callers":3,"customers":6,"crew":"Alpha"}`,
      `{"type":"assigned","seq":3,"ticket":1,"device":"F1","kind":"fuse","status":"out","callers":3,"customers":6,"crew":"Bravo","previous_crew":"Alpha"}`,
      `{"type":"revised","seq":4,"ticket":1,"device":"T1","kind":"transformer","status":"out","callers":2,"customers":3,"crew":"Bravo","previous_device":"F1"}`,
      `{"type":"listed","seq":5,"tickets":[{"ticket":1,"device":"T1","kind":"transformer","status":"out","callers":2,"customers":3,"crew":"Bravo","caller_ids":["ana","ben"]}]}`,
      `{"type":"closed","seq":6,"ticket":1,"device":"T1","crew":"Bravo","outcome":"restored","see":[]}`,
    ]
  })
}

test "calls that are renewed after a report of power merge into the ticket that has a crew"
    with scenarios {
  input = [
    event("on", "ben", clock("06:05")),
    event("off", "ana", clock("06:00")),
    list,
    event("off", "dan", clock("06:01")),
    assign(2, "Alpha"),
    assign(2, "Bravo"),
    event("off", "ana", clock("06:30")),
    list,
    event("off", "dan", clock("06:31")),
    list,
    assign(1, "Alpha"),
  ]

  notices = [
    `{"type":"opened","seq":1,"ticket":1,"device":"ana","kind":"customer","status":"out","callers":1,"customers":1}`,
    `{"type":"listed","seq":2,"tickets":[{"ticket":1,"device":"ana","kind":"customer","status":"out","callers":1,"customers":1,"caller_ids":["ana"]}]}`,
    `{"type":"opened","seq":3,"ticket":2,"device":"dan","kind":"customer","status":"out","callers":1,"customers":1}`,
    `{"type":"assigned","seq":4,"ticket":2,"device":"dan","kind":"customer","status":"out","callers":1,"customers":1,"crew":"Alpha"}`,
    `{"type":"assigned","seq":5,"ticket":2,"device":"dan","kind":"customer","status":"out","callers":1,"customers":1,"crew":"Bravo","previous_crew":"Alpha"}`,
    `{"type":"listed","seq":6,"tickets":[{"ticket":1,"device":"ana","kind":"customer","status":"out","callers":1,"customers":1,"caller_ids":["ana"]},{"ticket":2,"device":"dan","kind":"customer","status":"out","callers":1,"customers":1,"crew":"Bravo","caller_ids":["dan"]}]}`,
    `{"type":"revised","seq":7,"ticket":2,"device":"F1","kind":"fuse","status":"out","callers":2,"customers":6,"crew":"Bravo","previous_device":"dan"}`,
    `{"type":"closed","seq":8,"ticket":1,"device":"ana","outcome":"merged","see":[2]}`,
    `{"type":"listed","seq":9,"tickets":[{"ticket":2,"device":"F1","kind":"fuse","status":"out","callers":2,"customers":6,"crew":"Bravo","caller_ids":["ana","dan"]}]}`,
    `{"type":"refused","seq":10,"line":11,"reason":"ticket 1 isn't open"}`,
  ]

  with_tool(() => expect_run(input, notices, exit_code: 1))
}
