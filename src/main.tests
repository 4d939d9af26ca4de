// Runs the real main on a simulated machine. The tests here are of starting and stopping, and those
// of each rule are in rules/.
import json
import server/scenarios {
  CommandResult, HostProcess, becomes_true, run_command, start_command, wait, write_file,
}
import ./samples { assign, clock, event, list, village_csv }

pub const command = "village.csv desk"

pub fn with_tool(scene: fn()) {
  scenarios.run(main, autostart: false, files: [("village.csv", village_csv)], scene)
}

pub fn expect_run(input: [Text], notices: [Str], exit_code: Int = 0, options: Str = "") {
  result = run_command("{command} {options}", input: input.join(""))
  expect result.exit_code == exit_code and result.stderr == ""
  expect result.stdout.lines() == notices
}

// The notices so far, each cut down to the values of its main fields.
pub fn gist(output: Str) -> List<Text> {
  output.lines().map(line => {
    notice = json.parse(line) catch e { panic("a notice isn't JSON: {e}") }
    ["type", "ticket", "device", "branch", "status", "customer", "crew", "outcome", "see"]
      .filter(field => line.contains("\"{field}\":"))
      .map(field => "{notice.at(field).json()}".replace("\"", ""))
      .join(" ")
  })
}

// The notices of two runs, as a reader takes them: none twice, and none that a kill cut short.
pub fn without_repeats(interrupted: Str, next: Str) -> Text {
  whole_lines = interrupted.cut_last('\n')
  earlier = if whole_lines.1 is not none { whole_lines.0 } else { "" }
  Set.of(earlier.lines() + next.lines()).keys().join("\n")
}

pub fn crewed_ticket(number: Int, name: Str, crew: Str) -> Text {
  event("off", name, clock("00:01")) + assign(number, crew)
}

// Starts a worker where Alpha has just repaired F1, which ana and dan called about.
pub fn start_repaired(options: Str = "") -> HostProcess {
  process = start_command("{command} {options}")
  process.type_text(event("off", "ana", clock("00:01")) + event("off", "dan", clock("00:01")))
  process.type_text(assign(1, "Alpha") + event("repaired", "F1", clock("00:30")))
  process
}

test "calls become a ticket, which a crew gets and a report of power moves" with scenarios {
  input = [
    event("off", "ana", clock("00:01")),
    event("off", "ben", clock("00:02")),
    event("off", "dan", clock("00:02")),
    assign(1, "Alpha"),
    assign(1, "Bravo"),
    event("on", "dan", clock("00:03")),
    list,
    event("live", "T1", clock("00:04")),
    event("on", "ana", clock("00:05")),
    event("on", "ben", clock("00:05")),
  ]

  with_tool(() => {
    result = run_command(command, input: input.join(""))
    expect result.exit_code == 0 and result.stderr == ""
    expect result.stdout.lines() == [
      `{"type":"opened","seq":1,"ticket":1,"device":"F1","kind":"fuse","status":"out","callers":3,"customers":6}`,
      `{"type":"assigned","seq":2,"ticket":1,"device":"F1","kind":"fuse","status":"out","callers":3,"customers":6,"crew":"Alpha"}`,
      `{"type":"assigned","seq":3,"ticket":1,"device":"F1","kind":"fuse","status":"out","callers":3,"customers":6,"crew":"Bravo","previous_crew":"Alpha"}`,
      `{"type":"revised","seq":4,"ticket":1,"device":"T1","kind":"transformer","status":"out","callers":2,"customers":3,"crew":"Bravo","previous_device":"F1"}`,
      `{"type":"listed","seq":5,"tickets":[{"ticket":1,"device":"T1","kind":"transformer","status":"out","callers":2,"customers":3,"crew":"Bravo","caller_ids":["ana","ben"]}]}`,
      `{"type":"closed","seq":6,"ticket":1,"device":"T1","crew":"Bravo","outcome":"restored","see":[]}`,
    ]
  })
}

test "it doesn't start without a good network" with scenarios {
  with_tool(() => {
    write_file("village.csv", "id,kind,parent\nana,customer,\n")
    expect run_command(command)
      == CommandResult { exit_code: 2, stderr: "outages: village.csv: nothing feeds ana\n" }
    expect run_command(command.replace("village", "town"))
      == CommandResult { exit_code: 2, stderr: "outages: \"town.csv\": no such file or folder\n" }
  })
}

test "tickets are printed as the calls come in, and a signal finishes the work" with scenarios {
  with_tool(() => {
    process = start_command(command)
    process.type_text(event("off", "ana", clock("00:01")))
    expect becomes_true(1s, () => process.stdout().contains(`"device":"ana"`))
    process.type_text(event("off", "ben", clock("00:02")))
    wait(20ms)
    process.signal(:term)
    expect process.wait_for_exit(1s) == 143
    expect process.stdout().contains(`"type":"revised","seq":2,"ticket":1,"device":"T1"`)
  })
}

test "it stops when nobody is left to read the notices" with scenarios {
  with_tool(() => {
    process = start_command(command)
    process.close_output()
    process.type_text(event("off", "ana", clock("00:01")))
    expect process.wait_for_exit(1s) == 3
  })
}

test "two repairs share one pace" with scenarios {
  with_tool(() => {
    process = start_repaired("--pace 10s")
    process.type_text(event("repaired", "F2", clock("00:30")))
    wait(5s)
    for sent in 0..=7 {
      expect process.stdout().count(`"type":"check"`) == sent
      wait(10s)
    }
  })
}

test "no routine check goes out once the input is closed" with scenarios {
  with_tool(() => {
    process = start_repaired("--pace 50ms")
    process.close_input()
    expect process.wait_for_exit(1s) == 0
    expect gist(process.stdout())[2..] == ["revised 1 F1 checking Alpha"]
  })
}

test "checks wait for a repair that's dated ahead, so their answers count" with scenarios {
  with_tool(() => {
    process = start_command("{command} --wait 22s --rounds 1")
    process.type_text(event("off", "ana", clock("06:00")) + event("off", "ben", clock("06:01")))
    process.type_text(event("repaired", "T1", Clock.now() + 20s))
    wait(19900ms)
    expect gist(process.stdout()) == ["opened 1 T1 checking"]
    wait(2s)
    expect gist(process.stdout())[1..] == ["check 1 ana", "check 1 ben"]
    process.type_text(event("off", "ana", Clock.now()) + event("on", "ben", Clock.now()))
    wait(1h)
    expect gist(process.stdout())[3..] == ["opened 2 ana out", "closed 1 T1 narrowed [2]"]
  })
}

type SecondsAhead = Int where -5 <= it <= 60

test "each branch is checked once the clock reaches its own repair, and no sooner" (
  ahead: [SecondsAhead; 4],
  restart_at: SecondsAhead,
) with scenarios {
  branches = [("T1", "ana"), ("eva", "eva"), ("T3", "gil"), ("T4", "jun")]
  with_tool(() => {
    options = "--sample 1 --pace 10ms"
    var process = start_command("{command} {options}"), earlier_output = ""
    start = Clock.now()
    for index, (device, _) in branches {
      process.type_text(event("repaired", device, start + 1s * ahead[index]))
    }

    for second in 0..=60 {
      wait(start + 1s * second + 900ms - Clock.now())
      output = earlier_output + process.stdout()
      expect output.count(`"status":"checking"`) == branches.size
      for index, (_, customer) in branches {
        expect output.contains("\"customer\":\"{customer}\"") == (ahead[index] <= second)
      }

      if second == restart_at {
        process.signal(:term)
        expect process.wait_for_exit(1s) == 143
        (process, earlier_output) = (start_command("{command} {options}"), output)
      }
    }
  })
}

test "a report that comes before a round's checks changes who gets them" with scenarios {
  (report, expected) = each(
    (event("on", "cora", clock("06:05")), "check 1 cora"),
    (event("repaired", "ben", clock("09:01")), "check 1 ana, check 2 ben, check 1 cora"),
  )

  with_tool(() => {
    process = start_command("{command} --wait 1s --rounds 1")
    process.type_text(event("off", "ana", clock("06:00")) + event("off", "ben", clock("06:01")))
    process.type_text(event("repaired", "T1", clock("09:00")))
    wait(300ms)
    process.type_text(report)
    wait(1m)
    expect gist(process.stdout()).filter(notice => notice.starts_with("check")).join(", ")
      == expected
  })
}

test "calls that are renewed after a report of power merge into the ticket that has a crew"
    with scenarios {
  input = [
    event("on", "ben", clock("06:05")),
    event("off", "ana", clock("06:00")),
    list,
    event("off", "dan", clock("06:01")),
    assign(2, "Alpha"),
    assign(2, "Bravo"),
    event("off", "ana", clock("06:30")),
    list,
    event("off", "dan", clock("06:31")),
    list,
    assign(1, "Alpha"),
  ]

  notices = [
    `{"type":"opened","seq":1,"ticket":1,"device":"ana","kind":"customer","status":"out","callers":1,"customers":1}`,
    `{"type":"listed","seq":2,"tickets":[{"ticket":1,"device":"ana","kind":"customer","status":"out","callers":1,"customers":1,"caller_ids":["ana"]}]}`,
    `{"type":"opened","seq":3,"ticket":2,"device":"dan","kind":"customer","status":"out","callers":1,"customers":1}`,
    `{"type":"assigned","seq":4,"ticket":2,"device":"dan","kind":"customer","status":"out","callers":1,"customers":1,"crew":"Alpha"}`,
    `{"type":"assigned","seq":5,"ticket":2,"device":"dan","kind":"customer","status":"out","callers":1,"customers":1,"crew":"Bravo","previous_crew":"Alpha"}`,
    `{"type":"listed","seq":6,"tickets":[{"ticket":1,"device":"ana","kind":"customer","status":"out","callers":1,"customers":1,"caller_ids":["ana"]},{"ticket":2,"device":"dan","kind":"customer","status":"out","callers":1,"customers":1,"crew":"Bravo","caller_ids":["dan"]}]}`,
    `{"type":"revised","seq":7,"ticket":2,"device":"F1","kind":"fuse","status":"out","callers":2,"customers":6,"crew":"Bravo","previous_device":"dan"}`,
    `{"type":"closed","seq":8,"ticket":1,"device":"ana","outcome":"merged","see":[2]}`,
    `{"type":"listed","seq":9,"tickets":[{"ticket":2,"device":"F1","kind":"fuse","status":"out","callers":2,"customers":6,"crew":"Bravo","caller_ids":["ana","dan"]}]}`,
    `{"type":"refused","seq":10,"line":11,"reason":"ticket 1 isn't open"}`,
  ]

  with_tool(() => expect_run(input, notices, exit_code: 1))
}
