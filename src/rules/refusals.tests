// A line that isn't right is refused aloud, and changes nothing.
import server/scenarios { run_command }
import ../evidence { Facts }
import ../main { command, expect_run, with_tool }
import ../samples { assign, clock, event, list, why, withdraw }
import ../sorter { Desk }

const far_future = Moment.from_seconds(32498402400)  // 06:00 on 1 November 2999.

test "a bad line is refused aloud, and the rest still count" with scenarios {
  input = [
    event("off", "zed", clock("00:01")),
    event("off", "T1", clock("00:01")),
    event("live", "T9", clock("00:01")),
    "\n",
    event("on", "ana", clock("06:00") + 24h * 365),
    assign(7, "Alpha"),
    assign(7, " "),
    `{"type":"off","customer":"ana"}` + "\n",
    event("off", "ana", clock("00:01")),
  ]

  with_tool(() => {
    result = run_command(command, input: input.join(""))
    expect result.exit_code == 1
    expect result.stdout.lines() == [
      `{"type":"refused","seq":1,"line":1,"reason":"the network has no customer zed"}`,
      `{"type":"refused","seq":2,"line":2,"reason":"the network has no customer T1"}`,
      `{"type":"refused","seq":3,"line":3,"reason":"the network has no device T9"}`,
      `{"type":"refused","seq":4,"line":5,"reason":"2027-10-31T22:00:00.000Z is in the future"}`,
      `{"type":"refused","seq":5,"line":6,"reason":"ticket 7 isn't open"}`,
      `{"type":"refused","seq":6,"line":7,"reason":"\"crew\": can't be blank"}`,
      `{"type":"refused","seq":7,"line":8,"reason":"\"at\": is needed"}`,
      `{"type":"opened","seq":8,"ticket":1,"device":"ana","kind":"customer","status":"out","callers":1,"customers":1}`,
    ]
  })
}

test "any report may be a minute ahead of the clock, and no more" {
  kind = each("off", "on", "live", "repaired")
  var desk = Desk.new()
  expect not desk.read(event(kind, "ana", clock("00:01") + 1ms), clock("00:00"))
  expect desk.known().facts() == Facts {}
  expect desk.read(event(kind, "ana", clock("00:01")), clock("00:00"))
}

test "a damaged line is refused or read, and never a panic" (position: u8, new_byte: u8?) {
  var desk = Desk.new()
  var line = copy event("off", "ana", clock("00:01")).bytes
  index = Int(position) % line.size
  if new_byte is some(byte) { line[index] = byte } else { line.truncate(index) }
  is_read = desk.read(line, clock("00:02"))
  expect desk.outbox().text().contains("refused") == not is_read
}

test "why is refused like an assignment, and a withdrawal like its report" with scenarios {
  input = [
    event("off", "ana", clock("06:00")),
    why(2),
    withdraw(event("off", "T1", clock("06:00"))),
    withdraw(event("repaired", "F9", clock("06:00"))),
    withdraw(event("off", "ana", far_future)),
    list,
  ]

  notices = [
    `{"type":"opened","seq":1,"ticket":1,"device":"ana","kind":"customer","status":"out","callers":1,"customers":1}`,
    `{"type":"refused","seq":2,"line":2,"reason":"ticket 2 isn't open"}`,
    `{"type":"refused","seq":3,"line":3,"reason":"the network has no customer T1"}`,
    `{"type":"refused","seq":4,"line":4,"reason":"the network has no device F9"}`,
    `{"type":"refused","seq":5,"line":5,"reason":"2999-10-31T22:00:00.000Z is in the future"}`,
    `{"type":"listed","seq":6,"tickets":[{"ticket":1,"device":"ana","kind":"customer","status":"out","callers":1,"customers":1,"caller_ids":["ana"]}]}`,
  ]

  with_tool(() => expect_run(input, notices, exit_code: 1))
}

test "a withdrawal is refused in the same words as its report" with scenarios {
  input = [
    event("on", "T1", far_future),
    withdraw(event("on", "T1", far_future)),
    event("live", "zed", far_future),
    withdraw(event("live", "zed", far_future)),
    event("repaired", "ana", far_future),
    withdraw(event("repaired", "ana", far_future)),
    list,
  ]

  notices = [
    `{"type":"refused","seq":1,"line":1,"reason":"the network has no customer T1"}`,
    `{"type":"refused","seq":2,"line":2,"reason":"the network has no customer T1"}`,
    `{"type":"refused","seq":3,"line":3,"reason":"the network has no device zed"}`,
    `{"type":"refused","seq":4,"line":4,"reason":"the network has no device zed"}`,
    `{"type":"refused","seq":5,"line":5,"reason":"2999-10-31T22:00:00.000Z is in the future"}`,
    `{"type":"refused","seq":6,"line":6,"reason":"2999-10-31T22:00:00.000Z is in the future"}`,
    `{"type":"listed","seq":7,"tickets":[]}`,
  ]

  with_tool(() => expect_run(input, notices, exit_code: 1))
}

test "a withdrawal that's refused withdraws nothing" {
  line = each(
    withdraw(event(each("off", "on", "live", "repaired"), "ana", clock("00:01") + 1ms)),
    withdraw(event("on", "T1", clock("00:00"))),
    withdraw(event("on", "ana", clock("00:00"))).replace("customer", "device"),
    withdraw(event("live", "ana", clock("00:00"))).replace("device", "customer"),
    withdraw(assign(1, "Alpha")),
    `{"type":"withdraw"}`,
  )

  var desk = Desk.new()
  expect not desk.read(line, clock("00:00"))
  expect desk.known().facts() == Facts {}
}
