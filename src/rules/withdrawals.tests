// A withdrawn report might never have been sent.
import server/scenarios { run_command }
import ../main { command, crewed_ticket, expect_run, with_tool }
import ../samples { assign, clock, event, list, why, withdraw }
import ../sorter { Desk, two_questions }
import ../storms { five_storms }

test "withdrawing a mistaken report of power puts a shattered ticket back together" with scenarios {
  input = [
    event("off", "ana", clock("06:00")),
    assign(1, "Alpha"),
    event("off", "ben", clock("06:01")),
    why(1),
    event("off", "dan", clock("06:02")),
    list,
    event("on", "cora", clock("06:10")),
    why(1),
    why(3),
    assign(3, "Bravo"),
    withdraw(event("on", "cora", clock("06:10"))),
    list,
  ]

  notices = [
    `{"type":"opened","seq":1,"ticket":1,"device":"ana","kind":"customer","status":"out","callers":1,"customers":1}`,
    `{"type":"assigned","seq":2,"ticket":1,"device":"ana","kind":"customer","status":"out","callers":1,"customers":1,"crew":"Alpha"}`,
    `{"type":"revised","seq":3,"ticket":1,"device":"T1","kind":"transformer","status":"out","callers":2,"customers":3,"crew":"Alpha","previous_device":"ana"}`,
    `{"type":"explained","seq":4,"ticket":1,"total":0,"reports":[]}`,
    `{"type":"revised","seq":5,"ticket":1,"device":"F1","kind":"fuse","status":"out","callers":3,"customers":6,"crew":"Alpha","previous_device":"T1"}`,
    `{"type":"listed","seq":6,"tickets":[{"ticket":1,"device":"F1","kind":"fuse","status":"out","callers":3,"customers":6,"crew":"Alpha","caller_ids":["ana","ben","dan"]}]}`,
    `{"type":"opened","seq":7,"ticket":2,"device":"ben","kind":"customer","status":"out","callers":1,"customers":1}`,
    `{"type":"opened","seq":8,"ticket":3,"device":"dan","kind":"customer","status":"out","callers":1,"customers":1}`,
    `{"type":"revised","seq":9,"ticket":1,"device":"ana","kind":"customer","status":"out","callers":1,"customers":1,"crew":"Alpha","previous_device":"F1"}`,
    `{"type":"explained","seq":10,"ticket":1,"cleared":"T1","total":1,"reports":[{"report":"on","customer":"cora","at":"2026-10-31T22:10:00.000Z"}]}`,
    `{"type":"explained","seq":11,"ticket":3,"cleared":"F1","total":1,"reports":[{"report":"on","customer":"cora","at":"2026-10-31T22:10:00.000Z"}]}`,
    `{"type":"assigned","seq":12,"ticket":3,"device":"dan","kind":"customer","status":"out","callers":1,"customers":1,"crew":"Bravo"}`,
    `{"type":"withdrawn","seq":13,"report":"on","customer":"cora","at":"2026-10-31T22:10:00.000Z","status":"done"}`,
    `{"type":"revised","seq":14,"ticket":1,"device":"F1","kind":"fuse","status":"out","callers":3,"customers":6,"crew":"Alpha","previous_device":"ana"}`,
    `{"type":"closed","seq":15,"ticket":2,"device":"ben","outcome":"merged","see":[1]}`,
    `{"type":"closed","seq":16,"ticket":3,"device":"dan","crew":"Bravo","outcome":"merged","see":[1]}`,
    `{"type":"listed","seq":17,"tickets":[{"ticket":1,"device":"F1","kind":"fuse","status":"out","callers":3,"customers":6,"crew":"Alpha","caller_ids":["ana","ben","dan"]}]}`,
  ]

  with_tool(() => expect_run(input, notices))
}

test "withdrawing a call leaves the customer's other calls" with scenarios {
  input = [
    event("off", "gil", clock("06:00")),
    assign(1, "Bravo"),
    event("on", "hugo", clock("06:30")),
    event("off", "gil", clock("07:00")),
    why(1),
    event("off", "ines", clock("07:01")),
    list,
    withdraw(event("off", "gil", clock("07:00") + 1s)),
    withdraw(event("off", "gil", clock("07:00"))),
    why(1),
    withdraw(event("off", "gil", clock("06:00"))),
    list,
  ]

  notices = [
    `{"type":"opened","seq":1,"ticket":1,"device":"gil","kind":"customer","status":"out","callers":1,"customers":1}`,
    `{"type":"assigned","seq":2,"ticket":1,"device":"gil","kind":"customer","status":"out","callers":1,"customers":1,"crew":"Bravo"}`,
    `{"type":"explained","seq":3,"ticket":1,"total":0,"reports":[]}`,
    `{"type":"revised","seq":4,"ticket":1,"device":"T3","kind":"transformer","status":"out","callers":2,"customers":3,"crew":"Bravo","previous_device":"gil"}`,
    `{"type":"listed","seq":5,"tickets":[{"ticket":1,"device":"T3","kind":"transformer","status":"out","callers":2,"customers":3,"crew":"Bravo","caller_ids":["gil","ines"]}]}`,
    `{"type":"withdrawn","seq":6,"report":"off","customer":"gil","at":"2026-10-31T23:00:01.000Z","status":"pending"}`,
    `{"type":"withdrawn","seq":7,"report":"off","customer":"gil","at":"2026-10-31T23:00:00.000Z","status":"done"}`,
    `{"type":"opened","seq":8,"ticket":2,"device":"ines","kind":"customer","status":"out","callers":1,"customers":1}`,
    `{"type":"revised","seq":9,"ticket":1,"device":"gil","kind":"customer","status":"out","callers":1,"customers":1,"crew":"Bravo","previous_device":"T3"}`,
    `{"type":"explained","seq":10,"ticket":1,"cleared":"T3","total":1,"reports":[{"report":"on","customer":"hugo","at":"2026-10-31T22:30:00.000Z"}]}`,
    `{"type":"withdrawn","seq":11,"report":"off","customer":"gil","at":"2026-10-31T22:00:00.000Z","status":"done"}`,
    `{"type":"closed","seq":12,"ticket":1,"device":"gil","crew":"Bravo","outcome":"withdrawn","see":[]}`,
    `{"type":"listed","seq":13,"tickets":[{"ticket":2,"device":"ines","kind":"customer","status":"out","callers":1,"customers":1,"caller_ids":["ines"]}]}`,
  ]

  with_tool(() => expect_run(input, notices))
}

test "withdrawing a repair puts its ticket back, or closes it as withdrawn" with scenarios {
  input = [
    event("off", "ana", clock("06:00")),
    assign(1, "Alpha"),
    event("off", "dan", clock("06:02")),
    list,
    event("repaired", "F1", clock("09:00")),
    list,
    event("live", "L1", clock("08:00")),
    why(1),
    event("repaired", "F2", clock("09:10")),
    list,
    withdraw(event("repaired", "F1", clock("09:00"))),
    withdraw(event("repaired", "F2", clock("09:10"))),
    why(1),
    list,
  ]

  notices = [
    `{"type":"opened","seq":1,"ticket":1,"device":"ana","kind":"customer","status":"out","callers":1,"customers":1}`,
    `{"type":"assigned","seq":2,"ticket":1,"device":"ana","kind":"customer","status":"out","callers":1,"customers":1,"crew":"Alpha"}`,
    `{"type":"revised","seq":3,"ticket":1,"device":"F1","kind":"fuse","status":"out","callers":2,"customers":6,"crew":"Alpha","previous_device":"ana"}`,
    `{"type":"listed","seq":4,"tickets":[{"ticket":1,"device":"F1","kind":"fuse","status":"out","callers":2,"customers":6,"crew":"Alpha","caller_ids":["ana","dan"]}]}`,
    `{"type":"revised","seq":5,"ticket":1,"device":"F1","kind":"fuse","status":"checking","callers":2,"customers":6,"unconfirmed_branches":2,"crew":"Alpha"}`,
    `{"type":"listed","seq":6,"tickets":[{"ticket":1,"device":"F1","kind":"fuse","status":"checking","callers":2,"customers":6,"unconfirmed_branches":2,"crew":"Alpha","caller_ids":["ana","dan"]}]}`,
    `{"type":"explained","seq":7,"ticket":1,"total":0,"reports":[]}`,
    `{"type":"opened","seq":8,"ticket":2,"device":"F2","kind":"fuse","status":"checking","callers":0,"customers":4,"unconfirmed_branches":2}`,
    `{"type":"listed","seq":9,"tickets":[{"ticket":1,"device":"F1","kind":"fuse","status":"checking","callers":2,"customers":6,"unconfirmed_branches":2,"crew":"Alpha","caller_ids":["ana","dan"]},{"ticket":2,"device":"F2","kind":"fuse","status":"checking","callers":0,"customers":4,"unconfirmed_branches":2,"caller_ids":[]}]}`,
    `{"type":"withdrawn","seq":10,"report":"repaired","device":"F1","at":"2026-11-01T01:00:00.000Z","status":"done"}`,
    `{"type":"revised","seq":11,"ticket":1,"device":"F1","kind":"fuse","status":"out","callers":2,"customers":6,"crew":"Alpha"}`,
    `{"type":"withdrawn","seq":12,"report":"repaired","device":"F2","at":"2026-11-01T01:10:00.000Z","status":"done"}`,
    `{"type":"closed","seq":13,"ticket":2,"device":"F2","outcome":"withdrawn","see":[]}`,
    `{"type":"explained","seq":14,"ticket":1,"cleared":"L1","total":1,"reports":[{"report":"live","device":"L1","at":"2026-11-01T00:00:00.000Z"}]}`,
    `{"type":"listed","seq":15,"tickets":[{"ticket":1,"device":"F1","kind":"fuse","status":"out","callers":2,"customers":6,"crew":"Alpha","caller_ids":["ana","dan"]}]}`,
  ]

  with_tool(() => expect_run(input, notices))
}

test "withdrawing an answer brings back whoever it let go, in a new ticket" with scenarios {
  input = [
    event("off", "ana", clock("06:00")),
    assign(1, "Alpha"),
    event("off", "ben", clock("06:01")),
    list,
    event("repaired", "T1", clock("09:00")),
    list,
    event("on", "cora", clock("09:05")),
    list,
    withdraw(event("on", "cora", clock("09:05"))),
    event("on", "cora", clock("09:05")),
    list,
    event("on", "ben", clock("09:20")),
    list,
  ]

  notices = [
    `{"type":"opened","seq":1,"ticket":1,"device":"ana","kind":"customer","status":"out","callers":1,"customers":1}`,
    `{"type":"assigned","seq":2,"ticket":1,"device":"ana","kind":"customer","status":"out","callers":1,"customers":1,"crew":"Alpha"}`,
    `{"type":"revised","seq":3,"ticket":1,"device":"T1","kind":"transformer","status":"out","callers":2,"customers":3,"crew":"Alpha","previous_device":"ana"}`,
    `{"type":"listed","seq":4,"tickets":[{"ticket":1,"device":"T1","kind":"transformer","status":"out","callers":2,"customers":3,"crew":"Alpha","caller_ids":["ana","ben"]}]}`,
    `{"type":"revised","seq":5,"ticket":1,"device":"T1","kind":"transformer","status":"checking","callers":2,"customers":3,"unconfirmed_branches":1,"crew":"Alpha"}`,
    `{"type":"listed","seq":6,"tickets":[{"ticket":1,"device":"T1","kind":"transformer","status":"checking","callers":2,"customers":3,"unconfirmed_branches":1,"crew":"Alpha","caller_ids":["ana","ben"]}]}`,
    `{"type":"unheard","seq":7,"branch":"T1","customers":["ana","ben"]}`,
    `{"type":"closed","seq":8,"ticket":1,"device":"T1","crew":"Alpha","outcome":"restored","see":[]}`,
    `{"type":"listed","seq":9,"tickets":[]}`,
    `{"type":"withdrawn","seq":10,"report":"on","customer":"cora","at":"2026-11-01T01:05:00.000Z","status":"done"}`,
    `{"type":"opened","seq":11,"ticket":2,"device":"T1","kind":"transformer","status":"checking","callers":2,"customers":3,"unconfirmed_branches":1}`,
    `{"type":"listed","seq":12,"tickets":[{"ticket":2,"device":"T1","kind":"transformer","status":"checking","callers":2,"customers":3,"unconfirmed_branches":1,"caller_ids":["ana","ben"]}]}`,
    `{"type":"unheard","seq":13,"branch":"T1","customers":["ana"]}`,
    `{"type":"closed","seq":14,"ticket":2,"device":"T1","outcome":"restored","see":[]}`,
    `{"type":"listed","seq":15,"tickets":[]}`,
  ]

  with_tool(() => expect_run(input, notices))
}

test "a withdrawal names a caller whom it lets go, and not one who stays let go" {
  var desk = Desk.new()
  desk.tell("off ana 00:01, off ana 00:02, repaired T1 00:30, on ben 00:31, -off ana 00:02")
  expect desk.outbox().text().count("unheard") == 1
  desk.tell(each("off ana 00:40, -off ana 00:40", "on ana 00:40, -on ana 00:40"))
  expect desk.outbox().text().count("unheard") == 2 and desk.tickets().is_empty()
}

test "a report is shown to the microsecond, and only that instant withdraws it" {
  var desk = Desk.new()
  at = clock("00:02") + 1us
  lines = [
    event("off", "ana", clock("00:01")),
    event("on", "ben", at),
    why(1),
    withdraw(event("on", "ben", clock("00:02"))),
    withdraw(event("on", "ben", at)),
  ]

  for line in lines { expect desk.read(line, at) }
  output = desk.outbox().text()
  expect output.contains(`"at":"2026-10-31T16:02:00.000001Z"}]`)
  expect output.contains(`"at":"2026-10-31T16:02:00.000Z","status":"pending"`)
  expect output.contains(`"at":"2026-10-31T16:02:00.000001Z","status":"done"`)
}

// The lines arrive together, with no turn at the checks between them.
test "a branch that's back in doubt, or has a repair of another time, gets all its rounds afresh" {
  var desk = Desk.new(two_questions)
  desk.tell("repaired T1 00:30")
  expect desk.work([1s, 61s, each(62s, 121s)]) == "ana ben"
  desk.tell(
    each(
      "on cora 00:31, -on cora 00:31",
      "repaired T1 00:40, -repaired T1 00:40",
      "repaired T1 00:20, -repaired T1 00:30",
    )
  )

  expect desk.work([200s, 260s, 319s]) == "ana ben" and not desk.blames("T1")
  expect desk.work([320s]) == "" and desk.blames("T1")
}

test "a branch that was dark by a withdrawn call gets all its rounds afresh" {
  var desk = Desk.new(two_questions)
  desk.tell("repaired T4 00:30")
  expect desk.work([1s, 61s]) == "jun jun"
  desk.tell("off jun 00:31, -off jun 00:31")
  expect desk.work([200s, 260s, 319s]) == "jun jun" and not desk.blames("T4")
}

test "a withdrawal leaves other branches their rounds, and dark if they'd run out" {
  var desk = Desk.new(two_questions)
  desk.tell("repaired T1 00:30, repaired F1 00:30, on cora 00:05, on dan 00:31")
  expect desk.work([1s]) == "ana"
  desk.tell("-repaired F1 00:30, -on ana 00:31")
  expect desk.work([2s, 61s, 120s]) == "ben" and not desk.blames("T1")
  expect desk.work([121s]) == "" and desk.blames("T1")
  desk.tell("-on cora 00:05, -on dan 00:31, off ana 00:32, off ben 00:32, -off ana 00:32")
  expect desk.work([200s]) == "" and desk.blames("T1")
}

test "withdrawing a repair stops its checks, and the next repair doesn't inherit them" {
  var desk = Desk.new(two_questions)
  desk.tell("repaired T1 00:30, on dan 00:31")
  expect desk.work([1s, 61s]) == "ana ben"
  desk.tell("-repaired T1 00:30")
  expect desk.next_due(61s) is none
  if each(false, true) { expect desk.work([121s]) == "" and desk.tickets().is_empty() }

  desk.tell("repaired F1 00:30")
  expect desk.work([200s, 260s, 319s]) == "ana ben" and not desk.blames("T1")
}

test "ended calls and withdrawals outlast a restart" with scenarios {
  first_input = [
    event("off", "ana", clock("06:00")),
    assign(1, "Alpha"),
    event("on", "ana", clock("07:00")),
    withdraw(event("off", "jun", clock("08:00"))),
    event("off", "ana", clock("06:30")),
    list,
  ]

  first_notices = [
    `{"type":"opened","seq":1,"ticket":1,"device":"ana","kind":"customer","status":"out","callers":1,"customers":1}`,
    `{"type":"assigned","seq":2,"ticket":1,"device":"ana","kind":"customer","status":"out","callers":1,"customers":1,"crew":"Alpha"}`,
    `{"type":"closed","seq":3,"ticket":1,"device":"ana","crew":"Alpha","outcome":"restored","see":[]}`,
    `{"type":"withdrawn","seq":4,"report":"off","customer":"jun","at":"2026-11-01T00:00:00.000Z","status":"pending"}`,
    `{"type":"listed","seq":5,"tickets":[]}`,
  ]

  // This is ana's `on` by its other name, and in another time zone.
  in_utc =
    `{"type":"withdraw","report":"live","device":"ana","at":"2026-10-31T23:00:00.000Z"}` + "\n"
  next_input = [
    event("off", "jun", clock("08:00")),
    list,
    in_utc,
    event("on", "ana", clock("07:00")),
    withdraw(event("on", "ana", clock("07:00"))),
    withdraw(event("off", "ana", clock("06:00"))),
    list,
    withdraw(event("off", "ana", clock("06:30"))),
    withdraw(event("off", "jun", clock("08:00"))),
  ]

  next_notices = [
    `{"type":"listed","seq":6,"tickets":[]}`,
    `{"type":"withdrawn","seq":7,"report":"on","customer":"ana","at":"2026-10-31T23:00:00.000Z","status":"done"}`,
    `{"type":"opened","seq":8,"ticket":2,"device":"ana","kind":"customer","status":"out","callers":1,"customers":1}`,
    `{"type":"withdrawn","seq":9,"report":"on","customer":"ana","at":"2026-10-31T23:00:00.000Z","status":"repeated"}`,
    `{"type":"withdrawn","seq":10,"report":"off","customer":"ana","at":"2026-10-31T22:00:00.000Z","status":"done"}`,
    `{"type":"listed","seq":11,"tickets":[{"ticket":2,"device":"ana","kind":"customer","status":"out","callers":1,"customers":1,"caller_ids":["ana"]}]}`,
    `{"type":"withdrawn","seq":12,"report":"off","customer":"ana","at":"2026-10-31T22:30:00.000Z","status":"done"}`,
    `{"type":"closed","seq":13,"ticket":2,"device":"ana","outcome":"withdrawn","see":[]}`,
    `{"type":"withdrawn","seq":14,"report":"off","customer":"jun","at":"2026-11-01T00:00:00.000Z","status":"repeated"}`,
  ]

  with_tool(() => {
    expect_run(first_input, first_notices)
    expect_run(next_input, next_notices)
  })
}

test "whatever fails, a withdrawal is either announced and for good, or didn't happen"
    with scenarios {
  with_tool(() => {
    _ = run_command(command, input: crewed_ticket(1, "ana", "Alpha"))
    call = event("off", "ana", clock("00:01"))
    input = event("on", "ben", clock("00:02")) + why(1) + withdraw(call)
    interrupted = simulate(() => run_command(command, input: input))
    next = run_command(command, input: call + list)
    expect next.exit_code == 0
    output = interrupted.stdout + next.stdout
    is_closed = next.stdout.contains(`"tickets":[]`)
    expect output.contains(`"status":"done"`) == is_closed
    expect output.contains(`"crew":"Alpha","outcome":"withdrawn"`) == is_closed
    expect not output.contains("restored")
  })
}

test "on any network, withdrawn reports leave the same tickets as if they were never sent" (
  seed: u64,
) {
  var storms = five_storms(seed)
  for edit storm in storms {
    // `live` for a customer is written as `on`, so that one report has one line.
    lines = List.filled_by(6 + storm.below(16), _ => {
      storm.line().replace(`"live","device":"c`, `"on","customer":"c`)
    })

    mistakes = lines.filter(_ => storm.below(3) == 0)
    var shuffled = lines + mistakes + mistakes.map(line => withdraw(line))
    storm.shuffle(edit shuffled)
    expect storm.tickets_after(shuffled)
      == storm.tickets_after(lines.filter(line => not mistakes.has(line)))
  }
}
