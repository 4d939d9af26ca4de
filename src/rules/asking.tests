// Everyone whom an `ask` names gets a check, and that changes no ticket or round.
import server/scenarios { run_command, start_command, wait }
import ../main { command, expect_run, gist, start_repaired, with_tool, without_repeats }
import ../notices { Notice, Question, RefusedLine }
import ../samples { ask, assign, clock, event, list, why }
import ../sorter { Desk, two_questions }
import ../storms { Storm, storm_end }

fn Desk.question_at(edit self, uptime: Duration) -> Question {
  @check(uptime)
  some(:check(question)) = copy @outbox().waiting.last() else panic("a check is due")
  _ = @print(uptime)
  question
}

// Sends all the checks that are due, and returns the notices that no `ask` or `list` called for.
fn Desk.unrequested_notices(edit self, uptime: Duration) -> List<Notice> {
  var notices = List<Notice>()
  loop {
    @check(uptime)
    if @outbox().waiting.is_empty() { return notices }
    notices.append(@outbox().waiting.filter(notice => {
      notice is not :listed(_) and not (notice is :check(question) and question.requested == true)
    }))

    _ = @print(uptime)
  }
}

test "a caller is asked even if the input ends straight after the line" with scenarios {
  input = [event("off", "ana", clock("06:00")), ask("ana")]

  notices = [
    `{"type":"opened","seq":1,"ticket":1,"device":"ana","kind":"customer","status":"out","callers":1,"customers":1}`,
    `{"type":"check","seq":2,"ticket":1,"customer":"ana","requested":true}`,
  ]

  with_tool(() => expect_run(input, notices))
}

test "someone who never called is asked with no ticket, and once for two mentions" with scenarios {
  input = [
    event("off", "ana", clock("06:00")),
    list,
    event("off", "dan", clock("06:02")),
    assign(1, "Alpha"),
    ask("ben ben"),
  ]

  notices = [
    `{"type":"opened","seq":1,"ticket":1,"device":"ana","kind":"customer","status":"out","callers":1,"customers":1}`,
    `{"type":"listed","seq":2,"tickets":[{"ticket":1,"device":"ana","kind":"customer","status":"out","callers":1,"customers":1,"caller_ids":["ana"]}]}`,
    `{"type":"revised","seq":3,"ticket":1,"device":"F1","kind":"fuse","status":"out","callers":2,"customers":6,"previous_device":"ana"}`,
    `{"type":"assigned","seq":4,"ticket":1,"device":"F1","kind":"fuse","status":"out","callers":2,"customers":6,"crew":"Alpha"}`,
    `{"type":"check","seq":5,"customer":"ben","requested":true}`,
  ]

  with_tool(() => expect_run(input, notices))
}

test "a name gets one check for each ask that it's in" with scenarios {
  input = [event("off", "ana", clock("06:00")), ask("jun ana jun"), ask("ana gil")]

  notices = [
    `{"type":"opened","seq":1,"ticket":1,"device":"ana","kind":"customer","status":"out","callers":1,"customers":1}`,
    `{"type":"check","seq":2,"customer":"jun","requested":true}`,
    `{"type":"check","seq":3,"ticket":1,"customer":"ana","requested":true}`,
    `{"type":"check","seq":4,"ticket":1,"customer":"ana","requested":true}`,
    `{"type":"check","seq":5,"customer":"gil","requested":true}`,
  ]

  with_tool(() => expect_run(input, notices, options: "--pace 50ms"))
}

test "a caller who was let go can be asked, and their answer is an ordinary call" with scenarios {
  input = [
    event("repaired", "T1", clock("09:00")),
    list,
    event("off", "ana", clock("06:00")),
    list,
    event("on", "ben", clock("09:05")),
    ask("ana"),
  ]

  notices = [
    `{"type":"opened","seq":1,"ticket":1,"device":"T1","kind":"transformer","status":"checking","callers":0,"customers":3,"unconfirmed_branches":1}`,
    `{"type":"listed","seq":2,"tickets":[{"ticket":1,"device":"T1","kind":"transformer","status":"checking","callers":0,"customers":3,"unconfirmed_branches":1,"caller_ids":[]}]}`,
    `{"type":"revised","seq":3,"ticket":1,"device":"T1","kind":"transformer","status":"checking","callers":1,"customers":3,"unconfirmed_branches":1}`,
    `{"type":"listed","seq":4,"tickets":[{"ticket":1,"device":"T1","kind":"transformer","status":"checking","callers":1,"customers":3,"unconfirmed_branches":1,"caller_ids":["ana"]}]}`,
    `{"type":"unheard","seq":5,"branch":"T1","customers":["ana"]}`,
    `{"type":"closed","seq":6,"ticket":1,"device":"T1","outcome":"restored","see":[]}`,
    `{"type":"check","seq":7,"customer":"ana","requested":true}`,
  ]

  next_input = [event("off", "ana", clock("09:20")), list]

  next_notices = [
    `{"type":"opened","seq":8,"ticket":2,"device":"ana","kind":"customer","status":"out","callers":1,"customers":1}`,
    `{"type":"listed","seq":9,"tickets":[{"ticket":2,"device":"ana","kind":"customer","status":"out","callers":1,"customers":1,"caller_ids":["ana"]}]}`,
  ]

  with_tool(() => {
    expect_run(input, notices)
    expect_run(next_input, next_notices)
  })
}

test "a sender whom why names can be asked" with scenarios {
  input = [
    event("off", "ana", clock("06:00")),
    list,
    event("on", "cora", clock("06:10")),
    why(1),
    ask("cora"),
  ]

  notices = [
    `{"type":"opened","seq":1,"ticket":1,"device":"ana","kind":"customer","status":"out","callers":1,"customers":1}`,
    `{"type":"listed","seq":2,"tickets":[{"ticket":1,"device":"ana","kind":"customer","status":"out","callers":1,"customers":1,"caller_ids":["ana"]}]}`,
    `{"type":"explained","seq":3,"ticket":1,"cleared":"T1","total":1,"reports":[{"report":"on","customer":"cora","at":"2026-10-31T22:10:00.000Z"}]}`,
    `{"type":"check","seq":4,"customer":"cora","requested":true}`,
  ]

  with_tool(() => expect_run(input, notices))
}

test "a requested check names the ticket that lists the caller when it goes out" {
  var desk = Desk.new()
  desk.tell("off ana 00:01")
  desk.request("ana jun cora")
  desk.tell("on ana 00:02, off jun 00:02, repaired T1 00:03")

  // Ticket 2 is T1's. It counts ana and cora, but neither is its caller.
  expect desk.question_at(1s) == Question { ticket: none, customer: "ana", requested: true }
  expect desk.question_at(2s) == Question { ticket: 3, customer: "jun", requested: true }
  expect desk.question_at(3s) == Question { ticket: none, customer: "cora", requested: true }
}

test "an ask is refused for its first unknown name, or for having none" with scenarios {
  input = [ask("ana T1 zed"), ask(""), list]

  notices = [
    `{"type":"refused","seq":1,"line":1,"reason":"the network has no customer T1"}`,
    `{"type":"refused","seq":2,"line":2,"reason":"nobody to ask"}`,
    `{"type":"listed","seq":3,"tickets":[]}`,
  ]

  with_tool(() => expect_run(input, notices, exit_code: 1))
}

test "an ask that's refused asks nobody, and revises no ticket" {
  (line, reason) = each(
    (ask("ana zed T1"), "the network has no customer zed"),
    (ask("ana T1 zed"), "the network has no customer T1"),
    (ask(""), "nobody to ask"),
    (`{"type":"ask"}` + "\n", `"customers": is needed`),
  )

  var desk = Desk.new()
  desk.tell("off ana 00:01")
  expect not desk.read(line, clock("00:01"))
  expect desk.outbox().waiting == [:refused(RefusedLine { line: 2, reason })]
  expect desk.work([1s, 2s]) == ""
}

test "requested checks go in the order named, at the pace, and ahead of routine ones" {
  var desk = Desk.new()
  desk.tell("repaired T1 00:30")
  expect desk.work([1s]) == "ana"
  desk.request("jun ben jun dan")
  desk.request("jun")
  expect desk.work([1999ms]) == "" and desk.next_due(1999ms) == 2s
  expect desk.work([2s, 2s, 2999ms]) == "jun"
  expect desk.work([3s, 4s, 5s, 6s, 7s]) == "ben dan jun ben"
}

test "with the input closed, requested checks keep to the pace, and the rounds stand still"
    with scenarios {
  with_tool(() => {
    process = start_repaired("--sample 1 --rounds 1 --wait 15s --pace 10s")
    wait(15s)
    process.type_text(ask("jun dan gil"))
    process.close_input()
    for sent in 1..=3 {
      expect process.stdout().count(`"type":"check"`) == sent
      wait(if sent < 3 { 10s } else { 6s })
    }

    expect process.wait_for_exit(1s) == 0
    expect gist(process.stdout())[3..] == ["check 1 ana", "check jun", "check 1 dan", "check gil"]
  })
}

test "a signal doesn't wait for requested checks, and the next run repeats none" with scenarios {
  with_tool(() => {
    first = start_command("{command} --pace 8s")
    first.type_text(ask("jun dan gil"))
    if each(false, true) { first.close_input() }
    wait(9s)
    first.signal(:term)
    expect first.wait_for_exit(1s) == 143
    expect gist(first.stdout()) == ["check jun"] and first.stderr() == ""
    expect gist(run_command(command).stdout) == ["check dan", "check gil"]
  })
}

test "the next run sends the requested checks that a signal left, ahead of newer ones"
    with scenarios {
  with_tool(() => {
    first = start_command("{command} --pace 8s")
    first.type_text(ask("jun dan gil ana"))
    wait(9s)
    first.signal(each(:term, :kill))
    wait(11s)
    expect first.stdout().contains("jun") and not first.stdout().contains("gil")
    next = run_command(command, input: event("off", "gil", clock("00:01")) + ask("ben"))
    expect next.exit_code == 0
    expect gist(without_repeats(first.stdout(), next.stdout))
        .filter(line => line != "opened 1 gil out")
      == ["check jun", "check dan", "check 1 gil", "check ana", "check ben"]
  })
}

test "requested checks that couldn't be printed come out in the next run" with scenarios {
  with_tool(() => {
    process = start_command(command)
    process.close_output()
    process.type_text(ask("jun dan"))
    expect process.wait_for_exit(2s) == 3
    expect gist(run_command(command).stdout) == ["check jun", "check dan"]
  })
}

test "whatever fails, everyone in an ask that was taken gets one check" with scenarios {
  with_tool(() => {
    // An ask prints no answer, so the listing is what shows that it was taken.
    input = ask("jun dan jun gil") + list
    interrupted = simulate(() => run_command(command, input: input))
    next = run_command(command)
    expect next.exit_code == 0
    notices = gist(without_repeats(interrupted.stdout, next.stdout))
    expect notices.filter(line => line != "listed") == ["check jun", "check dan", "check gil"]
      or notices.is_empty() and interrupted.exit_code != 0
  })
}

test "asking a caller in a repaired ticket leaves it as it was" with scenarios {
  input = [
    event("repaired", "T1", clock("09:00")),
    list,
    event("off", "ana", clock("06:00")),
    ask("ana"),
  ]

  notices = [
    `{"type":"opened","seq":1,"ticket":1,"device":"T1","kind":"transformer","status":"checking","callers":0,"customers":3,"unconfirmed_branches":1}`,
    `{"type":"listed","seq":2,"tickets":[{"ticket":1,"device":"T1","kind":"transformer","status":"checking","callers":0,"customers":3,"unconfirmed_branches":1,"caller_ids":[]}]}`,
    `{"type":"revised","seq":3,"ticket":1,"device":"T1","kind":"transformer","status":"checking","callers":1,"customers":3,"unconfirmed_branches":1}`,
    `{"type":"check","seq":4,"ticket":1,"customer":"ana","requested":true}`,
  ]

  next_input = [list]

  next_notices = [
    `{"type":"listed","seq":5,"tickets":[{"ticket":1,"device":"T1","kind":"transformer","status":"checking","callers":1,"customers":3,"unconfirmed_branches":1,"caller_ids":["ana"]}]}`,
  ]

  with_tool(() => {
    expect_run(input, notices)
    expect_run(next_input, next_notices)
  })
}

test "a requested check neither uses up a round nor restarts its wait" {
  var desk = Desk.new(two_questions)
  desk.tell("repaired T1 00:30")
  expect desk.work([1s]) == "ana"
  desk.request("ana ben")
  expect desk.work([30s, 60s]) == "ana ben"
  expect desk.work([61s]) == "ben"

  // Nor does one that a slow reader hasn't taken yet.
  desk.request("ben")
  for uptime in [100s, 120s] { desk.check(uptime) }
  expect not desk.blames("T1")
  desk.check(121s)
  expect desk.blames("T1") and desk.print(122s) == ["ben"]
}

// There's no pace here, so that a requested check doesn't put off a routine one.
test "on any network, asking changes no ticket and no round, any more than a list does" (
  seed: u64,
) {
  var storm = Storm.new(seed), uptime = 0s
  var asking = storm.desk(storm.short_rounds(), pace: 0s)
  var listing = copy asking
  for index in 0..40 {
    line = if storm.below(3) == 0 { storm.line() } else { "" }
    expect asking.read(line, storm_end)
    expect listing.read(line, storm_end)
    if storm.below(2) == 0 {
      asking.request("c{storm.below(5)} c{storm.below(5)}")
      expect listing.read(list, storm_end)
    }

    uptime += 20s * storm.below(3)
    expect asking.unrequested_notices(uptime) == listing.unrequested_notices(uptime)
  }
}
