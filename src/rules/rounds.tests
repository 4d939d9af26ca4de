// A branch is checked in rounds, until it reports power or has stayed silent through them all.
import server/scenarios { start_command, wait }
import ../main { command, gist, start_repaired, with_tool }
import ../network { Id }
import ../samples { clock, event }
import ../sorter { Desk, one_question }
import ../storms { Storm, storm_end }

// The customers' side of the checks: when each one reached them, and who has answered.
type Phones { received: List<(Id, Duration)> = [], answered: Set<Id> = Set() }

// Works once, and holds each branch that runs out of checks to what its customers have seen.
fn Phones.watch(self, edit desk: Desk, uptime: Duration) {
  before = copy desk.known().doubts
  desk.check(uptime)
  sampling = desk.sampling()
  for branch, doubt in desk.known().doubts {
    if not doubt.is_given_up or before.get(branch)?.is_given_up == true { continue }
    overdue = @received.filter(((customer, at)) => {
      (customer == branch or desk.known().power.grid.places[customer].parent == branch)
        and at + sampling.wait <= uptime
    })

    expect overdue.size >= sampling.rounds
    expect overdue.any(((customer, _)) => not @answered.has(customer))
  }
}

// Some of those who are asked say that they're still out.
fn Phones.receive(edit self, edit desk: Desk, uptime: Duration, edit storm: Storm) {
  for name in desk.print(uptime) {
    customer = desk.place(name)
    expect not @answered.has(customer)
    @received.push((customer, uptime))
    if storm.below(4) == 0 {
      @answered.add(customer)
      expect desk.read(event("off", name, storm_end), storm_end)
    }
  }
}

test "an answer from each branch closes a repaired ticket" with scenarios {
  with_tool(() => {
    process = start_repaired()
    wait(2500ms)
    process.type_text(event("on", "ana", clock("00:31")) + event("on", "eva", clock("00:31")))
    wait(1h)
    expect gist(process.stdout()) == [
      "opened 1 F1 out",
      "assigned 1 F1 out Alpha",
      "revised 1 F1 checking Alpha",
      "check 1 ana",
      "check 1 dan",
      "unheard T2",
      "closed 1 F1 Alpha restored []",
    ]
  })
}

test "silence brings more checks, and then a ticket that only word of power closes" with scenarios {
  with_tool(() => {
    process = start_repaired("--sample 1 --wait 1m")
    wait(5s)
    process.type_text(event("on", "ana", clock("00:31")))
    wait(170s)
    expect gist(process.stdout())[3..]
      == ["check 1 ana", "check 1 dan", "revised 1 F1 checking Alpha", "check 1 eva", "check 1 fe"]
    wait(48h)
    expect gist(process.stdout())[8..] == ["opened 2 T2 out", "closed 1 F1 Alpha narrowed [2]"]
    process.type_text(event("live", "T2", clock("01:30")))
    wait(1s)
    expect gist(process.stdout())[10..] == ["unheard T2", "closed 2 T2 restored []"]
  })
}

test "if nobody at all answers, the ticket reopens with its crew" with scenarios {
  with_tool(() => {
    process = start_repaired("--rounds 1 --wait 1m")
    wait(5m)
    expect gist(process.stdout())[7..] == [
      "opened 2 T1 out",
      "revised 1 F1 checking Alpha",
      "revised 1 F1 out Alpha",
      "closed 2 T1 merged [1]",
    ]
  })
}

test "a round that was answered isn't a silent one" {
  var desk = Desk.new(one_question)
  desk.tell("repaired T1 00:30")
  expect desk.work([1s]) == "ana"
  desk.tell(each("off ana 00:30", "off ana 00:31"))
  expect desk.work([2s, 61s]) == "ben" and not desk.blames("T1")
  expect desk.work([62s]) == "" and desk.blames("T1")
}

test "the wait for an answer begins when the check is printed" {
  var desk = Desk.new(one_question)
  desk.tell("repaired T1 00:30")
  for uptime in [1s, 10m] { desk.check(uptime) }
  expect desk.print(20m) == ["ana"]
  expect desk.work([20m + 59s]) == "" and not desk.blames("T1")
  expect desk.work([21m]) == "" and desk.blames("T1")
}

test "time that the worker was down isn't taken for silence" with scenarios {
  with_tool(() => {
    first = start_repaired("--sample 1 --wait 2m")
    wait(90s)
    first.signal(:term)
    wait(5h)
    second = start_command("{command} --sample 1 --wait 2m")
    wait(110s)
    expect second.stdout() == ""
    wait(15s)
    expect gist(second.stdout()) == ["check 1 ben", "check 1 eva"]
  })
}

test "on any network, checks end, and only those that went unanswered count as silence" (
  seed: u64,
) {
  var storm = Storm.new(seed), phones = Phones {}, uptime = 0s
  var desk = storm.desk(storm.short_rounds())
  for index in 0..30 {
    if storm.below(3) == 0 { expect desk.read(storm.line(), storm_end) }

    uptime += 20s * storm.below(5)
    phones.watch(edit desk, uptime)
    uptime += 20s * storm.below(3)
    if storm.below(3) > 0 { phones.receive(edit desk, uptime, edit storm) }
  }

  // From here on it's woken only by the printer, or when it asks to be, as in the worker.
  for _ in 0..100 {
    if desk.outbox().waiting.is_empty() { uptime = max(uptime, desk.next_due(uptime) else break) }

    phones.receive(edit desk, uptime, edit storm)
    phones.watch(edit desk, uptime)
  }

  expect desk.next_due(uptime) is none
  expect not desk.tickets().any((cause, _) => cause.is_repair())
}
