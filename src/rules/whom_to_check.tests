// Who gets a routine check is decided as it's sent, by all the reports until then.
import server/scenarios { start_command, wait }
import ../checks { Sampling }
import ../main { command, gist, with_tool }
import ../network { Id }
import ../samples { clock, event }
import ../sorter { Desk, one_question, two_questions }
import ../storms { Storm, storm_end }

// Whether a ticket has the customer as a branch of their own, or as a caller who waits for no
// repair.
fn Desk.suspects(self, customer: Id) -> Bool {
  @tickets().any((cause, ticket) => {
    ticket.group.branches.has(customer)
      or ticket.group.callers.has(customer) and not cause.is_repair()
  })
}

test "a branch is checked even if all its customers have tickets from before its repair" {
  var desk = Desk.new()
  desk.tell("off jun 00:10, live T4 00:11, repaired T4 00:30")
  expect desk.work([1m, 2m, 3m]) == "jun jun jun" and not desk.blames("T4")
  expect desk.work([4m]) == "" and desk.blames("T4")
}

test "a branch waits its turn while its only customer is asked about their own wire" {
  var desk = Desk.new(one_question)
  desk.tell("repaired jun 00:30, repaired T4 00:30")
  expect desk.work([1s, 2s]) == "jun"
  expect desk.work([61s]) == "jun" and desk.blames("jun")
  expect desk.work([121s]) == "" and desk.blames("T4")
}

test "a report that comes before a round's checks changes who gets them" with scenarios {
  (report, expected) = each(
    (event("on", "cora", clock("06:05")), "check 1 cora"),
    (event("repaired", "ben", clock("09:01")), "check 1 ana, check 2 ben, check 1 cora"),
  )

  with_tool(() => {
    process = start_command("{command} --wait 1s --rounds 1")
    process.type_text(event("off", "ana", clock("06:00")) + event("off", "ben", clock("06:01")))
    process.type_text(event("repaired", "T1", clock("09:00")))
    wait(300ms)
    process.type_text(report)
    wait(1m)
    expect gist(process.stdout()).filter(notice => notice.starts_with("check")).join(", ")
      == expected
  })
}

test "replacing someone uses up no round" {
  var desk = Desk.new(two_questions)
  desk.tell("off ana 06:00, repaired T1 09:00")
  expect desk.work([0s]) == ""
  desk.tell("on cora 06:05")
  expect desk.work([1s, 60s]) == "ben"
  expect desk.work([61s, 120s]) == "cora" and not desk.blames("T1")
  expect desk.work([121s]) == "" and desk.blames("T1")
}

test "the rest of a round goes to a new caller, or to nobody if the others are all passed over" {
  (reports, expected) =
    each(("off cora 00:20", "cora"), ("off ben 00:01, off cora 00:01, live T1 00:02", ""))
  var desk = Desk.new()
  desk.tell("repaired T1 00:30")
  expect desk.work([1s]) == "ana"
  desk.tell(reports)
  expect desk.work([2s, 3s, 60s]) == expected
}

test "nobody is chosen for a routine check while the printer is busy" {
  var desk = Desk.new()
  desk.tell("off ana 06:00, off ben 06:01, repaired T1 09:00")
  desk.check(0s)
  desk.mark_printing()
  desk.check(1s)
  expect desk.next_due(1s) is none
  desk.tell("on cora 06:05")
  expect desk.print(2s).is_empty() and desk.work([2s, 3s]) == "cora"
}

test "on any network, each check goes by all the reports that came before it" (seed: u64) {
  var storm = Storm.new(seed)
  sampling = Sampling { size: 1 + storm.below(3), rounds: 3, wait: 3s }
  var desk = storm.desk(sampling)
  for index in 0..40 {
    expect desk.read(storm.line(), storm_end)
    before = copy desk.surveys()
    name = desk.work([500ms * index])
    for branch, survey in desk.surveys() {
      customer = survey.asked.last() else continue
      if before.get(branch) is some(was)
          and (was.repaired_at, was.asked) == (survey.repaired_at, survey.asked) {
        continue
      }

      expect desk.place(name) == customer
      expect Set.of(survey.asked_this_round).size == survey.asked_this_round.size <= sampling.size
      expect not (desk.known().unexplained_call(customer) is some(at) and at >= survey.repaired_at)
      expect customer == branch or desk.known().doubts.get(customer)?.is_dark() != false
      expect not desk.suspects(customer)
        or desk.known().power.grid.customers_on(branch).all(other => desk.suspects(other))
    }
  }
}
