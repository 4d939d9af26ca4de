import ./samples { minute, report, village }

const pairs = Sampling { size: 2, rounds: 2, wait: 10m }

// ben and fe called, and then the device was repaired.
fn repaired(device: Str) -> Evidence {
  var known = Evidence.new(village())
  for name in ["ben", "fe"] { known.record(report(:outage, name, minute(1))) }
  known.record(report(:repair, device, minute(2)))
  _ = known.settle()
  known
}

// Sends all that's due, and lists who was asked. "T1?" is a branch that has had all its rounds.
fn Surveys.turn(edit self, known: Evidence, now: Duration, sampling: Sampling = pairs) -> Text {
  grid = village()
  var names = @review(known, sampling, now).map(branch => "{grid.name(branch)}?")
  while @send_next(known, sampling, now, minute(60)) is some(check) {
    names.push(grid.name(check.customer))
  }

  names.join(" ")
}

test "branches take turns, callers go first, and silence brings a fresh sample" {
  known = repaired("F1")
  var surveys = Surveys {}
  expect surveys.turn(known, 0s) == "ben fe ana dan"
  expect surveys.next_deadline(pairs) == 10m
  expect surveys.turn(known, 9m) == ""
  expect surveys.turn(known, 10m) == "cora eva ben fe"
  expect surveys.turn(known, 20m) == "T1? T2?"
}

test "a branch that reports power isn't asked again" {
  var known = repaired("F1"), surveys = Surveys {}
  _ = surveys.review(known, pairs, 0s)
  known.record(report(:power, "cora", minute(3)))
  _ = known.settle()
  expect surveys.turn(known, 0s) == "fe dan"
}

test "a round doesn't time out before its messages have gone" {
  known = repaired("T1")
  var surveys = Surveys {}
  _ = surveys.review(known, pairs, 0s)
  expect surveys.turn(known, 5h) == "ben ana"
  expect surveys.next_deadline(pairs) == 5h + 10m
}

test "when all who were asked are still out, the next round starts at once" {
  singles = Sampling { ..pairs, size: 1 }
  var known = repaired("T1"), surveys = Surveys {}
  expect surveys.turn(known, 0s, singles) == "ben"
  known.record(report(:outage, "ben", minute(3)))
  expect surveys.turn(known, 1m, singles) == "ana"
}

test "a second repair starts the rounds again" {
  var known = repaired("T4"), surveys = Surveys {}
  expect surveys.turn(known, 0s) == "jun" and surveys.turn(known, 10m) == "jun"
  known.record(report(:repair, "F2", minute(15)))
  _ = known.settle()
  expect surveys.turn(known, 20m) == "gil jun hugo"
}

test "nobody is asked who has said that they're still out, even while their message was waiting" {
  var known = repaired("T1"), surveys = Surveys {}
  _ = surveys.review(known, pairs, 0s)
  known.record(report(:outage, "ben", minute(3)))
  _ = known.settle()
  expect surveys.turn(known, 0s) == "ana cora"
  expect surveys.turn(known, 10m) == "ana cora"
}

test "someone who is being asked about their own wire isn't asked for their branch too" {
  var known = repaired("T1"), surveys = Surveys {}
  known.record(report(:repair, "ben", minute(2)))
  _ = known.settle()
  expect surveys.turn(known, 0s) == "ana ben cora"
}
