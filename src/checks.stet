// Decides whom to ask whether their power is back, and when to stop asking. Waits go by `uptime`,
// how long the worker has been running, since nobody's answer can reach it while it's down.
import bytes { Bytes }
import ./evidence { Evidence }
import ./network { Id }

pub type Count = Int where it >= 1

pub data Sampling {
  size: Count,         // How many customers on a branch are asked in each round.
  rounds: Count,       // How many rounds a silent branch gets.
  patience: Duration,  // How long a round waits after its last message.
}

// The questions for one branch, since its latest repair.
pub data Survey {
  repaired_at: Moment,
  round: Int = 0,
  to_ask: List<Id> = [],
  asked_this_round: List<Id> = [],
  asked: List<Id> = [],
  waiting_since: Duration = 0s,
}

// After a restart, a round has its whole wait again.
pub Survey is Bytes { skip waiting_since }

pub data Check { branch: Id, customer: Id }

pub data Checks { surveys: Map<Id, Survey> = Map() }

// Keeps a survey for each branch that's being checked, and starts the rounds that are due. Returns
// the branches that have had all their rounds.
pub fn Checks.review(edit self, known: Evidence, sampling: Sampling, uptime: Duration) -> List<Id> {
  @drop_ended(known)
  var silent = List<Id>()
  for branch, doubt in known.doubts {
    if doubt.is_dark() { continue }
    repaired_at = doubt.repair.at
    edit survey = @surveys.get_or_insert(branch, Survey { repaired_at, round: 1 })
    survey.to_ask.retain(customer => not has_answered(known, customer, repaired_at))
    if not survey.to_ask.is_empty() { continue }

    // A round only counts if someone who was asked stays silent for the whole wait.
    if survey.asked_this_round.any(customer => not has_answered(known, customer, repaired_at)) {
      if uptime < survey.deadline(sampling) { continue }
      if survey.round >= sampling.rounds {
        silent.push(branch)
        continue
      }

      survey.round += 1
    }

    survey.to_ask = survey.choose_sample(known, branch, sampling.size)
    survey.asked_this_round = []
  }

  for branch in silent { @surveys.swap_remove(branch) }
  silent
}

// Forgets the rounds of each branch that's no longer being checked for the same repair.
pub fn Checks.drop_ended(edit self, known: Evidence) {
  @surveys.retain((branch, survey) => {
    known.doubts.get(branch) is some(doubt)
      and not doubt.is_dark()
      and doubt.repair.at == survey.repaired_at
  })
}

// An answer of "on" ends the whole survey, so the only answers to look for are new calls.
fn has_answered(known: Evidence, customer: Id, repaired_at: Moment) -> Bool {
  known.unexplained_call(customer) is some(called_at) and called_at >= repaired_at
}

// Whether the round has sent its messages, and has no more to send.
fn Survey.is_waiting(self) -> Bool { @to_ask.is_empty() and not @asked_this_round.is_empty() }

fn Survey.deadline(self, sampling: Sampling) -> Duration { @waiting_since + sampling.patience }

// Prefers those who have been asked least, and then those who called, as their phones work. It
// leaves out anyone who has said that they're still out, or who is being asked about their own
// wire.
fn Survey.choose_sample(self, known: Evidence, branch: Id, size: Count) -> List<Id> {
  candidates = known.power.grid.customers_on(branch).filter(customer => {
    is_asked_alone =
      customer != branch and known.doubts.get(customer) is some(own) and not own.is_dark()
    not is_asked_alone and not has_answered(known, customer, @repaired_at)
  })

  // Those who may have a fault of their own say little about the branch, so they're a last resort.
  var sample = candidates.filter(customer => {
    known.unexplained_call(customer) is none and not known.doubts.has(customer)
  })

  if sample.is_empty() { sample = candidates }
  sample.sort_by(
    customer => (@asked.count(other => other == customer), not known.calls.has(customer))
  )
  sample.truncate(size)
  sample
}

// Picks the next message. The branch that has had the fewest goes first, so every branch gets one
// before any gets a second. A repair may be dated ahead of `now`, and no answer counts until then.
pub fn Checks.send_next(edit self, known: Evidence, uptime: Duration, now: Moment) -> Check? {
  claim if result is some(check) {
    known.doubts.get(check.branch) is some(doubt) and doubt.repair.at <= now
  }

  ready = @surveys.filter_map((branch, survey) => {
    if survey.to_ask.is_empty() or known.doubts[branch].repair.at > now { return none }
    (survey.asked.size, survey.repaired_at, branch)
  })

  (_, _, branch) = try ready.min()
  edit survey = @surveys[branch]
  customer = survey.to_ask.remove(0)
  survey.asked.push(customer)
  survey.asked_this_round.push(customer)
  survey.waiting_since = uptime
  Check { branch, customer }
}

// Begins the wait again for each round that has asked this customer.
pub fn Checks.restart_wait(edit self, customer: Id, uptime: Duration) {
  for _, edit survey in @surveys {
    if survey.asked_this_round.has(customer) { survey.waiting_since = uptime }
  }
}

// Returns the earliest time at which one of the waiting messages may be sent.
pub fn Checks.next_message(self) -> Moment? {
  @surveys
    .filter_map((_, survey) => if survey.to_ask.is_empty() { none } else { survey.repaired_at })
    .min()
}

pub fn Checks.next_deadline(self, sampling: Sampling) -> Duration? {
  @surveys
    .filter_map((_, survey) => if survey.is_waiting() { survey.deadline(sampling) } else { none })
    .min()
}
