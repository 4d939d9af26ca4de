// Decides whom to ask whether their power is back, and when to stop asking. Waits go by `uptime`,
// how long the worker has been running, since nobody's answer can reach it while it's down.
import bytes { Bytes }
import ./evidence { Evidence }
import ./network { Id }

pub type Count = Int where it >= 1

pub data Sampling {
  size: Count,     // How many customers on a branch are asked in each round.
  rounds: Count,   // How many rounds a silent branch gets.
  wait: Duration,  // How long a round waits after its last message.
}

// The questions for one branch, since its latest repair. It has no list of whom to ask, since any
// report could put that out of date.
pub data Survey {
  repaired_at: Moment,
  round: Int = 0,
  is_asking: Bool = false,  // The round has more messages to send.
  asked_this_round: List<Id> = [],
  asked: List<Id> = [],
  waiting_since: Duration = 0s,
}

// After a restart, a round has its whole wait again.
pub Survey is Bytes {
  skip waiting_since
  version = 2
  fn upgrade(take old: SurveyV1) -> Survey {
    SurveyV1 { repaired_at, round, to_ask, asked_this_round, asked } = take old
    Survey { repaired_at, round, is_asking: not to_ask.is_empty(), asked_this_round, asked }
  }
}

data SurveyV1 {
  repaired_at: Moment,
  round: Int = 0,
  to_ask: List<Id> = [],
  asked_this_round: List<Id> = [],
  asked: List<Id> = [],
}

pub SurveyV1 is Bytes

pub data Check { branch: Id, customer: Id }

pub data Surveys { by_branch: Map<Id, Survey> = Map() }
pub Surveys is Bytes { by_branch as "surveys" }

// Keeps a survey for each branch that's being checked, and starts the rounds that are due. Returns
// the branches that have had all their rounds.
pub fn Surveys.review(
  edit self,
  known: Evidence,
  sampling: Sampling,
  uptime: Duration,
) -> List<Id> {
  @drop_ended(known)
  var silent = List<Id>()
  for branch, doubt in known.doubts {
    if doubt.is_dark() { continue }
    repaired_at = doubt.repair.at
    edit survey = @by_branch.get_or_insert(branch, Survey { repaired_at, round: 1 })
    survey.is_asking = survey.is_asking and survey.can_ask_more(known, branch, sampling.size)
    if survey.is_asking { continue }

    // A round only counts if someone who was asked stays silent for the whole wait.
    if survey.asked_this_round.any(customer => not has_answered(known, customer, repaired_at)) {
      if uptime < survey.deadline(sampling) { continue }
      if survey.round >= sampling.rounds {
        silent.push(branch)
        continue
      }

      survey.round += 1
    }

    survey.asked_this_round = []
    survey.is_asking = survey.can_ask_more(known, branch, sampling.size)
  }

  for branch in silent { @by_branch.swap_remove(branch) }
  silent
}

// Forgets the rounds of each branch that's no longer being checked for the same repair.
pub fn Surveys.drop_ended(edit self, known: Evidence) {
  @by_branch.retain((branch, survey) => {
    known.doubts.get(branch) is some(doubt)
      and not doubt.is_dark()
      and doubt.repair.at == survey.repaired_at
  })
}

// An answer of "on" ends the whole survey, so the only answers to look for are new calls.
fn has_answered(known: Evidence, customer: Id, repaired_at: Moment) -> Bool {
  known.unexplained_call(customer) is some(called_at) and called_at >= repaired_at
}

// Whether the round has sent its messages, and has no more to send.
fn Survey.is_waiting(self) -> Bool { not @is_asking and not @asked_this_round.is_empty() }

fn Survey.deadline(self, sampling: Sampling) -> Duration { @waiting_since + sampling.wait }

fn Survey.can_ask_more(self, known: Evidence, branch: Id, size: Count) -> Bool {
  if @asked_this_round.size >= size { return false }
  pool = Pool.new(known, branch)
  pool.customers.any(customer => @may_ask(known, pool, customer))
}

// Prefers those who have been asked least, and then those who called, as their phones work.
fn Survey.choose(self, known: Evidence, branch: Id) -> Id? {
  pool = Pool.new(known, branch)
  pool.customers
    .filter(customer => @may_ask(known, pool, customer))
    .min_by(customer => (@asked.count(other => other == customer), not known.calls.has(customer)))
}

// The customers on a branch. Poor witnesses are only asked as a last resort.
data Pool { branch: Id, customers: List<Id>, is_last_resort: Bool }

fn Pool.new(known: Evidence, branch: Id) -> Pool {
  customers = known.power.grid.customers_on(branch)
  is_last_resort = customers.all(customer => is_poor_witness(known, customer))
  Pool { branch, customers, is_last_resort }
}

// Their own wire may be broken, so their silence would say little about their branch.
fn is_poor_witness(known: Evidence, customer: Id) -> Bool {
  known.unexplained_call(customer) is not none or known.doubts.has(customer)
}

// Even the last resort leaves out anyone who has said that they're still out, or who is being asked
// about their own wire.
fn Survey.may_ask(self, known: Evidence, pool: Pool, customer: Id) -> Bool {
  if @asked_this_round.has(customer) { return false }
  if not pool.is_last_resort { return not is_poor_witness(known, customer) }
  is_asked_alone =
    customer != pool.branch and known.doubts.get(customer) is some(own) and not own.is_dark()
  not is_asked_alone and not has_answered(known, customer, known.doubts[pool.branch].repair.at)
}

// The customer can't be asked about the branch, even as a last resort.
spec fn is_passed_over(known: Evidence, branch: Id, customer: Id) -> Bool {
  doubt = known.doubts.get(branch) else return true
  is_still_out = known.calls.get(customer) is some(call)
    and call.state is :unexplained
    and call.latest >= doubt.repair.at
  is_asked_alone =
    customer != branch and known.doubts.get(customer) is some(own) and not own.is_dark()
  is_still_out or is_asked_alone
}

// Picks the next message. The branch that has had the fewest goes first, so every branch gets one
// before any gets a second. A repair may be dated ahead of `now`, and no answer counts until then.
// Call `review` first, whenever the evidence has changed.
pub fn Surveys.send_next(
  edit self,
  known: Evidence,
  sampling: Sampling,
  uptime: Duration,
  now: Moment,
) -> Check? {
  claim if result is some(check) {
    known.doubts.get(check.branch) is some(doubt) and doubt.repair.at <= now
  }

  claim if result is some(check) { not is_passed_over(known, check.branch, check.customer) }
  claim if result is some(check) and is_poor_witness(known, check.customer) {
    every other in known.power.grid.customers_on(check.branch) { is_poor_witness(known, other) }
  }

  ready = @by_branch.filter_map((branch, survey) => {
    if not survey.is_asking or known.doubts[branch].repair.at > now { return none }
    (survey.asked.size, survey.repaired_at, branch)
  })

  (_, _, branch) = try ready.min()
  edit survey = @by_branch[branch]
  customer = survey.choose(known, branch) else panic("the surveys have been reviewed")
  survey.asked.push(customer)
  survey.asked_this_round.push(customer)
  survey.is_asking = survey.can_ask_more(known, branch, sampling.size)
  survey.waiting_since = uptime
  Check { branch, customer }
}

// Begins the wait again for each round that has asked this customer.
pub fn Surveys.restart_wait(edit self, customer: Id, uptime: Duration) {
  for _, edit survey in @by_branch {
    if survey.asked_this_round.has(customer) { survey.waiting_since = uptime }
  }
}

// Returns the time of the earliest repair that has a message to send. None may go before then.
pub fn Surveys.ready_at(self) -> Moment? {
  @by_branch
    .filter_map((_, survey) => if survey.is_asking { survey.repaired_at } else { none })
    .min()
}

pub fn Surveys.next_deadline(self, sampling: Sampling) -> Duration? {
  @by_branch
    .filter_map((_, survey) => if survey.is_waiting() { survey.deadline(sampling) } else { none })
    .min()
}
