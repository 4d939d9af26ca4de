// Decides whom to ask whether their power is back, and when to stop asking. Times here are how long
// the worker has been running, since nobody's answer can reach it while it's down.
import bytes { Bytes }
import ./evidence { Evidence }
import ./network { Id }

pub type Count = Int where it >= 1

pub data Sampling {
  size: Count,         // How many customers on a branch are asked in each round.
  rounds: Count,       // How many rounds a silent branch gets.
  patience: Duration,  // How long a round waits after its last message.
}

// The questions for one branch, since its latest repair.
pub data Survey {
  repaired_at: Moment,
  round: Int = 0,
  to_ask: List<Id> = [],
  asked_this_round: List<Id> = [],
  asked: List<Id> = [],
  waiting_since: Duration = 0s,
}

// After a restart, a round has its whole wait again.
pub Survey is Bytes { skip waiting_since }

pub data Check { branch: Id, customer: Id }

pub data Checks { surveys: Map<Id, Survey> = Map() }

// Keeps a survey for each branch that's being checked, and starts the rounds that are due. Returns
// the branches that have had all their rounds.
pub fn Checks.review(edit self, known: Evidence, sampling: Sampling, now: Duration) -> List<Id> {
  @surveys.retain((branch, survey) => {
    known.doubts.get(branch) is some(doubt)
      and not doubt.is_dark()
      and doubt.repair.at == survey.repaired_at
  })

  var silent = List<Id>()
  for branch, doubt in known.doubts {
    if doubt.is_dark() { continue }
    edit survey = @surveys.get_or_insert(branch, Survey { repaired_at: doubt.repair.at })
    survey.to_ask.retain(customer => known.unexplained_call(customer) is none)
    if not survey.is_round_over(known, sampling, now) { continue }
    if survey.round >= sampling.rounds {
      silent.push(branch)
      continue
    }

    survey.round += 1
    survey.to_ask = choose_sample(known, branch, survey.asked, sampling.size)
    survey.asked_this_round = []
    survey.waiting_since = now
  }

  for branch in silent { @surveys.swap_remove(branch) }
  silent
}

// An answer of "on" ends the whole survey, so the only answers to look for are new calls.
fn Survey.is_round_over(self, known: Evidence, sampling: Sampling, now: Duration) -> Bool {
  if @round == 0 { return true }
  deadline = @deadline(sampling) else return false
  have_all_answered = not @asked_this_round.is_empty()
    and @asked_this_round.all(customer => known.unexplained_call(customer) is not none)
  have_all_answered or now >= deadline
}

// A round has no deadline until all its messages have gone out.
fn Survey.deadline(self, sampling: Sampling) -> Duration? {
  if @to_ask.is_empty() { @waiting_since + sampling.patience } else { none }
}

// Prefers those who have been asked least, and then those who called, as their phones work. It
// leaves out anyone who has said that they're still out, or who is being asked about their own
// wire.
fn choose_sample(known: Evidence, branch: Id, asked: [Id], size: Count) -> List<Id> {
  var sample = known.power.grid.customers_on(branch).filter(customer => {
    known.unexplained_call(customer) is none
      and (customer == branch or not known.doubts.has(customer))
  })

  sample.sort_by(
    customer => (asked.count(other => other == customer), not known.calls.has(customer))
  )
  sample.truncate(size)
  sample
}

// Picks the next message. The branch that has had the fewest goes first, so every branch gets one
// before any gets a second.
pub fn Checks.send_next(edit self, now: Duration) -> Check? {
  ready = @surveys.filter_map((branch, survey) => {
    if survey.to_ask.is_empty() { none } else { (survey.asked.size, survey.repaired_at, branch) }
  })

  (_, _, branch) = try ready.min()
  edit survey = @surveys[branch]
  customer = survey.to_ask.remove(0)
  survey.asked.push(customer)
  survey.asked_this_round.push(customer)
  survey.waiting_since = now
  Check { branch, customer }
}

pub fn Checks.has_message(self) -> Bool {
  @surveys.any((_, survey) => not survey.to_ask.is_empty())
}

pub fn Checks.next_deadline(self, sampling: Sampling) -> Duration? {
  @surveys.filter_map((_, survey) => survey.deadline(sampling)).min()
}
