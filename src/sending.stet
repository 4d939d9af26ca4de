// When the next check may go, and what follows once it's printed.
part of sorter

// Which checks the worker can send at present.
pub type Duty =
  | all_checks(now: Moment)
  | requested_checks  // No answer could come in, so the rounds stand still.
  | no_checks

// Moves the rounds on, if they're running, and sends a check if one is due.
pub fn Sorter.run_checks(edit self, duty: Duty, uptime: Duration) {
  claim not @is_stale

  @revise_tickets()
  if duty is :all_checks(_) { @review_rounds(uptime) }
  @take_turn(duty, uptime)
}

// Returns the uptime at which `run_checks` will next have something to do.
pub fn Sorter.next_due(self, duty: Duty, uptime: Duration) -> Duration? {
  deadline = if duty is :all_checks(_) { @surveys.next_deadline(@policy.sampling) } else { none }
  [@next_turn(duty, uptime), deadline].filter_map(due => due).min()
}

pub fn Sorter.has_requests(self) -> Bool { not @requests.is_empty() }

// Starts the rounds that are due, and gives up on the branches that have stayed silent.
fn Sorter.review_rounds(edit self, uptime: Duration) {
  claim not @is_stale

  restart_waits(edit @surveys, @known.power.grid, @outbox.waiting, uptime)

  // Giving up on a customer's wire frees them to be asked about their branch.
  loop {
    silent = @surveys.review(@known, @policy.sampling, uptime)
    if silent.is_empty() { break }
    for branch in silent { @known.give_up(branch) }
    @is_stale = true
  }

  @revise_tickets()
}

// Returns the uptime from which the next check may go. It's none if there's no check to send, or if
// that has to wait for the printer. Sending and waking both go by this alone.
fn Sorter.next_turn(self, duty: Duty, uptime: Duration) -> Duration? {
  if duty is :no_checks { return none }

  // The pace counts from when a check was printed, so that none pile up behind a slow reader.
  if @outbox.waiting.any(notice => notice is :check(_)) { return none }
  paced = @last_check + @policy.pace
  if @has_requests() { return paced }

  // A routine check waits for its repair's time. It isn't chosen while the printer is busy, since a
  // report could rule its customer out before it was printed.
  :all_checks(now) = duty else return none
  if @is_printing { return none }
  ready_at = try @surveys.ready_at()
  max(paced, uptime + (ready_at - now))
}

fn Sorter.take_turn(edit self, duty: Duty, uptime: Duration) {
  // A check is sent only when the last one has been printed, at least a pace ago.
  claim before Sorter.send_check(desk, _, _) {
    uptime >= desk.last_check + desk.policy.pace
      and not desk.outbox.waiting.any(notice => notice is :check(_))
  }

  // When it's time for a check, it goes to whoever has been waiting in the queue the longest.
  claim if duty is not :no_checks
      and (old self).has_requests()
      and uptime >= @last_check + @policy.pace
      and not (old @outbox.waiting).any(notice => notice is :check(_)) {
    @requests == (old @requests)[1..]
  }

  // No routine check goes ahead of it, and it changes no ticket, report or round.
  claim if (old self).has_requests() {
    identical(self, Sorter { ..old self, requests: @requests, outbox: @outbox })
  }

  if @next_turn(duty, uptime) is some(turn) and uptime >= turn { @send_check(duty, uptime) }
}

fn Sorter.send_check(edit self, duty: Duty, uptime: Duration) {
  if @has_requests() {
    @send_requested_check()
  } else if duty is :all_checks(now) {
    @send_routine_check(uptime, now)
  }
}

fn Sorter.send_requested_check(edit self) {
  customer = @requests.remove(0)
  @outbox.waiting.push(:check(Question {
    ticket: @board.ticket_of(customer),
    customer: @known.power.grid.name(customer),
    requested: true,
  }))
}

fn Sorter.send_routine_check(edit self, uptime: Duration, now: Moment) {
  // It names a ticket for a repair whose time has come.
  claim every notice in @outbox.waiting[(old @outbox.waiting).size..] {
    notice is :check(question) and any cause, open in @board.tickets {
      question.ticket == open.number and cause.repaired_at is some(at) and at <= now
    }
  }

  check = @surveys.send_next(@known, @policy.sampling, uptime, now) else return
  ticket = @board.tickets[Cause.of_repair(@known.doubts[check.branch].repair)].number
  @outbox.waiting.push(:check(Question {
    ticket,
    customer: @known.power.grid.name(check.customer),
  }))
}

pub fn Sorter.mark_printing(edit self) { @is_printing = true }

pub fn Sorter.mark_delivered(edit self, count: Size, uptime: Duration) {
  claim @outbox.waiting == (old @outbox.waiting)[count..]
  claim @outbox.delivered == old @outbox.delivered + count
  claim identical(@board, old @board)

  // The pace counts from now if a check was among them.
  claim @last_check
    == if (old @outbox.waiting)[..count].any(notice => notice is :check(_)) {
      uptime
    } else {
      old @last_check
    }

  if @outbox.waiting[..count].any(notice => notice is :check(_)) { @last_check = uptime }
  restart_waits(edit @surveys, @known.power.grid, @outbox.waiting[..count], uptime)
  @outbox.mark_delivered(count)
  @is_printing = false
}

// Nobody can answer a check before it's printed, so that time isn't silence. A requested check
// belongs to no round.
fn restart_waits(edit surveys: Surveys, grid: Network, unprinted: [Notice], uptime: Duration) {
  claim if every notice in unprinted {
    not (notice is :check(question) and question.requested != true)
  } {
    identical(surveys, old surveys)
  }

  for notice in unprinted {
    :check(question) = notice else continue
    if question.requested == true { continue }
    customer = grid.find(question.customer) else panic("a check names a customer")
    surveys.restart_wait(customer, uptime)
  }
}
