// When the next check may go, and what follows once it's printed.
part of sorter

// Gives up on the branches that have stayed silent, and sends a check if one is due.
pub fn Sorter.check_branches(edit self, uptime: Duration, now: Moment) {
  claim not @is_stale

  @revise_tickets()
  restart_waits(edit @surveys, @known.power.grid, @outbox.waiting, uptime)

  // Giving up on a customer's wire frees them to be asked about their branch.
  loop {
    silent = @surveys.review(@known, @policy.sampling, uptime)
    if silent.is_empty() { break }
    for branch in silent { @known.give_up(branch) }
    @is_stale = true
  }

  @revise_tickets()
  @take_turn(uptime, now)
}

// Sends a requested check if one is due, and leaves the rounds as they are.
pub fn Sorter.check_requests(edit self, uptime: Duration, now: Moment) {
  claim not @is_stale

  @revise_tickets()
  if @has_requests() { @take_turn(uptime, now) }
}

pub fn Sorter.has_requests(self) -> Bool { not @requests.is_empty() }

fn Sorter.take_turn(edit self, uptime: Duration, now: Moment) {
  // A check is sent only when the last one has been printed, at least a pace ago.
  claim before Sorter.send_check(desk, _, _) {
    uptime >= desk.last_check + desk.policy.pace
      and not desk.outbox.waiting.any(notice => notice is :check(_))
  }

  // When it's time for a check, it goes to whoever has been waiting in the queue the longest.
  claim if (old self).has_requests()
      and uptime >= @last_check + @policy.pace
      and not (old @outbox.waiting).any(notice => notice is :check(_)) {
    @requests == (old @requests)[1..]
  }

  // No routine check goes ahead of it, and it changes no ticket, report or round.
  claim if (old self).has_requests() {
    identical(self, Sorter { ..old self, requests: @requests, outbox: @outbox })
  }

  if @next_turn() is some(turn) and uptime >= turn { @send_check(uptime, now) }
}

// Nobody can answer a check before it's printed, so that time isn't silence. A requested check
// belongs to no round.
fn restart_waits(edit surveys: Surveys, grid: Network, unprinted: [Notice], uptime: Duration) {
  claim if every notice in unprinted {
    not (notice is :check(question) and question.requested != true)
  } {
    identical(surveys, old surveys)
  }

  for notice in unprinted {
    :check(question) = notice else continue
    if question.requested == true { continue }
    customer = grid.find(question.customer) else panic("a check names a customer")
    surveys.restart_wait(customer, uptime)
  }
}

// The pace counts from when a check was printed, so that none pile up behind a slow reader.
pub fn Sorter.next_turn(self) -> Duration? {
  if @outbox.waiting.any(notice => notice is :check(_)) { none } else { @last_check + @policy.pace }
}

fn Sorter.send_check(edit self, uptime: Duration, now: Moment) {
  if @has_requests() { @send_requested_check() } else { @send_routine_check(uptime, now) }
}

fn Sorter.send_requested_check(edit self) {
  customer = @requests.remove(0)
  @outbox.waiting.push(:check(Question {
    ticket: @board.ticket_of(customer),
    customer: @known.power.grid.name(customer),
    requested: true,
  }))
}

fn Sorter.send_routine_check(edit self, uptime: Duration, now: Moment) {
  // It names a ticket for a repair whose time has come.
  claim every notice in @outbox.waiting[(old @outbox.waiting).size..] {
    notice is :check(question) and any cause, open in @board.tickets {
      question.ticket == open.number and cause.repaired_at is some(at) and at <= now
    }
  }

  // It would have to wait for the printer, and a report could rule its customer out in that time.
  if @is_printing { return }
  check = @surveys.send_next(@known, @policy.sampling, uptime, now) else return
  repair = @known.doubts[check.branch].repair
  ticket = @board.tickets[Cause { device: repair.device, repaired_at: repair.at }].number
  @outbox.waiting.push(:check(Question {
    ticket,
    customer: @known.power.grid.name(check.customer),
  }))
}

// Returns the uptime at which `check_branches` will next have something to do.
pub fn Sorter.next_due(self, uptime: Duration, now: Moment) -> Duration? {
  turn = if @has_requests() { @next_turn() } else { @next_routine_turn(uptime, now) }
  [turn, @surveys.next_deadline(@policy.sampling)].filter_map(due => due).min()
}

fn Sorter.next_routine_turn(self, uptime: Duration, now: Moment) -> Duration? {
  if @is_printing { return none }
  ready_at = try @surveys.ready_at()
  max(try @next_turn(), uptime + (ready_at - now))
}

pub fn Sorter.mark_printing(edit self) { @is_printing = true }

pub fn Sorter.mark_delivered(edit self, count: Size, uptime: Duration) {
  claim @outbox.waiting == (old @outbox.waiting)[count..]
  claim @outbox.delivered == old @outbox.delivered + count
  claim identical(@board, old @board)

  // The pace counts from now if a check was among them.
  claim @last_check
    == if (old @outbox.waiting)[..count].any(notice => notice is :check(_)) {
      uptime
    } else {
      old @last_check
    }

  if @outbox.waiting[..count].any(notice => notice is :check(_)) { @last_check = uptime }
  restart_waits(edit @surveys, @known.power.grid, @outbox.waiting[..count], uptime)
  @outbox.mark_delivered(count)
  @is_printing = false
}
