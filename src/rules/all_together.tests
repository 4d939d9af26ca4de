// Plays random storms, and holds the notices to the rules in NOTES.md. The watcher knows only what
// went in and what came out, and has its own picture of the village.
import ../checks { Sampling }
import ../notices { Explanation, Notice, Question, Summary }
import ../samples { House, Spot, Tick, ask, assign, event, list, minute, spot, why, withdraw }
import ../sorter { Desk }
import ../timeline { Message }

type Delay = u8 where it <= 6  // How many ticks ago a message was sent.

type Step =
  | off(House, Delay)
  | on(Spot, Delay)
  | repair(Spot, Delay)
  | withdraw(u8)
  | resend(u8)  // A withdrawn report comes again.
  | assign(u8)
  | ask(House, House)
  | wait
  | restart

type SmallWeight = u8 where it <= 8

type Watcher {
  messages: List<Message> = [],
  calls: Map<Spot, Int> = Map(),
  power: List<(Spot, Int)> = [],
  repairs: List<(Spot, Int)> = [],
  unheard: Set<Spot> = Set(),
  open: Map<Int, Summary> = Map(),
  numbers: Set<Int> = Set(),
  listed: List<Summary> = [],
  withdrawn: List<Message> = [],
  is_withdrawing: Bool = false,  // The notices since the last listing follow a withdrawal.
  owed: List<Spot> = [],         // Those who were named in an `ask`, and haven't had their check.
  requested: Question? = none,   // A check whose ticket the next listing has to bear out.
}

// Returns the line to send.
fn Watcher.send(edit self, message: Message) -> Text {
  if not @withdrawn.has(message) {
    if message.word is :off and message.at > (@calls.get(message.place) else Int.min_value()) {
      @unheard.swap_remove(message.place)
    }

    @remember(message)
  }

  input_line(message)
}

fn Watcher.remember(edit self, message: Message) {
  Message { at, word, place } = message
  @messages.push(message)
  match word {
    :off => @calls[place] = max(at, @calls.get(place) else at)
    :on => @power.push((place, at))
    :repaired => @repairs.push((place, at))
  }
}

// Goes on as if the message had never been sent, and returns the line that withdraws it.
fn Watcher.withdraw(edit self, message: Message) -> Text {
  @withdrawn.push(message)
  (@calls, @power, @repairs) = (Map(), [], [])
  for other in replace(edit @messages, []) {
    if other != message { @remember(other) }
  }

  withdraw(input_line(message))
}

fn Watcher.has_power(self, place: Spot, from: Int) -> Bool {
  @power.any(((source, at)) => place.is_above(source) and at >= from)
}

fn Watcher.read(edit self, notice: Notice) {
  match notice {
    :opened(ticket) => {
      expect @numbers.add(ticket.ticket)
      @open[ticket.ticket] = ticket
    }
    :revised(ticket) => {
      expect @open[ticket.ticket].crew == ticket.crew
      @open[ticket.ticket] = ticket
    }
    :assigned(ticket) => @open[ticket.ticket].crew = ticket.crew
    :closed(ending) => {
      expect @open.swap_remove(ending.ticket)?.crew == ending.crew
      expect ending.see.all(number => @open.has(number))
      expect (ending.outcome is :restored) == (ending.see.is_empty() and not @is_withdrawing)
      expect (ending.outcome is :withdrawn) == (ending.see.is_empty() and @is_withdrawing)
    }
    :check(question) if question.requested == true => {
      expect @owed.remove(0) == spot(question.customer) and @requested is none
      @requested = question
    }
    :check(question) => {
      expect @owed.is_empty() and question.requested is none
      ticket = @open[question.ticket else panic("a routine check has a ticket")]
      expect ticket.status is :checking and spot(ticket.device).is_above(spot(question.customer))
    }
    :unheard(left) => for name in left.customers {
      expect spot(left.branch).depth() == 3 and spot(left.branch).is_above(spot(name))
      expect @has_power(spot(left.branch), @calls[spot(name)] + 1)
      @unheard.add(spot(name))
    }
    :listed(listing) => @audit(listing.tickets)
    :explained(answer) => @audit_explanation(answer)
    :withdrawn(receipt) => {
      expect receipt.status is some(:done)
      @is_withdrawing = true
    }
    :refused(_) => panic("every line is valid")
  }
}

fn Watcher.audit(edit self, tickets: [Summary]) {
  @listed = copy tickets
  @is_withdrawing = false

  if @requested.take() is some(question) {
    listing = tickets.first_where(ticket => (ticket.caller_ids else []).has(question.customer))
    expect question.ticket == listing?.ticket
  }

  // No ticket has come, gone or changed without notice.
  expect Map.of(tickets, ticket => (ticket.ticket, Summary { ..ticket, caller_ids: none }))
    == Map.of(
      @open.values(),
      ticket => (ticket.ticket, Summary { ..ticket, previous_device: none }),
    )

  // Nobody counts twice.
  callers = tickets.flat_map(ticket => (ticket.caller_ids else []).map(name => spot(name)))
  covered = Spot.all.filter(place => tickets.any(ticket => spot(ticket.device).is_above(place)))
  expect Set.of(callers).size == callers.size
  expect tickets.sum(ticket => ticket.customers) <= covered.count(place => place.depth() == 4)

  for ticket in tickets {
    device = spot(ticket.device)
    for name in ticket.caller_ids else [] {
      expect device.is_above(spot(name))
      expect ticket.status is :checking or not @has_power(device, @calls[spot(name)] + 1)
    }
  }

  // A late report may bring back a caller who had been let go, and they're named again if they
  // leave.
  outstanding = timeline.outstanding_callers(@messages)
  expect Set.of(callers) == outstanding
  @unheard = @unheard.difference(outstanding)
  for house, at in @calls {
    expect callers.has(house) == not (@has_power(house, at + 1) or @unheard.has(house))
  }

  // Whatever a repair should have lit is in a ticket until it reports power.
  for (device, at) in @repairs {
    for branch in Spot.all.filter(place => place.depth() == max(3, device.depth())) {
      expect not device.is_above(branch) or @has_power(branch, at) or covered.has(branch)
    }
  }
}

// Works out the answer to `why` from the last listing, and the reports that were sent.
fn Watcher.audit_explanation(self, answer: Explanation) {
  ticket = @listed.first_where(open => open.ticket == answer.ticket) else panic("it was listed")
  own = spot(ticket.device)
  fresher = Set.of(@power).keys().filter(((_, at)) => {
    ticket.status is :out and (ticket.caller_ids else []).any(name => at > @calls[spot(name)])
  })

  cleared = Spot.all
    .filter(device => device != own and device.is_above(own))
    .filter(device => fresher.any(((source, _)) => device.is_above(source)))
    .max_by(device => device.depth())
  reports = fresher
    .filter(((source, _)) => cleared is some(device) and device.is_above(source))
    .sorted_by(((source, at)) => (at, source.id()))
    .map(((source, at)) => input_line(Message { at, word: :on, place: source }))
  expect answer.cleared == cleared.map(device => copy device.id()) and answer.total == reports.size
  expect reports.first_items(10) == answer.reports.map(shown => {
    event(shown.report.name, shown.customer else shown.device else panic("it has an id"), shown.at)
  })
}

fn input_line(message: Message) -> Text {
  kind = if message.word is :on and message.place.depth() < 4 { "live" } else { message.word.name }
  event(kind, message.place.id(), minute(message.at))
}

fn Desk.hand_over(edit self, edit watcher: Watcher, uptime: Duration) {
  for notice in @outbox().waiting { watcher.read(notice) }
  _ = @print(uptime)
}

test "no storm breaks a rule" (
  steps: List<Step>,
  fault_weight: SmallWeight,
  takes_two: Bool,
  tick: Tick,
) {
  sampling = Sampling { size: if takes_two { 2 } else { 1 }, rounds: 2, wait: 1m }
  var desk = Desk.new(sampling, fault_weight), watcher = Watcher {}, uptime = 0s
  for index, step in steps {
    now = index * tick.minutes
    var line = ""
    match step {
      :off(house, delay) =>
        line = watcher.send(Message { at: now - delay * tick.minutes, word: :off, place: house })
      :on(place, delay) =>
        line = watcher.send(Message { at: now - delay * tick.minutes, word: :on, place })
      :repair(place, delay) =>
        line = watcher.send(Message { at: now - delay * tick.minutes, word: :repaired, place })
      :withdraw(pick) => if not watcher.messages.is_empty() {
        line = watcher.withdraw(watcher.messages[Int(pick) % watcher.messages.size])
      }
      :resend(pick) => if not watcher.withdrawn.is_empty() {
        line = watcher.send(watcher.withdrawn[Int(pick) % watcher.withdrawn.size])
      }
      :assign(pick) => if not watcher.open.is_empty() {
        line = assign(watcher.open.keys()[Int(pick) % watcher.open.size], "crew {now}")
      }
      :ask(first, second) => {
        line = ask("{first.id()} {second.id()} {first.id()}")
        watcher.owed.append(if first == second { [first] } else { [first, second] })
      }
      :wait => for _ in 0..6 {
        uptime += 40s
        desk.check(uptime)
        if not watcher.owed.is_empty() { expect desk.read(list, minute(now)) }
        desk.hand_over(edit watcher, uptime)
      }
      :restart => {
        desk.restart()
        uptime = 0s
      }
    }

    expect desk.read(line, minute(now))
    desk.check(uptime)
    expect desk.read(list, minute(now))
    for _, ticket in copy desk.tickets() { expect desk.read(why(ticket.number), minute(now)) }

    desk.hand_over(edit watcher, uptime)
  }

  // The input ends, and each pace brings one of the checks that are still owed.
  for _ in 0..watcher.owed.size {
    uptime += 1s
    desk.check_with_input_closed(uptime)
    expect desk.read(list, minute(0))
    desk.hand_over(edit watcher, uptime)
  }

  expect watcher.owed.is_empty() and not desk.has_requests()
}
