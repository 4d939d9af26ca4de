// The open tickets. The causes are worked out afresh whenever the evidence changes, and the board
// carries each ticket's number and crew over to the cause that takes its place.
import bytes { Bytes }
import ./groups { Group }
import ./leads { Cause, Lead }
import ./network { Id, Network }

pub type Number = Int

pub data Ticket { number: Number, crew: Text? = none, cause: Cause, group: Group }

pub type Outcome =
  | restored   // Nothing at or below its device is outstanding.
  | merged     // Another ticket covers its device.
  | narrowed   // What's left is in smaller tickets.
  | withdrawn  // A withdrawal has left nothing outstanding there, though nobody has reported power.

// Why the board is being revised.
pub type Occasion = news | withdrawal

pub data Revision { before: Ticket, after: Ticket }
pub data Closure { ticket: Ticket, outcome: Outcome, successors: List<Number> }
pub data Changes { opened: List<Ticket>, revised: List<Revision>, closed: List<Closure> }

pub type Board { pub readonly tickets: Map<Cause, Ticket> = Map(), last_number: Number = 0 }
  // The tickets are kept in the order of their numbers, so no two share one.
  claim are_rising(@tickets.values(), @last_number)

  // A number is never used again: a ticket has one that was open before, or else a new one.
  claim every method {
    @last_number >= old @last_number and every _, ticket in @tickets {
      ticket.number > old @last_number or has_number(old @tickets, ticket.number)
    }
  }

// This takes one pass, since it's also tested whenever a board is read back.
spec fn are_rising(tickets: [Ticket], last_number: Number) -> Bool {
  every index, ticket in tickets {
    ticket.number <= last_number and (index == 0 or tickets[index - 1].number < ticket.number)
  }
}

spec fn are_in_order(tickets: [Ticket]) -> Bool {
  every i in 0..tickets.size {
    every j in i + 1..tickets.size { tickets[i].number < tickets[j].number }
  }
}

spec fn has_number(tickets: Map<Cause, Ticket>, number: Number) -> Bool {
  any _, ticket in tickets { ticket.number == number }
}

pub proof fn numbers_are_never_shared(board: Board) {
  claim every cause, ticket in board.tickets {
    every other_cause, other in board.tickets {
      cause == other_cause or ticket.number != other.number
    }
  }
}

proof fn all_rise(tickets: [Ticket], last_number: Number) {
  require are_rising(tickets, last_number)
  claim are_in_order(tickets)
  decreases tickets.size

  if tickets.size > 1 { all_rise(tickets[..tickets.size - 1], last_number) }
}

pub Board is Bytes

pub fn Board.new() -> Board { Board {} }

// Leaves one ticket for each cause that the leads name.
pub fn Board.revise(edit self, grid: Network, leads: [Lead?], occasion: Occasion) -> Changes {
  // A ticket keeps its number and its crew, or else it's among those that are announced as closed.
  claim every _, before in old @tickets {
    lives_on(before, @tickets) or any closure in result.closed { closure.ticket == before }
  }

  // A ticket that moves to another device is announced as revised.
  claim every _, before in old @tickets { lists_move(result.revised, before, @tickets) }

  // A new ticket is announced, has no crew, and has a number that no ticket has had.
  claim every ticket in result.opened { ticket.number > old @last_number and ticket.crew is none }
  claim every _, ticket in @tickets { lives_on(ticket, old @tickets) or result.opened.has(ticket) }

  // A ticket that's announced as closed is gone.
  claim every closure in result.closed { not has_number(@tickets, closure.ticket.number) }

  // The tickets say what the groups do.
  claim follows(@tickets, groups.gather(grid, leads))
  claim every cause, _ in groups.gather(grid, leads) { @tickets.has(cause) }

  // Nothing at or below a restored or withdrawn ticket's device is outstanding.
  claim every closure in result.closed {
    if closure.outcome is :restored | :withdrawn {
      is_clear(grid, leads, closure.ticket.cause.device)
    }
  }

  claim every closure in result.closed { occasion is :news or closure.outcome is not :restored }

  wanted = groups.gather(grid, leads)
  before = @tickets.values()
  proof all_rise(before, @last_number)
  Handover { kept, revised, ended } = hand_over(before, choose_heirs(before, wanted, leads), wanted)
  @tickets = kept
  opened = @open_missing(wanted)
  Changes { opened, revised, closed: ended.map(ticket => @closure(grid, leads, ticket, occasion)) }
}

pub spec fn lives_on(before: Ticket, tickets: Map<Cause, Ticket>) -> Bool {
  any _, ticket in tickets {
    ticket.number == before.number and ticket.crew == before.crew
  }
}

pub spec fn has_moved(before: Ticket, after: Ticket) -> Bool {
  before.number == after.number and before.cause.device != after.cause.device
}

spec fn lists_move(revised: [Revision], before: Ticket, tickets: Map<Cause, Ticket>) -> Bool {
  every _, after in tickets {
    if has_moved(before, after) { revised.has(Revision { before, after }) }
  }
}

spec fn is_clear(grid: Network, leads: [Lead?], device: Id) -> Bool {
  every place, lead in leads {
    if place < grid.size() and grid.feeds(device, place) { lead is none }
  }
}

spec fn follows(tickets: Map<Cause, Ticket>, wanted: Map<Cause, Group>) -> Bool {
  every cause, ticket in tickets { ticket.cause == cause and wanted.get(cause) == ticket.group }
}

data Handover {
  kept: Map<Cause, Ticket> = Map(),
  revised: List<Revision> = [],
  ended: List<Ticket> = [],
}

// Moves each ticket to its heir, or ends it if it has none.
fn hand_over(tickets: [Ticket], heirs: Map<Number, Cause>, wanted: Map<Cause, Group>) -> Handover {
  proved require are_in_order(tickets)
  claim are_in_order(result.kept.values())
  claim every _, after in result.kept {
    any before in tickets { before.number == after.number and before.crew == after.crew }
  }

  claim every ticket in result.ended {
    tickets.has(ticket) and not has_number(result.kept, ticket.number)
  }

  claim every before in tickets { lives_on(before, result.kept) or result.ended.has(before) }
  claim every before in tickets { lists_move(result.revised, before, result.kept) }
  claim follows(result.kept, wanted)

  var done = Handover {}
  for index, before in tickets {
    invariant every _, after in done.kept {
      any earlier in tickets[..index] {
        earlier.number == after.number and earlier.crew == after.crew
      }
    }

    invariant every ticket in done.ended {
      tickets[..index].has(ticket) and not has_number(done.kept, ticket.number)
    }

    if heirs.get(before.number) is some(cause) and not done.kept.has(cause) {
      after = Ticket { ..before, cause, group: wanted[cause] }
      if not looks_same(before, after) { done.revised.push(Revision { before, after }) }
      done.kept[cause] = after
    } else {
      done.ended.push(before)
    }
  }

  done
}

fn Board.open_missing(edit self, wanted: Map<Cause, Group>) -> List<Ticket> {
  proved require follows(@tickets, wanted)
  claim follows(@tickets, wanted)
  claim every cause, _ in wanted { @tickets.has(cause) }
  claim every cause, ticket in old @tickets { @tickets.get(cause) == ticket }
  claim every cause, ticket in @tickets { (old @tickets).has(cause) or result.has(ticket) }
  claim every ticket in result { ticket.number > old @last_number and ticket.crew is none }

  var opened = List<Ticket>()
  for cause, group in wanted {
    if @tickets.has(cause) { continue }
    @last_number += 1
    ticket = Ticket { number: @last_number, cause, group }
    opened.push(ticket)
    @tickets[cause] = ticket
  }

  opened
}

// Whether a notice would say the same of both.
fn looks_same(a: Ticket, b: Ticket) -> Bool {
  a.cause == b.cause
    and a.group.callers.size == b.group.callers.size
    and a.group.branches.size == b.group.branches.size
    and a.group.customers == b.group.customers
}

// Proposes the cause that each ticket goes on with. A ticket keeps its cause if it can, or else its
// device, and otherwise follows most of its leads. Where two want the same cause, the earlier one
// with a crew gets it, or else the earlier one.
fn choose_heirs(
  tickets: [Ticket],
  wanted: Map<Cause, Group>,
  leads: [Lead?],
) -> Map<Number, Cause> {
  var heirs = Map<Number, Cause>(), taken = Set<Cause>()
  for ticket in tickets {
    if wanted.has(ticket.cause) and taken.add(ticket.cause) { heirs[ticket.number] = ticket.cause }
  }

  displaced = tickets
    .filter(ticket => not heirs.has(ticket.number))
    .sorted_by(ticket => (ticket.crew is none, ticket.number))
  for may_move in [false, true] {
    for ticket in displaced {
      // What's found below a repair is a new fault, and gets a new ticket.
      if heirs.has(ticket.number) or (may_move and ticket.cause.is_repair()) { continue }
      heir = causes_by_share(ticket.group, leads).first_where(cause => {
        not taken.has(cause) and (may_move or cause.device == ticket.cause.device)
      }) else continue

      heirs[ticket.number] = heir
      taken.add(heir)
    }
  }

  heirs
}

// Returns the causes that the group's places have now, commonest first.
fn causes_by_share(group: Group, leads: [Lead?]) -> List<Cause> {
  var shares = Map<Cause, Int>()
  for place in group.callers + group.branches {
    if leads[place] is some(lead) { shares.increment(lead.cause) }
  }

  shares.keys().sorted_by(cause => -shares[cause])
}

// Says what has become of the area of a ticket that's no longer on the board.
fn Board.closure(
  self,
  grid: Network,
  leads: [Lead?],
  ticket: Ticket,
  occasion: Occasion,
) -> Closure {
  claim result.ticket == ticket
  claim if result.outcome is :restored | :withdrawn { is_clear(grid, leads, ticket.cause.device) }
  claim occasion is :news or result.outcome is not :restored

  device = ticket.cause.device
  causes = Set.of(leads[device..grid.places[device].end].filter_map(lead => lead?.cause))
  outcome: Outcome = if causes.is_empty() {
    if occasion is :withdrawal { :withdrawn } else { :restored }
  } else if causes.any(cause => grid.covers(cause.device, device)) {
    :merged
  } else {
    :narrowed
  }

  Closure { ticket, outcome, successors: causes.map(cause => @tickets[cause].number).sorted() }
}

pub fn Board.find(self, number: Number) -> Ticket? {
  for _, ticket in @tickets {
    if ticket.number == number { return ticket }
  }

  none
}

// Returns the number of the open ticket that lists this customer as a caller.
pub fn Board.ticket_of(self, customer: Id) -> Number? {
  claim @is_ticket_of(customer, result)

  for _, ticket in @tickets {
    if ticket.group.callers.has(customer) { return ticket.number }
  }

  none
}

pub spec fn Board.is_ticket_of(self, customer: Id, number: Number?) -> Bool {
  if number is none {
    every _, ticket in @tickets { not ticket.group.callers.has(customer) }
  } else {
    any _, ticket in @tickets {
      number == ticket.number and ticket.group.callers.has(customer)
    }
  }
}

// Returns the ticket as it was and as it is, or none if no open ticket has that number.
pub fn Board.assign(edit self, number: Number, crew: Str) -> Revision? {
  claim (result is not none) == has_number(old @tickets, number)
  claim if result is some(change) {
    change.before.number == number
      and (old @tickets).values().has(change.before)
      and change.after == Ticket { ..change.before, crew }
  }

  // That ticket gets the crew, and nothing else changes.
  claim @tickets.keys() == (old @tickets).keys() and @last_number == old @last_number
  claim every cause, before in old @tickets {
    @tickets.get(cause) == if before.number == number { Ticket { ..before, crew } } else { before }
  }

  proof numbers_are_never_shared(self)
  for _, edit ticket in @tickets {
    if ticket.number != number { continue }
    before = copy ticket
    ticket.crew = crew
    return Revision { before, after: ticket }
  }

  none
}
