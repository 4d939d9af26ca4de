// The open tickets. The causes are worked out afresh whenever the evidence changes, and the board
// carries each ticket's number and crew over to the cause that takes its place.
import bytes { Bytes }
import ./evidence { Cause, Lead }
import ./groups { Group }
import ./network { Id, Network }

pub type Number = Int

pub data Ticket { number: Number, crew: Text? = none, cause: Cause, group: Group }

pub type Outcome =
  | restored  // Nothing at or below its device is outstanding.
  | merged    // Another ticket covers its device.
  | narrowed  // What's left is in smaller tickets.

pub data Revision { before: Ticket, after: Ticket }
pub data Closure { ticket: Ticket, outcome: Outcome, successors: List<Number> }
pub data Changes { opened: List<Ticket>, revised: List<Revision>, closed: List<Closure> }

pub type Board { pub readonly tickets: Map<Cause, Ticket> = Map(), last_number: Number = 0 }

pub Board is Bytes

pub fn Board.new() -> Board { Board {} }

// Leaves one ticket for each cause that the leads name.
pub fn Board.revise(edit self, grid: Network, leads: [Lead?]) -> Changes {
  wanted = groups.gather(grid, leads)
  heirs = choose_heirs(@tickets.values(), wanted, leads)
  var next = Map<Cause, Ticket>(), revised = List<Revision>(), ended = List<Ticket>()
  for _, before in @tickets {
    if heirs.get(before.number) is some(cause) and not next.has(cause) {
      after = Ticket { ..before, cause, group: wanted[cause] }
      if not looks_same(before, after) { revised.push(Revision { before, after }) }
      next[cause] = after
    } else {
      ended.push(before)
    }
  }

  var opened = List<Ticket>()
  for cause, group in wanted {
    if next.has(cause) { continue }
    @last_number += 1
    ticket = Ticket { number: @last_number, cause, group }
    opened.push(ticket)
    next[cause] = ticket
  }

  @tickets = next
  Changes { opened, revised, closed: ended.map(ticket => @closure(grid, leads, ticket)) }
}

// Whether a notice would say the same of both.
fn looks_same(a: Ticket, b: Ticket) -> Bool {
  a.cause == b.cause
    and a.group.callers.size == b.group.callers.size
    and a.group.branches.size == b.group.branches.size
    and a.group.customers == b.group.customers
}

// Proposes the cause that each ticket goes on with. A ticket keeps its cause if it can, or else its
// device, and otherwise follows most of its leads. Where two want the same cause, the earlier one
// with a crew gets it, or else the earlier one.
fn choose_heirs(
  tickets: [Ticket],
  wanted: Map<Cause, Group>,
  leads: [Lead?],
) -> Map<Number, Cause> {
  var heirs = Map<Number, Cause>(), taken = Set<Cause>()
  for ticket in tickets {
    if wanted.has(ticket.cause) and taken.add(ticket.cause) { heirs[ticket.number] = ticket.cause }
  }

  displaced = tickets
    .filter(ticket => not heirs.has(ticket.number))
    .sorted_by(ticket => (ticket.crew is none, ticket.number))
  for may_move in [false, true] {
    for ticket in displaced {
      // What's found below a repair is a new fault, and gets a new ticket.
      if heirs.has(ticket.number) or (may_move and ticket.cause.is_repair()) { continue }
      heir = causes_by_share(ticket.group, leads).first_where(cause => {
        not taken.has(cause) and (may_move or cause.device == ticket.cause.device)
      }) else continue

      heirs[ticket.number] = heir
      taken.add(heir)
    }
  }

  heirs
}

// Returns the causes that the group's places have now, commonest first.
fn causes_by_share(group: Group, leads: [Lead?]) -> List<Cause> {
  var shares = Map<Cause, Int>()
  for place in group.callers + group.branches {
    if leads[place] is some(lead) { shares.increment(lead.cause) }
  }

  shares.keys().sorted_by(cause => -shares[cause])
}

// Says what has become of the area of a ticket that's no longer on the board.
fn Board.closure(self, grid: Network, leads: [Lead?], ticket: Ticket) -> Closure {
  device = ticket.cause.device
  causes = Set.of(leads[device..grid.places[device].end].filter_map(lead => lead?.cause))
  outcome: Outcome = if causes.is_empty() {
    :restored
  } else if causes.any(cause => grid.covers(cause.device, device)) {
    :merged
  } else {
    :narrowed
  }

  Closure { ticket, outcome, successors: causes.map(cause => @tickets[cause].number).sorted() }
}

// Returns the ticket as it was and as it is, or none if no open ticket has that number.
pub fn Board.assign(edit self, number: Number, crew: Str) -> Revision? {
  for _, edit ticket in @tickets {
    if ticket.number != number { continue }
    before = copy ticket
    ticket.crew = crew
    return Revision { before, after: ticket }
  }

  none
}
