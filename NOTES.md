# Notes

## Rules that must always hold
Every rule on this page speaks only of reports that aren't withdrawn.

1. A device is never blamed while a fresher report shows power below it, even one from the 15
   minutes before a repair.
2. Each customer counts in at most one open ticket.
3. Silence never counts as restored power.
4. A ticket with a crew assigned never vanishes without notice, even if the worker is killed.
5. No outage call is lost: it's in an open ticket until there's word of power from the caller, or from
   their branch after a repair, or else it's refused aloud.
6. Check messages, routine and requested together, never go out faster than the pace that was set.
7. A caller who has to answer for themselves is never let go on anyone else's word.
8. The same reports leave the same devices and callers in tickets, in whatever order they arrive.
9. A withdrawn report leaves the same devices, statuses and callers in tickets as if it had never been
   sent, whatever the order of arrival, however often it's resent, and across restarts. Only which
   branches have run out of checks may differ.
10. A withdrawal never closes a ticket as `restored`, and never loses any other report.
11. Everyone named in an accepted `ask` gets their check, even across a restart.
12. Neither asking someone nor their failing to answer changes any ticket.
13. While a repair is later than every other report, no `out` ticket blames its device, unless checks
    run out afresh.
14. No routine check goes out before its repair's time, or to someone whom the rules then pass over.

## Other rules
- A customer's latest call is the one that counts. If they say both at the same instant, they're out.
- The tickets' devices, statuses and callers depend on when the reports were sent, and not on the
  order in which they arrived. So a late report can bring back a caller whom an `unheard` notice has
  named, or put a branch that was taken for dark back to being checked. Only running out of checks
  depends on when things arrived, and it stands until the branch reports power or is repaired again,
  or that repair is withdrawn.
- A report is fresher if it was sent later than any one of the calls that the blame rests on. One
  from the same instant isn't. A dark branch with no caller is dated by its repair, so two silent
  ones can point to a device that last reported power before their repairs.
- A report dated more than a minute ahead of the worker's clock is refused.
- Where two stories are equally likely, the lower devices are blamed. Kinds of device weigh the same.
- A fault that began while a device above it still worked keeps its own ticket if that device fails.
  A silent customer counts against the earlier fault, even if the later one has left them dark.
- A ticket stays on its device if it can, and otherwise follows most of its callers. When several
  move to one device, the earliest with a crew goes on, or else the earliest. The others close.
- A ticket that's `checking` blames nothing. If its own device turns out to be dark, it goes back to
  `out` with its crew, unless another ticket got there first. Smaller faults get new tickets.
- A repair accounts for the calls sent before it, back to the last report of power below the device
  that's more than 15 minutes before the repair. That includes calls that arrive later.
- A report within those 15 minutes ends its sender's earlier call and clears the devices above it,
  but confirms no branch for that repair and lets nobody go.
- Nor does such a report show that the device still worked at a first call. If ana calls at 06:00 and
  09:25, dan on another branch says `on` at 09:20, and F1 is repaired at 09:30, the repair accounts
  for both her calls, so a neighbor can answer for her.
- Power at the very instant of a repair confirms it, and a call at that instant is a new one.
- Power on a branch, from the time of a repair or later, lets go the callers who wait for it. They're
  named in an `unheard` notice, aren't recorded as having power, and start afresh if they call again.
- A caller answers for themselves instead, and is checked as a branch of their own, if:
  - their own wire was repaired; or
  - they first called while the device still worked, so that its repair doesn't account for that
    call, and again later; or
  - anyone, even they, reported power at or below their branch within 15 minutes of a call of theirs,
    before or after it, and earlier than the first repair that accounts for that call. Exactly 15
    minutes is within; or
  - they called between two repairs of the same device above their wire, at most 15 minutes apart. The
    first repair's instant is between, and the second's isn't.
- For those last two, any call counts since they last reported power or were let go, so they're checked
  afresh if they call again and another repair accounts for that. A repair's second report doesn't
  bring back a caller whom another repair had let go before it.
- A caller waits for the first repair that accounts for their call, so power on their branch lets
  them go even if the branch has been repaired again since.
- A repair doesn't renew a call. A branch that stays dark is taken to have been out since before
  the repair, and for as long as any caller who still waits for it.
- A waiting caller whose branch has reported power since their latest call doesn't date it. While
  it's taken for dark they have an `out` ticket for their own wire, and they're let go like any other.
- If a repaired device works and fails again before its branches have answered, they're taken never
  to have had power, so their new calls make smaller tickets.
- A call only counts toward taking a branch for dark if it was sent at or after some repair that the
  branch still hasn't confirmed. Older calls count toward ordinary blame, so a branch can be checked
  while an `out` ticket blames it.
- A branch with only one customer is dark when that customer says so.
- A branch is checked for its latest repair only, and is checked even if a ticket is open above it.
  Of two repairs at the same instant, the higher one counts.
- An unconfirmed wire is checked afresh for a later repair above it, unless its customer is a caller
  whose latest call that repair doesn't account for. They still answer for themselves. A repair at the
  same instant isn't later. If they call again, the wire is dated as it was before.
- A round only counts if someone who was asked stays silent for the whole wait, which begins when
  the round's last check is printed. A requested check belongs to no round, so it neither uses one up
  nor restarts its wait, and that customer may get a routine check too.
- A customer who may have a fault of their own is asked about their branch only if nobody else can
  be, and never while they're being asked about their own wire.
- Who gets a routine check is decided as it's sent, by every report read until then. Someone who's
  passed over is replaced if anyone else will do, which uses up no round. A round asks nobody twice,
  and nobody more once its wait has begun. Silence after a check that has gone still counts, even if a
  later report rules that customer out.
- A branch that reports power gets no more routine checks. A later "off" from it is an ordinary call.
- No routine check goes out, and no silence is counted, while the worker is down or its input is
  closed. After a restart, a round has its whole wait again.
- Requested checks go out in the order named, ahead of routine ones, even once the input is closed.
  Each goes out even if its customer has reported since, and a name in two `ask` lines gets two.
- After a signal or a failure to read, the worker doesn't wait for requested checks. The next run
  sends them, ahead of newer ones.
- An `ask` that's refused texts nobody and, like a refused `off`, doesn't bring the tickets up to date.
- `why` goes by calls alone. For a ticket with no callers it names nothing, even if a mistaken `on`
  keeps that branch from a larger ticket.
- The refusal of an unknown `type` lists all the types that are allowed.
- Withdrawing an `on` brings back all the calls that only it ended, even those that arrived after it,
  and whoever it let go. Withdrawing a call leaves that customer's other calls. Withdrawing a repair
  stops its routine checks.
- After a withdrawal, a branch that's back in doubt, or is now checked for a repair of another time,
  gets all its rounds afresh. Other branches keep their rounds, and stay dark if they'd run out.
- A branch is back in doubt when a withdrawn call leaves too few to take it for dark, unless it had
  also run out of checks.
- A withdrawal can let a caller go, if a neighbor has answered for the calls that it leaves or brings
  back. An `unheard` notice then names them, even if an earlier one did.
- Times are kept to the microsecond, so two that differ only in later digits are the same instant.
- Reports that arrive together are sorted together, so the notices on the way, and the ticket
  numbers, depend on how the input was timed.
- The network may not change during a storm. A state folder is refused with any other, even the same
  rows with siblings in another order, so a missing customer's calls are refused until the next one.
- A signal allows 10 s and then acts as a crash, even with a backlog, which has to be sent again.
- A restart doesn't begin with an empty line. If a crash cut the last notice short, the reader has to
  part it from the next run's first.
