# Notes
README.md explains the words that are used here.

## Rules that must always hold
Every rule on this page speaks only of reports that aren't withdrawn.

1. A device is never blamed while a fresher report shows power below it, even one from the 15
   minutes before a repair.
2. Each customer counts in at most one open ticket.
3. Silence never counts as restored power.
4. A ticket with a crew assigned never vanishes without notice, even if the worker is killed.
5. No outage call is lost: it's in an open ticket until there's word of power from the caller, or
   from their branch after a repair, or else it's refused aloud.
6. Check messages, routine and requested together, never go out faster than the pace that was set.
7. A caller who has to answer for themselves is never let go on anyone else's word.
8. The same reports leave the same devices and callers in tickets, in whatever order they arrive.
9. A withdrawn report leaves the same devices, statuses and callers in tickets as if it had never
   been sent, whatever the order of arrival, however often it's resent, and across restarts. Only
   which branches have run out of rounds may differ.
10. A withdrawal never closes a ticket as `restored`, and never loses any other report.
11. Everyone named in an accepted `ask` gets their check, even across a restart.
12. Neither asking someone nor their failing to answer changes any ticket.
13. While a repair is later than every other report, no `out` ticket blames its device, unless its
    rounds run out afresh.
14. No routine check goes out before its repair's time, or to someone whom the rules then pass over.

## Other rules
### Reports
- A customer's latest call is the one that counts. If they say both at the same instant, they're
  out.
- Times are kept to the microsecond, so two that differ only in later digits are the same instant.
- Reports that arrive together are sorted together, so the notices on the way depend on how the
  input was timed.
- A report or an `ask` that's refused doesn't bring the tickets up to date. The refusal of an
  unknown `type` lists all the types that are allowed.
- The network may not change during a storm. A state folder is refused with any other, even the same
  rows with siblings in another order, so a missing customer's calls are refused until the next one.

### Blame and tickets
- A report is fresher if it was sent later than any one of the calls that the blame rests on. One
  from the same instant isn't.
- Where two stories are equally likely, the lower devices are blamed. Kinds of device weigh the
  same.
- A fault that began while a device above it still worked keeps its own ticket if that device fails.
  A silent customer counts against the earlier fault, even if the later one has left them dark.
- A ticket stays on its device if it can, and otherwise follows most of its callers. When several
  move to one device, the earliest with a crew goes on, or else the earliest. The others close.
- A ticket that's `checking` blames nothing. If its own device turns out to be dark, it goes back to
  `out` with its crew, unless another ticket got there first. Smaller faults get new tickets.

### Repairs
- Power in the 15 minutes before a repair ends its sender's earlier call, but confirms no branch for
  that repair, lets nobody go, and doesn't show that the device still worked at an earlier call.
- Power at the very instant of a repair confirms it, and a call at that instant is a new one.
- A branch is checked for its latest repair only, even if a ticket is open above it. Of two repairs
  at the same instant, the higher one counts.
- An unconfirmed wire is checked afresh for a later repair above it, but not for one at the same
  instant, nor for one that doesn't account for its caller's latest call. So if they call again, the
  wire is dated as it was before.
- If a repaired device works and fails again before its branches have answered, they're taken never
  to have had power, so their new calls make smaller tickets.

### Letting go
- A caller waits for the first repair that accounts for their call, so power on their branch lets
  them go even if the branch has been repaired again since. They aren't recorded as having power,
  and start afresh if they call again.
- A caller has to answer for themselves for any of four reasons:
  1. Their own wire was repaired.
  2. They were out already: they first called while the device still worked, so that its repair
     doesn't account for that call, and again later.
  3. They had power nearby: anyone, even they, reported power at or below their branch within 15
     minutes of a call of theirs, before or after it, and earlier than the first repair that
     accounts for it.
  4. They called between two repairs of the same device above their wire, at most 15 minutes apart.
     The first repair's instant is between, and the second's isn't.
- The last two reasons are lasting. Any call counts since the caller last reported power or was let
  go, so they're checked afresh if they call again and another repair accounts for that. A repair's
  second report doesn't bring back a caller who was let go before it.

### Dark branches
- A call only counts toward taking a branch for dark if it was sent at or after some repair that the
  branch still hasn't confirmed. Older calls count toward ordinary blame, so a branch can be checked
  while an `out` ticket blames it. A branch with only one customer needs only their call.
- A dark branch is taken to have been out since just before its repair, and for as long as any
  caller who still waits for it. So two silent branches with no callers can point to a device that
  last reported power before their repairs.
- A waiting caller whose branch has reported power since their latest call doesn't date it. While
  it's taken for dark they have an `out` ticket for their own wire, and they're let go like any
  other.
- A late report or a withdrawal can put a branch that calls had taken for dark back to being
  checked. One that has run out of rounds stays dark until it reports power or is repaired again, or
  that repair is withdrawn.

### Checks
- A round only counts if someone who was asked stays silent for the whole wait, which begins when
  the round's last check is printed. A round asks nobody twice, and nobody more once its wait has
  begun.
- A routine check's customer is chosen when the worker is free to print it, by every report read
  until then. Someone who's passed over is replaced if anyone else will do, which uses up no round.
  Silence after a check that has gone still counts, even if a later report rules that customer out.
- A customer whose own wire may be broken is asked about their branch only if nobody else can be,
  and never while they're being asked about their wire. A branch that reports power is asked no
  more.
- No routine check goes out, and no silence is counted, while the worker is down or its input is
  closed. After a restart, a round has its whole wait again.
- A requested check goes out even if its customer has reported since, and they may get a routine
  check too.

### Withdrawals
- After a withdrawal, a branch gets all its rounds afresh only if it's back to being checked, or is
  now checked for a repair of another time.
- A withdrawal can let a caller go, if a neighbor has answered for the calls that it leaves or
  brings back. An `unheard` notice then names them, even if an earlier one did.
