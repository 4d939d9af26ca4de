# Notes

## Open questions about the spec
1. **Does a neighbor's answer speak for a caller who stays silent?** The spec checks "a sample of
   customers on each branch", and also says that silence never counts as restored power. Here a
   branch needs one real report of power since the repair. Its other callers then leave the ticket,
   but they're never recorded as having power, and a notice names them so that someone can follow
   up. That can close a crew's ticket for one house's wire as `restored`, after a later repair above
   it. The stricter reading would leave a ticket open for every caller with a flat phone.
2. **"Fresher" than what?** Here, fresher than any one of the calls that the blame rests on, by when
   the messages were sent and not by when they arrived. A report from the same instant isn't fresher.
   A dark branch with no caller is dated by its repair, so two silent ones can point to a device
   that last reported power before their repairs. The stricter reading would need a call for that.
3. **May the network change during a storm?** Here it may not: a state folder is refused with any
   other network, even the same rows with siblings in another order. So a customer who is missing
   from the file has their calls refused until the next folder.
4. **What's "likeliest" when one fault hides an earlier one?** Here a silent customer counts against
   the earlier fault, even though the later one has since left them dark anyway. Otherwise a line's
   failure would merge the earlier tickets below it, with no new evidence about them.
5. **What if a repair is dated a little late?** Here its time is taken as exact. If power was
   reported below the device a minute before it, it accounts for no earlier call, and each branch
   with two such calls gets a ticket without being checked. The alternative is to allow some slack,
   which could mistake an older fault for the one that was repaired.
6. **What if a repaired device works, and fails again before its branches have answered?** Here
   those branches are taken never to have had power, so their new calls make smaller tickets. The
   alternative is to blame the device again, which would also happen when they're hidden faults.
7. **Should stopping wait for a backlog?** Here a signal allows 10 s, and then acts as a crash. At
   100,000 callers, each `assign` or `list` that follows a report takes about 35 ms, so a burst of
   300 outlasts that, and has to be sent again. The alternative is a stop with no time limit.
8. **Should a restart begin with an empty line?** A crash can cut the last notice short, and in the
   same pipe or file the next run's first notice is then joined to it. Here the reader has to part
   them, since an empty line would trip a reader that expects JSON on every line.

## Rules that must always hold
1. A device is never blamed while a fresher report shows power below it.
2. Each customer counts in at most one open ticket.
3. Silence never counts as restored power.
4. A ticket with a crew assigned never vanishes without notice, even if the worker is killed.
5. No outage call is lost: it's in an open ticket until there's word of power from the caller, or from
   their branch after a repair, or else it's refused aloud.
6. Check messages never go out faster than the pace that was set.

## Other rules
- A customer's latest call is the one that counts. If they say both at the same instant, they're out.
- The tickets' devices, statuses and callers depend on when the reports were sent, and not on the
  order in which they arrived. So a late report can bring back a caller whom an `unheard` notice has
  named, or put a branch that was taken for dark back to being checked. Only running out of checks
  depends on when things arrived, and it stands until the branch reports power or is repaired again.
- A report dated more than a minute ahead of the worker's clock is refused.
- Where two stories are equally likely, the lower devices are blamed. Kinds of device weigh the same.
- A fault that began while a device above it still worked keeps its own ticket if that device fails.
- A ticket stays on its device if it can, and otherwise follows most of its callers. When several
  move to one device, the earliest with a crew goes on, or else the earliest. The others close.
- A ticket that's `checking` blames nothing. If its own device turns out to be dark, it goes back to
  `out` with its crew, unless another ticket got there first. Smaller faults get new tickets.
- A repair accounts for the calls sent before it, back to the last report of power below the device.
  That includes calls that arrive later. So a repair dated after the first answers accounts for none.
- Power at the very instant of a repair confirms it, and a call at that instant is a new one.
- No neighbor answers for a caller whose own wire was repaired, or who first called while the device
  still worked and again later. They're checked as a branch of their own. A caller who was let go
  starts afresh with their next call.
- A caller waits for the first repair that accounts for their call, so power on their branch lets
  them go even if the branch has been repaired again since.
- A repair doesn't renew a call. A branch that stays dark is taken to have been out since before
  the repair, and for as long as any caller who still waits for it.
- A branch with only one customer is dark when that customer says so.
- A branch is checked for its latest repair only, and is checked even if a ticket is open above it.
  Of two repairs at the same instant, the higher one counts.
- A round only counts if someone who was asked stays silent for the whole wait, which begins when
  the round's last check is printed.
- A customer who may have a fault of their own is asked about their branch only if nobody else can
  be, and never while they're being asked about their own wire.
- A branch that reports power gets no more checks. A later "off" from it is an ordinary call.
- Nobody is asked, and no silence is counted, while the worker is down or its input is closed. After
  a restart, a round has its whole wait again.
- Reports that arrive together are sorted together, so the notices on the way, and the ticket
  numbers, depend on how the input was timed.
