# Storm outage call sorter

A worker that rolls outage calls up a tree of lines, fuses and transformers into repair tickets.
After a repair it checks with customers on each branch, to uncover the faults that the big one hid.

## Running it

    stet build
    sh example/storm.sh | tmp/main example/village.csv tmp/desk

The second argument is a folder where it keeps its state, so use a new one for each storm. It prints:

```
{"type":"opened","seq":1,"ticket":1,"device":"F1","kind":"fuse","status":"out","callers":2,"customers":6}
{"type":"assigned","seq":2,"ticket":1,"device":"F1","kind":"fuse","status":"out","callers":2,"customers":6,"crew":"Alpha"}
{"type":"revised","seq":3,"ticket":1,"device":"F1","kind":"fuse","status":"checking","callers":2,"customers":6,"unconfirmed_branches":2,"crew":"Alpha"}
{"type":"check","seq":4,"ticket":1,"customer":"ana"}
{"type":"check","seq":5,"ticket":1,"customer":"dan"}
{"type":"check","seq":6,"ticket":1,"customer":"ben"}
{"type":"check","seq":7,"ticket":1,"customer":"eva"}
{"type":"opened","seq":8,"ticket":2,"device":"T2","kind":"transformer","status":"out","callers":2,"customers":3,"unconfirmed_branches":1}
{"type":"closed","seq":9,"ticket":1,"device":"F1","crew":"Alpha","outcome":"narrowed","see":[2]}
```

The network is CSV with the columns `id`, `kind` and `parent`. A kind is `line`, `fuse`,
`transformer` or `customer`, and the head of a feeder has no parent. A customer's id can be their
phone number. The worker doesn't text anyone itself: put it in a pipeline with your SMS gateway and
your dispatch desk, and keep its input open.

| Option | Default | |
|-|-|-|
| `--fault-weight N` | 40 | How many silent customers are as unlikely as one more fault. Lower it if most people call. |
| `--sample N` | 2 | How many customers on each branch are asked in a round. |
| `--rounds N` | 3 | How many rounds a silent branch gets. |
| `--wait TIME` | 15m | How long a round waits for answers. |
| `--pace TIME` | 1s | The least time between two check messages, over all tickets, routine or requested. |

### Input
Each line is a JSON object. `at` is when it happened, in RFC 3339. Reports may arrive late, out of
order or twice, so after a crash, send the recent ones again. The same reports leave the same
devices and callers in tickets, in whatever order they come. Only the notices on the way, the ticket
numbers and which branches have run out of checks can differ.

| `type` | Fields | Meaning |
|-|-|-|
| `off`, `on` | `customer`, `at` | A call, or an answer to a check. |
| `live` | `device`, `at` | A crew measured power on the customers' side of the device. |
| `repaired` | `device`, `at` | It was switched back on at that time. It needn't be the device that was blamed. |
| `assign` | `ticket`, `crew` | Gives a ticket to a crew, in place of any that it had. |
| `list` | | Asks for the open tickets, with their callers. |
| `why` | `ticket` | Asks why nothing above an open ticket's device is blamed. |
| `withdraw` | `report`, `customer` or `device`, `at` | Takes back one `off`, `on`, `live` or `repaired`. It's refused if that report would be. |
| `ask` | `customers` | Sends each of them a check. |

### Output
Each line is a JSON object, numbered by `seq`. After a crash the last few may come again, with the
same numbers, so skip those that you've seen. A crash can also cut the last line short, so drop an
unfinished line before you read the next run's output.

| `type` | Meaning |
|-|-|
| `opened`, `revised`, `assigned` | A ticket as it now is. Its `status` is `out`, or `checking` after a repair. `customers` is how many are taken to be without power. A `kind` of `customer` means the wire to their house. |
| `closed` | Its `outcome` is `restored`, `merged` into another ticket, or `narrowed` to smaller ones. `see` lists those. If a withdrawal closes it, it's `withdrawn` in place of `restored`. |
| `check` | Ask this customer whether their power is back. One that comes of an `ask` has `"requested":true`, and may have no `ticket`. |
| `unheard` | These callers never answered, and have left their ticket because their branch reported power. A late report or a withdrawal can bring one back. |
| `listed` | The answer to `list`. |
| `explained` | The answer to `why`, with `cleared`, `total` and `reports`. |
| `withdrawn` | The answer to `withdraw`. Its `status` is `repeated` if the report was withdrawn before, else `done` if it has arrived, else `pending`. Only `done` changes tickets, and those notices follow at once. |
| `refused` | That line of input was ignored, and why. |

It stops at the end of its input or at a signal, once it has dealt with what it has read. A signal
allows 10 s for that, and then acts as a crash. It exits with 1 if it refused a line, 2 if it
couldn't start, and 3 if reading, saving or printing failed.

### Texting customers yourself
To find out who's still dark, paste the names from an `unheard` notice, or a sender's from `why`:

```
{"type":"ask","customers":["ana","ben"]}
{"type":"check","seq":7,"ticket":1,"customer":"ana","requested":true}
{"type":"check","seq":8,"customer":"ben","requested":true}
```

- It brings the tickets up to date, like `list`, and prints no answer but the checks. `ticket` is the
  open ticket that lists the customer as a caller when their check goes out, if there is one.
- The checks go out in the order named, ahead of routine ones, and **at the pace**. So 339 names take
  about 6 minutes by default, and routine checks wait that long.
- If the input ends, the worker stays until they've all gone. A signal, a crash or a failure leaves
  the rest for the next run.
- A name that's twice in one line gets one check. But every line counts, so **an `ask` that's sent
  again after a crash may text people twice**.
- They belong to no round, and silence after one counts for nothing. Answers are ordinary `on` and
  `off` lines.
- The whole line is refused if any name isn't a customer, or if there are none.
- A state folder from before `ask` still opens. Don't go back to the older program afterwards, as it
  may refuse the folder.

### Finding a mistaken report, and withdrawing it
One customer on a generator who says `on` can shatter a line's ticket. Ask `why` of one of the pieces,
ring the sender, and withdraw the report:

```
{"type":"why","ticket":3}
{"type":"explained","seq":11,"ticket":3,"cleared":"F1","total":1,"reports":[{"report":"on","customer":"cora","at":"2026-10-31T22:10:00.000Z"}]}
{"type":"withdraw","report":"on","customer":"cora","at":"2026-10-31T22:10:00.000Z"}
{"type":"withdrawn","seq":12,"report":"on","customer":"cora","at":"2026-10-31T22:10:00.000Z","status":"done"}
```

- `cleared` is the nearest device above the ticket's own with a report of power, at or below it,
  that's later than the latest call of any one of the ticket's callers. `total` counts those reports,
  and `reports` has the oldest ten, with ties in byte order of id. If there's no such device, as for
  a ticket with no callers, or the ticket is `checking`, there's no `cleared` and there are no reports.
- A withdrawal matches by the instant, to the microsecond, in any time zone. `live` for a customer's
  wire is the same report as their `on`. Both notices show it as `on`, and give times in UTC.
- A withdrawal is for good. If the report arrives afterwards, or again, it's accepted and has no
  effect. The tickets have the devices, statuses and callers that they'd have had without it, apart
  from which branches have run out of checks. A closed ticket never reopens, so a caller who's
  brought back may get a new one.
- A state folder from before withdrawals still opens. But the older program dropped a call once its
  caller had reported power, and **such a call only comes back if it's sent again**. Until then it
  counts as not having arrived. The older program can't open a folder that this one has saved.

### How it decides
- Two calls point to the device that they share, unless so many others below it are silent that
  separate faults are likelier. A fresher report of power clears every device above it.
- After a repair, each branch (a device with customers on it) needs one report of power. Callers are
  asked first, and silence brings another sample.
- One customer who is still out gets a ticket for their wire. Two, or silence in every round, put
  the branch in a ticket, which stays open until it reports power. Only calls since a repair that the
  branch hasn't confirmed count toward those two.
- A repair may be dated up to **15 minutes** late. It accounts for the calls before it, back to the
  last report of power below the device that's more than 15 minutes before it.
- A neighbor's answer usually speaks for a silent caller. But if their branch reported power within
  **15 minutes** of their call, either side of it and before the repair, they answer for themselves.
- So do those who called between two repairs of the same device above them, at most **15 minutes**
  apart, as that may be one repair that was reported twice.

All three spans are fixed, go by the times sent, and include exactly 15 minutes. They're guesses, so:
- A repair dated more than 15 minutes after a report of power accounts for no call before that report.
- An older fault can be taken for the repaired one.
- Two reports of one repair that are more than 15 minutes apart count as two repairs, so a neighbor
  can answer for someone who called in between.
- A caller who's let go may still be dark.

A state folder from before any of these rules still opens. Its reports are sorted again by them, which
can merge or split tickets, check a branch afresh, or bring back a caller who had been let go. Don't
go back to the older program afterwards, as it may refuse the folder.

NOTES.md has the finer rules.

### Other limits
- A report may be dated up to a minute ahead of the worker's clock. Such a repair changes tickets at
  once, but its routine checks wait until the clock reaches it. Other checks don't wait. **An answer
  dated before the repair doesn't count as one,** as may happen if the sender's clock is slow: an `on`
  confirms nothing, and an `off` is a call that the repair accounts for.
- A check counts as sent once it's printed, even if the gateway has stalled. So a branch can be taken
  for dark on checks that nobody has received.
- A routine check's customer is chosen when the worker is free to print it, by all the reports read so
  far. It isn't taken back if that printing then stalls, or is left for the next run.
- Withdrawing a repair may leave a crew to be assigned again, as their fault can come back in a new
  ticket.

## What's proved
These rules hold each time the worker has dealt with its input, of all the reports that it has
accepted and that aren't withdrawn. They're proved of the sorting itself, so for all of them:
- Reading the network and the input, looking up names, and turning notices into lines are only
  tested. A line that reaches the sorter and isn't blank is either acted on or refused aloud, but
  that a good report is accepted is only tested.
- That a save holds all the tickets and reports, that it reaches the disk and is read back after a
  restart, and that a notice is really printed, are only tested.
- Whether a ticket is `out` or `checking` is only tested.
- The program isn't proved free of panics.

The rules:
- **Calls.** A caller stays in a ticket until they report power later than their call, or are let go.
  An `unheard` notice names everyone who's let go.
- **Letting go.** A caller is only let go if, for each of their open calls, a later repair above them
  accounts for it, and their branch has reported power from the time of that repair or later. A repair
  accounts for a call unless there was power below its device after the call and more than 15 minutes
  before the repair. Someone who called once is then always let go, unless their own wire was ever
  repaired, their branch had power near their call, or it came between two close repairs. For other
  callers, that's only tested.
- **Answering for themselves.** A neighbor's answer never lets a caller go while one of these is so.
  Once a repair accounts for their latest call, they count as an unconfirmed branch of their own.
  - Their branch reported power within 15 minutes of any open call of theirs, and before the first
    repair that accounts for that call.
  - Any open call of theirs came between two repairs of one device above them, at most 15 minutes
    apart, and their branch hadn't confirmed another repair for that call before the second.
  - They called twice with no neighbor answering for them in between, and the first repair that
    accounts for the later call doesn't account for the earlier one.
  - Their own wire was repaired before any neighbor had answered for their latest call, and they
    haven't reported power since.
- **Blame.** An `out` ticket's device feeds each of its callers, and no report of power below it is
  fresher than any caller's latest call. If it's blamed for a dark branch, there's no report of power
  below it from the time of that branch's repair or later.
- **Counting.** No caller is in two tickets, and each customer adds to the `customers` of at most one.
  Which ticket counts a customer who hasn't called is only tested.
- **Silence.** After a repair, every branch below it is in a ticket until power is reported at or
  below that branch, from the time of the repair or later. A ticket closes as `restored` only if no
  caller or branch at or below its device is still in a ticket. Callers who were let go don't count,
  so `restored` doesn't mean that they have power.
- **Wires.** An unconfirmed wire never waits on an older repair than the latest one above it, leaving
  out those that don't account for its caller's latest call.
- **Withdrawals.** A withdrawal takes the report that it names off the record, and no other, and that
  report never gets back on, however often it's sent. A call that no remaining report ends is open
  again. A withdrawal closes no ticket as `restored`, and changes none unless its report was on
  record. That the tickets are then the very same as if it had never been sent is only tested.
- **Why.** Given a device and its callers, the search finds the nearest device above it with a report
  that's fresher than one caller's latest call, and exactly those reports. Looking up the ticket, and
  counting, ordering and showing the reports, is only tested.
- **Crews.** A ticket keeps its number and its crew, unless a `closed` notice names both, or an
  `assigned` notice names the crew that it had. If it moves to another device, a `revised` notice says
  so. No number is shared or used again, and an assignment changes only its own ticket.
- **Notices.** A notice is saved before it's handed over for printing, and is kept until it's marked
  as printed.
- **Asking.** An `ask` that can be parsed is refused just if it's empty or names someone who isn't a
  customer. Otherwise those it names, and nobody else, join the back of a queue, once each.
  - They only leave it from the front, each with a requested check that names them and the ticket
    that lists them, if any. No routine check goes ahead of them.
  - The worker doesn't finish while anyone is in the queue, except at a signal or a failure.
  - Apart from bringing the tickets up to date, taking the line and queuing its checks changes no
    ticket, report or round.
  - Only tested: the order within one line, that the worker wakes when a check is due, and that
    printing one or getting no answer leaves the rounds alone.
- **Pace.** A check, routine or requested, is queued only if no other is waiting to be printed, and
  a whole pace has passed since the last was marked as printed. Reading the clock for that, and the
  pace across a restart, aren't proved.
- **Early checks.** A routine check is queued only for a ticket whose repair's time has come. Reading
  the clock for that, and waking when the time comes, are only tested.
- **Who isn't checked.** On the reports so far, whoever is picked for a routine check has no call since
  the repair that's still unaccounted for, and isn't picked for their branch while their own wire is
  being checked. Someone who may have a fault of their own is picked only if everyone on the branch
  may. Finding a branch's customers, telling who may have such a fault, and that anyone is picked at
  all, are only tested.

A saved state is checked as it's read, for its digest, its network and its ticket numbers.

## What's only tested
- That the order of reports and withdrawals doesn't matter, and when a branch is taken for dark.
  Random storms are compared with a plain model (src/timeline.tests), and shuffled on random networks
  (src/sorter.tests).
- That a device isn't blamed while its repair is the latest report, unless checks run out afresh
  (src/sorter.tests).
- Which branches get their rounds afresh after a withdrawal (src/sorter.tests).
- That the blamed devices are the likeliest, against a search of every choice on a small network,
  with random times and reports of power. NOTES.md says how it weighs a fault that's hidden behind
  another.
- That a branch is only taken for silent after printed checks have gone unanswered for a whole wait,
  and that its checks do end (src/sorter.tests).
- That an `ask` leads to the same tickets and routine checks as a `list` in its place, if there's no
  pace to share (src/sorter.tests).
- Which ticket keeps its number, whom to ask and when, the rest of what the notices say, and the two
  formats.
- The rules from end to end, on random storms (src/sorter.tests), and kills, power cuts and disk
  failures (src/main.tests).
- The built program: a typhoon with hidden faults (test/storm.py), a stalled reader (test/stall.sh),
  and 100,000 calls from 300,000 customers (test/run.sh), which took 1.5 s and 100 MB. At that size it
  sent about 50 checks a second at most, since it saves its whole state before each. A withdrawal
  that's `done` revises all the tickets, which took about 0.1 s there. An `ask` that named every
  customer twice had its first check out in 0.3 s.
