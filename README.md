# Storm outage call sorter

After a typhoon, a line repair team gets thousands of messages saying that the power is off. This
program, the worker, groups those calls under the devices that have most likely failed, and keeps a
repair ticket for each. After a repair it checks with customers, to uncover the smaller faults that
the big one hid.

It reads reports on standard input and prints notices on standard output. It doesn't text anyone
itself, so put it in a pipeline with your SMS gateway and your dispatch desk, and keep its input
open.

## Running it
Run the examples from the top of this project. In this one, fuse F1 blows and is repaired, and the
checks show that transformer T2 is broken too:

    stet build
    sh example/storm.sh | tmp/main example/village.csv tmp/desk

It prints:

```
{"type":"opened","seq":1,"ticket":1,"device":"F1","kind":"fuse","status":"out","callers":2,"customers":6}
{"type":"assigned","seq":2,"ticket":1,"device":"F1","kind":"fuse","status":"out","callers":2,"customers":6,"crew":"Alpha"}
{"type":"revised","seq":3,"ticket":1,"device":"F1","kind":"fuse","status":"checking","callers":2,"customers":6,"unconfirmed_branches":2,"crew":"Alpha"}
{"type":"check","seq":4,"ticket":1,"customer":"ana"}
{"type":"check","seq":5,"ticket":1,"customer":"dan"}
{"type":"check","seq":6,"ticket":1,"customer":"ben"}
{"type":"check","seq":7,"ticket":1,"customer":"eva"}
{"type":"opened","seq":8,"ticket":2,"device":"T2","kind":"transformer","status":"out","callers":2,"customers":3,"unconfirmed_branches":1}
{"type":"closed","seq":9,"ticket":1,"device":"F1","crew":"Alpha","outcome":"narrowed","see":[2]}
```

The first argument is the network, as CSV with the columns `id`, `kind` and `parent`. A kind is
`line`, `fuse`, `transformer` or `customer`, and a device at the top has no parent. A customer's id
can be their phone number. Where it's used as a device, it means their **wire**, which runs to their
house.

The second argument is the folder where the worker keeps its state. It carries on from whatever is
there, so use a new folder for each storm, and remove an example's folder before you run it again.

## How it decides
**Blame.** A ticket whose status is `out` blames a device for some calls. Two calls point to the
device that they share, unless so many others below it are silent that separate faults are likelier.
A fresher report of power clears every device above it.

**Repairs.** A repair **accounts for** a call if it may have mended what the customer called about.
That's any call from below the device that was sent before the repair, unless power was reported at
or below the device in between. A crew may date a repair up to 15 minutes late, so power in those
last 15 minutes doesn't count against it.

**Checks.** After a repair, the ticket's status is `checking`. A **branch** is a device that has
customers directly on it, usually a transformer. Each branch below the repair is **unconfirmed**
until someone reports power on it. So the worker sends **routine checks**, which ask a few of its
customers whether their power is back, starting with those who called. That's one **round**, and
silence brings another.

**Hidden faults.** One customer who is still out gets a ticket for their wire. If two are, or if
every round is met with silence, the branch is **taken for dark**. It's then in an `out` ticket
until it reports power.

**Silent callers.** Once a repair accounts for a call and a neighbor on the branch has reported
power, the caller is **let go**: they leave the ticket, though they never answered. But if the
reports suggest that the fault is in their own wire, they have to **answer for themselves**, and
their wire is checked as a branch of its own.

NOTES.md has the four reasons for that, and the other finer rules.

| Option | Default | What it sets |
|-|-|-|
| `--fault-weight N` | 40 | How many silent customers are as unlikely as one more fault. Lower it if most people call. |
| `--sample N` | 2 | How many customers on each branch are asked in a round. |
| `--rounds N` | 3 | How many rounds a silent branch gets. |
| `--wait TIME` | 15m | How long a round waits for answers. |
| `--pace TIME` | 1s | The least time between any two check messages. |

## Input
Each line is a JSON object. `at` is when it happened, in RFC 3339. Reports may arrive late, out of
order or twice, so after a crash, send the recent ones again. The same reports leave the same
devices and callers in tickets, in whatever order they come. Only the notices on the way, the ticket
numbers and which branches have run out of rounds can differ.

| `type` | Fields | Meaning |
|-|-|-|
| `off`, `on` | `customer`, `at` | A customer says that their power is off or on, unprompted or in answer to a check. An `off` is a call. |
| `live` | `device`, `at` | A crew measured power on the customers' side of the device. |
| `repaired` | `device`, `at` | The device was switched back on at that time. It needn't be the one that was blamed. |
| `assign` | `ticket`, `crew` | This gives a ticket to a crew, in place of any that it had. |
| `list` | | This asks for the open tickets, with their callers. |
| `why` | `ticket` | This asks why nothing above an open ticket's device is blamed. |
| `withdraw` | `report`, `customer` or `device`, `at` | This takes back one `off`, `on`, `live` or `repaired`. It's refused if that report would be. |
| `ask` | `customers` | This sends each of them a check, which is called a **requested check**. |

## Output
Each line is a JSON object, numbered by `seq`. After a crash the last few may come again, with the
same numbers, so skip those that you've seen. A crash can also cut the last line short, so drop an
unfinished line before you read the next run's output.

| `type` | Meaning |
|-|-|
| `opened`, `revised`, `assigned` | This is a ticket as it now is. `customers` is how many are taken to be without power. A `kind` of `customer` means their wire. |
| `closed` | Its `outcome` is `restored`, `merged` into another ticket, or `narrowed` to smaller ones, which `see` lists. If a withdrawal closes it, it's `withdrawn` in place of `restored`. |
| `check` | Ask this customer whether their power is back. |
| `unheard` | These callers have been let go. A late report or a withdrawal can bring one back. |
| `listed` | This answers `list`. |
| `explained` | This answers `why`. |
| `withdrawn` | This answers `withdraw`. Its `status` is `repeated` if the report was withdrawn before, else `done` if it has arrived, else `pending`. Only `done` changes tickets, and those notices follow at once. |
| `refused` | That line of input was ignored, for the reason given. |

The worker stops at the end of its input or at a signal, once it has dealt with what it has read. A
signal allows 10 s for that and then acts as a crash, so any backlog has to be sent again. The
worker exits with 1 if it refused a line, 2 if it couldn't start, and 3 if reading, saving or
printing failed.

## Texting customers yourself
To find out who's still dark, `ask` the customers whom an `unheard` notice or `why` has named:

```sh
tmp/main example/village.csv tmp/ask-desk <<'END'
{"type":"off","customer":"ana","at":"2026-11-01T06:00:00+08:00"}
{"type":"ask","customers":["ana","ben"]}
END
```

It prints:

```
{"type":"opened","seq":1,"ticket":1,"device":"ana","kind":"customer","status":"out","callers":1,"customers":1}
{"type":"check","seq":2,"ticket":1,"customer":"ana","requested":true}
{"type":"check","seq":3,"customer":"ben","requested":true}
```

- An `ask` brings the tickets up to date, like `list`, and prints no answer but the checks. `ticket`
  is the open ticket that lists the customer as a caller when their check goes out, if there is one.
- The checks go out in the order named, ahead of routine ones, and at the pace. So 339 names take
  about 6 minutes by default, and routine checks wait that long.
- If the input ends, the worker stays until they've all gone. A signal, a crash or a failure leaves
  the rest for the next run, which sends them first.
- A name that's twice in one line gets one check. But every line counts, so an `ask` that's sent
  again after a crash may text people twice.
- These checks belong to no round, and silence after one counts for nothing. Answers are ordinary
  `on` and `off` lines.
- The whole line is refused if any name isn't a customer, or if there are none.

## Finding a mistaken report, and withdrawing it
One customer on a generator who says `on` can break a large ticket into pieces. Ask `why` of one of
the pieces, ring the sender, and withdraw the report:

```sh
tmp/main example/village.csv tmp/why-desk <<'END'
{"type":"off","customer":"ana","at":"2026-11-01T06:00:00+08:00"}
{"type":"off","customer":"dan","at":"2026-11-01T06:02:00+08:00"}
{"type":"on","customer":"cora","at":"2026-11-01T06:10:00+08:00"}
{"type":"why","ticket":2}
{"type":"withdraw","report":"on","customer":"cora","at":"2026-11-01T06:10:00+08:00"}
END
```

It prints:

```
{"type":"opened","seq":1,"ticket":1,"device":"ana","kind":"customer","status":"out","callers":1,"customers":1}
{"type":"opened","seq":2,"ticket":2,"device":"dan","kind":"customer","status":"out","callers":1,"customers":1}
{"type":"explained","seq":3,"ticket":2,"cleared":"F1","total":1,"reports":[{"report":"on","customer":"cora","at":"2026-10-31T22:10:00.000Z"}]}
{"type":"withdrawn","seq":4,"report":"on","customer":"cora","at":"2026-10-31T22:10:00.000Z","status":"done"}
{"type":"revised","seq":5,"ticket":1,"device":"F1","kind":"fuse","status":"out","callers":2,"customers":6,"previous_device":"ana"}
{"type":"closed","seq":6,"ticket":2,"device":"dan","outcome":"merged","see":[1]}
```

- `cleared` is the nearest device above the ticket's own with a report of power, at or below it,
  that's later than the latest call of any one of the ticket's callers. `total` counts those
  reports, and `reports` has the oldest ten, with ties in byte order of id.
- If there's no such device, or the ticket has no callers or is `checking`, there's no `cleared` and
  there are no reports.
- A withdrawal matches by the instant, to the microsecond, in any time zone. `live` for a customer's
  wire is the same report as their `on`. Both notices show it as `on`, and give times in UTC.
- A withdrawal is for good. If the report arrives afterwards, or again, it's accepted and has no
  effect. The tickets have the devices, statuses and callers that they'd have had without it, apart
  from which branches have run out of rounds.
- A closed ticket never reopens, so a caller who's brought back may get a new one.

## Limits
- A caller who's let go may still be dark, so `restored` doesn't mean that everyone has power.
- Every span of 15 minutes in the rules is fixed, goes by the times sent, and includes exactly 15
  minutes. It's a guess, so a repair that's dated more than 15 minutes after a report of power
  accounts for no call before that report, and an older fault can be taken for the repaired one. Two
  reports of one repair that are more than 15 minutes apart count as two repairs, so a neighbor can
  answer for someone who called in between.
- A crew's ticket for a wire can move to a repaired device above it, even one that nobody had
  blamed.
- Withdrawing a repair may leave a crew to be assigned again, as their fault can come back in a new
  ticket.
- An `out` ticket can have no customers while its only one is being checked, as when their wire is
  repaired after their branch was taken for dark.
- A report is refused if it's dated more than a minute ahead of the worker's clock. A repair that's
  less far ahead changes tickets at once, but its own routine checks wait until the clock reaches
  it.
- An answer that's dated before the repair doesn't count as one, as may happen if the sender's clock
  is slow. An `on` then confirms nothing, and an `off` is a call that the repair accounts for.
- A check counts as sent once it's printed, even if the gateway has stalled. So a branch can be
  taken for dark on checks that nobody has received. Nor is a check taken back if printing it
  stalls, or is left for the next run.
- With 300,000 customers, sorting 100,000 calls took 1.5 s and 100 MB. A withdrawal that's `done`
  took about 0.1 s, and an `ask` that named everyone twice had its first check out in 0.3 s. At that
  size the worker sends only about 50 checks a second, since it saves its whole state before each.
- A restart slows as repairs pile up. With 300,000 customers, 44,000 repairs and 190,000 reports of
  power, it took 20 s to start and answer one `list`.

### Older state folders
A folder that an earlier version saved still opens. Its reports are sorted again by today's rules,
which can merge or split tickets, check a branch afresh, or bring back a caller who had been let go.
Don't go back to the older program afterwards, as it may refuse the folder.

Versions from before `withdraw` dropped a call once its caller had reported power. Such a call
counts as not having arrived, and only comes back if it's sent again.

## What's proved
These rules are proved of the sorting itself. They hold each time the worker has dealt with its
input, of all the reports that it has accepted and that aren't withdrawn. The next section says what
the proofs leave to tests.

- **Input.** A line that reaches the sorting and isn't blank is either acted on or refused aloud.
- **Calls.** A caller stays in a ticket until they report power later than their call, or are let
  go. An `unheard` notice names everyone who's let go.
- **Letting go.** A caller is only let go if, for each call of theirs since they last reported
  power, a repair above their wire accounts for it, and their branch has reported power from the
  time of that repair or later. Someone who called once is then always let go, unless their own wire
  was ever repaired, or the third or fourth case below is true of them.
- **Answering for themselves.** A neighbor's answer never lets a caller go in any of these cases,
  which go by their calls since they last reported power. Once a repair accounts for their latest
  call, they count as an unconfirmed branch of their own.
  1. Their own wire was repaired before any neighbor had answered for their latest call, and they
     haven't reported power since.
  2. They called twice with no neighbor answering for them in between, and the first repair that
     accounts for the later call doesn't account for the earlier one.
  3. Their branch reported power within 15 minutes of a call, and before the first repair that
     accounts for that call.
  4. A call that some repair accounts for came between two repairs of one device above them, at most
     15 minutes apart, and their branch hadn't confirmed another repair for that call before the
     second.
- **Blame.** An `out` ticket's device feeds each of its callers, and no report of power below it is
  fresher than any caller's latest call. If it's blamed for a dark branch, there's no report of
  power below it from the time of that branch's repair or later.
- **Counting.** No caller is in two tickets, and each customer adds to the `customers` of at most
  one.
- **Silence.** After a repair, every branch below it is in a ticket until power is reported at or
  below that branch, from the time of the repair or later. A ticket closes as `restored` only if no
  caller or branch at or below its device is still in a ticket.
- **Wires.** An unconfirmed wire never waits on an older repair than the latest one above it,
  leaving out those that don't account for its caller's latest call.
- **Withdrawals.** A withdrawal takes the report that it names off the record, and no other, and
  that report never gets back on, however often it's sent. A call that no remaining report ends
  counts again. A withdrawal closes no ticket as `restored`, and changes none unless its report was
  on record.
- **Why.** Given a device and its callers, the search finds the nearest device above it with a
  report that's fresher than one caller's latest call, and exactly those reports.
- **Crews.** A ticket keeps its number and its crew, unless a `closed` notice names both, or an
  `assigned` notice names the crew that it had. If it moves to another device, a `revised` notice
  says so. No number is shared or used again, and an assignment changes only its own ticket.
- **Notices.** A notice is saved before it's handed over for printing, and is kept until it's marked
  as printed.
- **Asking.** An `ask` that can be parsed is refused just if it's empty or names someone who isn't a
  customer. Otherwise those it names, and nobody else, join the back of a queue, once each.
  - They only leave it from the front, each with a requested check that names them and the ticket
    that lists them, if any. No routine check goes ahead of them.
  - The worker doesn't finish while anyone is in the queue, except at a signal or a failure.
  - Apart from bringing the tickets up to date, taking the line and queuing its checks changes no
    ticket, report or round.
- **Pace.** A check, routine or requested, is queued only if no other is waiting to be printed, and
  a whole pace has passed since the last was marked as printed.
- **Early checks.** A routine check is queued only for a ticket whose repair's time has come.
- **Who isn't checked.** On the reports so far, whoever is picked for a routine check has no call
  since the repair that's still unaccounted for, and isn't picked for their branch while their own
  wire is being checked. Someone whose own wire may be broken is picked only if that's so of
  everyone on the branch.

## What's only tested
The program isn't proved free of panics, and these jobs are only tested:

- **Input and output.** Tests cover reading the network and the input, looking up names, accepting a
  good report, what else the notices say, and turning them into lines that are really printed.
- **Saving.** Tests cover that a save holds all the tickets and reports, reaches the disk and is
  read back, through kills, power cuts and disk failures. A saved state is also checked as it's
  read, for its digest, its network and its ticket numbers.
- **Order.** Random storms show that the order of reports doesn't matter, and that a withdrawal
  leaves the same tickets as if its report had never been sent.
- **Blame.** That the blamed devices are the likeliest is tested against a search of every choice on
  a small network. Random storms show that a device isn't blamed while its repair is the latest
  report, unless its rounds run out afresh.
- **Tickets.** Tests cover whether a ticket is `out` or `checking`, which ticket keeps its number,
  and which one counts a customer who hasn't called.
- **Letting go, and dark branches.** A plain model is the test of when a branch is taken for dark,
  and of letting go the callers whom the proof above doesn't cover.
- **Rounds.** Tests cover that a branch is only taken for silent after printed checks have gone
  unanswered for a whole wait, that its checks do end, and which branches get their rounds afresh
  after a withdrawal.
- **Whom to check.** Tests cover finding a branch's customers, telling whose wire may be broken, the
  order in which they're asked, and that anyone is asked at all.
- **When to check.** Tests cover reading the clock, waking when a check is due, and keeping the pace
  across a restart.
- **Asking.** Tests cover the order of the names within one line, and that printing a requested
  check or getting no answer leaves the rounds alone. With no pace to share, an `ask` leads to the
  same tickets and routine checks as a `list` in its place.
- **Why.** Tests cover looking up the ticket, and counting, ordering and showing the reports.

To check it all, run `stet prove --thorough` and then `stet test --thorough --scripts`. src/rules/
has a file of tests for each rule, src/timeline.tests has the model, and each module's own tests are
beside it. The scripts in test/ try the built program at full size, behind a stalled reader, and
through a whole typhoon with hidden faults.
