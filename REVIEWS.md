# Reviews
These describe the program as it was. The three bugs below have been fixed, and so have the second
review's first two points for the owner. The owner has kept the other points as they are.

## 2027-01-08, at b0ccaed
One bug. Below, `off ana 07:05` stands for `{"type":"off","customer":"ana","at":"2026-11-01T07:05:00Z"}`,
and so on. The network is example/village.csv, and the input stays open unless it says otherwise.

### Bug: a repaired transformer stays `out`, and its callers aren't checked
It happens when the callers' own wires were taken for dark before the repair. Here a crew mends two
house wires, both customers are still out, and the real fault turns out to be T1:

    repaired ana 07:00
    off ana 07:05
    repaired ben 08:00
    off ben 08:05
    assign 1 Alpha       (ticket 1 is now T1, out, with ana and ben)
    repaired T1 09:00
    list
    on cora 09:05
    list

**Right answer.** After `repaired T1`, ticket 1 is `checking`, no `out` ticket blames T1, and ana and
ben each get a check. README.md says that a status is "`checking` after a repair", that a repair
"accounts for the calls before it", and that callers are asked first. Nothing since 09:00 says that
anyone is out. They may well have to answer for themselves, but they have to be asked. Without the
two wire repairs, the program does turn the ticket to `checking` and ask both.

**What it did.** It kept the crew's ticket `out` on the device that they had just repaired, opened a
second one on it, and asked only cora. The first `list` gave:

    {"ticket":1,"device":"T1","kind":"transformer","status":"out","callers":2,"customers":2,"unconfirmed_branches":2,"crew":"Alpha","caller_ids":["ana","ben"]}
    {"ticket":3,"device":"T1","kind":"transformer","status":"checking","callers":0,"customers":1,"unconfirmed_branches":1,"caller_ids":[]}

When cora said `on`, it moved Alpha's ticket to ana's wire and opened one for ben's, both `out`.
Neither of them got a check after 09:00, so crews go back to two houses that probably have power.

The same happens with no wire repairs, through silence. With `--pace 10ms --wait 500ms --rounds 1`:

    on cora 05:55
    off ana 06:00
    off ben 06:01
    repaired F1 09:00
    on dan 09:01         (then wait 2 s: nobody on T1 answers, so ticket 2 is T1, out)
    repaired T1 12:00
    list

Ticket 2 stayed `out` on T1 with ana and ben, beside a new `checking` one, and only cora was asked.
NOTES.md says that running out of checks stands only until the branch "is repaired again", and that
"a branch is checked for its latest repair".

### For the owner to decide
These look deliberate, or README.md or NOTES.md names them. I saw each, and each could hurt.
1. **A caller who's let go may still be dark, and their crew is moved.** After `off ana 06:00`,
   `assign 1 Alpha` and `repaired L1 09:00`, Alpha's ticket leaves ana's wire for L1, which nobody had
   blamed. `on ben 09:05` then lets ana go, with only an `unheard` notice.
2. **A backlog is lost at a signal, even an `ask`.** With 100,000 callers, I sent 500 pairs of a call
   and an `assign`, then an `ask`, then SIGTERM. It stopped after 10 s with none of them announced,
   and the next run didn't send the check. An `assign` that follows a report took about 0.08 s with
   many tickets open, so replaying a log with thousands of them would take minutes.
3. **An `ask` holds up routine checks** (NOTES.md, question 1). With `--pace 300ms --wait 200ms
   --rounds 1`, a silent T4 was `out` 1.5 s after its repair. Behind an `ask` of six names, it was
   still `checking`, and jun hadn't been asked.
4. **A fuse that blows again is split up by more calls.** After `repaired F1 07:00` and `live F1 07:01`,
   calls from ana and dan at 08:00 blame F1. Calls from ben and eva at 08:01 replace that with
   tickets for T1 and T2, and nothing blames F1.
5. **A repair dated 16 minutes late answers no calls.** After `off ana 06:00`, `off dan 06:01`,
   `on cora 09:14` and `repaired F1 09:30`, ana and dan each keep an `out` ticket for their wire.
6. **An `out` ticket can have no customers.** `repaired T4 06:00`, `off jun 06:05` and
   `repaired jun 07:00` leave T4 `out` with 0 callers and 0 customers, while jun is being checked.

### What else I tried, and found nothing in
- 6,000 random storms on random networks, shuffled, with repeats, withdrawals, asks and a restart.
  Order and withdrawals left the same tickets, no blame outlived fresher power, the notices added up
  to each `list`, and requested checks came in the order named.
- 900 random storms with checks running out as they went. None panicked or left a ticket `checking`.
- Kills and signals during an `ask`, a reader that goes away at a signal, a second worker through a
  link, a folder moved while in use, and a state file that's empty or cut short.
- Bad UTF-8, deep or cut-off JSON, repeated keys, years 0 and 9999, a leap second, huge options, and
  odd CSV.
- 300,000 customers with 100,000 calls, 140,000 answers and 11,000 repairs, in runs of under 4 s each.

## 2027-01-08, second review, at 33ebc3c
Two more bugs, both in routine checks. The code hasn't changed, so the one above still stands. The
shorthand is the same.

### Bug: checks go out before a repair's own time, and the answers to them don't count
NOTES.md lets a report be dated up to a minute ahead of the worker's clock. Here the crew's clock is
20 s fast. `+20s` is that long after the moment when the `repaired` line is sent:

    off ana 06:00
    off ben 06:01
    assign 1 Alpha
    repaired T1 +20s     (checks to ana and ben are printed within 5 s)
    off ana +5s          (sent at +5s: her answer to the check)
    on ben +25s          (sent at +25s)
    list

**Right answer.** ana has an `out` ticket for her wire, as she does if the repair is dated `+0s`. She
was asked because of the repair, and said that she's still out. README.md says that "one customer who
is still out gets a ticket for their wire", and that `unheard` names callers who "never answered".

**What it did.** It let her go, and no ticket was left open:

    {"type":"unheard","seq":6,"branch":"T1","customers":["ana"]}
    {"type":"closed","seq":7,"ticket":1,"device":"T1","crew":"Alpha","outcome":"restored","see":[]}

An answer of `on` is taken for silence in the same way. With `--wait 22s --rounds 1`, I sent
`repaired T1 +20s`, and ana and ben both answered their checks with `on` at `+3s`. After the wait, T1
was `out`. NOTES.md says that "a round only counts if someone who was asked stays silent".

### Bug: a round still asks customers whom a later report has ruled out
This one is minor. The report has to arrive while the round's checks wait for the pace, which can be
many minutes after a large repair. With `--wait 1s --rounds 1`:

    off ana 06:00
    off ben 06:01
    repaired T1 09:00    (then wait 0.3 s)
    on cora 06:05        (late: ana and ben get tickets for their wires, before any check is out)

**Right answer.** cora is asked about T1, as she is when her report comes before the repair. NOTES.md
says that "a customer who may have a fault of their own is asked about their branch only if nobody
else can be, and never while they're being asked about their own wire".

**What it did.** It asked ana and ben about T1, and turned T1 `out` on their silence. cora was never
asked. It breaks the "never" too. With the default options and `repaired ben 09:01` as the last line,
ben got two checks in a row, one for his wire and one for T1, and cora got none in that round.
Without the pause, they got one each.

### For the owner to decide
These follow the written rules or look deliberate. I saw each, and each could hurt.
1. **A repair that's reported twice, with two times, undoes an answer in between.** After
   `off ana 06:00`, `off ben 06:01`, `repaired T1 09:00` and `off ana 09:05`, ana has a ticket for her
   wire. `repaired T1 09:10` and `on ben 09:25` then let her go, and T1 closes as `restored`.
2. **A repair can take a branch for dark without asking anyone on it.** With 50 customers on T1,
   `off ana 05:00`, `off ben 05:01` and `on dan 05:30` make two wire tickets. `repaired F1 09:00`
   merges them into T1, `out` with 50 customers, and nobody on T1 gets a check.
3. **A check counts as sent once it's in the pipe.** While the reader was stalled, `repaired F1`
   ran out of checks and went `out`, though none had been read. The reader then got all four at once.
   When a reader quit during an `ask` of five, the three checks that it hadn't read were lost for good.
4. **Withdrawing a mistaken repair doesn't give a crew its ticket back.** Bravo has T3's ticket.
   `repaired F2` and its withdrawal close that as `narrowed`, and open a new one on T3 with no crew.
5. **A restart slows as repairs pile up.** With 300,000 customers, 44,000 repairs (mostly of house
   wires) and 190,000 reports of power, it took 20 s to start and answer one `list`.
6. **A folder in the very first format can keep a branch dark that today's rules would check.** I gave
   the program at 5161ff2 `off jun 06:00`, `on gil 08:59` and `repaired F2 09:00`. Today's leaves T4
   `out` and doesn't ask jun, even if they're sent again. With a new folder, it asks him.

### What else I tried, and found nothing in
- 800 storms on irregular networks with known hidden faults. Customers answered every check truly,
  each `unheard` name was pasted into an `ask`, and a crew followed the tickets. Every storm ended with
  no ticket open and power at every caller.
- 1,500 irregular networks with calls alone, many ties and fault weights from 0 to 40. The blamed
  devices were always as likely as the best of every choice.
- 3,000 state folders written by builds of five earlier commits, against a fresh run of the same
  reports. Only one differed, which is item 6.
- Closed input, closed or full output, `nohup`, a worker suspended past a round's wait with an answer
  unread, a network read from a pipe, a byte-order mark and CRLF, extra and mistyped fields,
  nanoseconds through `why` and `withdraw`, and 50,000 calls from one customer.
