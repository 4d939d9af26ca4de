# Reviews

## 2027-01-08, at b0ccaed
One bug. Below, `off ana 07:05` stands for `{"type":"off","customer":"ana","at":"2026-11-01T07:05:00Z"}`,
and so on. The network is example/village.csv, and the input stays open unless it says otherwise.

### Bug: a repaired transformer stays `out`, and its callers aren't checked
It happens when the callers' own wires were taken for dark before the repair. Here a crew mends two
house wires, both customers are still out, and the real fault turns out to be T1:

    repaired ana 07:00
    off ana 07:05
    repaired ben 08:00
    off ben 08:05
    assign 1 Alpha       (ticket 1 is now T1, out, with ana and ben)
    repaired T1 09:00
    list
    on cora 09:05
    list

**Right answer.** After `repaired T1`, ticket 1 is `checking`, no `out` ticket blames T1, and ana and
ben each get a check. README.md says that a status is "`checking` after a repair", that a repair
"accounts for the calls before it", and that callers are asked first. Nothing since 09:00 says that
anyone is out. They may well have to answer for themselves, but they have to be asked. Without the
two wire repairs, the program does turn the ticket to `checking` and ask both.

**What it did.** It kept the crew's ticket `out` on the device that they had just repaired, opened a
second one on it, and asked only cora. The first `list` gave:

    {"ticket":1,"device":"T1","kind":"transformer","status":"out","callers":2,"customers":2,"unconfirmed_branches":2,"crew":"Alpha","caller_ids":["ana","ben"]}
    {"ticket":3,"device":"T1","kind":"transformer","status":"checking","callers":0,"customers":1,"unconfirmed_branches":1,"caller_ids":[]}

When cora said `on`, it moved Alpha's ticket to ana's wire and opened one for ben's, both `out`.
Neither of them got a check after 09:00, so crews go back to two houses that probably have power.

The same happens with no wire repairs, through silence. With `--pace 10ms --wait 500ms --rounds 1`:

    on cora 05:55
    off ana 06:00
    off ben 06:01
    repaired F1 09:00
    on dan 09:01         (then wait 2 s: nobody on T1 answers, so ticket 2 is T1, out)
    repaired T1 12:00
    list

Ticket 2 stayed `out` on T1 with ana and ben, beside a new `checking` one, and only cora was asked.
NOTES.md says that running out of checks stands only until the branch "is repaired again", and that
"a branch is checked for its latest repair".

### For the owner to decide
These look deliberate, or README.md or NOTES.md names them. I saw each, and each could hurt.
1. **A caller who's let go may still be dark, and their crew is moved.** After `off ana 06:00`,
   `assign 1 Alpha` and `repaired L1 09:00`, Alpha's ticket leaves ana's wire for L1, which nobody had
   blamed. `on ben 09:05` then lets ana go, with only an `unheard` notice.
2. **A backlog is lost at a signal, even an `ask`.** With 100,000 callers, I sent 500 pairs of a call
   and an `assign`, then an `ask`, then SIGTERM. It stopped after 10 s with none of them announced,
   and the next run didn't send the check. An `assign` that follows a report took about 0.08 s with
   many tickets open, so replaying a log with thousands of them would take minutes.
3. **An `ask` holds up routine checks** (NOTES.md, question 1). With `--pace 300ms --wait 200ms
   --rounds 1`, a silent T4 was `out` 1.5 s after its repair. Behind an `ask` of six names, it was
   still `checking`, and jun hadn't been asked.
4. **A fuse that blows again is split up by more calls.** After `repaired F1 07:00` and `live F1 07:01`,
   calls from ana and dan at 08:00 blame F1. Calls from ben and eva at 08:01 replace that with
   tickets for T1 and T2, and nothing blames F1.
5. **A repair dated 16 minutes late answers no calls.** After `off ana 06:00`, `off dan 06:01`,
   `on cora 09:14` and `repaired F1 09:30`, ana and dan each keep an `out` ticket for their wire.
6. **An `out` ticket can have no customers.** `repaired T4 06:00`, `off jun 06:05` and
   `repaired jun 07:00` leave T4 `out` with 0 callers and 0 customers, while jun is being checked.

### What else I tried, and found nothing in
- 6,000 random storms on random networks, shuffled, with repeats, withdrawals, asks and a restart.
  Order and withdrawals left the same tickets, no blame outlived fresher power, the notices added up
  to each `list`, and requested checks came in the order named.
- 900 random storms with checks running out as they went. None panicked or left a ticket `checking`.
- Kills and signals during an `ask`, a reader that goes away at a signal, a second worker through a
  link, a folder moved while in use, and a state file that's empty or cut short.
- Bad UTF-8, deep or cut-off JSON, repeated keys, years 0 and 9999, a leap second, huge options, and
  odd CSV.
- 300,000 customers with 100,000 calls, 140,000 answers and 11,000 repairs, in runs of under 4 s each.
