// `why` names the reports that keep a larger device from being blamed. The random storms in
// all_together.tests ask it of every ticket.
import server/scenarios
import ../main { expect_run, with_tool }
import ../samples { clock, event, list, why }

test "why names the nearest cleared device, and its ten oldest reports" with scenarios {
  input = [
    event("off", "ana", clock("06:00")),
    list,
    event("on", "jun", clock("06:00")),
    event("on", "jun", clock("07:00")),
    event("on", "ines", clock("06:50")),
    event("on", "hugo", clock("06:50")),
    event("live", "T4", clock("06:50")),
    event("live", "gil", clock("06:40")),
    event("live", "F2", clock("06:30") + 250ms),
    event("on", "jun", clock("06:20")),
    event("on", "jun", clock("06:20")),
    event("on", "jun", clock("07:01")),
    event("on", "jun", clock("07:02")),
    event("on", "jun", clock("07:03")),
    event("live", "L1", clock("07:04")),
    why(1),
    event("on", "eva", clock("08:00")),
    why(1),
  ]

  notices = [
    `{"type":"opened","seq":1,"ticket":1,"device":"ana","kind":"customer","status":"out","callers":1,"customers":1}`,
    `{"type":"listed","seq":2,"tickets":[{"ticket":1,"device":"ana","kind":"customer","status":"out","callers":1,"customers":1,"caller_ids":["ana"]}]}`,
    `{"type":"explained","seq":3,"ticket":1,"cleared":"L1","total":11,"reports":[{"report":"on","customer":"jun","at":"2026-10-31T22:20:00.000Z"},{"report":"live","device":"F2","at":"2026-10-31T22:30:00.250Z"},{"report":"on","customer":"gil","at":"2026-10-31T22:40:00.000Z"},{"report":"live","device":"T4","at":"2026-10-31T22:50:00.000Z"},{"report":"on","customer":"hugo","at":"2026-10-31T22:50:00.000Z"},{"report":"on","customer":"ines","at":"2026-10-31T22:50:00.000Z"},{"report":"on","customer":"jun","at":"2026-10-31T23:00:00.000Z"},{"report":"on","customer":"jun","at":"2026-10-31T23:01:00.000Z"},{"report":"on","customer":"jun","at":"2026-10-31T23:02:00.000Z"},{"report":"on","customer":"jun","at":"2026-10-31T23:03:00.000Z"}]}`,
    `{"type":"explained","seq":4,"ticket":1,"cleared":"F1","total":1,"reports":[{"report":"on","customer":"eva","at":"2026-11-01T00:00:00.000Z"}]}`,
  ]

  with_tool(() => expect_run(input, notices))
}
