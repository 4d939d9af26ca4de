// Reports count by when they were sent, in whatever order they arrive.
import server/scenarios { run_command }
import ../main { command, with_tool }
import ../samples { clock, event, list }
import ../storms { five_storms }

test "a report of power leaves the same tickets, wherever it comes in the input" with scenarios {
  var input = [
    event("off", "ana", clock("06:00")),
    event("off", "dan", clock("07:00")),
    event("off", "eva", clock("07:01")),
    event("repaired", "F1", clock("09:00")),
    event("on", "ben", clock("09:05")),
    event("on", "dan", clock("09:05")),
  ].map(line => line + list)

  input.insert(each(0..=6), event("on", "ben", clock("06:30")) + list)
  with_tool(() => {
    tickets = run_command(command, input: input.join("")).stdout.cut_last('\n').0.cut_last('\n').1
    expect tickets?.count(`"ticket"`) == 1
    expect tickets?.contains(`"device":"ana","kind":"customer","status":"out","callers":1`) == true
  })
}

test "on any network, the same reports in another order leave the same tickets" (seed: u64) {
  var storms = five_storms(seed)
  for edit storm in storms {
    lines = List.filled_by(4 + storm.below(14), _ => storm.line())
    var shuffled = lines + lines.filter(_ => storm.below(3) == 0)
    storm.shuffle(edit shuffled)
    expect storm.tickets_after(shuffled) == storm.tickets_after(lines)
  }
}
