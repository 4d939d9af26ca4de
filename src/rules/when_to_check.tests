// A routine check keeps to the pace, waits for its repair's time, and needs the input to be open.
import server/scenarios { start_command, wait }
import ../main { command, gist, start_repaired, with_tool }
import ../samples { clock, event }

type SecondsAhead = Int where -5 <= it <= 60

test "two repairs share one pace" with scenarios {
  with_tool(() => {
    process = start_repaired("--pace 10s")
    process.type_text(event("repaired", "F2", clock("00:30")))
    wait(5s)
    for sent in 0..=7 {
      expect process.stdout().count(`"type":"check"`) == sent
      wait(10s)
    }
  })
}

test "checks wait for a repair that's dated ahead, so their answers count" with scenarios {
  with_tool(() => {
    process = start_command("{command} --wait 22s --rounds 1")
    process.type_text(event("off", "ana", clock("06:00")) + event("off", "ben", clock("06:01")))
    process.type_text(event("repaired", "T1", Clock.now() + 20s))
    wait(19900ms)
    expect gist(process.stdout()) == ["opened 1 T1 checking"]
    wait(2s)
    expect gist(process.stdout())[1..] == ["check 1 ana", "check 1 ben"]
    process.type_text(event("off", "ana", Clock.now()) + event("on", "ben", Clock.now()))
    wait(1h)
    expect gist(process.stdout())[3..] == ["opened 2 ana out", "closed 1 T1 narrowed [2]"]
  })
}

test "each branch is checked once the clock reaches its own repair, and no sooner" (
  ahead: [SecondsAhead; 4],
  restart_at: SecondsAhead,
) with scenarios {
  branches = [("T1", "ana"), ("eva", "eva"), ("T3", "gil"), ("T4", "jun")]
  with_tool(() => {
    options = "--sample 1 --pace 10ms"
    var process = start_command("{command} {options}"), earlier_output = ""
    start = Clock.now()
    for index, (device, _) in branches {
      process.type_text(event("repaired", device, start + 1s * ahead[index]))
    }

    for second in 0..=60 {
      wait(start + 1s * second + 900ms - Clock.now())
      output = earlier_output + process.stdout()
      expect output.count(`"status":"checking"`) == branches.size
      for index, (_, customer) in branches {
        expect output.contains("\"customer\":\"{customer}\"") == (ahead[index] <= second)
      }

      if second == restart_at {
        process.signal(:term)
        expect process.wait_for_exit(1s) == 143
        (process, earlier_output) = (start_command("{command} {options}"), output)
      }
    }
  })
}

test "no routine check goes out once the input is closed" with scenarios {
  with_tool(() => {
    process = start_repaired("--pace 50ms")
    process.close_input()
    expect process.wait_for_exit(1s) == 0
    expect gist(process.stdout())[2..] == ["revised 1 F1 checking Alpha"]
  })
}
