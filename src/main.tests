// Runs the real main on a simulated machine. The tests here are of starting and stopping, and those
// of each rule are in rules/.
import json
import server/scenarios {
  CommandResult, HostProcess, becomes_true, run_command, start_command, wait, write_file,
}
import ./samples { assign, clock, event, village_csv }

pub const command = "village.csv desk"

pub fn with_tool(scene: fn()) {
  scenarios.run(main, autostart: false, files: [("village.csv", village_csv)], scene)
}

pub fn expect_run(input: [Text], notices: [Str], exit_code: Int = 0, options: Str = "") {
  result = run_command("{command} {options}", input: input.join(""))
  expect result.exit_code == exit_code and result.stderr == ""
  expect result.stdout.lines() == notices
}

// The notices so far, each cut down to the values of its main fields.
pub fn gist(output: Str) -> List<Text> {
  output.lines().map(line => {
    notice = json.parse(line) catch e { panic("a notice isn't JSON: {e}") }
    ["type", "ticket", "device", "branch", "status", "customer", "crew", "outcome", "see"]
      .filter(field => line.contains("\"{field}\":"))
      .map(field => "{notice.at(field).json()}".replace("\"", ""))
      .join(" ")
  })
}

// The notices of two runs, as a reader takes them: none twice, and none that a kill cut short.
pub fn without_repeats(interrupted: Str, next: Str) -> Text {
  whole_lines = interrupted.cut_last('\n')
  earlier = if whole_lines.1 is not none { whole_lines.0 } else { "" }
  Set.of(earlier.lines() + next.lines()).keys().join("\n")
}

pub fn crewed_ticket(number: Int, name: Str, crew: Str) -> Text {
  event("off", name, clock("00:01")) + assign(number, crew)
}

// Starts a worker where Alpha has just repaired F1, which ana and dan called about.
pub fn start_repaired(options: Str = "") -> HostProcess {
  process = start_command("{command} {options}")
  process.type_text(event("off", "ana", clock("00:01")) + event("off", "dan", clock("00:01")))
  process.type_text(assign(1, "Alpha") + event("repaired", "F1", clock("00:30")))
  process
}

test "it doesn't start without a good network" with scenarios {
  with_tool(() => {
    write_file("village.csv", "id,kind,parent\nana,customer,\n")
    expect run_command(command)
      == CommandResult { exit_code: 2, stderr: "outages: village.csv: nothing feeds ana\n" }
    expect run_command(command.replace("village", "town"))
      == CommandResult { exit_code: 2, stderr: "outages: \"town.csv\": no such file or folder\n" }
  })
}

test "tickets are printed as the calls come in, and a signal finishes the work" with scenarios {
  with_tool(() => {
    process = start_command(command)
    process.type_text(event("off", "ana", clock("00:01")))
    expect becomes_true(1s, () => process.stdout().contains(`"device":"ana"`))
    process.type_text(event("off", "ben", clock("00:02")))
    wait(20ms)
    process.signal(:term)
    expect process.wait_for_exit(1s) == 143
    expect process.stdout().contains(`"type":"revised","seq":2,"ticket":1,"device":"T1"`)
  })
}

test "it stops when nobody is left to read the notices" with scenarios {
  with_tool(() => {
    process = start_command(command)
    process.close_output()
    process.type_text(event("off", "ana", clock("00:01")))
    expect process.wait_for_exit(1s) == 3
  })
}
