// Nothing is lost or changed by a restart, a kill or a failing disk.
import json
import tasks
import server/scenarios {
  CommandResult, read_file_bytes, run_command, set_disk_fault, start_command, wait, write_file,
}
import ../main { command, crewed_ticket, gist, start_repaired, with_tool, without_repeats }
import ../samples { clock, event, list, village_csv }

test "the next run carries on, and repeats nothing" with scenarios {
  with_tool(() => {
    _ = run_command(
      command,
      input: event("on", "jun", clock("00:05")) + crewed_ticket(1, "ana", "Alpha"),
    )
    expect run_command(command) == CommandResult {}
    output = run_command(
      command,
      input: event("off", "gil", clock("00:02")) + event("off", "ben", clock("00:02")),
    ).stdout
    expect gist(output) == ["opened 2 gil out", "revised 1 T1 out Alpha"]
    expect output.contains(`"seq":3`)
  })
}

test "a report that changes no ticket is still saved before a kill" with scenarios {
  with_tool(() => {
    process = start_command(command)
    process.type_text(event("on", "cora", clock("00:05")))
    wait(1s)
    process.signal(:kill)
    wait(1s)
    input = event("off", "ana", clock("00:01")) + event("off", "ben", clock("00:01"))
    expect gist(run_command(command, input: input).stdout)
      == ["opened 1 ana out", "opened 2 ben out"]
  })
}

test "a restart forgets no branch that stayed silent, and names no caller twice" with scenarios {
  with_tool(() => {
    first = start_repaired("--rounds 1 --wait 1m")
    first.type_text(event("on", "ben", clock("00:31")))
    wait(5m)
    expect first.stdout().contains(`"branch":"T1","customers":["ana"]`)
    first.signal(:kill)
    wait(1s)
    expect run_command(command, input: list).stdout.cut_text(`"tickets":`).1
      == `[{"ticket":2,"device":"T2","kind":"transformer","status":"out","callers":1,"customers":3,"unconfirmed_branches":1,"caller_ids":["dan"]}]}`
        + "\n"
    expect gist(run_command(command, input: event("on", "fe", clock("00:40"))).stdout)
      == ["unheard T2", "closed 2 T2 restored []"]
  })
}

test "a notice that couldn't be printed comes out in the next run" with scenarios {
  with_tool(() => {
    _ = run_command(command, input: crewed_ticket(1, "ana", "Alpha"))
    process = start_command(command)
    process.close_output()
    process.type_text(event("on", "ana", clock("00:02")))
    expect process.wait_for_exit(1s) == 3
    expect gist(run_command(command).stdout) == ["closed 1 ana Alpha restored []"]
  })
}

test "with a full disk it stops, and announces nothing that it couldn't save" with scenarios {
  with_tool(() => {
    process = start_command(command)
    wait(1s)
    set_disk_fault(:full)
    process.type_text(crewed_ticket(1, "ana", "Alpha"))
    expect process.wait_for_exit(1s) == 3
    expect process.stdout() == "" and process.stderr().contains("desk/state")
  })
}

test "whatever fails, a crew hears that its ticket has closed" with scenarios {
  with_tool(() => {
    _ = run_command(command, input: crewed_ticket(1, "ana", "Alpha"))
    input = event("on", "ana", clock("00:02"))
    interrupted = simulate(() => run_command(command, input: input))
    next = run_command(command, input: list)
    expect next.exit_code == 0
    was_told = (interrupted.stdout + next.stdout).contains(
      `{"type":"closed","seq":3,"ticket":1,"device":"ana","crew":"Alpha"`
    )
    is_open = not next.stdout.contains(`"tickets":[]`)
    expect was_told != is_open
  })
}

test "when calls, checks and failures overlap, the notices have no gap and never differ"
    with scenarios {
  with_tool(() => {
    interrupted = simulate(() => {
      process = start_repaired("--pace 100ms")
      _ = tasks.map(["ana", "eva", "gil"], name => {
        wait(200ms)
        process.type_text(event("off", name, clock("00:31")))
      })

      process.close_input()
      _ = process.wait_for_exit(1m)
      process.stdout()
    })

    next = run_command(command, input: list)
    expect next.exit_code == 0
    for index, line in without_repeats(interrupted, next.stdout).lines() {
      expect json.parse(line).at("seq").int() == index + 1
    }
  })
}

test "a folder that's in use, damaged or for another network is left alone" with scenarios {
  with_tool(() => {
    process = start_repaired()
    wait(1s)
    expect run_command(command)
      == CommandResult { exit_code: 2, stderr: "outages: desk: another worker is using it\n" }
    process.close_input()
    expect process.wait_for_exit(1s) == 0

    write_file("town.csv", village_csv.replace("jun,customer,T4", "jun,customer,T3"))
    expect run_command("town.csv desk") == CommandResult {
      exit_code: 2,
      stderr: "outages: desk: its state was saved for a different network\n",
    }

    saved = read_file_bytes("desk/state") else panic("it has saved")
    damaged = saved.replace("Alpha", "Alphx")
    write_file("desk/state", damaged)
    expect run_command(command)
      == CommandResult { exit_code: 2, stderr: "outages: desk: its state is damaged\n" }
    expect read_file_bytes("desk/state") == damaged

    write_file("desk/state", saved[..10])
    expect run_command(command)
      == CommandResult { exit_code: 2, stderr: "outages: desk: its state is damaged\n" }
  })
}
