// State folders that earlier versions saved still open. Each is given in hex, oldest first.
import codec
import server/scenarios { run_command, start_command, wait, write_file }
import ../main { command, gist, with_tool }
import ../samples { clock, event, list, withdraw }

fn write_state(hex: Str) {
  _ = run_command(command)
  write_file("desk/state", codec.from_hex(hex.replace("\n", "")) else panic("it's hex"))
}

// Saved when a call had only its first and latest times. L1 has been repaired, and gil is being
// checked on his own. ana and eva have been let go, ana wrongly, as a report of power came late.
const first_format_state = """
  916509f14aa979c3642be5f441d278b3bc54ffa16133b20dbc3b9c9750877d54822ea1ddd484b9118687ac8c189d826d
  0f7f106282842a83a61e00041341335f0600848e1a3541766b31e082842a83a61e00041341335f06008306074d849c9e
  410c01410c0145416c7068610181868760841a3c6d59fbd22ceb6603833603c74ac0901e001858bd305f06c0474e1e00
  1858bd305f060c833603c74ac0901e008e35ff315f06c172e80c1e0074c4e62f5f0608833603c74ac0901e00437f9731
  5f06c0474e1e00437f97315f06a103ad4283a6d8ec1e00041341335f06001e00460e52305f06a602ad422afa1e00460e
  52305f06101e00eaa128315f06041e00a7f452335f06041e00a7f452335f06071e00a7f452335f060d1e00a7f452335f
  0610620c82e62250c983ad4283a6d8ec1e00041341335f06001e00460e52305f06008253e472e80660582075467c2672
  351fcee947a8f5223487cb5ba5b8bfc159ae6865718aad72586a21
  """

test "it carries on from a state in the first format, and finds the call that was lost"
    with scenarios {
  with_tool(() => {
    write_state(first_format_state)
    result = run_command(command, input: list)
    expect result.exit_code == 0
    [opened, listed] = result.stdout.lines() else panic("it prints two notices")
    expect gist(opened) == ["opened 2 ana out"]
    expect listed.contains(`"unconfirmed_branches":1,"crew":"Alpha","caller_ids":["gil"]`)
    expect listed.count(`"ticket"`) == 2
  })
}

// Saved before the two 15-minute rules. gil and jun are in `out` tickets, as F2 was found live a
// minute before its repair. ana has been let go, though ben had power a minute before her call.
const state_without_spans = """
  9334164a5d3d2116381c81e7ed2395d5e3c0d70ca80d6d5c70d00364b65a64fe822ea1ddd484b9118687ac8c189d826d
  0f7f106682842a83a61e00d65cac335f060a848e1a3541766b31e082842a83a61e00d65cac335f060a8306074d849c9e
  410b024001e082842a83a6e00c848e1a3541766b31e082842a83a6e00c8306074d849c9e4001410c0245416c70686182
  842a83a6e00f848e1a3541766b31e082842a83a6e00f8306074d849c9e410f01411003e00381868760841a3c6d59fbd2
  2ceb660c8400003603c74aeaa0021e001858bd305f06c0bde240108400003603c74aeaa0021e00267fc4305f06c0bde2
  40038400003603c74aeaa0021e006b17b7335f06c0474e40a203ad4283a6d8ec1e00d65cac335f060a1e004fc9a8335f
  061e00f0cdc4355f06021e00e483b3335f06a302ad422afa1e004fc9a8335f060a1e00e483b3335f06041e0093afd635
  5f0604640b83e622b7bd50c983ad4283a6d8ec1e00d65cac335f060a1e004fc9a8335f0600000f83e622b7bd50c983ad
  4283a6d8ec1e00d65cac335f060a1e004fc9a8335f0601008253e472e80560582075467c2672351fcee947a8f5223487
  cb5ba5b8bfc159ae6865718aad72586a21
  """

test "the reports in an older state are sorted by today's rules" with scenarios {
  with_tool(() => {
    write_state(state_without_spans)
    result = run_command(command)
    expect result.exit_code == 0
    expect gist(result.stdout) == [
      "opened 4 T1 checking",
      "revised 1 F2 checking",
      "closed 2 gil Alpha merged [1]",
      "closed 3 T4 merged [1]",
    ]
  })
}

// Saved before ended calls were kept. ana called at 08:01, and had power at 08:05.
const state_without_ended_calls = """
  824f63ece0180c6be45362e3431659544b33e6906bc62966cf6a681bff5f5193822ea1ddd484b9118687ac8c189d826d
  0f7f10600081868760841a3c6d59fbd22ceb6060a102ad422afa1e00e3c3c72b5f0603608253e472e80060582075467c
  2672351fcee947a8f5223487cb5ba5b8bfc159ae6865718aad72586a21
  """

test "a call that an older state had dropped comes back only if it's sent again" with scenarios {
  with_tool(() => {
    write_state(state_without_ended_calls)
    expect gist(run_command(command, input: withdraw(event("on", "ana", clock("08:05")))).stdout)
      == ["withdrawn done ana"]
    expect gist(run_command(command, input: event("off", "ana", clock("08:01"))).stdout)
      == ["opened 1 ana out"]
  })
}

// Saved before `ask`, with a check for jun that couldn't be printed.
const state_without_requests = """
  91ce42a4dbf59e5d043d149e322059a34620cad67b9bfd7c0cc5fecdca770929822ea1ddd484b9118687ac8c189d826d
  0f7f106282842a83a61e00122c212c5f060f848e1a3541766b31e082842a83a61e00122c212c5f060f8306074d849c9e
  410f014001e001818687620f855c20842a30ade5b721c241101e00122c212c5f0601404110861a3c6d5996618f7cfbd2
  2ceb60a103ad4283a6d8ec1e00122c212c5f060fe0606060620f83e622b7bd50c983ad4283a6d8ec1e00122c212c5f06
  0fe000008253e472e80161c136af82a40ef2d6436a756e01582075467c2672351fcee947a8f5223487cb5ba5b8bfc159
  ae6865718aad72586a21
  """

test "a check that an older state was holding comes out as it would have" with scenarios {
  with_tool(() => {
    write_state(state_without_requests)
    expect run_command(command).stdout.lines()
      == [`{"type":"check","seq":2,"ticket":1,"customer":"jun"}`]
  })
}

// Saved when a round kept a list of whom to ask. That has ana and ben, who have wire tickets.
const state_with_sample = """
  e2f4c94dc47bc8a2e20c64c9550be5348e1719cf8faf969f675d065fc56af51d822ea1ddd485b9117e3c8687ac8c189d
  826d0f7f106682842a83a61e00041341335f0602848e1a3541766b31e082842a83a61e00041341335f06028306074d84
  9c9e4102014001e082842a83a6e003848e1a3541766b31e082842a83a6e0038306074d849c9e4001410302e082842a83
  a6e004848e1a3541766b31e082842a83a6e0048306074d849c9e4001410403e003408186876202855c20842a30ade5b7
  21c2401e00041341335f060142030440861a3c6d5996618f7cfbd22ceb64038400003603c74aeaa0021e001858bd305f
  06c0bde240048400003603c74aeaa0021e009febc0305f06c0bde240a103ad4283a6d8ec1e00041341335f06021e00bb
  39cf305f066060a102ad422afa1e00bb39cf305f0605620283e622b7bd50c983ad4283a6d8ec1e00041341335f06021e
  00bb39cf305f0600008253e472e80460582075467c2672351fcee947a8f5223487cb5ba5b8bfc159ae6865718aad7258
  6a21
  """

test "a round in an older state asks by today's rules" with scenarios {
  with_tool(() => {
    write_state(state_with_sample)
    process = start_command(command)
    wait(1m)
    expect gist(process.stdout()) == ["check 1 cora"]
  })
}

// Saved with T1 `out` after its repair, above two dark wires. dan has been let go after two close
// repairs of T2, and T4 is dark on a call from before F2's repair.
const state_with_older_follow_ups = """
  541dc731cafe87e0e33cfe50a5a671c945399b05a186e36f949695608c03f867822ea1ddd485b9117e3c8687ac8c189d
  826d0f7f106682842a83a61e00041341335f0602848e1a3541766b31e082842a83a61e00041341335f06028306074d84
  9c9e4102014001e082842a83a6e002848e1a3541766b31e082842a83a6e0028306074d849c9e4203040242030402e082
  842a83a6e00f848e1a3541766b31e082842a83a6e00f8306074d849c9e410f01411003e0034081868760861a3c6d5996
  618f7cfbd22ceb68038400003603c74aeaa0021e005fcda5315f06c172e80240048400003603c74aeaa0021e0003617c
  325f06c172e80240078400003603c74aeaa0021e00a7f452335f06c0474e40108400003603c74aeaa0021e0074c4e62f
  5f06c0bde240a603ad4283a6d8ec1e00bceb93315f0603e01e00607f6a325f0604e01e00041341335f0602e01e000413
  41335f0606e01e004ad664335f0606e01e00041341335f060a1e00460e52305f066060a302ad422afa1e00337b9a335f
  06081e00460e52305f060c1e00d65cac335f060c680383e622b7bd50c983ad4283a6d8ec1e00bceb93315f0603e00100
  0483e622b7bd50c983ad4283a6d8ec1e00607f6a325f0604e001000283e622b7bd50c983ad4283a6d8ec1e0004134133
  5f0602e000000f83e622b7bd50c983ad4283a6d8ec1e00041341335f060a1e00460e52305f0601008253e472e8046058
  2075467c2672351fcee947a8f5223487cb5ba5b8bfc159ae6865718aad72586a21
  """

test "the repairs in an older state are followed up by today's rules" with scenarios {
  with_tool(() => {
    write_state(state_with_older_follow_ups)
    expect gist(run_command(command).stdout) == [
      "opened 4 T2 checking",
      "opened 5 F2 checking",
      "revised 1 T1 checking",
      "revised 3 jun out",
      "closed 2 T1 merged [1]",
    ]
  })
}
