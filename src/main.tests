// These tests run the real main on a simulated machine.
import server/scenarios { CommandResult, run_command, start_command }
import ./legacy { Legacy, Run }

// The recorder holds blocks 1,500 to 2,499, and those below 1,600 are at risk.
const ring = "--slots 1000 --next-block 2500 --incoming 100"

const gaps = """
  # Out of order, and with a repeat.
  2400-2409
  1490-1509
  1520
  1523-1524
  1950-1997
  2000-2060
  1520
  """

fn with_tool(scene: fn()) {
  scenarios.run(main, autostart: false, files: [("gaps", gaps)], scene)
}

fn refusal(exit_code: u8, message: Str) -> CommandResult {
  CommandResult { exit_code, stderr: "replay: {message}\n" }
}

test "a request mixes a bitmap with a range that bridges a hole and the recorder's end"
    with scenarios {
  expected = """
    message 5214020001f4000019ffc00980010003b600006f
    bitmap 1500-1524 # slots 500 to 524
    range 1950-2060 # slots 950 to 60
    requested 1500-1509
    requested 1520
    requested 1523-1524
    requested 1950-1997
    requested 2000-2060
    resent 1998-1999
    deferred 2400-2409
    overwritten 1490-1499

    encoder  bytes  resent  requested  coverage  at risk  coverage
    new         20       2    122/132     92.4%    13/13    100.0%
    old         16       0     71/132     53.7%     0/13      0.0%

    """
  with_tool(() => {
    expect run_command("{ring} --message-bytes 20 --capacity 130 gaps")
      == CommandResult { stdout: expected }
  })
}

test "a deferred gap is marked as far as it's at risk" with scenarios {
  expected = """
    message 52090100024e000001
    range 1590 # slot 590
    requested 1590
    deferred 1591-1599 # at risk
    deferred 1600-1610

    encoder  bytes  resent  requested  coverage  at risk  coverage
    new          9       0       1/21      4.7%     1/10     10.0%
    old          9       0       1/21      4.7%     1/10     10.0%

    """
  with_tool(() => {
    expect run_command("{ring} --message-bytes 20 --capacity 1", input: "1590-1610")
      == CommandResult { stdout: expected }
  })
}

test "with nothing missing, the request is only a header" with scenarios {
  expected = """
    message 5202

    encoder  bytes  resent  requested  coverage  at risk  coverage
    new          2       0        0/0         -      0/0         -
    old          2       0        0/0         -      0/0         -

    """
  with_tool(() => {
    expect run_command("{ring} --message-bytes 20 --capacity 130", input: "")
      == CommandResult { stdout: expected }
  })
}

// Returns the entries and the resent blocks for two gaps with `hole` good blocks between them, when
// the message has room for one range.
fn across_a_hole(hole: Int, bridge_option: Str) -> List<Text> {
  result = run_command(
    "{ring} --message-bytes 9 --capacity 500 {bridge_option}",
    input: "1700-1799\n{1800 + hole}-1899",
  )
  expect result.exit_code == 0
  result.stdout.lines()
    .filter(line => line.starts_with("range ") or line.starts_with("resent "))
    .map(line => "{line}")
}

test "without --bridge, 16 good blocks in a row are resent, and 17 aren't" with scenarios {
  with_tool(() => {
    expect across_a_hole(16, "") == ["range 1700-1899 # slots 700 to 899", "resent 1800-1815"]
    expect across_a_hole(17, "") == ["range 1700-1799 # slots 700 to 799"]
  })
}

test "--bridge raises that limit, or lowers it as far as none" with scenarios {
  with_tool(() => {
    expect across_a_hole(40, "--bridge 40")
      == ["range 1700-1899 # slots 700 to 899", "resent 1800-1839"]
    expect across_a_hole(41, "--bridge 40") == ["range 1700-1799 # slots 700 to 799"]
    expect across_a_hole(1, "--bridge 1") == ["range 1700-1899 # slots 700 to 899", "resent 1800"]
    expect across_a_hole(1, "--bridge 0") == ["range 1700-1799 # slots 700 to 799"]
  })
}

test "a negative --bridge is refused" with scenarios {
  with_tool(() => {
    result = run_command("{ring} --message-bytes 20 --capacity 130 --bridge=-1 gaps")
    expect result.exit_code == 2 and result.stdout == "" and result.stderr.contains("--bridge")
  })
}

test "a request that the old decoder misreads isn't printed" with scenarios {
  with_tool(() => {
    Legacy.decode.answer_next([Run { slot: 998, count: 2 }])  // It stops at the recorder's end.
    expect run_command("{ring} --message-bytes 20 --capacity 130", input: "1998-2002")
      == refusal(4, "the old decoder misread a request, so none is given")
  })
}

test "bad input gives no request" with scenarios {
  options = "{ring} --message-bytes 20 --capacity 130"
  with_tool(() => {
    expect run_command(options, input: "5\n\n9-8\n")
      == refusal(1, "line 3: the gap ends before it starts")
    expect run_command("{options} x") == refusal(2, `"x": no such file or folder`)

    for size in [1, 256] {
      result = run_command("{ring} --message-bytes {size} --capacity 130 gaps")
      expect result.exit_code == 2 and result.stdout == "" and result.stderr.contains("2 to 255")
    }
  })
}

test "lost output is reported" with scenarios {
  with_tool(() => {
    process = start_command("{ring} --message-bytes 20 --capacity 130 gaps")
    process.close_output()
    expect process.wait_for_exit(1m) == 3
  })
}
