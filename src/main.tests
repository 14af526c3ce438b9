// These tests run the real main on a simulated machine.
import server/scenarios { CommandResult, run_command, start_command }

// The recorder holds blocks 1,500 to 2,499, and those below 1,600 are at risk.
const ring = "--slots 1000 --next-block 2500 --incoming 100"

const gaps = """
  # Out of order, and with a repeat.
  2400-2409
  1490-1509
  1520
  1523-1524
  1950-1997
  2000-2060
  1520
  """

fn with_tool(scene: fn()) {
  scenarios.run(main, autostart: false, files: [("gaps", gaps)], scene)
}

fn refusal(exit_code: u8, message: Str) -> CommandResult {
  CommandResult { exit_code, stderr: "replay: {message}\n" }
}

test "a request mixes a bitmap with a range that bridges a hole and the recorder's end"
    with scenarios {
  expected = """
    message 5214020001f4000019ffc00980010003b600006f
    bitmap 1500-1524 # slots 500 to 524
    range 1950-2060 # slots 950 to 60
    requested 1500-1509
    requested 1520
    requested 1523-1524
    requested 1950-1997
    requested 2000-2060
    resent 1998-1999
    deferred 2400-2409
    overwritten 1490-1499

    encoder  bytes  resent  requested  coverage  at risk  coverage
    new         20       2    122/132     92.4%    13/13    100.0%
    old         16       0     71/132     53.7%     0/13      0.0%

    """
  with_tool(() => {
    expect run_command("{ring} --message-bytes 20 --capacity 130 gaps")
      == CommandResult { stdout: expected }
  })
}

test "a deferred gap is marked as far as it's at risk" with scenarios {
  expected = """
    message 52090100024e000001
    range 1590 # slot 590
    requested 1590
    deferred 1591-1599 # at risk
    deferred 1600-1610

    encoder  bytes  resent  requested  coverage  at risk  coverage
    new          9       0       1/21      4.7%     1/10     10.0%
    old          9       0       1/21      4.7%     1/10     10.0%

    """
  with_tool(() => {
    expect run_command("{ring} --message-bytes 20 --capacity 1", input: "1590-1610")
      == CommandResult { stdout: expected }
  })
}

test "with nothing missing, the request is only a header" with scenarios {
  expected = """
    message 5202

    encoder  bytes  resent  requested  coverage  at risk  coverage
    new          2       0        0/0         -      0/0         -
    old          2       0        0/0         -      0/0         -

    """
  with_tool(() => {
    expect run_command("{ring} --message-bytes 20 --capacity 130", input: "")
      == CommandResult { stdout: expected }
  })
}

test "bad input gives no request" with scenarios {
  options = "{ring} --message-bytes 20 --capacity 130"
  with_tool(() => {
    expect run_command(options, input: "5\n\n9-8\n")
      == refusal(1, "line 3: the gap ends before it starts")
    expect run_command("{options} x") == refusal(2, `"x": no such file or folder`)

    for size in [1, 256] {
      result = run_command("{ring} --message-bytes {size} --capacity 130 gaps")
      expect result.exit_code == 2 and result.stdout == "" and result.stderr.contains("2 to 255")
    }
  })
}

test "lost output is reported" with scenarios {
  with_tool(() => {
    process = start_command("{ring} --message-bytes 20 --capacity 130 gaps")
    process.close_output()
    expect process.wait_for_exit(1m) == 3
  })
}
