// How many good blocks in a row a range resends.
import server/scenarios { run_command }
import ../main { check_request, ring, with_tool }

// Returns the entries and the resent blocks for two gaps with `hole` good blocks between them, when
// the message has room for one range.
fn across_a_hole(hole: Int, bridge_option: Str) -> List<Text> {
  result = run_command(
    "{ring} --message-bytes 9 --capacity 500 {bridge_option}",
    input: "1700-1799\n{1800 + hole}-1899\n",
  )
  expect result.exit_code == 0
  result.stdout.lines()
    .filter(line => line.starts_with("range ") or line.starts_with("resent "))
    .map(line => "{line}")
}

test "without --bridge, 16 good blocks in a row are resent, and 17 aren't" with scenarios {
  with_tool(() => {
    expect across_a_hole(16, "") == ["range 1700-1899 # slots 700 to 899", "resent 1800-1815"]
    expect across_a_hole(17, "") == ["range 1700-1799 # slots 700 to 799"]
  })
}

test "--bridge sets how many good blocks in a row are resent, down to none" with scenarios {
  with_tool(() => {
    expect across_a_hole(40, "--bridge 40")
      == ["range 1700-1899 # slots 700 to 899", "resent 1800-1839"]
    expect across_a_hole(41, "--bridge 40") == ["range 1700-1799 # slots 700 to 799"]
    expect across_a_hole(1, "--bridge 1") == ["range 1700-1899 # slots 700 to 899", "resent 1800"]
    expect across_a_hole(1, "--bridge 0") == ["range 1700-1799 # slots 700 to 799"]
  })
}

test "by default, a range bridges a hole of 16 blocks and stops at one of 17" with scenarios {
  expected = """
    message 5209010002bc000038
    range 1700-1755 # slots 700 to 755
    requested 1700-1719
    requested 1736-1755
    resent 1720-1735
    deferred 1773-1802

    encoder  bytes  resent  requested  coverage  at risk  coverage
    new          9      16      40/70     57.1%      0/0         -
    old          9       0      20/70     28.5%      0/0         -

    """
  check_request(
    "{ring} --message-bytes 9 --capacity 200",
    "1700-1719\n1736-1755\n1773-1802\n",
    expected,
  )
}
