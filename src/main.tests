// These tests run the real main on a simulated machine.
import random
import server/scenarios { CommandResult, run_command, start_command }
import ./legacy { Legacy, Run }
import ./output_model { Invocation, check_output, random_invocation, spelled }

const wrapped = "--slots 1000 --next-block 2500"  // It holds blocks 1,500 to 2,499.
const ring = "{wrapped} --incoming 100"           // Those below 1,600 are at risk.

const gaps = """
  # Out of order, and with a repeat.
  2400-2409
  1490-1509
  1520
  1523-1524
  1950-1997
  2000-2060
  1520

  """

fn with_tool(scene: fn()) {
  scenarios.run(main, autostart: false, files: [("gaps", gaps)], scene)
}

// The list is given on standard input, and then as a file.
fn check_request(options: Str, input: Str, expected: Str) {
  with_tool(() => {
    expect run_command(options, input: input) == CommandResult { stdout: expected }

    scenarios.write_file("list", input)
    expect run_command("{options} list") == CommandResult { stdout: expected }
  })
}

fn refusal(exit_code: u8, message: Str) -> CommandResult {
  CommandResult { exit_code, stderr: "replay: {message}\n" }
}

test "a request mixes a bitmap with a range that bridges a hole and the recorder's end"
    with scenarios {
  expected = """
    message 5214020001f4000019ffc00980010003b600006f
    bitmap 1500-1524 # slots 500 to 524
    range 1950-2060 # slots 950 to 60
    requested 1500-1509
    requested 1520
    requested 1523-1524
    requested 1950-1997
    requested 2000-2060
    resent 1998-1999
    deferred 2400-2409
    overwritten 1490-1499

    encoder  bytes  resent  requested  coverage  at risk  coverage
    new         20       2    122/132     92.4%    13/13    100.0%
    old         16       0     71/132     53.7%     0/13      0.0%

    """
  check_request("{ring} --message-bytes 20 --capacity 130", gaps, expected)
}

test "a deferred gap is marked as far as it's at risk" with scenarios {
  expected = """
    message 52090100024e000001
    range 1590 # slot 590
    requested 1590
    deferred 1591-1599 # at risk
    deferred 1600-1610

    encoder  bytes  resent  requested  coverage  at risk  coverage
    new          9       0       1/21      4.7%     1/10     10.0%
    old          9       0       1/21      4.7%     1/10     10.0%

    """
  check_request("{ring} --message-bytes 20 --capacity 1", "1590-1610\n", expected)
}

test "with nothing missing, the request is only a header" with scenarios {
  expected = """
    message 5202

    encoder  bytes  resent  requested  coverage  at risk  coverage
    new          2       0        0/0         -      0/0         -
    old          2       0        0/0         -      0/0         -

    """
  check_request("{ring} --message-bytes 20 --capacity 130", "", expected)
}

// Returns the entries and the resent blocks for two gaps with `hole` good blocks between them, when
// the message has room for one range.
fn across_a_hole(hole: Int, bridge_option: Str) -> List<Text> {
  result = run_command(
    "{ring} --message-bytes 9 --capacity 500 {bridge_option}",
    input: "1700-1799\n{1800 + hole}-1899\n",
  )
  expect result.exit_code == 0
  result.stdout.lines()
    .filter(line => line.starts_with("range ") or line.starts_with("resent "))
    .map(line => "{line}")
}

test "without --bridge, 16 good blocks in a row are resent, and 17 aren't" with scenarios {
  with_tool(() => {
    expect across_a_hole(16, "") == ["range 1700-1899 # slots 700 to 899", "resent 1800-1815"]
    expect across_a_hole(17, "") == ["range 1700-1799 # slots 700 to 799"]
  })
}

test "--bridge raises that limit, or lowers it as far as none" with scenarios {
  with_tool(() => {
    expect across_a_hole(40, "--bridge 40")
      == ["range 1700-1899 # slots 700 to 899", "resent 1800-1839"]
    expect across_a_hole(41, "--bridge 40") == ["range 1700-1799 # slots 700 to 799"]
    expect across_a_hole(1, "--bridge 1") == ["range 1700-1899 # slots 700 to 899", "resent 1800"]
    expect across_a_hole(1, "--bridge 0") == ["range 1700-1799 # slots 700 to 799"]
  })
}

test "a negative --bridge is refused" with scenarios {
  with_tool(() => {
    result = run_command("{ring} --message-bytes 20 --capacity 130 --bridge=-1 gaps")
    expect result.exit_code == 2 and result.stdout == "" and result.stderr.contains("--bridge")
  })
}

test "a request that the old decoder misreads isn't printed" with scenarios {
  with_tool(() => {
    Legacy.decode.answer_next([Run { slot: 998, count: 2 }])  // It stops at the recorder's end.
    expect run_command("{ring} --message-bytes 20 --capacity 130", input: "1998-2002\n")
      == refusal(4, "the old decoder misread a request, so none is given")
  })
}

test "bad input gives no request" with scenarios {
  options = "{ring} --message-bytes 20 --capacity 130"
  with_tool(() => {
    expect run_command(options, input: "5\n\n9-8\n")
      == refusal(1, "line 3: the gap ends before it starts")
    expect run_command("{options} x") == refusal(2, `"x": no such file or folder`)

    for size in [1, 256] {
      result = run_command("{ring} --message-bytes {size} --capacity 130 gaps")
      expect result.exit_code == 2 and result.stdout == "" and result.stderr.contains("2 to 255")
    }
  })
}

test "a comment doesn't hide the gaps in a file whose lines end in a bare CR" with scenarios {
  with_tool(() => {
    options = "{ring} --message-bytes 20 --capacity 130"
    expect run_command(options, input: "# pass 7\r1500\r1502\r")
      == refusal(1, "line 1: {cut_short}")
    expect run_command(options, input: "# pass 7\r1500\r1502\r\n")
      == refusal(1, "line 1: lines have to end in LF or CR LF")
  })
}

const cut_short = "the line doesn't end in a newline, so the list may have been cut short"

test "a list that stops in the middle of a line gives no request" with scenarios {
  options = "{ring} --message-bytes 20 --capacity 100 --bridge 16"
  with_tool(() => {
    expect run_command(options, input: "1950-1997\n20") == refusal(1, "line 2: {cut_short}")
    expect run_command(options, input: "1510-1519\r\n\r\n1950-1997\r")
      == refusal(1, "line 3: {cut_short}")
    expect run_command(options, input: "1510-1519 # at r") == refusal(1, "line 1: {cut_short}")

    scenarios.write_file("cut", "1950-1997\n2000-20")
    expect run_command("{options} cut") == refusal(1, "line 2: {cut_short}")
  })
}

test "a bad line is reported before a later one that's cut short" with scenarios {
  with_tool(() => {
    expect run_command("{ring} --message-bytes 20 --capacity 100", input: "9-8\n20")
      == refusal(1, "line 1: the gap ends before it starts")
  })
}

test "a whole list may have CR LF, comments and a byte-order mark" with scenarios {
  expected = """
    message 5210010001fe00000a010003b6000030
    range 1510-1519 # slots 510 to 519
    range 1950-1997 # slots 950 to 997
    requested 1510-1519
    requested 1950-1997

    encoder  bytes  resent  requested  coverage  at risk  coverage
    new         16       0      58/58    100.0%    10/10    100.0%
    old         16       0      58/58    100.0%    10/10    100.0%

    """
  check_request(
    "{ring} --message-bytes 20 --capacity 100 --bridge 16",
    each("", "\u{feff}") + "1510-1519 # at risk\r\n\r\n1950-1997\r\n",
    expected,
  )
}

test "lost output is reported" with scenarios {
  with_tool(() => {
    process = start_command("{ring} --message-bytes 20 --capacity 130 gaps")
    process.close_output()
    expect process.wait_for_exit(1m) == 3
  })
}

test "each message is followed by its own entries, and the account covers the pass" with scenarios {
  expected = """
    message 520d020001f4000019ffc00980
    bitmap 1500-1524 # slots 500 to 524
    message 5209010003b600006f
    range 1950-2060 # slots 950 to 60
    message 520901000190000024
    range 2400-2435 # slots 400 to 435
    requested 1500-1509
    requested 1520
    requested 1523-1524
    requested 1950-1997
    requested 2000-2060
    requested 2400-2435
    resent 1998-1999
    deferred 2436-2459
    overwritten 1490-1499

    encoder  bytes  resent  requested  coverage  at risk  coverage
    new         31       2    158/182     86.8%    13/13    100.0%
    old         27       0    131/182     71.9%    10/13     76.9%

    """
  check_request(
    "{ring} --message-bytes 13 --capacity 160 --bridge 16 --messages 3",
    "1490-1509\n1520\n1523-1524\n1950-1997\n2000-2060\n2400-2459\n",
    expected,
  )
}

test "no good block is resent if another message makes that needless" with scenarios {
  expected = """
    message 5209010001f400000a
    range 1500-1509 # slots 500 to 509
    message 52090100020300000a
    range 1515-1524 # slots 515 to 524
    requested 1500-1509
    requested 1515-1524

    encoder  bytes  resent  requested  coverage  at risk  coverage
    new         18       0      20/20    100.0%    20/20    100.0%
    old         18       0      20/20    100.0%    20/20    100.0%

    """
  check_request(
    "{ring} --message-bytes 9 --capacity 20 --bridge 16 --messages 2",
    "1500-1509\n1515-1524\n",
    expected,
  )
}

test "a gap is shared between two messages, and listed as one" with scenarios {
  expected = """
    message 520a020003e2000008ab
    bitmap 1994-2001 # slots 994 to 1
    message 520a02000002000008d5
    bitmap 2002-2009 # slots 2 to 9
    requested 1994
    requested 1996
    requested 1998
    requested 2000-2003
    requested 2005
    requested 2007
    requested 2009

    encoder  bytes  resent  requested  coverage  at risk  coverage
    new         20       0      10/10    100.0%      0/0         -
    old         18       0       5/10     50.0%      0/0         -

    """
  check_request(
    "{ring} --message-bytes 10 --capacity 100 --bridge 0 --messages 2",
    "1994\n1996\n1998\n2000-2003\n2005\n2007\n2009\n",
    expected,
  )
}

test "no more messages are sent than are needed" with scenarios {
  expected = """
    message 5210010001f4000050010002bc000050
    range 1500-1579 # slots 500 to 579
    range 1700-1779 # slots 700 to 779
    message 5210010003c0000050010000c8000050
    range 1960-2039 # slots 960 to 39
    range 2200-2279 # slots 200 to 279
    requested 1500-1579
    requested 1700-1779
    requested 1960-2039
    requested 2200-2279

    encoder  bytes  resent  requested  coverage  at risk  coverage
    new         32       0    320/320    100.0%    80/80    100.0%
    old         32       0    320/320    100.0%    80/80    100.0%

    """
  check_request(
    "{ring} --message-bytes 16 --capacity 1000 --bridge 16 --messages 8",
    "1500-1579\n1700-1779\n1960-2039\n2200-2279\n",
    expected,
  )
}

test "the messages go to the blocks at risk" with scenarios {
  expected = """
    message 5209010001f4000003
    range 1500-1502 # slots 500 to 502
    message 520901000244000002
    range 1580-1581 # slots 580 to 581
    requested 1500-1502
    requested 1580-1581
    deferred 1540 # at risk
    deferred 2100-2199
    deferred 2300-2349

    encoder  bytes  resent  requested  coverage  at risk  coverage
    new         18       0      5/156      3.2%      5/6     83.3%
    old         18       0    150/156     96.1%      0/6      0.0%

    """
  check_request(
    "{ring} --message-bytes 9 --capacity 500 --bridge 16 --messages 2",
    "1500-1502\n1540\n1580-1581\n2100-2199\n2300-2349\n",
    expected,
  )
}

test "a message leaves room that a deferred block could only use out of order" with scenarios {
  expected = """
    message 5209010001f4000046
    range 1500-1569 # slots 500 to 569
    message 5211020002bc0000408000080000800001
    bitmap 1700-1763 # slots 700 to 763
    requested 1500-1569
    requested 1700
    requested 1720
    requested 1740
    requested 1763
    deferred 1900-1969

    encoder  bytes  resent  requested  coverage  at risk  coverage
    new         26       0     74/144     51.3%    74/74    100.0%
    old         32       0     73/144     50.6%    73/74     98.6%

    """
  check_request(
    "{wrapped} --incoming 300 --message-bytes 17 --capacity 100 --bridge 0 --messages 2",
    "1500-1569\n1700\n1720\n1740\n1763\n1900-1969\n",
    expected,
  )
}

test "with nothing to request, there's one bare header however many messages may be sent"
    with scenarios {
  expected = """
    message 5202
    overwritten 1400-1409

    encoder  bytes  resent  requested  coverage  at risk  coverage
    new          2       0        0/0         -      0/0         -
    old          2       0        0/0         -      0/0         -

    """
  check_request(
    "{ring} --message-bytes 20 --capacity 100 --bridge 16 --messages 3",
    "1400-1409\n",
    expected,
  )
}

test "--messages has to be from 1 to 8" with scenarios {
  with_tool(() => {
    for count in ["0", "9", "-1", "two"] {
      result = run_command("{ring} --message-bytes 20 --capacity 100 --messages {count} gaps")
      expect result.exit_code == 2 and result.stdout == "" and result.stderr.contains("--messages")
    }
  })
}

test "if the old decoder misreads the last message, none is printed" with scenarios {
  options = "{ring} --message-bytes 9 --capacity 130 --messages 2"
  with_tool(() => {
    Legacy.decode.answer_next([Run { slot: 500, count: 1 }])
    Legacy.decode.answer_next([Run { slot: 998, count: 2 }])
    expect run_command(options, input: "1500\n1998-2002\n")
      == refusal(4, "the old decoder misread a request, so none is given")
  })
}

test "a long gap is deferred, and the short ones get the capacity" with scenarios {
  expected = """
    message 5217010001f400000a0100000000000a010000c8000014
    range 1500-1509 # slots 500 to 509
    range 2000-2009 # slots 0 to 9
    range 2200-2219 # slots 200 to 219
    requested 1500-1509
    requested 2000-2009
    requested 2200-2219
    deferred 1700-1899

    encoder  bytes  resent  requested  coverage  at risk  coverage
    new         23       0     40/240     16.6%    10/10    100.0%
    old         23       0     40/240     16.6%    10/10    100.0%

    """
  check_request(
    "{ring} --message-bytes 23 --capacity 100 --bridge 16 --defer-over 50",
    "1500-1509\n1700-1899\n2000-2009\n2200-2219\n",
    expected,
  )
}

test "a gap of exactly --defer-over blocks is requested, and a longer one isn't, even with room"
    with scenarios {
  expected = """
    message 5209010002bc000032
    range 1700-1749 # slots 700 to 749
    requested 1700-1749
    deferred 1900-1950

    encoder  bytes  resent  requested  coverage  at risk  coverage
    new          9       0     50/101     49.5%      0/0         -
    old          9       0     50/101     49.5%      0/0         -

    """
  check_request(
    "{ring} --message-bytes 30 --capacity 500 --bridge 16 --defer-over 50",
    "1700-1749\n1900-1950\n",
    expected,
  )
}

test "lines that overlap or touch make one long gap, and one good block makes two short ones"
    with scenarios {
  expected = """
    message 52090100006400003d
    range 2100-2160 # slots 100 to 160
    requested 2100-2129
    requested 2131-2160
    resent 2130
    deferred 1700-1759

    encoder  bytes  resent  requested  coverage  at risk  coverage
    new          9       1     60/120     50.0%      0/0         -
    old          9       0     30/120     25.0%      0/0         -

    """
  check_request(
    "{ring} --message-bytes 9 --capacity 500 --bridge 16 --defer-over 50",
    "1730-1759\n1700-1729\n1710-1715\n2100-2129\n2131-2160\n",
    expected,
  )
}

test "a bitmap spans a long gap with its bits clear" with scenarios {
  expected = """
    message 520d020002bc00001ca00000b0
    bitmap 1700-1727 # slots 700 to 727
    requested 1700
    requested 1702
    requested 1724
    requested 1726-1727
    deferred 1705-1721

    encoder  bytes  resent  requested  coverage  at risk  coverage
    new         13       0       5/22     22.7%      0/0         -
    old          9       0       1/22      4.5%      0/0         -

    """
  check_request(
    "{ring} --message-bytes 13 --capacity 100 --bridge 16 --defer-over 16",
    "1700\n1702\n1705-1721\n1724\n1726-1727\n",
    expected,
  )
}

test "if only a long gap is held, the request is a bare header" with scenarios {
  expected = """
    message 5202
    deferred 2100-2299
    overwritten 1490-1499

    encoder  bytes  resent  requested  coverage  at risk  coverage
    new          2       0      0/200      0.0%      0/0         -
    old          2       0      0/200      0.0%      0/0         -

    """
  check_request(
    "{ring} --message-bytes 20 --capacity 100 --bridge 16 --defer-over 50",
    "1490-1499\n2100-2299\n",
    expected,
  )
}

test "a gap's length is counted from its oldest block that's still held" with scenarios {
  expected = """
    message 5209010001f400001e
    range 1500-1529 # slots 500 to 529
    requested 1500-1529
    deferred 2400-2499
    overwritten 1400-1499

    encoder  bytes  resent  requested  coverage  at risk  coverage
    new          9       0     30/130     23.0%      0/0         -
    old          9       0     30/130     23.0%      0/0         -

    """
  check_request(
    "{wrapped} --incoming 0 --message-bytes 20 --capacity 100 --bridge 16 --defer-over 50",
    "1400-1529\n2400-2499\n",
    expected,
  )
}

test "a long gap across the recorder's end is left out of every message" with scenarios {
  expected = """
    message 52090100020800000a
    range 1520-1529 # slots 520 to 529
    message 52090100012c000023
    range 2300-2334 # slots 300 to 334
    requested 1520-1529
    requested 2300-2334
    deferred 1970-2029
    deferred 2335-2339

    encoder  bytes  resent  requested  coverage  at risk  coverage
    new         18       0     45/110     40.9%    10/10    100.0%
    old         18       0     45/110     40.9%     5/10     50.0%

    """
  check_request(
    "{ring} --message-bytes 9 --capacity 45 --bridge 16 --messages 2 --defer-over 50",
    "1520-1529\n1970-2029\n2300-2339\n",
    expected,
  )
}

test "a long gap's blocks at risk are requested by both encoders, and only the rest is left"
    with scenarios {
  expected = """
    message 521001000230000028010002bc00000a
    range 1560-1599 # slots 560 to 599
    range 1700-1709 # slots 700 to 709
    requested 1560-1599
    requested 1700-1709
    deferred 1600-1619

    encoder  bytes  resent  requested  coverage  at risk  coverage
    new         16       0      50/70     71.4%    40/40    100.0%
    old         16       0      50/70     71.4%    40/40    100.0%

    """
  check_request(
    "{ring} --message-bytes 30 --capacity 500 --defer-over 50",
    "1560-1619\n1700-1709\n",
    expected,
  )
}

test "an outage that's at risk can fill the pass, even with --defer-over" with scenarios {
  expected = """
    message 5209010001f4000064
    range 1500-1599 # slots 500 to 599
    requested 1500-1599
    deferred 1600-1799
    deferred 1900-1904

    encoder  bytes  resent  requested  coverage  at risk  coverage
    new          9       0    100/305     32.7%  100/100    100.0%
    old          9       0    100/305     32.7%  100/100    100.0%

    """
  check_request(
    "{ring} --message-bytes 20 --capacity 100 --bridge 16 --defer-over 50",
    "1500-1799\n1900-1904\n",
    expected,
  )
}

test "no range bridges the short end of a long gap, though that shuts out the next" with scenarios {
  expected = """
    message 520901000230000028
    range 1560-1599 # slots 560 to 599
    requested 1560-1599
    deferred 1600-1602
    deferred 1604-1640

    encoder  bytes  resent  requested  coverage  at risk  coverage
    new          9       0      40/80     50.0%    40/40    100.0%
    old          9       0      40/80     50.0%    40/40    100.0%

    """
  check_request(
    "{ring} --message-bytes 9 --capacity 100 --bridge 16 --defer-over 40",
    "1560-1602\n1604-1640\n",
    expected,
  )
}

test "--defer-over has to be a whole number that's at least --bridge" with scenarios {
  options = "{ring} --message-bytes 20 --capacity 100"
  with_tool(() => {
    for bad in ["15 --bridge 16", "15", "39 --bridge 40", "-1 --bridge 0", "20.5", "many"] {
      result = run_command("{options} --defer-over {bad}", input: "1700\n")
      expect result.exit_code == 2 and result.stdout == ""
      expect result.stderr.lines()[0].contains("--defer-over")
    }

    for good in ["16", "0 --bridge 0", "9223372036854775807"] {
      expect run_command("{options} --defer-over {good}", input: "1700\n").exit_code == 0
    }
  })
}

// Twelve single blocks, of which eleven are at risk, and then an outage that can wait.
const older_gaps = "0\n13\n28\n45\n53\n63\n75\n89\n105\n112\n121\n132\n500-559\n"
const older_options = "--slots 1000 --next-block 1000 --incoming 125 --message-bytes 16 --bridge 16"

test "one message bridges the older gaps, and the outage gets what capacity is left"
    with scenarios {
  expected = """
    message 52100100000000007a010001f4000008
    range 0-121 # slots 0 to 121
    range 500-507 # slots 500 to 507
    requested 0
    requested 13
    requested 28
    requested 45
    requested 53
    requested 63
    requested 75
    requested 89
    requested 105
    requested 112
    requested 121
    requested 500-507
    resent 1-12
    resent 14-27
    resent 29-44
    resent 46-52
    resent 54-62
    resent 64-74
    resent 76-88
    resent 90-104
    resent 106-111
    resent 113-120
    deferred 132
    deferred 508-559

    encoder  bytes  resent  requested  coverage  at risk  coverage
    new         16     111      19/72     26.3%    11/11    100.0%
    old         16       0       2/72      2.7%     2/11     18.1%

    """
  check_request("{older_options} --capacity 130", older_gaps, expected)
}

test "a second message saves the older gaps more cheaply, and the whole outage fits"
    with scenarios {
  expected = """
    message 52100200000000003680040008000404
    bitmap 0-53 # slots 0 to 53
    message 52100100003f00003b010001f400003c
    range 63-121 # slots 63 to 121
    range 500-559 # slots 500 to 559
    requested 0
    requested 13
    requested 28
    requested 45
    requested 53
    requested 63
    requested 75
    requested 89
    requested 105
    requested 112
    requested 121
    requested 500-559
    resent 64-74
    resent 76-88
    resent 90-104
    resent 106-111
    resent 113-120
    deferred 132

    encoder  bytes  resent  requested  coverage  at risk  coverage
    new         32      53      71/72     98.6%    11/11    100.0%
    old         32       0       4/72      5.5%     4/11     36.3%

    """
  check_request("{older_options} --capacity 130 --messages 2", older_gaps, expected)
}

test "with less capacity, those two messages only cut the outage short" with scenarios {
  expected = """
    message 52100200000000003680040008000404
    bitmap 0-53 # slots 0 to 53
    message 52100100003f00003b010001f4000010
    range 63-121 # slots 63 to 121
    range 500-515 # slots 500 to 515
    requested 0
    requested 13
    requested 28
    requested 45
    requested 53
    requested 63
    requested 75
    requested 89
    requested 105
    requested 112
    requested 121
    requested 500-515
    resent 64-74
    resent 76-88
    resent 90-104
    resent 106-111
    resent 113-120
    deferred 132
    deferred 516-559

    encoder  bytes  resent  requested  coverage  at risk  coverage
    new         32      53      27/72     37.5%    11/11    100.0%
    old         32       0       4/72      5.5%     4/11     36.3%

    """
  check_request("{older_options} --capacity 80 --messages 2", older_gaps, expected)
}

test "a third message gets the gap that can wait too" with scenarios {
  expected = """
    message 52100200000000003680040008000404
    bitmap 0-53 # slots 0 to 53
    message 52100200003f00003280080020002040
    bitmap 63-112 # slots 63 to 112
    message 52100100007900000c010001f400003c
    range 121-132 # slots 121 to 132
    range 500-559 # slots 500 to 559
    requested 0
    requested 13
    requested 28
    requested 45
    requested 53
    requested 63
    requested 75
    requested 89
    requested 105
    requested 112
    requested 121
    requested 132
    requested 500-559
    resent 122-131

    encoder  bytes  resent  requested  coverage  at risk  coverage
    new         48      10      72/72    100.0%    11/11    100.0%
    old         48       0       6/72      8.3%     6/11     54.5%

    """
  check_request("{older_options} --capacity 100 --messages 3", older_gaps, expected)
}

test "a fourth message isn't sent if three fill the capacity with missing blocks" with scenarios {
  expected = """
    message 52100200000000003680040008000404
    bitmap 0-53 # slots 0 to 53
    message 52100200003f00003280080020002040
    bitmap 63-112 # slots 63 to 112
    message 521001000079000001010001f400003b
    range 121 # slot 121
    range 500-558 # slots 500 to 558
    requested 0
    requested 13
    requested 28
    requested 45
    requested 53
    requested 63
    requested 75
    requested 89
    requested 105
    requested 112
    requested 121
    requested 500-558
    deferred 132
    deferred 559

    encoder  bytes  resent  requested  coverage  at risk  coverage
    new         48       0      70/72     97.2%    11/11    100.0%
    old         64       0       8/72     11.1%     8/11     72.7%

    """
  check_request("{older_options} --capacity 70 --messages 4", older_gaps, expected)
}

test "if the older gaps need the last range to fit the capacity, the outage gets none"
    with scenarios {
  expected = """
    message 52100200000000003680040008000404
    bitmap 0-53 # slots 0 to 53
    message 52100100003f00001b01000069000011
    range 63-89 # slots 63 to 89
    range 105-121 # slots 105 to 121
    requested 0
    requested 13
    requested 28
    requested 45
    requested 53
    requested 63
    requested 75
    requested 89
    requested 105
    requested 112
    requested 121
    resent 64-74
    resent 76-88
    resent 106-111
    resent 113-120
    deferred 132
    deferred 500-559

    encoder  bytes  resent  requested  coverage  at risk  coverage
    new         32      38      11/72     15.2%    11/11    100.0%
    old         32       0       4/72      5.5%     4/11     36.3%

    """
  check_request("{older_options} --capacity 50 --messages 2", older_gaps, expected)
}

test "on a recorder that isn't full yet, the oldest blocks can be at risk" with scenarios {
  expected = """
    message 52100100000000000201000091000003
    range 0-1 # slots 0 to 1
    range 145-147 # slots 145 to 147
    requested 0-1
    requested 145-147
    deferred 148-149 # at risk
    deferred 150-154
    deferred 590-599

    encoder  bytes  resent  requested  coverage  at risk  coverage
    new         16       0       5/22     22.7%      5/7     71.4%
    old         16       0       5/22     22.7%      5/7     71.4%

    """
  check_request(
    "--slots 1000 --next-block 600 --incoming 550 --message-bytes 16 --capacity 5 --bridge 16",
    "# a new recorder\n590-599\n145-154\n0-1\n",
    expected,
  )
}

test "by default, a range bridges a hole of 16 blocks and stops at one of 17" with scenarios {
  expected = """
    message 5209010002bc000038
    range 1700-1755 # slots 700 to 755
    requested 1700-1719
    requested 1736-1755
    resent 1720-1735
    deferred 1773-1802

    encoder  bytes  resent  requested  coverage  at risk  coverage
    new          9      16      40/70     57.1%      0/0         -
    old          9       0      20/70     28.5%      0/0         -

    """
  check_request(
    "{ring} --message-bytes 9 --capacity 200",
    "1700-1719\n1736-1755\n1773-1802\n",
    expected,
  )
}

test "with no capacity, every block that's held is deferred" with scenarios {
  expected = """
    message 5202
    deferred 1500-1504 # at risk
    deferred 1598-1599 # at risk
    deferred 1600-1601
    overwritten 1495-1499

    encoder  bytes  resent  requested  coverage  at risk  coverage
    new          2       0        0/9      0.0%      0/7      0.0%
    old          2       0        0/9      0.0%      0/7      0.0%

    """
  check_request(
    "{ring} --message-bytes 20 --capacity 0 --bridge 16",
    "1495-1504\n1598-1601\n",
    expected,
  )
}

test "messages that are too short for any entry make one bare header" with scenarios {
  expected = """
    message 5202
    deferred 1510-1519 # at risk
    deferred 2499

    encoder  bytes  resent  requested  coverage  at risk  coverage
    new          2       0       0/11      0.0%     0/10      0.0%
    old          2       0       0/11      0.0%     0/10      0.0%

    """
  check_request(
    "{ring} --message-bytes 8 --capacity 100 --bridge 16 --messages 3",
    "1510-1519\n2499\n",
    expected,
  )
}

test "of two gaps that are equally large, the older is requested" with scenarios {
  expected = """
    message 520901000384000014
    range 1900-1919 # slots 900 to 919
    requested 1900-1919
    deferred 1700-1704
    deferred 2100-2119

    encoder  bytes  resent  requested  coverage  at risk  coverage
    new          9       0      20/45     44.4%      0/0         -
    old          9       0      20/45     44.4%      0/0         -

    """
  check_request(
    "{ring} --message-bytes 9 --capacity 100 --bridge 16",
    "1700-1704\n1900-1919\n2100-2119\n",
    expected,
  )
}

test "a gap that ends before it starts is refused, and blank lines count toward its line number"
    with scenarios {
  options = "{ring} --message-bytes 20 --capacity 100 --bridge 16"
  with_tool(() => {
    expect run_command(options, input: "1510-1519\n\n1709-1700\n")
      == refusal(1, "line 3: the gap ends before it starts")
  })
}

test "a gap may end on the newest block, but is refused if it reaches --next-block" with scenarios {
  options = "{ring} --message-bytes 20 --capacity 100 --bridge 16"
  with_tool(() => {
    expect run_command(options, input: "2499\n2490-2500\n")
      == refusal(1, "line 2: the gap reaches --next-block, so it hasn't all been recorded")
  })
}

test "a file that's absent is refused, even if standard input has a list" with scenarios {
  options = "{ring} --message-bytes 20 --capacity 100 --bridge 16"
  with_tool(() => {
    expect run_command("{options} absent", input: "1510-1519\n")
      == refusal(2, `"absent": no such file or folder`)
  })
}

test "every printed line follows from the input and the printed messages" (seed: u64)
    with scenarios {
  var given = Invocation { ..random_invocation(seed), messages: each(1, 2 + Int(seed % 7)) }
  if each(false, true) { given.defer_over = given.bridge + Int(seed % 11) }
  with_tool(() => {
    result = run_command(given.options(), input: given.input())
    expect result.exit_code == 0 and result.stderr == ""
    check_output(given, result.stdout)
  })
}

test "wherever a list is cut, it's refused or has only lines that were sent whole" (seed: u64)
    with scenarios {
  var rng = random.new(seed)
  given = random_invocation(seed)
  lines = given.gaps.map(((first, last)) => {
    ["", "  "][rng.below(2)] + spelled(first, last) + ["", " # a fade", "\r"][rng.below(3)] + "\n"
  })

  whole = rng.below(lines.size + 1)
  next = lines.get(whole) else ["# the end\n", "   \n", "9-8\n", "x\ry\n"][rng.below(4)]
  rest = next.first_bytes(rng.below(next.size))
  with_tool(() => {
    result = run_command(given.options(), input: lines[..whole].join("") + rest)
    if rest.is_empty() {
      expect result.exit_code == 0
      check_output(Invocation { ..given, gaps: given.gaps[..whole] }, result.stdout)
    } else {
      expect result == refusal(1, "line {whole + 1}: {cut_short}")
    }
  })
}
