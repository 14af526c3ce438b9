// What's printed for a request of one message.
import server/scenarios
import ../main { check_request, gaps, ring }

test "a request mixes a bitmap with a range that bridges a hole and the recorder's end"
    with scenarios {
  expected = """
    message 5214020001f4000019ffc00980010003b600006f
    bitmap 1500-1524 # slots 500 to 524
    range 1950-2060 # slots 950 to 60
    requested 1500-1509
    requested 1520
    requested 1523-1524
    requested 1950-1997
    requested 2000-2060
    resent 1998-1999
    deferred 2400-2409
    overwritten 1490-1499

    encoder  bytes  resent  requested  coverage  at risk  coverage
    new         20       2    122/132     92.4%    13/13    100.0%
    old         16       0     71/132     53.7%     0/13      0.0%

    """
  check_request("{ring} --message-bytes 20 --capacity 130", gaps, expected)
}

test "a deferred gap is marked as far as it's at risk" with scenarios {
  expected = """
    message 52090100024e000001
    range 1590 # slot 590
    requested 1590
    deferred 1591-1599 # at risk
    deferred 1600-1610

    encoder  bytes  resent  requested  coverage  at risk  coverage
    new          9       0       1/21      4.7%     1/10     10.0%
    old          9       0       1/21      4.7%     1/10     10.0%

    """
  check_request("{ring} --message-bytes 20 --capacity 1", "1590-1610\n", expected)
}

test "on a recorder that isn't full yet, the oldest blocks can be at risk" with scenarios {
  expected = """
    message 52100100000000000201000091000003
    range 0-1 # slots 0 to 1
    range 145-147 # slots 145 to 147
    requested 0-1
    requested 145-147
    deferred 148-149 # at risk
    deferred 150-154
    deferred 590-599

    encoder  bytes  resent  requested  coverage  at risk  coverage
    new         16       0       5/22     22.7%      5/7     71.4%
    old         16       0       5/22     22.7%      5/7     71.4%

    """
  check_request(
    "--slots 1000 --next-block 600 --incoming 550 --message-bytes 16 --capacity 5 --bridge 16",
    "# a new recorder\n590-599\n145-154\n0-1\n",
    expected,
  )
}

test "of two gaps that are equally large, the older is requested" with scenarios {
  expected = """
    message 520901000384000014
    range 1900-1919 # slots 900 to 919
    requested 1900-1919
    deferred 1700-1704
    deferred 2100-2119

    encoder  bytes  resent  requested  coverage  at risk  coverage
    new          9       0      20/45     44.4%      0/0         -
    old          9       0      20/45     44.4%      0/0         -

    """
  check_request(
    "{ring} --message-bytes 9 --capacity 100 --bridge 16",
    "1700-1704\n1900-1919\n2100-2119\n",
    expected,
  )
}

test "with nothing missing, the request is only a header" with scenarios {
  expected = """
    message 5202

    encoder  bytes  resent  requested  coverage  at risk  coverage
    new          2       0        0/0         -      0/0         -
    old          2       0        0/0         -      0/0         -

    """
  check_request("{ring} --message-bytes 20 --capacity 130", "", expected)
}

test "with no capacity, every block that's held is deferred" with scenarios {
  expected = """
    message 5202
    deferred 1500-1504 # at risk
    deferred 1598-1599 # at risk
    deferred 1600-1601
    overwritten 1495-1499

    encoder  bytes  resent  requested  coverage  at risk  coverage
    new          2       0        0/9      0.0%      0/7      0.0%
    old          2       0        0/9      0.0%      0/7      0.0%

    """
  check_request(
    "{ring} --message-bytes 20 --capacity 0 --bridge 16",
    "1495-1504\n1598-1601\n",
    expected,
  )
}

test "a whole list may have CR LF, comments and a byte-order mark" with scenarios {
  expected = """
    message 5210010001fe00000a010003b6000030
    range 1510-1519 # slots 510 to 519
    range 1950-1997 # slots 950 to 997
    requested 1510-1519
    requested 1950-1997

    encoder  bytes  resent  requested  coverage  at risk  coverage
    new         16       0      58/58    100.0%    10/10    100.0%
    old         16       0      58/58    100.0%    10/10    100.0%

    """
  check_request(
    "{ring} --message-bytes 20 --capacity 100 --bridge 16",
    each("", "\u{feff}") + "1510-1519 # at risk\r\n\r\n1950-1997\r\n",
    expected,
  )
}
