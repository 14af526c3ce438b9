// Long gaps that --defer-over leaves for a later pass.
import server/scenarios
import ../main { check_request, ring, wrapped }

test "a long gap is deferred, and the short ones get the capacity" with scenarios {
  expected = """
    message 5217010001f400000a0100000000000a010000c8000014
    range 1500-1509 # slots 500 to 509
    range 2000-2009 # slots 0 to 9
    range 2200-2219 # slots 200 to 219
    requested 1500-1509
    requested 2000-2009
    requested 2200-2219
    deferred 1700-1899

    encoder  bytes  resent  requested  coverage  at risk  coverage
    new         23       0     40/240     16.6%    10/10    100.0%
    old         23       0     40/240     16.6%    10/10    100.0%

    """
  check_request(
    "{ring} --message-bytes 23 --capacity 100 --bridge 16 --defer-over 50",
    "1500-1509\n1700-1899\n2000-2009\n2200-2219\n",
    expected,
  )
}

test "a gap of exactly --defer-over blocks is requested, and a longer one isn't, even with room"
    with scenarios {
  expected = """
    message 5209010002bc000032
    range 1700-1749 # slots 700 to 749
    requested 1700-1749
    deferred 1900-1950

    encoder  bytes  resent  requested  coverage  at risk  coverage
    new          9       0     50/101     49.5%      0/0         -
    old          9       0     50/101     49.5%      0/0         -

    """
  check_request(
    "{ring} --message-bytes 30 --capacity 500 --bridge 16 --defer-over 50",
    "1700-1749\n1900-1950\n",
    expected,
  )
}

test "lines that overlap or touch make one long gap, and one good block makes two short ones"
    with scenarios {
  expected = """
    message 52090100006400003d
    range 2100-2160 # slots 100 to 160
    requested 2100-2129
    requested 2131-2160
    resent 2130
    deferred 1700-1759

    encoder  bytes  resent  requested  coverage  at risk  coverage
    new          9       1     60/120     50.0%      0/0         -
    old          9       0     30/120     25.0%      0/0         -

    """
  check_request(
    "{ring} --message-bytes 9 --capacity 500 --bridge 16 --defer-over 50",
    "1730-1759\n1700-1729\n1710-1715\n2100-2129\n2131-2160\n",
    expected,
  )
}

test "a bitmap spans a long gap with its bits clear" with scenarios {
  expected = """
    message 520d020002bc00001ca00000b0
    bitmap 1700-1727 # slots 700 to 727
    requested 1700
    requested 1702
    requested 1724
    requested 1726-1727
    deferred 1705-1721

    encoder  bytes  resent  requested  coverage  at risk  coverage
    new         13       0       5/22     22.7%      0/0         -
    old          9       0       1/22      4.5%      0/0         -

    """
  check_request(
    "{ring} --message-bytes 13 --capacity 100 --bridge 16 --defer-over 16",
    "1700\n1702\n1705-1721\n1724\n1726-1727\n",
    expected,
  )
}

test "if only a long gap is held, the request is a bare header" with scenarios {
  expected = """
    message 5202
    deferred 2100-2299
    overwritten 1490-1499

    encoder  bytes  resent  requested  coverage  at risk  coverage
    new          2       0      0/200      0.0%      0/0         -
    old          2       0      0/200      0.0%      0/0         -

    """
  check_request(
    "{ring} --message-bytes 20 --capacity 100 --bridge 16 --defer-over 50",
    "1490-1499\n2100-2299\n",
    expected,
  )
}

test "a gap's length is counted from its oldest block that's still held" with scenarios {
  expected = """
    message 5209010001f400001e
    range 1500-1529 # slots 500 to 529
    requested 1500-1529
    deferred 2400-2499
    overwritten 1400-1499

    encoder  bytes  resent  requested  coverage  at risk  coverage
    new          9       0     30/130     23.0%      0/0         -
    old          9       0     30/130     23.0%      0/0         -

    """
  check_request(
    "{wrapped} --incoming 0 --message-bytes 20 --capacity 100 --bridge 16 --defer-over 50",
    "1400-1529\n2400-2499\n",
    expected,
  )
}

test "a long gap across the recorder's end is left out of every message" with scenarios {
  expected = """
    message 52090100020800000a
    range 1520-1529 # slots 520 to 529
    message 52090100012c000023
    range 2300-2334 # slots 300 to 334
    requested 1520-1529
    requested 2300-2334
    deferred 1970-2029
    deferred 2335-2339

    encoder  bytes  resent  requested  coverage  at risk  coverage
    new         18       0     45/110     40.9%    10/10    100.0%
    old         18       0     45/110     40.9%     5/10     50.0%

    """
  check_request(
    "{ring} --message-bytes 9 --capacity 45 --bridge 16 --messages 2 --defer-over 50",
    "1520-1529\n1970-2029\n2300-2339\n",
    expected,
  )
}

test "a long gap's blocks at risk are requested by both encoders, and only the rest is left"
    with scenarios {
  expected = """
    message 521001000230000028010002bc00000a
    range 1560-1599 # slots 560 to 599
    range 1700-1709 # slots 700 to 709
    requested 1560-1599
    requested 1700-1709
    deferred 1600-1619

    encoder  bytes  resent  requested  coverage  at risk  coverage
    new         16       0      50/70     71.4%    40/40    100.0%
    old         16       0      50/70     71.4%    40/40    100.0%

    """
  check_request(
    "{ring} --message-bytes 30 --capacity 500 --defer-over 50",
    "1560-1619\n1700-1709\n",
    expected,
  )
}

test "an outage that's at risk can fill the pass, even with --defer-over" with scenarios {
  expected = """
    message 5209010001f4000064
    range 1500-1599 # slots 500 to 599
    requested 1500-1599
    deferred 1600-1799
    deferred 1900-1904

    encoder  bytes  resent  requested  coverage  at risk  coverage
    new          9       0    100/305     32.7%  100/100    100.0%
    old          9       0    100/305     32.7%  100/100    100.0%

    """
  check_request(
    "{ring} --message-bytes 20 --capacity 100 --bridge 16 --defer-over 50",
    "1500-1799\n1900-1904\n",
    expected,
  )
}

test "no range bridges the short end of a long gap, though that shuts out the next" with scenarios {
  expected = """
    message 520901000230000028
    range 1560-1599 # slots 560 to 599
    requested 1560-1599
    deferred 1600-1602
    deferred 1604-1640

    encoder  bytes  resent  requested  coverage  at risk  coverage
    new          9       0      40/80     50.0%    40/40    100.0%
    old          9       0      40/80     50.0%    40/40    100.0%

    """
  check_request(
    "{ring} --message-bytes 9 --capacity 100 --bridge 16 --defer-over 40",
    "1560-1602\n1604-1640\n",
    expected,
  )
}
