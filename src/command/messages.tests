// Requests of several messages.
import server/scenarios
import ../main { check_request, ring, wrapped }

test "each message is followed by its own entries, and the account covers the pass" with scenarios {
  expected = """
    message 520d020001f4000019ffc00980
    bitmap 1500-1524 # slots 500 to 524
    message 5209010003b600006f
    range 1950-2060 # slots 950 to 60
    message 520901000190000024
    range 2400-2435 # slots 400 to 435
    requested 1500-1509
    requested 1520
    requested 1523-1524
    requested 1950-1997
    requested 2000-2060
    requested 2400-2435
    resent 1998-1999
    deferred 2436-2459
    overwritten 1490-1499

    encoder  bytes  resent  requested  coverage  at risk  coverage
    new         31       2    158/182     86.8%    13/13    100.0%
    old         27       0    131/182     71.9%    10/13     76.9%

    """
  check_request(
    "{ring} --message-bytes 13 --capacity 160 --bridge 16 --messages 3",
    "1490-1509\n1520\n1523-1524\n1950-1997\n2000-2060\n2400-2459\n",
    expected,
  )
}

test "no good block is resent if another message makes that needless" with scenarios {
  expected = """
    message 5209010001f400000a
    range 1500-1509 # slots 500 to 509
    message 52090100020300000a
    range 1515-1524 # slots 515 to 524
    requested 1500-1509
    requested 1515-1524

    encoder  bytes  resent  requested  coverage  at risk  coverage
    new         18       0      20/20    100.0%    20/20    100.0%
    old         18       0      20/20    100.0%    20/20    100.0%

    """
  check_request(
    "{ring} --message-bytes 9 --capacity 20 --bridge 16 --messages 2",
    "1500-1509\n1515-1524\n",
    expected,
  )
}

test "a gap is shared between two messages, and listed as one" with scenarios {
  expected = """
    message 520a020003e2000008ab
    bitmap 1994-2001 # slots 994 to 1
    message 520a02000002000008d5
    bitmap 2002-2009 # slots 2 to 9
    requested 1994
    requested 1996
    requested 1998
    requested 2000-2003
    requested 2005
    requested 2007
    requested 2009

    encoder  bytes  resent  requested  coverage  at risk  coverage
    new         20       0      10/10    100.0%      0/0         -
    old         18       0       5/10     50.0%      0/0         -

    """
  check_request(
    "{ring} --message-bytes 10 --capacity 100 --bridge 0 --messages 2",
    "1994\n1996\n1998\n2000-2003\n2005\n2007\n2009\n",
    expected,
  )
}

test "no more messages are sent than are needed" with scenarios {
  expected = """
    message 5210010001f4000050010002bc000050
    range 1500-1579 # slots 500 to 579
    range 1700-1779 # slots 700 to 779
    message 5210010003c0000050010000c8000050
    range 1960-2039 # slots 960 to 39
    range 2200-2279 # slots 200 to 279
    requested 1500-1579
    requested 1700-1779
    requested 1960-2039
    requested 2200-2279

    encoder  bytes  resent  requested  coverage  at risk  coverage
    new         32       0    320/320    100.0%    80/80    100.0%
    old         32       0    320/320    100.0%    80/80    100.0%

    """
  check_request(
    "{ring} --message-bytes 16 --capacity 1000 --bridge 16 --messages 8",
    "1500-1579\n1700-1779\n1960-2039\n2200-2279\n",
    expected,
  )
}

test "the messages go to the blocks at risk" with scenarios {
  expected = """
    message 5209010001f4000003
    range 1500-1502 # slots 500 to 502
    message 520901000244000002
    range 1580-1581 # slots 580 to 581
    requested 1500-1502
    requested 1580-1581
    deferred 1540 # at risk
    deferred 2100-2199
    deferred 2300-2349

    encoder  bytes  resent  requested  coverage  at risk  coverage
    new         18       0      5/156      3.2%      5/6     83.3%
    old         18       0    150/156     96.1%      0/6      0.0%

    """
  check_request(
    "{ring} --message-bytes 9 --capacity 500 --bridge 16 --messages 2",
    "1500-1502\n1540\n1580-1581\n2100-2199\n2300-2349\n",
    expected,
  )
}

test "a message leaves room that a deferred block could only use out of order" with scenarios {
  expected = """
    message 5209010001f4000046
    range 1500-1569 # slots 500 to 569
    message 5211020002bc0000408000080000800001
    bitmap 1700-1763 # slots 700 to 763
    requested 1500-1569
    requested 1700
    requested 1720
    requested 1740
    requested 1763
    deferred 1900-1969

    encoder  bytes  resent  requested  coverage  at risk  coverage
    new         26       0     74/144     51.3%    74/74    100.0%
    old         32       0     73/144     50.6%    73/74     98.6%

    """
  check_request(
    "{wrapped} --incoming 300 --message-bytes 17 --capacity 100 --bridge 0 --messages 2",
    "1500-1569\n1700\n1720\n1740\n1763\n1900-1969\n",
    expected,
  )
}

test "with nothing to request, there's one bare header however many messages may be sent"
    with scenarios {
  expected = """
    message 5202
    overwritten 1400-1409

    encoder  bytes  resent  requested  coverage  at risk  coverage
    new          2       0        0/0         -      0/0         -
    old          2       0        0/0         -      0/0         -

    """
  check_request(
    "{ring} --message-bytes 20 --capacity 100 --bridge 16 --messages 3",
    "1400-1409\n",
    expected,
  )
}

test "messages that are too short for any entry make one bare header" with scenarios {
  expected = """
    message 5202
    deferred 1510-1519 # at risk
    deferred 2499

    encoder  bytes  resent  requested  coverage  at risk  coverage
    new          2       0       0/11      0.0%     0/10      0.0%
    old          2       0       0/11      0.0%     0/10      0.0%

    """
  check_request(
    "{ring} --message-bytes 8 --capacity 100 --bridge 16 --messages 3",
    "1510-1519\n2499\n",
    expected,
  )
}
