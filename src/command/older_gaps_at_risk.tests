// How saving older gaps at risk leaves space and capacity for a later outage.
import server/scenarios
import ../main { check_request }

// Twelve single blocks, of which eleven are at risk, and then an outage that can wait.
const gaps = "0\n13\n28\n45\n53\n63\n75\n89\n105\n112\n121\n132\n500-559\n"
const options = "--slots 1000 --next-block 1000 --incoming 125 --message-bytes 16 --bridge 16"

test "one message bridges the older gaps, and the outage gets what capacity is left"
    with scenarios {
  expected = """
    message 52100100000000007a010001f4000008
    range 0-121 # slots 0 to 121
    range 500-507 # slots 500 to 507
    requested 0
    requested 13
    requested 28
    requested 45
    requested 53
    requested 63
    requested 75
    requested 89
    requested 105
    requested 112
    requested 121
    requested 500-507
    resent 1-12
    resent 14-27
    resent 29-44
    resent 46-52
    resent 54-62
    resent 64-74
    resent 76-88
    resent 90-104
    resent 106-111
    resent 113-120
    deferred 132
    deferred 508-559

    encoder  bytes  resent  requested  coverage  at risk  coverage
    new         16     111      19/72     26.3%    11/11    100.0%
    old         16       0       2/72      2.7%     2/11     18.1%

    """
  check_request("{options} --capacity 130", gaps, expected)
}

test "a second message saves the older gaps more cheaply, and the whole outage fits"
    with scenarios {
  expected = """
    message 52100200000000003680040008000404
    bitmap 0-53 # slots 0 to 53
    message 52100100003f00003b010001f400003c
    range 63-121 # slots 63 to 121
    range 500-559 # slots 500 to 559
    requested 0
    requested 13
    requested 28
    requested 45
    requested 53
    requested 63
    requested 75
    requested 89
    requested 105
    requested 112
    requested 121
    requested 500-559
    resent 64-74
    resent 76-88
    resent 90-104
    resent 106-111
    resent 113-120
    deferred 132

    encoder  bytes  resent  requested  coverage  at risk  coverage
    new         32      53      71/72     98.6%    11/11    100.0%
    old         32       0       4/72      5.5%     4/11     36.3%

    """
  check_request("{options} --capacity 130 --messages 2", gaps, expected)
}

test "short of capacity, two messages save the older gaps and cut the outage" with scenarios {
  expected = """
    message 52100200000000003680040008000404
    bitmap 0-53 # slots 0 to 53
    message 52100100003f00003b010001f4000010
    range 63-121 # slots 63 to 121
    range 500-515 # slots 500 to 515
    requested 0
    requested 13
    requested 28
    requested 45
    requested 53
    requested 63
    requested 75
    requested 89
    requested 105
    requested 112
    requested 121
    requested 500-515
    resent 64-74
    resent 76-88
    resent 90-104
    resent 106-111
    resent 113-120
    deferred 132
    deferred 516-559

    encoder  bytes  resent  requested  coverage  at risk  coverage
    new         32      53      27/72     37.5%    11/11    100.0%
    old         32       0       4/72      5.5%     4/11     36.3%

    """
  check_request("{options} --capacity 80 --messages 2", gaps, expected)
}

test "a third message saves a short gap that can wait, as well as the outage" with scenarios {
  expected = """
    message 52100200000000003680040008000404
    bitmap 0-53 # slots 0 to 53
    message 52100200003f00003280080020002040
    bitmap 63-112 # slots 63 to 112
    message 52100100007900000c010001f400003c
    range 121-132 # slots 121 to 132
    range 500-559 # slots 500 to 559
    requested 0
    requested 13
    requested 28
    requested 45
    requested 53
    requested 63
    requested 75
    requested 89
    requested 105
    requested 112
    requested 121
    requested 132
    requested 500-559
    resent 122-131

    encoder  bytes  resent  requested  coverage  at risk  coverage
    new         48      10      72/72    100.0%    11/11    100.0%
    old         48       0       6/72      8.3%     6/11     54.5%

    """
  check_request("{options} --capacity 100 --messages 3", gaps, expected)
}

test "a fourth message isn't sent if three fill the capacity with missing blocks" with scenarios {
  expected = """
    message 52100200000000003680040008000404
    bitmap 0-53 # slots 0 to 53
    message 52100200003f00003280080020002040
    bitmap 63-112 # slots 63 to 112
    message 521001000079000001010001f400003b
    range 121 # slot 121
    range 500-558 # slots 500 to 558
    requested 0
    requested 13
    requested 28
    requested 45
    requested 53
    requested 63
    requested 75
    requested 89
    requested 105
    requested 112
    requested 121
    requested 500-558
    deferred 132
    deferred 559

    encoder  bytes  resent  requested  coverage  at risk  coverage
    new         48       0      70/72     97.2%    11/11    100.0%
    old         64       0       8/72     11.1%     8/11     72.7%

    """
  check_request("{options} --capacity 70 --messages 4", gaps, expected)
}

test "if the older gaps need the last range to fit the capacity, the outage gets none"
    with scenarios {
  expected = """
    message 52100200000000003680040008000404
    bitmap 0-53 # slots 0 to 53
    message 52100100003f00001b01000069000011
    range 63-89 # slots 63 to 89
    range 105-121 # slots 105 to 121
    requested 0
    requested 13
    requested 28
    requested 45
    requested 53
    requested 63
    requested 75
    requested 89
    requested 105
    requested 112
    requested 121
    resent 64-74
    resent 76-88
    resent 106-111
    resent 113-120
    deferred 132
    deferred 500-559

    encoder  bytes  resent  requested  coverage  at risk  coverage
    new         32      38      11/72     15.2%    11/11    100.0%
    old         32       0       4/72      5.5%     4/11     36.3%

    """
  check_request("{options} --capacity 50 --messages 2", gaps, expected)
}
