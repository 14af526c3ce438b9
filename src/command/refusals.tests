// What the command refuses, and the exit code for each.
import server/scenarios { run_command, start_command }
import ../legacy { Legacy, Run }
import ../main { cut_short, refusal, ring, with_tool }

// A bad line exits with 1.

test "a gap that ends before it starts is refused, by a line number that counts blank lines"
    with scenarios {
  options = "{ring} --message-bytes 20 " + each("--capacity 130", "--capacity 100 --bridge 16")
  with_tool(() => {
    expect run_command(options, input: each("5\n\n9-8\n", "1510-1519\n\n1709-1700\n"))
      == refusal(1, "line 3: the gap ends before it starts")
  })
}

test "a gap may end on the newest block, but is refused if it reaches --next-block" with scenarios {
  options = "{ring} --message-bytes 20 --capacity 100 --bridge 16"
  with_tool(() => {
    expect run_command(options, input: "2499\n2490-2500\n")
      == refusal(1, "line 2: the gap reaches --next-block, so it hasn't all been recorded")
  })
}

test "a comment doesn't hide the gaps in a file whose lines end in a bare CR" with scenarios {
  with_tool(() => {
    options = "{ring} --message-bytes 20 --capacity 130"
    expect run_command(options, input: "# pass 7\r1500\r1502\r")
      == refusal(1, "line 1: {cut_short}")
    expect run_command(options, input: "# pass 7\r1500\r1502\r\n")
      == refusal(1, "line 1: lines have to end in LF or CR LF")
  })
}

test "a list that stops in the middle of a line gives no request" with scenarios {
  options = "{ring} --message-bytes 20 --capacity 100 --bridge 16"
  with_tool(() => {
    expect run_command(options, input: "1950-1997\n20") == refusal(1, "line 2: {cut_short}")
    expect run_command(options, input: "1510-1519\r\n\r\n1950-1997\r")
      == refusal(1, "line 3: {cut_short}")
    expect run_command(options, input: "1510-1519 # at r") == refusal(1, "line 1: {cut_short}")

    scenarios.write_file("cut", "1950-1997\n2000-20")
    expect run_command("{options} cut") == refusal(1, "line 2: {cut_short}")
  })
}

test "a bad line is reported before a later one that's cut short" with scenarios {
  with_tool(() => {
    expect run_command("{ring} --message-bytes 20 --capacity 100", input: "9-8\n20")
      == refusal(1, "line 1: the gap ends before it starts")
  })
}

// A bad option, or a file that can't be read, exits with 2.

test "--message-bytes has to be from 2 to 255" with scenarios {
  with_tool(() => {
    for size in [1, 256] {
      result = run_command("{ring} --message-bytes {size} --capacity 130 gaps")
      expect result.exit_code == 2 and result.stdout == "" and result.stderr.contains("2 to 255")
    }
  })
}

test "--messages has to be from 1 to 8" with scenarios {
  with_tool(() => {
    for count in ["0", "9", "-1", "two"] {
      result = run_command("{ring} --message-bytes 20 --capacity 100 --messages {count} gaps")
      expect result.exit_code == 2 and result.stdout == "" and result.stderr.contains("--messages")
    }
  })
}

test "a negative --bridge is refused" with scenarios {
  with_tool(() => {
    result = run_command("{ring} --message-bytes 20 --capacity 130 --bridge=-1 gaps")
    expect result.exit_code == 2 and result.stdout == "" and result.stderr.contains("--bridge")
  })
}

test "--defer-over has to be a whole number that's at least --bridge" with scenarios {
  options = "{ring} --message-bytes 20 --capacity 100"
  with_tool(() => {
    for bad in ["15 --bridge 16", "15", "39 --bridge 40", "-1 --bridge 0", "20.5", "many"] {
      result = run_command("{options} --defer-over {bad}", input: "1700\n")
      expect result.exit_code == 2 and result.stdout == ""
      expect result.stderr.lines()[0].contains("--defer-over")
    }

    for good in ["16", "0 --bridge 0", "9223372036854775807"] {
      expect run_command("{options} --defer-over {good}", input: "1700\n").exit_code == 0
    }
  })
}

test "a file that's absent is refused, even if standard input has a list" with scenarios {
  options = "{ring} --message-bytes 20"
  with_tool(() => {
    expect run_command("{options} --capacity 130 x") == refusal(2, `"x": no such file or folder`)
    expect run_command("{options} --capacity 100 --bridge 16 absent", input: "1510-1519\n")
      == refusal(2, `"absent": no such file or folder`)
  })
}

// Lost output exits with 3, and a message that the old decoder misreads with 4.

test "lost output is reported" with scenarios {
  with_tool(() => {
    process = start_command("{ring} --message-bytes 20 --capacity 130 gaps")
    process.close_output()
    expect process.wait_for_exit(1m) == 3
  })
}

test "a request that the old decoder misreads isn't printed" with scenarios {
  with_tool(() => {
    Legacy.decode.answer_next([Run { slot: 998, count: 2 }])  // It stops at the recorder's end.
    expect run_command("{ring} --message-bytes 20 --capacity 130", input: "1998-2002\n")
      == refusal(4, "the old decoder misread a request, so none is given")
  })
}

test "if the old decoder misreads the last message, none is printed" with scenarios {
  options = "{ring} --message-bytes 9 --capacity 130 --messages 2"
  with_tool(() => {
    Legacy.decode.answer_next([Run { slot: 500, count: 1 }])
    Legacy.decode.answer_next([Run { slot: 998, count: 2 }])
    expect run_command(options, input: "1500\n1998-2002\n")
      == refusal(4, "the old decoder misread a request, so none is given")
  })
}
