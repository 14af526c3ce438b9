// Runs the real main on a simulated machine. This file has the tests on drawn input, and the
// helpers for those in command/, which are examples grouped by what they check.
import random
import server/scenarios { CommandResult, run_command }
import ./output_model { Invocation, check_output, random_invocation, spelled }

pub const wrapped = "--slots 1000 --next-block 2500"  // It holds blocks 1,500 to 2,499.
pub const ring = "{wrapped} --incoming 100"           // Those below 1,600 are at risk.

pub const gaps = """
  # Out of order, and with a repeat.
  2400-2409
  1490-1509
  1520
  1523-1524
  1950-1997
  2000-2060
  1520

  """

pub const cut_short = "the line doesn't end in a newline, so the list may have been cut short"

pub fn with_tool(scene: fn()) {
  scenarios.run(main, autostart: false, files: [("gaps", gaps)], scene)
}

// The list is given on standard input, and then as a file.
pub fn check_request(options: Str, input: Str, expected: Str) {
  with_tool(() => {
    expect run_command(options, input: input) == CommandResult { stdout: expected }

    scenarios.write_file("list", input)
    expect run_command("{options} list") == CommandResult { stdout: expected }
  })
}

pub fn refusal(exit_code: u8, message: Str) -> CommandResult {
  CommandResult { exit_code, stderr: "replay: {message}\n" }
}

test "every printed line follows from the input and the printed messages" (seed: u64)
    with scenarios {
  var given = Invocation { ..random_invocation(seed), messages: each(1, 2 + Int(seed % 7)) }
  if each(false, true) { given.defer_over = given.bridge + Int(seed % 11) }
  with_tool(() => {
    result = run_command(given.options(), input: given.input())
    expect result.exit_code == 0 and result.stderr == ""
    check_output(given, result.stdout)
  })
}

test "wherever a list is cut, it's refused or has only lines that were sent whole" (seed: u64)
    with scenarios {
  var rng = random.new(seed)
  given = random_invocation(seed)
  lines = given.gaps.map(((first, last)) => {
    ["", "  "][rng.below(2)] + spelled(first, last) + ["", " # a fade", "\r"][rng.below(3)] + "\n"
  })

  whole = rng.below(lines.size + 1)
  next = lines.get(whole) else ["# the end\n", "   \n", "9-8\n", "x\ry\n"][rng.below(4)]
  rest = next.first_bytes(rng.below(next.size))
  with_tool(() => {
    result = run_command(given.options(), input: lines[..whole].join("") + rest)
    if rest.is_empty() {
      expect result.exit_code == 0
      check_output(Invocation { ..given, gaps: given.gaps[..whole] }, result.stdout)
    } else {
      expect result == refusal(1, "line {whole + 1}: {cut_short}")
    }
  })
}
