// replay --slots N --next-block N --incoming N --message-bytes N --capacity N [--bridge N]
//   [--messages N] [--defer-over N] [GAPS]
//
// Reads the missing blocks, and prints a replay request, what becomes of each block, and how the
// old encoder would have done.
import cli
import io
import ./blocks { Block, BlockSet, Span }
import ./coverage { Coverage }
import ./gap_list
import ./legacy { MessageSize, SlotCount }
import ./limits { Limits, MessageCount }
import ./plan_terms { keeps_to_bridge }
import ./reading
import ./recorder { Recorder }
import ./replay
import ./report
import ./request { Request }

// Writes a request for a satellite to replay missing blocks. GAPS, or else standard input, has a
// block number or a range such as 1200-1260 on each line.
data Options {
  gaps: cli.File?,
  slots: SlotCount,            // how many blocks the recorder holds
  next_block: Block,           // the first block not yet recorded when the replay ends
  incoming: Size,              // how many more it will record before the next pass
  message_bytes: MessageSize,  // the longest message that can be sent
  capacity: Size,              // the most blocks that this pass can replay
  bridge: Size = 16,           // the most good blocks in a row to resend to save space
  messages: MessageCount = 1,  // the most messages that this pass can send
  defer_over: Int?,            // leave any longer gap for a later pass, except its blocks at risk
} where (defer_over else bridge) >= bridge, "--defer-over has to be at least --bridge"

Options is cli.Cli { gaps as "GAPS" }

const byte_order_mark = "\u{feff}"

fn read_missing(file: cli.File?, next_block: Block) -> BlockSet {
  claim if succeeds { result.is_below(next_block) }

  var input = io.reader_or_stdin(file?.path()), gaps = List<Span>(), line_number = 0
  loop {
    invariant every span in gaps { span.end <= next_block }

    start = input.position()
    line = input.read_until('\n') else break
    line_number += 1

    // The reader drops the LF, so only its position shows whether there was one.
    if input.position() - start == line.size { fail BadLine { line_number, problem: :cut_short } }

    text = if start == 0 { line.strip_prefix(byte_order_mark) else line[..] } else { line[..] }
    gap = gap_list.parse_line(text, next_block) catch problem {
      fail BadLine { line_number, problem }
    }

    if gap is some(span) { gaps.push(span) }
  }

  BlockSet.of(gaps)
}

data BadLine { line_number: Int, problem: gap_list.Problem }

fn answer(options: Options) -> Text {
  // The text tells the truth about the gaps that were read, and keeps to the options' limits.
  claim if succeeds {
    any read_missing(_, _) returned missing {
      reading.is_right(
        result,
        missing,
        Recorder {
          slots: options.slots,
          next_block: options.next_block,
          incoming: options.incoming,
        },
        Limits {
          messages: options.messages,
          message_bytes: options.message_bytes,
          capacity: options.capacity,
          defer_over: options.defer_over,
        },
      )
    }
  }

  // No range is planned with more good blocks in a row than --bridge.
  claim every Request.write(_, _, _) returned request {
    every sent in request.messages {
      every entry in sent.entries {
        keeps_to_bridge(entry, request.ledger.missing, options.bridge)
      }
    }
  }

  Options { slots, next_block, incoming, message_bytes, capacity, bridge, messages, .. } = options
  recorder = Recorder { slots, next_block, incoming }
  missing = read_missing(options.gaps, next_block)
  limits = Limits { messages, message_bytes, capacity, bridge, defer_over: options.defer_over }
  request = Request.write(missing, recorder, limits)
  comparison = report.comparison(
    new_encoder: Coverage.of(request.messages.map(sent => sent.bytes), missing, recorder),
    old_encoder: Coverage.of_old_encoder(missing, recorder, limits),
  )

  report.of_request(request, recorder, comparison)
}

fn main() -> u8 {
  // That text is printed as it is, and just once.
  claim before answer(given) {
    any cli.read<Options>(_, _, _, _, _) returned options { identical(options, given) }
  }

  claim every answer(_) returned output {
    if result == 0 { io.printed() == output }
  }

  // It only reports success with a request, or for an option such as --help.
  claim if result == 0 { answer returned _ or cli.read<Options> failed _ }

  options = cli.read<Options>("replay") catch e { return cli.report(e) }
  output = answer(options) catch e {
    return match e {
      BadLine(bad) => io.report(1, "replay: line {bad.line_number}: {bad.problem.message}")
      io.Error(reason) => io.report(2, "replay: {reason}")
      replay.Misread(_) =>
        io.report(4, "replay: the old decoder misread a request, so none is given")
    }
  }

  io.write_stdout(output) catch e { return io.report(3, "replay: the output is incomplete: {e}") }
  0
}
