// What the command prints. Each line about the request begins with a word that says what it is, so
// that a script can pick out the message, or the gaps for the next pass.
import codec
import unicode
import ./blocks { BlockSet }
import ./coverage { Coverage }
import ./gap_list
import ./message { Entry }
import ./recorder { Recorder }
import ./request { Request }

pub fn of_request(request: Request, recorder: Recorder) -> Text {
  ledger = request.ledger
  at_risk = recorder.at_risk()
  var text = "message {codec.hex(request.message)}\n"
  for entry in request.entries { text.add(entry_line(entry, recorder)) }
  text.add(gap_lines("requested", ledger.requested))
  text.add(gap_lines("resent", request.replay.blocks.without(ledger.missing)))
  text.add(gap_lines("deferred", ledger.deferred.intersection(at_risk), " # at risk"))
  text.add(gap_lines("deferred", ledger.deferred.without(at_risk)))
  text.add(gap_lines("overwritten", ledger.overwritten))
  text
}

fn entry_line(entry: Entry, recorder: Recorder) -> Text {
  first = recorder.slot_of(entry.span.first)
  last = recorder.slot_of(entry.span.end - 1)
  slots = if entry.span.size() == 1 { "slot {first}" } else { "slots {first} to {last}" }
  "{entry.kind.name} {gap_list.format(entry.span)} # {slots}\n"
}

fn gap_lines(word: Str, blocks: BlockSet, comment: Str = "") -> Text {
  blocks.spans.map(gap => "{word} {gap_list.format(gap)}{comment}\n").join("")
}

pub fn comparison(new_encoder: Coverage, old_encoder: Coverage) -> Text {
  heading: List<Text> = [
    "encoder", "bytes", "resent", "requested", "coverage", "at risk", "coverage",
  ]
  rows = [heading, coverage_row("new", new_encoder), coverage_row("old", old_encoder)]
  unicode.format_table(rows, [:left, :right, :right, :right, :right, :right, :right])
}

fn coverage_row(name: Str, coverage: Coverage) -> List<Text> {
  [name, "{coverage.bytes}", "{coverage.resent}"]
    + share(coverage.requested, coverage.deferred)
    + share(coverage.at_risk_requested, coverage.at_risk_deferred)
}

// The percentage is rounded down, so that 100.0% means that nothing is left.
fn share(requested: Int, deferred: Int) -> List<Text> {
  total = requested + deferred
  if total == 0 { return ["0/0", "-"] }
  tenths = 1000 * requested / total
  ["{requested}/{total}", "{tenths / 10}.{tenths % 10}%"]
}

expect share(9999, 1) == ["9999/10000", "99.9%"]
