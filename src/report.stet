// What the command prints. Each line about the request begins with a word that says what it is, so
// that a script can pick out the messages, or the gaps for the next pass.
part proofs/report

import codec
import unicode
import ./blocks { BlockSet, Span }
import ./coverage { Coverage }
import ./gap_list
import ./message { Entry }
import ./reading { Line }
import ./recorder { Recorder }
import ./request { Message, Request }

// The blocks that each kind of line lists. Those that are deferred are either at risk or waiting.
data Account {
  requested: BlockSet,
  resent: BlockSet,
  at_risk: BlockSet,
  waiting: BlockSet,
  overwritten: BlockSet,
}

fn Account.of(request: Request, recorder: Recorder) -> Account {
  ledger = request.ledger
  Account {
    requested: ledger.requested,
    resent: request.replayed.without(ledger.missing),
    at_risk: ledger.deferred.intersection(recorder.at_risk()),
    waiting: ledger.deferred.without(recorder.at_risk()),
    overwritten: ledger.overwritten,
  }
}

pub fn of_request(request: Request, recorder: Recorder, comparison: Str) -> Text {
  proved require request.suits(recorder) and request.ledger.missing.is_below(recorder.next_block)
  claim reading.is_right(result, request.ledger.missing, recorder, request.limits)

  account = Account.of(request, recorder)
  proof report_is_right(request, recorder, account, comparison)
  "{all_message_lines(request.messages, recorder)}{account.lines()}\n{comparison}"
}

fn all_message_lines(messages: [Message], recorder: Recorder) -> Text {
  claim result == text_of(messages_listing(messages, recorder))

  var text = ""
  for sent in messages { text.add(message_lines(sent, recorder)) }

  text
}

fn message_lines(sent: Message, recorder: Recorder) -> Text {
  claim result == text_of(message_listing(sent, recorder))

  var text = "message {codec.hex(sent.bytes)}\n"
  for at, entry in sent.entries {
    invariant text == text_of(message_listing(sent, recorder)[..1 + at])

    text.add(entry_line(entry, recorder))
  }

  text
}

fn Account.lines(self) -> Text {
  claim result == text_of(@listing())

  var text = gap_lines("requested", @requested)
  text.add(gap_lines("resent", @resent))
  text.add(gap_lines("deferred", @at_risk, " # at risk"))
  text.add(gap_lines("deferred", @waiting))
  text.add(gap_lines("overwritten", @overwritten))
  text
}

fn entry_line(entry: Entry, recorder: Recorder) -> Text {
  claim result == text_of([line_for(entry, recorder)])

  first = recorder.slot_of(entry.span.first)
  last = recorder.slot_of(entry.span.end - 1)
  slots = if entry.span.size() == 1 { "slot {first}" } else { "slots {first} to {last}" }
  "{entry.kind.name} {gap_list.format(entry.span)} # {slots}\n"
}

fn gap_lines(word: Str, set: BlockSet, comment: Str = "") -> Text {
  claim result == text_of(listing(word, set.spans, comment))

  var text = ""
  for gap in set.spans { text.add("{word} {gap_list.format(gap)}{comment}\n") }

  text
}

pub fn comparison(new_encoder: Coverage, old_encoder: Coverage) -> Text {
  heading: List<Text> = [
    "encoder", "bytes", "resent", "requested", "coverage", "at risk", "coverage",
  ]
  rows = [heading, coverage_row("new", new_encoder), coverage_row("old", old_encoder)]
  unicode.format_table(rows, [:left, :right, :right, :right, :right, :right, :right])
}

fn coverage_row(name: Str, coverage: Coverage) -> List<Text> {
  [name, "{coverage.bytes}", "{coverage.resent}"]
    + share(coverage.requested, coverage.deferred)
    + share(coverage.at_risk_requested, coverage.at_risk_deferred)
}

// The percentage is rounded down, so that 100.0% means that nothing is left.
fn share(requested: Int, deferred: Int) -> List<Text> {
  total = requested + deferred
  if total == 0 { return ["0/0", "-"] }
  tenths = 1000 * requested / total
  ["{requested}/{total}", "{tenths / 10}.{tenths % 10}%"]
}

expect share(9999, 1) == ["9999/10000", "99.9%"]
