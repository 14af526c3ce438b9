part of report

// The report is first described as a list of lines, and then its text is shown to read back as
// those.

spec fn text_of(lines: [Line]) -> [u8] {
  lines.flat_map(line => line.word + [' '] + line.value + line.comment + ['\n'])
}

spec fn is_one_word(text: [u8]) -> Bool { not text.has(' ') and not text.has('\n') }

spec fn are_plain(lines: [Line]) -> Bool {
  every line in lines {
    is_one_word(line.word)
      and is_one_word(line.value)
      and not line.comment.has('\n')
      and (line.comment.size == 0 or line.comment[0] == ' ')
  }
}

proof fn text_reads_back(lines: [Line], comparison: [u8]) {
  require are_plain(lines)
  claim reading.lines_in(text_of(lines) + ['\n'] + comparison) == lines

  if lines.first() is some(line) {
    text_reads_back(lines[1..], comparison)
    after = line.value + line.comment
    first = line.word + [' '] + after
    rest = text_of(lines[1..]) + ['\n'] + comparison
    prove text_of(lines) + ['\n'] + comparison == first + ['\n'] + rest
    cuts_at(first, '\n', rest)
    cuts_at(line.word, ' ', after)
  }
}

proof fn cuts_at(head: [u8], separator: u8, tail: [u8]) {
  require not head.has(separator)
  claim (head + [separator] + tail).cut(separator) == (head, some(tail))
}

spec fn gap_text(gap: Span) -> [u8] {
  if gap.size() == 1 {
    decimal(gap.first)
  } else {
    decimal(gap.first) + ['-'] + decimal(gap.end - 1)
  }
}

proof fn gap_reads_back(gap: Span) {
  about gap_text(gap)
  claim is_one_word(gap_text(gap))
  claim every block: Int { reading.names(gap_text(gap), block) == gap.has(block) }
}

spec fn listing(word: [u8], gaps: [Span], comment: [u8]) -> [Line] {
  gaps.map(gap => Line { word, value: gap_text(gap), comment })
}

proof fn lists_each_once(word: [u8], gaps: [Span], comment: [u8], block: Int) {
  require blocks.are_apart(gaps), reading.is_fate(word), Int.min_value() <= block <= Int.max_value()
  claim reading.fates(listing(word, gaps, comment), block)
    == if blocks.covers(gaps, block) { [word + comment] } else { [] }

  if gaps.last() is some(last) {
    earlier = gaps[..gaps.size - 1]
    lists_each_once(word, earlier, comment, block)
  }
}

spec fn line_for(entry: Entry, recorder: Recorder) -> Line {
  claim are_plain([result]) and (result.word == "range" or result.word == "bitmap")

  first = decimal(entry.span.first % recorder.slots)
  last = decimal((entry.span.end - 1) % recorder.slots)
  comment = if entry.span.size() == 1 {
    " # slot " + first
  } else {
    " # slots " + first + " to " + last
  }

  Line { word: entry.kind.name, value: gap_text(entry.span), comment }
}

spec fn message_listing(sent: Message, recorder: Recorder) -> [Line] {
  [Line { word: "message", value: codec.hex_of(sent.bytes), comment: [] }]
    + sent.entries.map(entry => line_for(entry, recorder))
}

proof fn message_reads_back(sent: Message, recorder: Recorder) {
  spec lines = message_listing(sent, recorder)
  claim are_plain(lines) and reading.messages_in(lines) == [sent.bytes]
  claim every block: Int { reading.fates(lines, block) == [] }

  codec.hex_digits_match_bytes(sent.bytes)
}

spec fn messages_listing(messages: [Message], recorder: Recorder) -> [Line] {
  last = messages.last() else return []
  messages_listing(messages[..messages.size - 1], recorder) + message_listing(last, recorder)
}

spec fn bytes_of(messages: [Message]) -> [[u8]] { messages.map(sent => sent.bytes[..]) }

proof fn messages_read_back(messages: [Message], recorder: Recorder) {
  spec lines = messages_listing(messages, recorder)
  claim are_plain(lines) and reading.messages_in(lines) == bytes_of(messages)
  claim if messages.size > 0 { lines.size > 0 and lines[0].word == "message" }
  claim every block: Int { reading.fates(lines, block) == [] }

  if messages.last() is some(last) {
    messages_read_back(messages[..messages.size - 1], recorder)
    message_reads_back(last, recorder)
  }
}

spec fn Account.listing(self) -> [Line] {
  listing("requested", @requested.spans, "")
    + listing("resent", @resent.spans, "")
    + listing("deferred", @at_risk.spans, " # at risk")
    + listing("deferred", @waiting.spans, "")
    + listing("overwritten", @overwritten.spans, "")
}

spec fn fate_in(set: BlockSet, block: Int, fate: [u8]) -> [[u8]] {
  if set.has(block) { [fate] } else { [] }
}

spec fn Account.fates(self, block: Int) -> [[u8]] {
  fate_in(@requested, block, "requested")
    + fate_in(@resent, block, "resent")
    + fate_in(@at_risk, block, "deferred # at risk")
    + fate_in(@waiting, block, "deferred")
    + fate_in(@overwritten, block, "overwritten")
}

proof fn account_is_true(request: Request, recorder: Recorder, account: Account, block: Int) {
  require request.suits(recorder), account == Account.of(request, recorder)
  require request.ledger.missing.is_below(recorder.next_block)
  require Int.min_value() <= block <= Int.max_value()
  claim account.fates(block)
    == reading.true_fates(bytes_of(request.messages), request.ledger.missing, recorder, block)

  prove reading.is_sent_by_any(bytes_of(request.messages), recorder, block)
    == request.replayed.has(block)
}

proof fn account_reads_back(account: Account, block: Int) {
  require Int.min_value() <= block <= Int.max_value()
  claim reading.fates(account.listing(), block) == account.fates(block)

  lists_each_once("requested", account.requested.spans, "", block)
  lists_each_once("resent", account.resent.spans, "", block)
  lists_each_once("deferred", account.at_risk.spans, " # at risk", block)
  lists_each_once("deferred", account.waiting.spans, "", block)
  lists_each_once("overwritten", account.overwritten.spans, "", block)
}

proof fn messages_are_right(request: Request, recorder: Recorder) {
  require request.suits(recorder)

  spec messages = bytes_of(request.messages)
  claim reading.are_fit_to_send(messages, request.limits)
  claim reading.go_oldest_first(messages, recorder)
  claim every block: Int {
    reading.is_sent_by_any(messages, recorder, block) == request.replayed.has(block)
  }

  prove every at, sent in request.messages {
    every block: Int {
      reading.is_sent(messages[at], recorder, block) == sent.replay.blocks.has(block)
    }
  }
}

proof fn account_has_no_message(account: Account, before: [Line]) {
  claim reading.messages_in(before + account.listing()) == reading.messages_in(before)
}

proof fn report_is_right(request: Request, recorder: Recorder, account: Account, comparison: [u8]) {
  require request.suits(recorder), account == Account.of(request, recorder)
  require request.ledger.missing.is_below(recorder.next_block)

  spec lines = messages_listing(request.messages, recorder) + account.listing()
  claim reading.is_right(
    text_of(lines) + ['\n'] + comparison,
    request.ledger.missing,
    recorder,
    request.limits,
  )

  messages_read_back(request.messages, recorder)
  messages_are_right(request, recorder)
  account_has_no_message(account, messages_listing(request.messages, recorder))
  text_reads_back(lines, comparison)
  prove every block: Int {
    reading.fates(lines, block)
      == reading.true_fates(bytes_of(request.messages), request.ledger.missing, recorder, block)
  } by {
    account_reads_back(account, block)
    account_is_true(request, recorder, account, block)
  }
}
