# Notes

## Open questions
None.

## Rules that must always hold
A *request* is all the messages of one pass.

1. Every missing block is requested, deferred or reported as overwritten, and only one of those.
2. A request has at most `--messages` messages. Each is whole, and never longer than the message size.
3. A request never replays more than the pass can carry, counting the good blocks that it resends.
4. The satellite replays exactly the intended blocks, none twice, even when a range crosses the
   recorder's end.
5. Blocks that are about to be overwritten come first: one of them outweighs any number that can
   wait. Adding or removing blocks that can wait never changes how many at risk are requested, and
   no entry is spent only on blocks that can wait while one at risk that could use its room is
   deferred.
6. Changing encoders costs no data: the new one saves at least as many at-risk blocks as the old
   would with as many messages, and if they tie on those, at least as many missing blocks in all.
7. Allowing several messages costs no data either: counted in the same way, a request never saves
   less than it would with one.
8. Every block of a message is older than every block of the next. This outranks the rules on spare
   room and on entries for blocks that can wait: room that a deferred block could only use by
   breaking the order may stay empty, or go to newer blocks.
9. What's left for a later pass takes none of this pass's capacity.
10. No request is printed for a list that stops in the middle of a line.

## Other rules
- The format is the one in legacy/replay.h, which limits a message to 255 bytes and a recorder to
  16,777,215 slots. The old decoder reads all of it, and only the old encoder is limited to ranges.
- A block is *at risk* if the recorder will overwrite it before the next pass.
- The recorder keeps writing during the replay, so `--next-block` is its position when the replay
  ends. A block that's overwritten by then isn't requested, even if it might have been sent in time.
- With `--defer-over N`, the blocks that can wait in a gap of more than N blocks are *left for a later
  pass*, even if there's room for them. They go on an ordinary `deferred` line. N is a whole number,
  and at least `--bridge`. Without the option, no gap is too long.
- A block at risk is never left, so an outage that's at risk can fill a pass. No range bridges what's
  left, even if that's shorter than `--bridge` because the rest of its gap is at risk.
- A long gap is a run of missing blocks that are still held, at risk or not, once overlapping and
  neighboring lines are joined. One good block ends it, and the recorder's end doesn't.
- The messages are those for a list without what's left, so far as rule 9 allows, and the rules below
  on plans are about that list. So a bitmap may span what's left, with those bits clear.
- No entry runs from the newest block on to the oldest, though their slots are neighbors.
- No message is empty, except that with nothing to request there's one bare header.
- Plans are ranked by at-risk blocks requested, missing blocks requested, the fewest good blocks
  resent, the fewest messages, ending on the oldest block, and then the fewest bytes. So a large gap
  can be chosen over a small, older one, unless only the older one is at risk.
- An entry lies in one message, and each message takes as many of the plan's entries as fit.
- A gap may be cut short at the end of the request or of any bitmap, and then its oldest blocks are
  requested. The next message may take up the rest. A gap that's partly overwritten counts from its
  oldest block that's still held.
- The search is exact while gaps × messages × message bytes × capacity is at most 16 million. With
  one message, a gap that's partly at risk counts as two. For the number of at-risk blocks requested,
  only the gaps at risk count toward that.
- Above that, a nearly best plan is enough. The search may miss the best, even by some at-risk
  blocks, but never does worse than the best that resends nothing, or leaves room for a range that it
  defers, with one message or several. It may resend good blocks that a message it leaves unused
  would have made needless.
- With evenly spaced gaps and longer dropouts, in either order and at risk or not, a request comes
  within 2% of a simple plan, or beats it: a range for each dropout, and one over as many of the other
  gaps as the capacity allows.
- With short gaps of which the older are at risk, and then an outage, there's another simple plan.
  Each message but the last has one bitmap, as long as fits, going on from the oldest block. The last
  has a range over the other blocks at risk, and one for as much of the outage as the capacity allows.
  Wherever that keeps to the limits and saves every block at risk, a request saves them all too, and
  has at least 98% as many missing blocks.
- A real pass has up to 5,000 gaps, and its request is needed within a minute, even with eight
  messages of 255 bytes. There's no limit on gaps, and larger passes may be slow.
- The old encoder knows nothing of age. It takes gaps from the lowest slot up, and is given only the
  blocks that are still held and aren't left for a later pass. It gets as many messages, each time
  with the gaps that it hasn't requested and the capacity that's left.
- Each row of the comparison covers the whole pass. `bytes` adds up the messages that request
  something, headers included, or is 2 if none does.
- Coverage is a share of the missing blocks that are still held, including those left for a later
  pass, and is rounded down.
- Gaps may be in any order, and may overlap or repeat. Blank lines, and anything after `#`, are
  ignored. A gap that reaches `--next-block` is refused, as is a CR in the middle of a line, and no
  request is printed.
- A last line that doesn't end in LF is a bad line, even if it has only a comment, spaces or a
  byte-order mark. Its message says `newline`, whatever else is wrong with it, but an earlier bad line
  is reported first.
