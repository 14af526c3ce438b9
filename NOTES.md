# Notes

## Open questions
None.

## Rules that must always hold
A *request* is all the messages of one pass.

1. Every missing block is requested, deferred or reported as overwritten, and only one of those.
2. A request has at most `--messages` messages. Each is whole, and never longer than the message size.
3. A request never replays more than the pass can carry, counting the good blocks that it resends.
4. The satellite replays exactly the intended blocks, none twice, even when a range crosses the
   recorder's end.
5. Blocks that are about to be overwritten come first: one of them outweighs any number that can
   wait. Adding or removing blocks that can wait never changes how many at risk are requested, and
   no entry is spent only on blocks that can wait while one at risk that could use its room is
   deferred.
6. Changing encoders costs no data: the new one saves at least as many at-risk blocks as the old
   would with as many messages, and if they tie on those, at least as many missing blocks in all.
7. Allowing several messages costs no data either: counted in the same way, a request never saves
   less than it would with one.
8. Every block of a message is older than every block of the next. This outranks the rules on spare
   room and on entries for blocks that can wait: room that a deferred block could only use by
   breaking the order may stay empty, or go to newer blocks.
9. What's left for a later pass takes none of this pass's capacity.
10. No request is printed for a list that stops in the middle of a line.

## Other rules

### The input
- A gap that reaches `--next-block` is refused, as is a CR in the middle of a line, and no request is
  printed.
- A last line that doesn't end in LF is a bad line, even if it has only a comment, spaces or a
  byte-order mark. Its message says `newline`, whatever else is wrong with it, but an earlier bad line
  is reported first.

### What's requested
- The recorder keeps writing during the replay. A block that's overwritten by the time it ends isn't
  requested, even if it might have been sent in time.
- Plans are ranked by at-risk blocks requested, missing blocks requested, the fewest good blocks
  resent, the fewest messages, ending on the oldest block, and then the fewest bytes. So a large gap
  can be chosen over a small, older one, unless only the older one is at risk.
- An entry lies in one message, and each message takes as many of the plan's entries as fit. No entry
  runs from the newest block on to the oldest, though their slots are neighbors.
- A gap may be cut short at the end of the request or of any bitmap, and then its oldest blocks are
  requested. The next message may take up the rest. A gap that's partly overwritten counts from its
  oldest block that's still held.
- For `--defer-over`, lines that overlap or touch make one gap. One good block ends it, and the
  recorder's end doesn't. The messages are those for a list without what's left, and the rules on
  plans are about that list, so a bitmap may span what's left with those bits clear. But by rule 9
  no range bridges it, even if it's shorter than `--bridge` because the rest of its gap is at risk.
- The old encoder is given only the blocks that are still held. Each of its messages is written from
  the gaps that it hasn't requested, and the capacity that's left.

### How good a plan has to be, and how soon
- The plan is the best while gaps × messages × message bytes × capacity is at most 16 million. With
  one message, a gap that's partly at risk counts as two. For the number of at-risk blocks requested,
  only the gaps at risk count toward that.
- Above that, a nearly best plan is enough. It may miss the best, even by some at-risk blocks, and may
  resend good blocks that a message it leaves unused would have made needless. But it never leaves
  room for a range that it defers, and it has to measure up to three simpler plans:
  - It does no worse than the best plan that resends nothing.
  - With evenly spaced gaps and longer dropouts, in either order and at risk or not, it comes within
    2% of a range for each dropout, and one over as many of the other gaps as the capacity allows.
  - With short gaps of which the older are at risk, and then an outage, the simple plan has a bitmap
    in each message but the last, as long as fits, going on from the oldest block. The last has a
    range over the other blocks at risk, and one for as much of the outage as the capacity allows.
    Wherever that keeps to the limits and saves every block at risk, a request saves them all too,
    and has at least 98% as many missing blocks.
- A real pass's request is needed within a minute, even with eight messages of 255 bytes.
