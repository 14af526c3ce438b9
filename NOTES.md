# Notes

## Open questions
- **What is the satellite's real message format?** SPEC.md calls it private and doesn't give it, so
  it's made up here, in legacy/replay.h. Its fields limit a message to 255 bytes and a recorder to
  16,777,215 slots.
- **Does the old decoder read bitmaps?** Both encoders are compared through it, so it's taken to
  read the whole format. Only the old encoder is limited to ranges.
- **Which blocks are "about to be overwritten"?** Those that the recorder will overwrite before the
  next pass. They're called *at risk*, and the operator says how much will be recorded by then.
- **Does the recorder keep writing during the replay?** It's taken to, so `--next-block` is its
  position when the replay ends. A block that's overwritten by then isn't requested, even if it might
  have been sent in time.
- **May one entry run from the newest block on to the oldest?** Their slots are neighbors, so that
  could save an entry. But the recorder is writing there, so no plan does it.
- **Is a nearly best plan enough on a large pass?** It's taken to be. On drawn passes of up to 3,000
  gaps, it deferred up to 275 at-risk blocks that plain ranges could have saved. An exact search would
  take time and memory in proportion to the good blocks that it could resend.
- **How many gaps can a pass have, and how soon is the request needed?** There's no limit on either.
  Time grows with the gaps, and a million can take five minutes or more. The alternative is to
  search only the most promising stretches of such a pass, and accept a worse plan.

## Rules that must always hold
1. Every missing block is requested, deferred or reported as overwritten, and only one of those.
2. A request is never longer than the message size.
3. A request never replays more than the pass can carry, counting the good blocks that it resends.
4. The satellite replays exactly the intended blocks, even when a range crosses the recorder's end.
5. Blocks that are about to be overwritten come first: one of them outweighs any number that can
   wait. Adding or removing blocks that can wait never changes how many at risk are requested, and
   no entry is spent only on blocks that can wait while one at risk is deferred.
6. Changing encoders costs no data: the new one saves at least as many at-risk blocks as the old,
   and if they tie on those, at least as many missing blocks in all.

## Other rules
- A pass gets one message. With nothing to request, it's just the two-byte header.
- Plans are ranked by at-risk blocks requested, then by missing blocks requested, then by the fewest
  good blocks resent, and then by ending on the oldest block. So a large gap can be chosen over a
  small, older one, unless only the older one is at risk.
- A gap may be cut short at the end of the request or of any bitmap, and then its oldest blocks are
  requested. A gap that's partly overwritten counts from its oldest block that's still held.
- The search is exact while gaps × message bytes × capacity is at most 16 million, where a gap that's
  partly at risk counts as two. For the number of at-risk blocks requested, only the gaps at risk
  count toward that. Above it the search may miss the best plan, even by some at-risk blocks, but
  never does worse than the best that resends nothing, or leaves room for a range that it defers.
- The old encoder knows nothing of age. It takes gaps from the lowest slot up, and is given only the
  blocks that are still held.
- Coverage is a share of the missing blocks that are still held, and is rounded down.
- Gaps may be in any order, and may overlap or repeat. Blank lines, and anything after `#`, are
  ignored. A gap that reaches `--next-block` is refused, as is a CR in the middle of a line, and no
  request is printed.
