# Notes

## Open questions
- **What is the satellite's real message format?** SPEC.md calls it private and doesn't give it, so
  it's made up here. Its fields limit a message to 255 bytes and a recorder to 16,777,215 slots.
- **Does the old decoder read bitmaps?** Both encoders are compared through it, so it's taken to
  read the whole format. Only the old encoder is limited to ranges.
- **Which blocks are "about to be overwritten"?** Those that the recorder will overwrite before the
  next pass. They're called *at risk*, and the operator says how much will be recorded by then.

## Rules that must always hold
1. Every missing block is requested, deferred or reported as overwritten, and only one of those.
2. A request is never longer than the message size.
3. A request never replays more than the pass can carry, counting the good blocks that it resends.
4. The satellite replays exactly the intended blocks, even when a range crosses the recorder's end.
5. A block that's about to be overwritten never loses its place to one that can wait.
6. Changing encoders costs no data: the new one saves at least as many at-risk blocks as the old,
   and if they tie on those, at least as many missing blocks in all.
