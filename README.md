# replay

Writes the request that asks a weather satellite to resend missing blocks from its circular
recorder, in one message or several. It mixes ranges and bitmaps, puts first the blocks that will be
overwritten before the next pass, and resends a few good blocks when that makes room for more missing
ones. It also runs the older, ranges-only C encoder, and compares the two through the old C decoder.

## Running it

`stet build` needs a C compiler, and writes tmp/main. Keep tmp/main.foreign beside it.

Give it the missing blocks in a file or on standard input, with a number or a range on each line.
Blocks are numbered from 0 as they're recorded, and block `n` is in slot `n % slots`. Every line has
to end in a newline, so that a list that's cut short in the middle of one is refused. A cut between
two lines can't be noticed: what's left looks like a whole list, and empty input is one with no gaps.

    printf '%s\n' 1490-1509 1520 1523-1524 1950-1997 2000-2060 2400-2409 |
      tmp/main --slots 1000 --next-block 2500 --incoming 100 --message-bytes 20 --capacity 130

prints

    message 5214020001f4000019ffc00980010003b600006f
    bitmap 1500-1524 # slots 500 to 524
    range 1950-2060 # slots 950 to 60
    requested 1500-1509
    requested 1520
    requested 1523-1524
    requested 1950-1997
    requested 2000-2060
    resent 1998-1999
    deferred 2400-2409
    overwritten 1490-1499

    encoder  bytes  resent  requested  coverage  at risk  coverage
    new         20       2    122/132     92.4%    13/13    100.0%
    old         16       0     71/132     53.7%     0/13      0.0%

| Option | Meaning |
|-|-|
| `--slots` | How many blocks the recorder holds |
| `--next-block` | The first block that isn't yet recorded when the replay ends |
| `--incoming` | How many more will be recorded before the next pass. The blocks that they overwrite are *at risk* |
| `--message-bytes` | The longest message that can be sent, from 2 to 255 |
| `--messages` | The most messages that this pass can send, from 1 to 8, and 1 by default |
| `--capacity` | The most blocks that this pass can replay, for all its messages, good ones included |
| `--bridge` | The most good blocks in a row to resend, 16 by default |
| `--defer-over` | A gap of more blocks than this is left for a later pass, except those at risk. It's at least `--bridge`, and by default no gap is too long |

A message is in hex, and legacy/replay.h gives its format. Each is followed by its own `range` and
`bitmap` lines. Send them in the order printed, which is oldest first, so that an uplink that fails
early costs only the newest blocks. The other lines and the comparison cover the whole pass, and the
old encoder gets as many messages.

A deferred gap that won't last until the next pass is marked `# at risk`. Piping the output through
`sed -n 's/^deferred //p'` gives the gaps for that pass.

`--defer-over` keeps a long outage from crowding out the short gaps. What it leaves goes on a
`deferred` line even if there's room for it, and takes no capacity. The old encoder leaves the same
blocks. Blocks at risk are never left, since no later pass could fetch them. They count toward their
gap's length, and are planned as usual, so an outage that's at risk can still fill a pass.

**Leaving `--defer-over` on can lose data.** It leaves an outage until its blocks are at risk, and by
then there may be more of them than a pass can carry. The program can't know what later passes will
carry, so it gives no warning. Run without the option while enough passes remain to fetch the outage.
For example, with `--slots 100000 --next-block 110000 --incoming 25000 --capacity 20000`, three passes
fetch all of `60000-109999`. With `--defer-over 1000`, the first two request nothing, and 10,000
blocks are lost.

It exits with 1 for a bad line, 2 for a bad option or an unreadable file, 3 if output was lost, and 4
if the old decoder misreads any message, and then none is printed. Deferring blocks isn't an error.

A real pass has up to 5,000 gaps. The slowest such passes that were tried took about 7 seconds with
several messages, and 4 with one. A slower machine may take five times as long. Larger passes take
longer in proportion.

## How sure it is

**Proved of the output,** for whatever gaps were read. This covers the lines above the comparison.
What a message asks for is judged by a description of the format in src/message.stet, and not by the
C code.
- Every missing block is on exactly one `requested`, `deferred` or `overwritten` line. It's requested
  exactly when a printed message asks for it, and overwritten exactly when a newer block has taken
  its slot.
- A deferred block is marked `# at risk` exactly when it won't last until the next pass.
- The `resent` lines have just the good blocks that the messages ask for.
- At most `--messages` are printed. Each fits `--message-bytes`, and none is empty unless it's the
  only one. Together they ask for at most `--capacity` of the recorder's blocks, good ones included.
- Every block that a message asks for is older than every block of the next, so none is in two.
- With `--defer-over N`, no message asks for any part of a gap of more than N blocks, except the part
  that's at risk. Blocks that are already overwritten don't count toward a gap's length.
- Once its options are accepted, the command only exits with 0 if it has printed all of this.

**Proved of the plan,** which is the list of ranges and bitmaps that the program chooses. That the
command prints the whole of that plan is only tested.
- Its ranges and bitmaps cover only blocks that the recorder holds, and don't overlap.
- Once encoded, they ask for exactly the intended blocks, even across the recorder's end.
- No range has more than `--bridge` good blocks in a row.
- Adding or removing blocks that can wait never changes how many at-risk blocks the plan requests.
  Nor does `--defer-over`.
- With several messages, the plan requests at least as many at-risk blocks as it would with one, and
  if they tie on those, at least as many missing blocks in all.
- Making a plan and encoding it always finish, and can't crash, short of running out of memory or
  stack. How long they take is only measured.

**Checked on every run,** and it's proved that no request can be made without this check:
- The old decoder reads exactly the intended blocks from each message alone, each once. It's also
  proved that the check passes whenever the decoder's reading agrees with the format's description.

**Only tested**
- That the plan is a good one, since the proofs would also allow one that requested nothing. On
  passes of up to ten gaps, the planner is compared with trying every plan, by the whole ranking in
  NOTES.md. On larger ones, it does at least as well as resending nothing, defers nothing while
  there's room for another range, and spends no entry on blocks that can wait while one at risk is
  deferred, except to keep the messages in order. On 24 passes of 1,000 gaps, it comes within 2% of
  the best plan that has only ranges, and on 16 with eight short messages, within 5%. On lists of
  evenly spaced gaps and longer dropouts, it comes within 2% of a range for each dropout and one over
  as many of the rest as fit. On lists of short gaps whose older ones are at risk, and then outages, it
  saves every block at risk and comes within 2% of the simple plan in NOTES.md, if that plan fits.
- The new encoder saves at least as many at-risk blocks as the old does with as many messages, and if
  they tie on those, at least as many in all.
- With `--defer-over`, the messages are those for a list without what's left, unless a range could
  then bridge it. The old encoder leaves the same blocks.
- The `range` and `bitmap` lines, and the comparison's figures. On generated passes, the whole output
  is compared with a model that works block by block.
- The C code, reading the options and gaps, refusing a list that's cut short, the exit codes, and
  that nothing outside planning and encoding panics.
