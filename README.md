# replay

Writes the request that asks a weather satellite to resend missing blocks from its circular
recorder. It mixes ranges and bitmaps, puts first the blocks that will be overwritten before the next
pass, and resends a few good blocks when that makes room for more missing ones. It also runs the
older, ranges-only C encoder, and compares the two through the old C decoder.

## Running it

`stet build` needs a C compiler, and writes tmp/main. Keep tmp/main.foreign beside it.

Give it the missing blocks in a file or on standard input, with a number or a range on each line.
Blocks are numbered from 0 as they're recorded, and block `n` is in slot `n % slots`.

    printf '%s\n' 1490-1509 1520 1523-1524 1950-1997 2000-2060 2400-2409 |
      tmp/main --slots 1000 --next-block 2500 --incoming 100 --message-bytes 20 --capacity 130

prints

    message 5214020001f4000019ffc00980010003b600006f
    bitmap 1500-1524 # slots 500 to 524
    range 1950-2060 # slots 950 to 60
    requested 1500-1509
    requested 1520
    requested 1523-1524
    requested 1950-1997
    requested 2000-2060
    resent 1998-1999
    deferred 2400-2409
    overwritten 1490-1499

    encoder  bytes  resent  requested  coverage  at risk  coverage
    new         20       2    122/132     92.4%    13/13    100.0%
    old         16       0     71/132     53.7%     0/13      0.0%

| Option | Meaning |
|-|-|
| `--slots` | How many blocks the recorder holds |
| `--next-block` | The first block that isn't yet recorded when the replay ends |
| `--incoming` | How many more will be recorded before the next pass. The blocks that they overwrite are *at risk* |
| `--message-bytes` | The longest request that can be sent, from 2 to 255 |
| `--capacity` | The most blocks that this pass can replay, good ones included |
| `--bridge` | The most good blocks in a row to resend, 16 by default |

The message is in hex, and legacy/replay.h gives its format. A deferred gap that won't last until the
next pass is marked `# at risk`. Piping the output through `sed -n 's/^deferred //p'` gives the gaps
for that pass.

It exits with 1 for a bad line, 2 for a bad option or an unreadable file, 3 if output was lost, and 4
if the old decoder misreads a request. Deferring blocks isn't an error.

With the largest message, 10,000 gaps take up to 4 seconds, and 100,000 about 30.

## How sure it is

**Proved**
- Every missing block is requested, deferred or overwritten, and only one of those. It's overwritten
  exactly when a newer block has taken its slot. Otherwise it's requested exactly when the old
  decoder finds its slot in the message.
- Of the blocks that the recorder holds, a message asks for exactly those that the planner chose,
  even across the recorder's end. That's against a description of the format, and not the C code.

**Checked on every run,** and it's proved that no request can be made without these checks:
- The message fits its size, and the replay fits the pass's capacity.
- The old decoder reads exactly the intended blocks from the message.

**Only tested**
- Blocks at risk come first, and no more than `--bridge` good blocks in a row are resent. On small
  passes, the planner is compared with trying every plan.
- The new encoder saves at least as many at-risk blocks as the old, and if they tie on those, at least
  as many in all.
- The C code, reading the options and gaps, the comparison's figures, and printing.
