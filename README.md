# replay

This program writes the request that asks a weather satellite to resend the data that a ground
station missed. It replaces an older encoder written in C, and shows how that one would have done.

The satellite stores its data as numbered *blocks* on a circular recorder, where each new block
overwrites the oldest. Blocks are numbered from 0, and block `n` is kept in slot `n % slots`. The
station can only reach the satellite during a *pass*, the short time when it's overhead. A block
that arrived is *good*, and a run of blocks that didn't is a *gap*. A block is *at risk* if the
recorder will overwrite it before the next pass.

A request is one or more short *messages*, which can have two kinds of entry.
- A *range* asks for every block from its first to its last, and always takes 7 bytes. One range can
  *bridge* the good blocks between two gaps, which saves an entry but has those blocks sent again.
- A *bitmap* picks out just the missing blocks. It takes 7 bytes, and a bit for each block it spans.

The messages have little space, and a pass can only replay so many blocks, so there often isn't room
for every gap. The program puts the blocks at risk first, then requests as many others as it can,
and *defers* the rest to a later pass. The old C decoder reads both kinds of entry, but the old
encoder only writes ranges.

## Running it

Run `stet build`, which needs a C compiler. It writes the program to tmp/main, and also
tmp/main.foreign, which has to stay beside it. Then this command

    printf '%s\n' 1490-1509 1520 1523-1524 1950-1997 2000-2060 2400-2409 |
      tmp/main --slots 1000 --next-block 2500 --incoming 100 --message-bytes 20 --capacity 130

prints

    message 5214020001f4000019ffc00980010003b600006f
    bitmap 1500-1524 # slots 500 to 524
    range 1950-2060 # slots 950 to 60
    requested 1500-1509
    requested 1520
    requested 1523-1524
    requested 1950-1997
    requested 2000-2060
    resent 1998-1999
    deferred 2400-2409
    overwritten 1490-1499

    encoder  bytes  resent  requested  coverage  at risk  coverage
    new         20       2    122/132     92.4%    13/13    100.0%
    old         16       0     71/132     53.7%     0/13      0.0%

### The list of gaps

Name a file after the options, or give the list on standard input. Each line has one block's number,
or a first and a last with a dash between them. The lines may be in any order, and may overlap or
repeat. Blank lines, and anything after a `#`, are ignored.

Every line has to end in a newline, so that a list that's cut short in the middle of one is refused.
A cut between two lines can't be noticed, since what's left looks like a whole list. Empty input is
a list with no gaps.

### The options

| Option | Meaning |
|-|-|
| `--slots` | How many blocks the recorder holds, up to 16,777,215 |
| `--next-block` | The first block that isn't yet recorded when the replay ends |
| `--incoming` | How many more blocks will be recorded before the next pass |
| `--message-bytes` | The longest message that can be sent, from 2 to 255 |
| `--capacity` | The most blocks that this pass can replay, for all its messages, good ones included |
| `--messages` | The most messages that this pass can send, from 1 to 8, and 1 by default |
| `--bridge` | The most good blocks in a row to resend, 16 by default |
| `--defer-over` | A gap of more blocks than this is left for a later pass, except those at risk. It's a whole number that's at least `--bridge`, and by default no gap is too long |

The first five are required. In the example, the recorder holds blocks 1500 to 2499, and those below
1600 are at risk.

### Reading the output

Each `message` line has a message to send, in hex, and legacy/replay.h gives its format. The `range`
and `bitmap` lines after it are its entries. Send the messages in the order printed, which is oldest
first, so that an uplink that fails early costs only the newest blocks. With nothing to request,
there's one message that has just a header.

The next lines say what becomes of the blocks, over the whole pass.
- `requested` blocks are missing, and a message asks for them.
- `resent` blocks are good, but will be sent again because a range bridges them.
- `deferred` blocks are missing and still on the recorder, but no message asks for them. They're
  marked `# at risk` if they won't last until the next pass. Piping the output through
  `sed -n 's/^deferred //p'` gives the gaps for that pass.
- `overwritten` blocks are missing, and already gone from the recorder.

The comparison at the end has a row for this program, `new`, and one for the C encoder, `old`. The
old one gets as many messages, and takes gaps from the lowest slot up, whatever their age. Each row
covers the whole pass, as the old decoder reads it.
- `bytes` adds up the messages that request something, headers included, or is 2 if none does.
- `resent` counts the good blocks that are sent again.
- `requested` counts the missing blocks that are asked for, out of all those still on the recorder.
- `at risk` does the same for just the missing blocks at risk.
- Each `coverage` is the fraction before it as a percentage, rounded down, or `-` for 0/0.

So in the example, this program gets 122 of the 132 blocks that can still be had, including all 13
at risk, at the cost of resending 2. The old encoder gets 71, and loses all 13.

The program exits with 1 for a bad line, 2 for a bad option or an unreadable file, and 3 if output
was lost. It exits with 4 if the old decoder misreads any message, and then prints none of them.
Deferring blocks isn't an error.

### Leaving long gaps for later

`--defer-over` keeps a very long gap, or *outage*, from crowding out the short ones. What it leaves
goes on an ordinary `deferred` line even if there's room for it, takes no capacity, and counts
against coverage. The old encoder leaves the same blocks. Blocks at risk are never left, since no
later pass could fetch them. They count toward their gap's length, and are planned as usual, so an
outage that's at risk can still fill a pass.

**Leaving `--defer-over` on can lose data.** It leaves an outage until its blocks are at risk, and by
then there may be more of them than a pass can carry. The program can't know what later passes will
carry, so it gives no warning. Run without the option while enough passes remain to fetch the outage.
For example, with `--slots 100000 --next-block 110000 --incoming 25000 --capacity 20000`, three passes
fetch all of `60000-109999`. With `--defer-over 1000`, the first two request nothing, and 10,000
blocks are lost.

### How long it takes

A real pass has up to 5,000 gaps. The slowest such passes that were tried took about 7 seconds with
several messages, and 4 with one. A slower machine may take five times as long. There's no limit on
the number of gaps, but larger passes take longer in proportion.

## How sure it is

**Proved of the output,** for whatever gaps were read. This covers the lines above the comparison.
What a message asks for is judged by a description of the format in src/message.stet, and not by the
C code.
- Every missing block is on exactly one `requested`, `deferred` or `overwritten` line. It's requested
  exactly when a printed message asks for it, and overwritten exactly when a newer block has taken
  its slot.
- A deferred block is marked `# at risk` exactly when it won't last until the next pass.
- The `resent` lines have just the good blocks that the messages ask for.
- At most `--messages` are printed. Each fits `--message-bytes`, and none is empty unless it's the
  only one. Together they ask for at most `--capacity` of the recorder's blocks, good ones included.
- Every block that a message asks for is older than every block of the next, so none is in two.
- With `--defer-over N`, no message asks for any part of a gap of more than N blocks, except the part
  that's at risk. Blocks that are already overwritten don't count toward a gap's length.
- Once its options are accepted, the command only exits with 0 if it has printed all of this.

**Proved of the plan,** which is the list of ranges and bitmaps that the program chooses. That the
command prints the whole of that plan is only tested.
- Its ranges and bitmaps cover only blocks that the recorder holds, and don't overlap.
- Once encoded, they ask for exactly the intended blocks, even across the recorder's end.
- No range has more than `--bridge` good blocks in a row.
- Adding or removing blocks that can wait never changes how many at-risk blocks the plan requests.
  Nor does `--defer-over`.
- With several messages, the plan requests at least as many at-risk blocks as it would with one, and
  if they tie on those, at least as many missing blocks in all.
- Making a plan and encoding it always finish, and can't crash, short of running out of memory or
  stack. How long they take is only measured.

**Checked on every run,** and it's proved that no request can be made without this check:
- The old decoder reads exactly the intended blocks from each message alone, each once. It's also
  proved that the check passes whenever the decoder's reading agrees with the format's description.

**Only tested**
- That the plan is a good one, since the proofs would also allow one that requested nothing. On
  small passes it's compared with trying every plan. On large ones it's held to the rules in NOTES.md
  on spare room, and on how near the best a plan has to be.
- The new encoder saves at least as many at-risk blocks as the old does with as many messages, and if
  they tie on those, at least as many in all.
- With `--defer-over`, the messages are those for a list without what's left, unless a range could
  then bridge it. The old encoder leaves the same blocks.
- The `range` and `bitmap` lines, and the comparison's figures. On generated passes, the whole output
  is compared with a model that works block by block.
- The C code, reading the options and gaps, refusing a list that's cut short, the exit codes, and
  that nothing outside planning and encoding panics.

## Where things are

- SPEC.md is the owner's brief, and NOTES.md has the rules that neither it nor this page gives.
- src/main.stet is the command, and src/command/ has examples of what it prints and refuses.
- src/planner.stet has `plan` and what's proved of it. The search is in src/planner/, where
  steps.stet lists its steps in order.
- legacy/ has the old C encoder and decoder.
- test/ has scripts that run the built program on large passes.

Check a change with `stet prove --thorough`, and then `stet test --thorough --scripts`.
