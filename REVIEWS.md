# Reviews

## 2027-01-08, at 16b3dea

### Bug: a real pass takes more than a minute
This writes 5,000 gaps: single blocks a few apart, five gaps of 100, and an outage of 2,000.

    python3 - > gaps <<'END'
    import random
    rng, end = random.Random(1), 0
    for i in range(5000):
        first = end + rng.randint(1, 14)
        end = first + (2000 if i == 4999 else 100 if i % 1000 == 0 else rng.randint(1, 1))
        print(f"{first}-{end - 1}")
    END
    time tmp/main --slots 1000000 --next-block 1000000 --incoming 0 \
      --message-bytes 255 --messages 8 --capacity 12500 gaps

- **Right answer:** a request within a minute, which NOTES.md requires for up to 5,000 gaps, "even
  with eight messages of 255 bytes". README.md gives 30 seconds as the slowest that was tried.
- **What it did:** it took 92, 85 and 64 seconds, nearly all of it CPU time, with nothing else
  running. It then requested 5,352 of 7,494 blocks. With one message it took 9 seconds.
- The machine's speed varied. For scale, test/messages.py took 17 seconds before the last two runs,
  and 12 after them.
- A *plainer list*, with `end = first + (2000 if i == 4999 else 1)`, took 84, 57 and 62 seconds with
  `--capacity 16000`.

### For the owner to decide
The rules allow each of these, but each can cost data. Unless others are given, the options are
`--slots 1000 --next-block 2500 --incoming 100 --message-bytes 255 --capacity 100`.

1. **Leaving `--defer-over` on can lose an outage that would have been saved.** Start with
   `60000-109999` and `--slots 100000 --next-block 110000 --incoming 25000 --capacity 20000`, and
   give each pass what the last deferred. Three passes fetch it all. With `--defer-over 1000`, the
   first two request nothing, and 10,000 blocks end up overwritten. Nothing is marked `# at risk`
   until the last pass that could fetch it. Should there be an earlier warning?
2. **A large pass can lose at-risk blocks that would fit.** With the bug's command, the plainer list
   and `--incoming 1000000 --capacity 25000`, it requests 6,224 at-risk blocks and leaves 199 bytes
   unused. Eight bitmaps over 0-15687 and the range 21367-44536 would get 6,337. Is that near enough?
3. **A list that's cut short is accepted.** If `1950-1997`, `2000-2060` is cut after `20`, it prints
   `overwritten 20` and exits with 0, and the real gap is on no line. Empty input also exits with 0.
   Should a last line without a newline be refused?
4. **An outage that's at risk still swallows a pass** (NOTES.md's first open question). With
   `1500-1799`, `1900-1904` and `--defer-over 50`, it requests 1500-1599 and defers the short gap. The
   ticket would leave the whole outage, and lose those 100 blocks.
5. **The short end of a long gap can shut out the next gap** (the second open question). With
   `1560-1602`, `1604-1640` and `--message-bytes 9 --defer-over 40`, it requests 40 blocks. Without
   the three that are left, 1600-1602, it requests 77, though the ticket asks for the same messages.

### What else was tried, with no bug found
- About 19,000 drawn passes of up to 300 gaps, and 12 of 5,000, against a separate decoder and model.
  They had wrapped and unfilled recorders, repeated and shuffled lines, one to eight messages, and
  `--defer-over`. The model checked each block's fate, the limits, the order, spare room, both rows
  of the comparison, and that neither the old encoder, one message nor `--bridge 0` does better.
- On 8,300 of those, with up to 12 gaps, an exact search block by block found no better plan.
- On 2,600 passes, a little less capacity or half the bridge never saved over 2% more.
- Odd text (a byte-order mark, CR LF, NUL, signs, huge numbers), the largest and smallest options,
  bad values of `--defer-over`, a link, a pipe, a folder, closed streams, a full disk, and piping the
  program into itself.

## 2027-01-08, at f722a75
The code is as it was above, so that review's bug and questions still stand. This one looked where
that one didn't, mostly at how good a plan is when a pass has more than a dozen gaps.

### Bug: evenly spaced gaps lose 18% of the at-risk blocks that would fit
This writes 5,000 gaps, all at risk: interference that takes 48 blocks of every 64, and then 250
dropouts of 880.

    python3 - > gaps <<'END'
    for i in range(4750): print(f"{64 * i}-{64 * i + 47}")
    for i in range(250): print(f"{310000 + 2000 * i}-{310879 + 2000 * i}")
    END
    options="--slots 1000000 --next-block 1000000 --incoming 1000000 --message-bytes 255"
    tmp/main $options --messages 8 --capacity 300000 gaps
    sed 1251,4750d gaps | tmp/main $options --messages 8 --capacity 300000

- **Right answer:** about 280,000 at-risk blocks, since NOTES.md asks for "a nearly best plan". The
  range 0-79983 and a range for each dropout get that many, and keep to every limit. The program
  saves as many itself in the second run, which only has 3,500 lines fewer. A separate decoder
  confirmed that those messages are valid for the whole list.
- **What it did:** it requested 228,592, resent 71,408 good blocks, and exited with 0. So 51,408
  blocks that would have fit are lost for good. NOTES.md allows a miss of "some at-risk blocks", but
  this is far from the 2% and 5% that README.md gives for the passes that are tested.
- **One message loses 7%.** Write `{12 * i}-{12 * i + 10}` for `i` below 4,999, and then
  `70000-119999`. With the same `$options` and `--capacity 59900`, it requests 55,057. After
  `sed 826,4999d`, it requests 59,075.
- **It takes a steady pattern.** Lists like the first lost 18% with one gap in a hundred a block
  longer, 11% with a period of 63.7 blocks, and 13% with 12 of every 16 and `--capacity 75000`. The
  loss was under 2% once every gap's length varied at random, or one gap in 500 was absent.

### What else was tried, with no bug found
- About 2,350 passes of up to 200 gaps, within the size that NOTES.md calls exact, against an exact
  search that may cut any gap anywhere. They agreed on at-risk, requested and resent blocks, and on
  the number of messages. So did 60 passes of 1,000 to 5,000 gaps with `--bridge 0`.
- About 2,500 passes of up to 5,000 gaps, in bursts of different kinds, with outages and `--bridge`
  up to 1,000, against a separate planner that isn't exact. It never saved over 1.2% more.
- The time for 825 passes of 20 to 1,200 gaps, with `--bridge` up to a million. With four running at
  once, the slowest took 21 seconds, and none used over 125 MB. The most gaps possible, 8.4 million,
  took 100 seconds with eight messages and 5,000 of them at risk.
- Starting it through a link or the PATH, with no environment, a small stack, few file descriptors,
  SIGCHLD ignored, or no main.foreign. It either ran, or said why not and exited with 2.
- Two files, odd file names, input that stalls in mid-number, a 200 MB line, UTF-16, and near misses
  such as `1500,1502`, `1_500` and `0x5dc`. Each was read correctly or refused. An option that's given
  twice takes its last value.
