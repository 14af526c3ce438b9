// The C side of legacy.stet. Its types keep every number within the old code's 32 bits.
// files: legacy
// cc: -Ilegacy legacy/decode.c legacy/encode.c
#include "replay.h"
#include "stet.h"

static void collect(replay_run run, void *runs) {
  stet_push((RunList *)runs, (Run){.slot = run.slot, .count = run.count});
}

static StetOutcome legacy_decode(Bytes message, int64_t slots, StetOutcome ok(RunList result)) {
  RunList runs = {0};
  size_t bad_offset;
  if (!replay_decode(message.data, message.size, slots, collect, &runs, &bad_offset)) {
    return fail_with_Malformed((Malformed){.offset = bad_offset});
  }

  return ok(runs);
}

static Bytes legacy_encode(RunList gaps, int64_t max_bytes, int64_t capacity) {
  replay_run *runs = stet_allocate(gaps.size * sizeof *runs);
  for (size_t i = 0; i < gaps.size; i++) {
    runs[i] = (replay_run){.slot = gaps.data[i].slot, .count = gaps.data[i].count};
  }

  uint8_t message[REPLAY_MAX_BYTES];
  return stet_bytes(message, replay_encode(runs, gaps.size, max_bytes, capacity, message));
}
