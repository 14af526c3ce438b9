#include <stdlib.h>

#include "replay.h"

static void write24(uint8_t *at, uint32_t value) {
  at[0] = value >> 16 & 0xff;
  at[1] = value >> 8 & 0xff;
  at[2] = value & 0xff;
}

static int by_slot(const void *left, const void *right) {
  uint32_t a = ((const replay_run *)left)->slot, b = ((const replay_run *)right)->slot;
  return (a > b) - (a < b);
}

size_t replay_encode(replay_run *gaps, size_t gap_count, size_t max_bytes, uint64_t capacity,
                     uint8_t *message) {
  if (gap_count > 1) qsort(gaps, gap_count, sizeof *gaps, by_slot);

  size_t size = REPLAY_HEADER_BYTES;
  for (size_t i = 0; i < gap_count && capacity > 0 && size + REPLAY_ENTRY_BYTES <= max_bytes; i++) {
    uint32_t count = gaps[i].count < capacity ? gaps[i].count : (uint32_t)capacity;
    message[size] = REPLAY_RANGE;
    write24(message + size + 1, gaps[i].slot);
    write24(message + size + 4, count);
    size += REPLAY_ENTRY_BYTES;
    capacity -= count;
  }

  message[0] = REPLAY_OPCODE;
  message[1] = (uint8_t)size;
  return size;
}
