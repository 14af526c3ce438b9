#include "replay.h"

typedef struct {
  uint32_t slots;
  replay_visitor *visit;
  void *context;
} decoder;

static uint32_t read24(const uint8_t *at) {
  return (uint32_t)at[0] << 16 | (uint32_t)at[1] << 8 | at[2];
}

static bool is_set(const uint8_t *bits, uint32_t index) {
  return bits[index / 8] >> (7 - index % 8) & 1;
}

/* `start` may be past the recorder's end. */
static void emit(const decoder *d, uint32_t start, uint32_t count) {
  uint32_t slot = start % d->slots;
  uint32_t before_end = d->slots - slot;
  if (count <= before_end) {
    d->visit((replay_run){slot, count}, d->context);
  } else {
    d->visit((replay_run){slot, before_end}, d->context);
    d->visit((replay_run){0, count - before_end}, d->context);
  }
}

static void emit_bitmap(const decoder *d, uint32_t slot, uint32_t count, const uint8_t *bits) {
  for (uint32_t start = 0; start < count; start++) {
    uint32_t end = start;
    while (end < count && is_set(bits, end)) end++;
    if (end > start) emit(d, slot + start, end - start);
    start = end;
  }
}

/* Returns the entry's size, or 0 if it's malformed. */
static size_t decode_entry(const decoder *d, const uint8_t *entry, size_t bytes_left) {
  if (bytes_left < REPLAY_ENTRY_BYTES) return 0;
  uint32_t slot = read24(entry + 1), count = read24(entry + 4);
  if (slot >= d->slots || count == 0 || count > d->slots) return 0;

  if (entry[0] == REPLAY_RANGE) {
    emit(d, slot, count);
    return REPLAY_ENTRY_BYTES;
  }

  if (entry[0] != REPLAY_BITMAP) return 0;
  const uint8_t *bits = entry + REPLAY_ENTRY_BYTES;
  uint32_t bitmap_bytes = (count + 7) / 8;
  if (bitmap_bytes > bytes_left - REPLAY_ENTRY_BYTES) return 0;
  for (uint32_t padding = count; padding < 8 * bitmap_bytes; padding++) {
    if (is_set(bits, padding)) return 0;
  }

  emit_bitmap(d, slot, count, bits);
  return REPLAY_ENTRY_BYTES + bitmap_bytes;
}

bool replay_decode(const uint8_t *message, size_t size, uint32_t slots, replay_visitor *visit,
                   void *context, size_t *bad_offset) {
  if (size < REPLAY_HEADER_BYTES || message[0] != REPLAY_OPCODE || message[1] != size) {
    *bad_offset = 0;
    return false;
  }

  decoder d = {slots, visit, context};
  for (size_t at = REPLAY_HEADER_BYTES; at < size;) {
    size_t entry_size = decode_entry(&d, message + at, size - at);
    if (entry_size == 0) {
      *bad_offset = at;
      return false;
    }
    at += entry_size;
  }

  return true;
}
