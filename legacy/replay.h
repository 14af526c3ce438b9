/* Replay requests, as the ground station has always read and written them.
 *
 * The satellite's recorder is a ring of slots that hold one block each. A request is a header and
 * then any number of entries. Numbers are big-endian.
 *
 *   header   'R'   size of the whole message (1 byte)
 *   range    0x01  first slot (3 bytes)  count (3 bytes)
 *   bitmap   0x02  first slot (3 bytes)  count (3 bytes)  count bits, padded with zeros to a byte
 *
 * An entry spans from one slot to the whole ring, and carries on at slot 0 if it passes the end. A
 * range replays every slot that it spans. A bitmap replays those whose bit is set, and its first
 * slot is the top bit of its first byte.
 */
#ifndef REPLAY_H
#define REPLAY_H

#include <stdbool.h>
#include <stddef.h>
#include <stdint.h>

enum {
  REPLAY_OPCODE = 'R',
  REPLAY_RANGE = 1,
  REPLAY_BITMAP = 2,
  REPLAY_HEADER_BYTES = 2,
  REPLAY_ENTRY_BYTES = 7, /* not counting a bitmap's bits */
  REPLAY_MAX_BYTES = 255,
};

typedef struct {
  uint32_t slot;
  uint32_t count;
} replay_run;

typedef void replay_visitor(replay_run run, void *context);

/* Calls `visit` with each run of slots that a message replays, in order. A run that would cross the
 * recorder's end comes as two.
 *
 * Returns false if the message is malformed, and sets `bad_offset` to the start of the header or
 * entry at fault. The entries before that one have been visited by then. */
bool replay_decode(const uint8_t *message, size_t size, uint32_t slots, replay_visitor *visit,
                   void *context, size_t *bad_offset);

/* Writes a request to `message` and returns its size. It has one range for each gap, lowest slot
 * first, until the message would pass `max_bytes` or the replay reaches `capacity` blocks.
 *
 * Sorts `gaps` in place. They mustn't overlap, and one may cross the recorder's end. `max_bytes` is
 * from REPLAY_HEADER_BYTES to REPLAY_MAX_BYTES. */
size_t replay_encode(replay_run *gaps, size_t gap_count, size_t max_bytes, uint64_t capacity,
                     uint8_t *message);

#endif
