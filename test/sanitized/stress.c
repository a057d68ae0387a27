/* Runs the C module and its glue on generated logs, most of them damaged, for test/sanitizers.sh.
 * Every log, name and list has an allocation of exactly its size, so an overrun by one is seen. */
#include <assert.h>
#include <stdio.h>
#include <stdlib.h>
#include <string.h>

/* The packer's realloc fails once it has been called this often, or never if this is negative. */
static int reallocs_left = -1;

static void *failing_realloc(void *data, size_t size) {
  if (reallocs_left == 0) return NULL;
  if (reallocs_left > 0) reallocs_left--;
  return realloc(data, size);
}

#define realloc failing_realloc
#include "dcl.c"
#undef realloc
#include "legacy.c"

/* Stet's side of a call */

static void *blocks[1 << 16];
static size_t block_count;

static void *joined(const void *front, size_t front_size, const void *back, size_t back_size) {
  assert(block_count < sizeof blocks / sizeof *blocks);
  uint8_t *block = blocks[block_count++] = malloc(front_size + back_size);
  if (front_size > 0) memcpy(block, front, front_size);
  if (back_size > 0) memcpy(block + front_size, back, back_size);
  return block;
}

static void free_blocks(void) {
  while (block_count > 0) free(blocks[--block_count]);
}

static Bytes stet_bytes(const void *data, size_t size) {
  return (Bytes){joined(data, size, NULL, 0), size};
}

static Bytes packed;
static HoleList found;
static const char *pack_failure;
static long refusals[Damage_extra_bytes + 1];

static StetOutcome keep_packed(Bytes log) { packed = log; return (StetOutcome){true}; }
static StetOutcome keep_found(HoleList holes) { found = holes; return (StetOutcome){true}; }
static StetOutcome stet_fail(const char *why) { pack_failure = why; return (StetOutcome){false}; }
static StetOutcome fail_with_Damage(Damage why) { refusals[why]++; return (StetOutcome){false}; }

/* Generated logs, which are the same on every run */

static uint32_t below(uint64_t limit) {
  static uint64_t state = 1;
  state = state * 6364136223846793005u + 1442695040888963407u;
  return (state >> 32) % limit;
}

/* A quarter of these are all zeros, and a quarter all ones. */
static uint32_t any_bits(int count) {
  uint64_t limit = (uint64_t)1 << count;
  return below(2) ? below(limit) : below(2) * (limit - 1);
}

static Bytes any_name(void) {
  uint8_t name[255];
  size_t size = below(8) ? below(6) : any_bits(8);
  for (size_t i = 0; i < size; i++) name[i] = any_bits(8);
  return stet_bytes(name, size);
}

static HoleList any_holes(void) {
  HoleList holes = {0};
  for (int holes_left = below(4); holes_left > 0; holes_left--) {
    Hole hole = {
      .name = any_name(), .collar = any_bits(32), .dip = any_bits(16), .length = any_bits(24)};
    for (int left = below(4); left > 0; left--) {
      stet_push(&hole.rocks, (Rock){any_bits(24), any_bits(24), any_name()});
    }
    for (int left = below(4); left > 0; left--) {
      stet_push(&hole.samples,
                (Sample){any_bits(24), any_bits(24), any_bits(32), any_bits(24), any_bits(16)});
    }
    for (int left = below(2) ? 0 : below(4); left > 0; left--) {
      stet_push(&hole.surveys, (Survey){any_bits(24), any_bits(16)});
    }
    stet_push(&holes, hole);
  }
  return holes;
}

/* Cuts, extends or changes a log. Its checksum is usually mended, so that the reader goes on. */
static Bytes damaged(Bytes log) {
  uint8_t extra[8] = {0};
  size_t kept = below(2) ? log.size : below(log.size), added = below(2) ? 0 : below(sizeof extra);
  size_t size = kept + added;
  uint8_t *data = joined(log.data, kept, extra, added);
  for (int left = below(4); left > 0 && size > 0; left--) data[below(size)] = any_bits(8);
  if (size >= CHECKSUM_SIZE && below(8)) {
    size_t end = size - CHECKSUM_SIZE;
    uint32_t sum = checksum(data, end);
    for (int i = 0; i < CHECKSUM_SIZE; i++) data[end + i] = sum >> (8 * i);
  }
  return (Bytes){data, size};
}

/* The checks */

/* A log that's accepted has to pack into the same bytes again, which also touches all it holds. */
static bool is_accepted(Bytes log) {
  if (!legacy_read(log, keep_found).is_ok) return false;
  assert(legacy_pack(found, keep_packed).is_ok);
  assert(packed.size == log.size && memcmp(packed.data, log.data, log.size) == 0);
  return true;
}

static Bytes pack_as_memory_runs_out(HoleList holes) {
  for (int allowed = 0;; allowed++) {
    reallocs_left = allowed;
    bool is_ok = legacy_pack(holes, keep_packed).is_ok;
    reallocs_left = -1;
    if (is_ok) return packed;
    assert(strcmp(pack_failure, "memory ran out") == 0);
  }
}

static void check_that_no_value_is_cut_to_fit(void) {
  uint8_t long_name[256] = {0};
  Survey deep = {.depth = 1 << 24};
  Hole holes[] = {
    {.length = 1 << 24}, {.name = {long_name, sizeof long_name}}, {.surveys = {&deep, 1}}};
  for (int i = 0; i < 3; i++) assert(!legacy_pack((HoleList){&holes[i], 1}, keep_packed).is_ok);

  dcl_packer packer;
  dcl_pack_begin(&packer, 1, false);
  dcl_pack_hole(&packer, (dcl_hole){.survey_count = 1});
  assert(dcl_pack_end(&packer) == DCL_TOO_LARGE);
  free(packer.data);
}

int main(void) {
  check_that_no_value_is_cut_to_fit();

  long accepted = 0;
  for (int i = 0; i < 20000; i++) {
    Bytes log = pack_as_memory_runs_out(any_holes());
    assert(is_accepted(log));
    for (int j = 0; j < 50; j++) accepted += is_accepted(damaged(log));
    free_blocks();
  }

  /* The damage has to reach each way for a read to end, or this would test less than it seems. */
  assert(accepted >= 1000);
  for (int damage = 0; damage <= Damage_extra_bytes; damage++) assert(refusals[damage] >= 1000);
  printf("%ld of a million changed logs were accepted, and the rest refused\n", accepted);
}
