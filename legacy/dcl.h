/* Packs and reads drill core logs (.dcl files).
 *
 * Numbers are little-endian, and lengths are in millimeters. A name is a u8 size and that many
 * bytes. Depths are measured along the hole from its collar, and an interval leaves out its `to`.
 *
 *   log     "DCL1" or "DCL2", u32 hole count, the holes, u32 CRC-32 of all that comes before it
 *   hole    name, i32 collar elevation, i16 dip, u24 length, u32 rock count, u32 sample count,
 *           u32 survey count (only in DCL2), the rocks, the samples, the surveys
 *   rock    u24 from, u24 to, name
 *   sample  u24 from, u24 to, i32 copper, u24 detection limit, u16 round
 *   survey  u24 depth, i16 dip
 *
 * A log is DCL2 exactly if it has a survey. So a reader that knows only DCL1 refuses every log whose
 * holes may bend, and no other. A DCL2 with no survey is DCL_NOT_A_LOG.
 *
 * A dip is in hundredths of a degree, and -9000 is straight down. Copper and its detection limit
 * are in parts per million. This module stores what it's given, and interprets none of it.
 */
#ifndef DCL_H
#define DCL_H

#include <stdbool.h>
#include <stddef.h>
#include <stdint.h>

/* What a sample's copper holds in place of a measurement. */
enum { DCL_LOST = -1, DCL_UNTESTED = -2, DCL_BELOW_LIMIT = -3 };

typedef enum {
  DCL_OK,
  DCL_NOT_A_LOG,
  DCL_BAD_CHECKSUM,
  DCL_CUT_SHORT,
  DCL_EXTRA_BYTES,
  DCL_TOO_LARGE, /* A value doesn't fit its field. */
  DCL_NO_MEMORY
} dcl_status;

typedef struct { const uint8_t *data; size_t size; } dcl_name;

typedef struct {
  dcl_name name;
  int32_t collar;
  int16_t dip;
  uint32_t length;
  size_t rock_count, sample_count, survey_count;
} dcl_hole;

typedef struct { uint32_t from, to; dcl_name name; } dcl_rock;
typedef struct { uint32_t from, to; int32_t copper; uint32_t limit; uint16_t round; } dcl_sample;
typedef struct { uint32_t depth; int16_t dip; } dcl_survey;

/* Pack the records in the order of the layout. After a failure, later calls do nothing, and
 * dcl_pack_end returns it. The caller frees `data` either way. `has_surveys` says whether any hole
 * of the log has a survey. */
typedef struct {
  uint8_t *data;
  size_t size, capacity;
  dcl_status status;
  bool has_surveys;
} dcl_packer;

void dcl_pack_begin(dcl_packer *packer, size_t hole_count, bool has_surveys);
void dcl_pack_hole(dcl_packer *packer, dcl_hole hole);
void dcl_pack_rock(dcl_packer *packer, dcl_rock rock);
void dcl_pack_sample(dcl_packer *packer, dcl_sample sample);
void dcl_pack_survey(dcl_packer *packer, dcl_survey survey);
dcl_status dcl_pack_end(dcl_packer *packer);

/* Read the records in the order of the layout. Names point into the log. A record is only valid if
 * `status` is still DCL_OK after it's read. dcl_read_begin returns the number of holes. */
typedef struct {
  const uint8_t *next;
  size_t left;
  dcl_status status;
  bool has_surveys, found_survey; /* What the log's first bytes say, and what's been read so far. */
} dcl_reader;

size_t dcl_read_begin(dcl_reader *reader, const uint8_t *log, size_t size);
dcl_hole dcl_read_hole(dcl_reader *reader);
dcl_rock dcl_read_rock(dcl_reader *reader);
dcl_sample dcl_read_sample(dcl_reader *reader);
dcl_survey dcl_read_survey(dcl_reader *reader);
dcl_status dcl_read_end(dcl_reader *reader);

#endif
