#include "dcl.h"

#include <stdlib.h>
#include <string.h>

static const uint8_t magic[4] = {'D', 'C', 'L', '1'};
static const uint8_t survey_magic[sizeof magic] = {'D', 'C', 'L', '2'};
enum { CHECKSUM_SIZE = 4 };

static uint32_t checksum(const uint8_t *data, size_t size) {
  uint32_t crc = 0xffffffff;
  for (size_t i = 0; i < size; i++) {
    crc ^= data[i];
    for (int bit = 0; bit < 8; bit++) crc = (crc >> 1) ^ (0xedb88320 & -(crc & 1));
  }
  return ~crc;
}

/* Packing */

static void put_bytes(dcl_packer *packer, const uint8_t *data, size_t size) {
  if (packer->status != DCL_OK || size == 0) return;
  if (size > packer->capacity - packer->size) {
    size_t capacity = 2 * packer->capacity + size;
    uint8_t *grown = realloc(packer->data, capacity);
    if (!grown) {
      packer->status = DCL_NO_MEMORY;
      return;
    }
    packer->data = grown;
    packer->capacity = capacity;
  }
  memcpy(packer->data + packer->size, data, size);
  packer->size += size;
}

static void put_number(dcl_packer *packer, uint64_t number, size_t width) {
  if (packer->status == DCL_OK && number >> (8 * width) != 0) packer->status = DCL_TOO_LARGE;
  uint8_t bytes[4];
  for (size_t i = 0; i < width; i++) bytes[i] = (uint8_t)(number >> (8 * i));
  put_bytes(packer, bytes, width);
}

static void put_name(dcl_packer *packer, dcl_name name) {
  put_number(packer, name.size, 1);
  put_bytes(packer, name.data, name.size);
}

void dcl_pack_begin(dcl_packer *packer, size_t hole_count, bool has_surveys) {
  *packer = (dcl_packer){.status = DCL_OK, .has_surveys = has_surveys};
  put_bytes(packer, has_surveys ? survey_magic : magic, sizeof magic);
  put_number(packer, hole_count, 4);
}

void dcl_pack_hole(dcl_packer *packer, dcl_hole hole) {
  put_name(packer, hole.name);
  put_number(packer, (uint32_t)hole.collar, 4);
  put_number(packer, (uint16_t)hole.dip, 2);
  put_number(packer, hole.length, 3);
  put_number(packer, hole.rock_count, 4);
  put_number(packer, hole.sample_count, 4);
  /* DCL1 has no room for this count, so there any but 0 is too large. */
  put_number(packer, hole.survey_count, packer->has_surveys ? 4 : 0);
}

void dcl_pack_rock(dcl_packer *packer, dcl_rock rock) {
  put_number(packer, rock.from, 3);
  put_number(packer, rock.to, 3);
  put_name(packer, rock.name);
}

void dcl_pack_sample(dcl_packer *packer, dcl_sample sample) {
  put_number(packer, sample.from, 3);
  put_number(packer, sample.to, 3);
  put_number(packer, (uint32_t)sample.copper, 4);
  put_number(packer, sample.limit, 3);
  put_number(packer, sample.round, 2);
}

void dcl_pack_survey(dcl_packer *packer, dcl_survey survey) {
  put_number(packer, survey.depth, 3);
  put_number(packer, (uint16_t)survey.dip, 2);
}

dcl_status dcl_pack_end(dcl_packer *packer) {
  put_number(packer, checksum(packer->data, packer->size), CHECKSUM_SIZE);
  return packer->status;
}

/* Reading */

/* Returns the next `size` bytes, or NULL once reading has failed. */
static const uint8_t *get_bytes(dcl_reader *reader, size_t size) {
  if (reader->status == DCL_OK && size > reader->left) reader->status = DCL_CUT_SHORT;
  if (reader->status != DCL_OK) return NULL;
  const uint8_t *bytes = reader->next;
  reader->next += size;
  reader->left -= size;
  return bytes;
}

static uint32_t get_number(dcl_reader *reader, size_t width) {
  const uint8_t *bytes = get_bytes(reader, width);
  uint32_t number = 0;
  for (size_t i = 0; bytes && i < width; i++) number |= (uint32_t)bytes[i] << (8 * i);
  return number;
}

static dcl_name get_name(dcl_reader *reader) {
  size_t size = get_number(reader, 1);
  const uint8_t *data = get_bytes(reader, size);
  return (dcl_name){data, data ? size : 0};
}

size_t dcl_read_begin(dcl_reader *reader, const uint8_t *log, size_t size) {
  *reader = (dcl_reader){.status = DCL_OK};
  reader->has_surveys = size >= sizeof magic && memcmp(log, survey_magic, sizeof magic) == 0;
  if (!reader->has_surveys && (size < sizeof magic || memcmp(log, magic, sizeof magic) != 0)) {
    reader->status = DCL_NOT_A_LOG;
  } else if (size < sizeof magic + CHECKSUM_SIZE) {
    reader->status = DCL_CUT_SHORT;
  } else {
    size_t end = size - CHECKSUM_SIZE;
    dcl_reader trailer = {.next = log + end, .left = CHECKSUM_SIZE, .status = DCL_OK};
    if (get_number(&trailer, CHECKSUM_SIZE) != checksum(log, end)) reader->status = DCL_BAD_CHECKSUM;
    reader->next = log + sizeof magic;
    reader->left = end - sizeof magic;
  }
  return get_number(reader, 4);
}

/* These assign one field at a time, since C doesn't fix the order within an initializer. */

dcl_hole dcl_read_hole(dcl_reader *reader) {
  dcl_hole hole;
  hole.name = get_name(reader);
  hole.collar = (int32_t)get_number(reader, 4);
  hole.dip = (int16_t)get_number(reader, 2);
  hole.length = get_number(reader, 3);
  hole.rock_count = get_number(reader, 4);
  hole.sample_count = get_number(reader, 4);
  hole.survey_count = reader->has_surveys ? get_number(reader, 4) : 0;
  return hole;
}

dcl_rock dcl_read_rock(dcl_reader *reader) {
  dcl_rock rock;
  rock.from = get_number(reader, 3);
  rock.to = get_number(reader, 3);
  rock.name = get_name(reader);
  return rock;
}

dcl_sample dcl_read_sample(dcl_reader *reader) {
  dcl_sample sample;
  sample.from = get_number(reader, 3);
  sample.to = get_number(reader, 3);
  sample.copper = (int32_t)get_number(reader, 4);
  sample.limit = get_number(reader, 3);
  sample.round = (uint16_t)get_number(reader, 2);
  return sample;
}

dcl_survey dcl_read_survey(dcl_reader *reader) {
  dcl_survey survey;
  survey.depth = get_number(reader, 3);
  survey.dip = (int16_t)get_number(reader, 2);
  reader->found_survey = true;
  return survey;
}

dcl_status dcl_read_end(dcl_reader *reader) {
  if (reader->status == DCL_OK && reader->left > 0) reader->status = DCL_EXTRA_BYTES;
  if (reader->status == DCL_OK && reader->has_surveys && !reader->found_survey) {
    reader->status = DCL_NOT_A_LOG;
  }
  return reader->status;
}
