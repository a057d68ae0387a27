// The C side of legacy.stet. It only converts between Stet's records and those of legacy/dcl.h.
// files: legacy
// cc: -Ilegacy legacy/dcl.c
#include <stdlib.h>
#include "dcl.h"
#include "stet.h"

static dcl_name to_name(Bytes name) { return (dcl_name){name.data, name.size}; }
static Bytes from_name(dcl_name name) { return (Bytes){name.data, name.size}; }

// The types in raw.stet keep each number within its field, so narrowing it here loses nothing.
static void pack_hole(dcl_packer *packer, Hole hole) {
  dcl_pack_hole(packer, (dcl_hole){
    .name = to_name(hole.name), .collar = hole.collar, .dip = hole.dip, .length = hole.length,
    .rock_count = hole.rocks.size, .sample_count = hole.samples.size,
    .survey_count = hole.surveys.size});
  for (size_t i = 0; i < hole.rocks.size; i++) {
    Rock rock = hole.rocks.data[i];
    dcl_pack_rock(packer, (dcl_rock){.from = rock.from, .to = rock.to, .name = to_name(rock.name)});
  }
  for (size_t i = 0; i < hole.samples.size; i++) {
    Sample sample = hole.samples.data[i];
    dcl_pack_sample(packer, (dcl_sample){
      .from = sample.from, .to = sample.to, .copper = sample.copper, .limit = sample.limit,
      .round = sample.round});
  }
  for (size_t i = 0; i < hole.surveys.size; i++) {
    Survey survey = hole.surveys.data[i];
    dcl_pack_survey(packer, (dcl_survey){.depth = survey.depth, .dip = survey.dip});
  }
}

static StetOutcome legacy_pack(HoleList holes, StetOutcome ok(Bytes result)) {
  bool has_surveys = false;
  for (size_t i = 0; i < holes.size; i++) has_surveys |= holes.data[i].surveys.size > 0;

  dcl_packer packer;
  dcl_pack_begin(&packer, holes.size, has_surveys);
  for (size_t i = 0; i < holes.size; i++) pack_hole(&packer, holes.data[i]);

  dcl_status status = dcl_pack_end(&packer);
  Bytes log = status == DCL_OK ? stet_bytes(packer.data, packer.size) : (Bytes){0};
  free(packer.data);
  if (status == DCL_OK) return ok(log);
  return stet_fail(status == DCL_NO_MEMORY ? "memory ran out" : "there are too many records");
}

// A count may be a lie, so the lists grow only as their records are read.
static Hole read_hole(dcl_reader *reader) {
  dcl_hole head = dcl_read_hole(reader);
  Hole hole = {
    .name = from_name(head.name), .collar = head.collar, .dip = head.dip, .length = head.length};
  for (size_t i = 0; i < head.rock_count && reader->status == DCL_OK; i++) {
    dcl_rock rock = dcl_read_rock(reader);
    stet_push(&hole.rocks, (Rock){.from = rock.from, .to = rock.to, .name = from_name(rock.name)});
  }
  for (size_t i = 0; i < head.sample_count && reader->status == DCL_OK; i++) {
    dcl_sample sample = dcl_read_sample(reader);
    stet_push(&hole.samples, (Sample){
      .from = sample.from, .to = sample.to, .copper = sample.copper, .limit = sample.limit,
      .round = sample.round});
  }
  for (size_t i = 0; i < head.survey_count && reader->status == DCL_OK; i++) {
    dcl_survey survey = dcl_read_survey(reader);
    stet_push(&hole.surveys, (Survey){.depth = survey.depth, .dip = survey.dip});
  }
  return hole;
}

static StetOutcome legacy_read(Bytes log, StetOutcome ok(HoleList result)) {
  dcl_reader reader;
  size_t hole_count = dcl_read_begin(&reader, log.data, log.size);
  HoleList holes = {0};
  for (size_t i = 0; i < hole_count && reader.status == DCL_OK; i++) {
    stet_push(&holes, read_hole(&reader));
  }

  switch (dcl_read_end(&reader)) {
    case DCL_OK: return ok(holes);
    case DCL_NOT_A_LOG: return fail_with_Damage(Damage_not_a_log);
    case DCL_BAD_CHECKSUM: return fail_with_Damage(Damage_bad_checksum);
    case DCL_CUT_SHORT: return fail_with_Damage(Damage_cut_short);
    case DCL_EXTRA_BYTES: return fail_with_Damage(Damage_extra_bytes);
    default: abort();  // Only packing fails in the other ways.
  }
}
