// Passes calls from old_till.stet to the C module.
// files: legacy/till.c legacy/till.h
// cc: -Ilegacy legacy/till.c
#include <assert.h>
#include "stet.h"
#include "till.h"

static Bytes old_till_pack(TillDay day, Bytes codes) {
  assert(codes.size <= UINT32_MAX);
  struct till_day header = {day.date.year, day.date.month, day.date.day, day.shop, day.till};
  size_t size = till_record_size(codes.size);
  uint8_t *record = stet_allocate(size);
  till_record(header, codes.data, codes.size, record);
  return (Bytes){record, size};
}
