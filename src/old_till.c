// Passes calls from old_till.stet to the C module.
// files: legacy/till.c legacy/till.h
// cc: -Ilegacy legacy/till.c
#include <assert.h>
#include "stet.h"
#include "till.h"

static Bytes old_till_pack(TillDay day, Bytes codes) {
  assert(codes.size <= UINT32_MAX);
  struct till_day header = {day.date.year, day.date.month, day.date.day, day.shop, day.till};
  size_t size = till_record_size(codes.size);
  uint8_t *record = stet_allocate(size);
  till_record(header, codes.data, codes.size, record);
  return (Bytes){record, size};
}

static StetOutcome old_till_daily_totals(Bytes bytes, StetOutcome ok(DailyTotalList result)) {
  DailyTotalList totals = {0};
  size_t offset = 0;
  do {
    struct till_day day;
    int64_t takings;
    if (!till_read_total(bytes.data, bytes.size, &offset, &day, &takings)) {
      return fail_with_Unreadable((Unreadable){offset});
    }
    stet_push(&totals, (DailyTotal){{{day.year, day.month, day.day}, day.shop, day.till}, {takings}});
  } while (offset < bytes.size);
  return ok(totals);
}
