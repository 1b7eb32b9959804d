// The tills' journal module. README.md describes the format and the keys.
#ifndef TILL_H
#define TILL_H

#include <stdbool.h>
#include <stddef.h>
#include <stdint.h>

// Codes 0 to 9 are the digits.
enum till_key {
  TILL_TAG = 10,
  TILL_VOID,
  TILL_REFUND,
  TILL_CORRECT,
  TILL_BUNDLE,
  TILL_DISCOUNT,
  TILL_CLEAR,
  TILL_CANCEL,
  TILL_TOTAL,
  TILL_FIRST_DEPARTMENT,
  TILL_KEY_COUNT = TILL_FIRST_DEPARTMENT + 8,
};

struct till_day {
  uint16_t year;
  uint8_t month, day;
  uint16_t shop;
  uint8_t till;
};

// Returns the size in bytes of a record with this many keystrokes.
size_t till_record_size(uint32_t key_count);

// Writes one day's record to out, which must have room for till_record_size(key_count) bytes.
// The date must exist, and each key must be below TILL_KEY_COUNT.
void till_record(struct till_day day, const uint8_t *keys, uint32_t key_count, uint8_t *out);

// Reads the record at *offset, which must be at most size. If it's sound, this gives its day and
// its net takings in pence, moves *offset past it and returns true.
bool till_read_total(const uint8_t *journal, size_t size, size_t *offset, struct till_day *day,
                     int64_t *takings);

#endif
