#include "till.h"

#include <assert.h>
#include <stdbool.h>
#include <string.h>

enum { KEY_BITS = 5, HEADER_SIZE = 15, CHECKSUM_SIZE = 4 };

static const uint8_t MAGIC[4] = {'T', 'J', '0', '1'};

static uint32_t checksum(const uint8_t *data, size_t size) {
  uint32_t crc = 0xffffffff;
  for (size_t i = 0; i < size; i++) {
    crc ^= data[i];
    for (int bit = 0; bit < 8; bit++) crc = (crc >> 1) ^ (crc & 1 ? 0xedb88320 : 0);
  }
  return ~crc;
}

static bool date_exists(struct till_day day) {
  static const uint8_t lengths[12] = {31, 28, 31, 30, 31, 30, 31, 31, 30, 31, 30, 31};
  if (day.year > 9999 || day.month < 1 || day.month > 12) return false;
  bool is_leap = day.year % 4 == 0 && (day.year % 100 != 0 || day.year % 400 == 0);
  return day.day >= 1 && day.day <= lengths[day.month - 1] + (day.month == 2 && is_leap);
}

// Writes a big-endian number, and returns where it ends.
static uint8_t *put_number(uint8_t *out, uint32_t number, int size) {
  while (size--) *out++ = (uint8_t)(number >> (8 * size));
  return out;
}

size_t till_record_size(uint32_t key_count) {
  return HEADER_SIZE + ((uint64_t)key_count * KEY_BITS + 7) / 8 + CHECKSUM_SIZE;
}

void till_record(struct till_day day, const uint8_t *keys, uint32_t key_count, uint8_t *out) {
  assert(date_exists(day));
  memcpy(out, MAGIC, sizeof MAGIC);
  uint8_t *end = out + sizeof MAGIC;
  end = put_number(end, day.year, 2);
  end = put_number(end, day.month, 1);
  end = put_number(end, day.day, 1);
  end = put_number(end, day.shop, 2);
  end = put_number(end, day.till, 1);
  end = put_number(end, key_count, 4);

  uint32_t bits = 0;
  int waiting = 0;
  for (uint32_t i = 0; i < key_count; i++) {
    assert(keys[i] < TILL_KEY_COUNT);
    bits = bits << KEY_BITS | keys[i];
    waiting += KEY_BITS;
    if (waiting >= 8) {
      waiting -= 8;
      *end++ = (uint8_t)(bits >> waiting);
    }
  }
  if (waiting > 0) *end++ = (uint8_t)(bits << (8 - waiting));

  put_number(end, checksum(out, (size_t)(end - out)), CHECKSUM_SIZE);
}
