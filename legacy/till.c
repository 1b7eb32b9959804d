#include "till.h"

#include <assert.h>
#include <string.h>

enum { KEY_BITS = 5, HEADER_SIZE = 15, CHECKSUM_SIZE = 4, SEVEN_DIGITS = 1000000 };

static const uint8_t MAGIC[4] = {'T', 'J', '0', '1'};

static uint32_t checksum(const uint8_t *data, size_t size) {
  uint32_t crc = 0xffffffff;
  for (size_t i = 0; i < size; i++) {
    crc ^= data[i];
    for (int bit = 0; bit < 8; bit++) crc = (crc >> 1) ^ (crc & 1 ? 0xedb88320 : 0);
  }
  return ~crc;
}

static bool date_exists(struct till_day day) {
  static const uint8_t lengths[12] = {31, 28, 31, 30, 31, 30, 31, 31, 30, 31, 30, 31};
  if (day.year > 9999 || day.month < 1 || day.month > 12) return false;
  bool is_leap = day.year % 4 == 0 && (day.year % 100 != 0 || day.year % 400 == 0);
  return day.day >= 1 && day.day <= lengths[day.month - 1] + (day.month == 2 && is_leap);
}

// Writes a big-endian number, and returns where it ends.
static uint8_t *put_number(uint8_t *out, uint32_t number, int size) {
  while (size--) *out++ = (uint8_t)(number >> (8 * size));
  return out;
}

size_t till_record_size(uint32_t key_count) {
  return HEADER_SIZE + ((uint64_t)key_count * KEY_BITS + 7) / 8 + CHECKSUM_SIZE;
}

void till_record(struct till_day day, const uint8_t *keys, uint32_t key_count, uint8_t *out) {
  assert(date_exists(day));
  memcpy(out, MAGIC, sizeof MAGIC);
  uint8_t *end = out + sizeof MAGIC;
  end = put_number(end, day.year, 2);
  end = put_number(end, day.month, 1);
  end = put_number(end, day.day, 1);
  end = put_number(end, day.shop, 2);
  end = put_number(end, day.till, 1);
  end = put_number(end, key_count, 4);

  uint32_t bits = 0;
  int waiting = 0;
  for (uint32_t i = 0; i < key_count; i++) {
    assert(keys[i] < TILL_KEY_COUNT);
    bits = bits << KEY_BITS | keys[i];
    waiting += KEY_BITS;
    if (waiting >= 8) {
      waiting -= 8;
      *end++ = (uint8_t)(bits >> waiting);
    }
  }
  if (waiting > 0) *end++ = (uint8_t)(bits << (8 - waiting));

  put_number(end, checksum(out, (size_t)(end - out)), CHECKSUM_SIZE);
}

static uint32_t get_number(const uint8_t *data, int size) {
  uint32_t number = 0;
  while (size--) number = number << 8 | *data++;
  return number;
}

// The checksum follows the keys, so there's always a second byte to read.
static int get_key(const uint8_t *keys, uint32_t index) {
  uint64_t bit = (uint64_t)index * KEY_BITS;
  return get_number(keys + bit / 8, 2) >> (16 - KEY_BITS - bit % 8) & ((1 << KEY_BITS) - 1);
}

// No sum can overflow, since a day has under 2^32 keys and each amount is under 2^24.
struct registers {
  int64_t takings;
  int64_t number;  // What's on the display.
  int mode;        // TILL_VOID, TILL_REFUND, or 0 for a sale.
  int64_t basket;
  bool in_bundle;
  int64_t bundle;
  int64_t undo_basket, undo_bundle;  // What CORRECT would take off those two sums.
};

static void ring(struct registers *r, int64_t to_basket, int64_t to_bundle, bool can_undo) {
  r->basket += to_basket;
  r->bundle += to_bundle;
  r->undo_basket = can_undo ? to_basket : 0;
  r->undo_bundle = can_undo ? to_bundle : 0;
}

static void press(struct registers *r, int key) {
  int64_t amount = r->number;
  if (key <= 9) {
    if (amount < SEVEN_DIGITS) r->number = amount * 10 + key;
    return;
  }

  switch (key) {
    case TILL_TAG:
      r->number = 0;
      return;
    case TILL_VOID:
    case TILL_REFUND:
      r->mode = key;
      return;
    case TILL_CORRECT:
      ring(r, -r->undo_basket, -r->undo_bundle, false);
      break;
    case TILL_BUNDLE:
      ring(r, r->in_bundle && amount > 0 && amount < r->bundle ? amount - r->bundle : 0, 0, false);
      r->in_bundle = amount == 0;
      r->bundle = 0;
      break;
    case TILL_DISCOUNT:
      if (amount > 0) ring(r, -amount, 0, true);
      break;
    case TILL_CLEAR:
      break;
    case TILL_CANCEL:
      *r = (struct registers){.takings = r->takings};
      break;
    case TILL_TOTAL:
      *r = (struct registers){.takings = r->takings + r->basket};
      break;
    default:  // A department.
      if (amount == 0) break;
      if (r->mode == TILL_VOID) ring(r, -amount, -amount, false);
      else if (r->mode == TILL_REFUND) ring(r, -amount, 0, true);
      else ring(r, amount, amount, true);
  }
  r->number = 0;
  r->mode = 0;
}

bool till_read_total(const uint8_t *journal, size_t size, size_t *offset, struct till_day *day,
                     int64_t *takings) {
  size_t left = size - *offset;
  if (left < HEADER_SIZE) return false;
  const uint8_t *record = journal + *offset;
  if (memcmp(record, MAGIC, sizeof MAGIC) != 0) return false;

  uint32_t key_count = get_number(record + 11, 4);
  size_t record_size = till_record_size(key_count);
  if (left < record_size) return false;
  size_t checked_size = record_size - CHECKSUM_SIZE;
  if (get_number(record + checked_size, CHECKSUM_SIZE) != checksum(record, checked_size)) return false;

  *day = (struct till_day){
      get_number(record + 4, 2), record[6], record[7], get_number(record + 8, 2), record[10]};
  if (!date_exists(*day)) return false;

  struct registers registers = {0};
  for (uint32_t i = 0; i < key_count; i++) {
    int key = get_key(record + HEADER_SIZE, i);
    if (key >= TILL_KEY_COUNT) return false;
    press(&registers, key);
  }

  *takings = registers.takings;
  *offset += record_size;
  return true;
}
