import ./fixtures { journal_of }
import ./old_till { OldTill }

test "whatever the C module records is read back" (first: Record, rest: List<Record>) {
  records = [first] + rest
  expect read(old_till.record(records)) == records
}

// This has 22 bytes of header, keys and checksum.
fn sample() -> List<u8> { journal_of("DAY 2026-02-28 SHOP 1 TILL 1\n45 BOOKS TOTAL") }

fn expect_refused(bytes: [u8], offset: Size, fault: Fault) {
  expect read(bytes) fails Damage { offset, fault }
  expect OldTill.daily_totals(bytes) fails old_till.Unreadable { offset }
}

test "both readers notice any flipped bit" {
  for bit in 0..22 * 8 {
    var bytes = sample()
    bytes[bit / 8] ^= 1 << (bit % 8)
    expect read(bytes) fails Damage { offset: 0, .. }
    expect OldTill.daily_totals(bytes) fails old_till.Unreadable { offset: 0 }
  }
}

test "both readers notice a record that's cut short" {
  for size in 0..22 { expect_refused(sample()[..size], 0, :cut_short) }
  for size in 1..22 { expect_refused(sample() + sample()[..size], 22, :cut_short) }
}

// Changes one byte, and makes the checksum right again.
fn forged(at: Size, byte: u8) -> List<u8> {
  var bytes = copy sample()[..18]
  bytes[at] = byte
  bytes.put_be32(crc.crc32(0, bytes))
  bytes
}

test "both readers refuse a bad field, even with a good checksum" {
  expect_refused(forged(3, '2'), 0, :not_a_record)
  expect_refused(forged(4, 40), 0, :bad_date)  // The year 10474.
  expect_refused(forged(6, each(0, 13)), 0, :bad_date)
  expect_refused(forged(7, each(0, 29)), 0, :bad_date)
  expect_refused(forged(11, 255), 0, :cut_short)  // Over four billion keys.
  expect_refused(forged(15, 27 << 3), 0, :bad_key)
}
