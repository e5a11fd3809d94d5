// The data that experiments write. A record says who wrote it, and shows any tear or mixture.
//
// Its layout is a 4-byte tag, then the writer, number and size in 4 bytes each, then filler, and
// last a CRC-32 of all that came before.
import crc

const tag = "SRVY"
const header_bytes = 16
const checksum_bytes = 4

pub type RecordSize = Int where header_bytes + checksum_bytes <= it <= 1 << 20

pub data Record { writer: Int, number: Int }

pub fn Record.encode(self, size: RecordSize) -> List<u8> {
  var bytes = copy tag.bytes
  for field in [@writer, @number, size] { bytes.put_le32(u32(field)) }

  // Neighboring records differ in every byte of filler, so a tear shows wherever it falls.
  bytes.grow_to(size - checksum_bytes, u8(1 + (@number * 7 + @writer) % 255))
  bytes.put_le32(crc.crc32(0, bytes))
  bytes
}

// Returns the record that the bytes begin with, and its size.
fn decode_first(bytes: [u8]) -> (Record, RecordSize)? {
  if not bytes.starts_with(tag) { return none }
  size = try RecordSize.of(try bytes.le32(12))
  end = size - checksum_bytes
  if try bytes.le32(end) != crc.crc32(0, bytes[..end]) { return none }
  (Record { writer: try bytes.le32(4), number: try bytes.le32(8) }, size)
}

// Returns none unless the bytes are exactly one whole record.
pub fn decode(bytes: [u8]) -> Record? {
  (record, size) = try decode_first(bytes)
  if size == bytes.size { record } else { none }
}

pub data Journal { records: List<Record> = [], stray_bytes: Int = 0 }

// Finds every whole record, and skips whatever lies between them.
pub fn scan(bytes: [u8]) -> Journal {
  var journal = Journal {}, at = 0
  while at < bytes.size {
    if decode_first(bytes[at..]) is some((record, size)) {
      journal.records.push(record)
      at += size
    } else {
      skipped = 1 + (bytes[at + 1..].find_bytes(tag) else bytes.size - at - 1)
      journal.stray_bytes += skipped
      at += skipped
    }
  }

  journal
}

pub data Flaw { count: Size, description: Text }

// Lists what's wrong with a journal to which each writer w added records 1 to `appended[w]`. If a
// writer broke off, pass false for `has_every_append`, since it may rightly have left more records,
// or a part of one.
pub fn Journal.flaws(self, appended: [Size], has_every_append: Bool) -> List<Flaw> {
  var seen = Set<(Int, Int)>(), latest = List.filled(appended.size, 0), extra = 0, late = 0
  for record in @records {
    was_appended = appended.get(record.writer) is some(count) and 1 <= record.number <= count
    if not was_appended {
      if has_every_append { extra += 1 }
    } else if not seen.add((record.writer, record.number)) {
      extra += 1
    } else if record.number < latest[record.writer] {
      late += 1
    } else {
      latest[record.writer] = record.number
    }
  }

  lost = appended.sum() - seen.size
  flaws = [
    if has_every_append and @stray_bytes > 0 {
      Flaw { count: max(lost, 1), description: "appends were torn or interleaved" }
    } else {
      Flaw { count: lost, description: "an append reported success and wasn't in the file" }
    },
    Flaw { count: extra, description: "a record was in the file more often than it was appended" },
    Flaw { count: late, description: "one process's appends were out of order" },
  ]

  flaws.filter(flaw => flaw.count > 0)
}
