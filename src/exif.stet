// Reads the Exif record in a picture's file, just far enough to find its orientation.
import cursor { ByteOrder, Cursor }

const orientation_tag = 0x0112

// Whether a record says to show its picture mirrored or turned. One that can't be read doesn't.
pub fn is_mirrored_or_turned(record: [u8]) -> Bool {
  // Some programs keep the label that the record has in a JPEG file.
  found = orientation(record.strip_prefix("Exif\0\0") else record) catch cursor.Error(_) { none }
  found is some(number) and 2 <= number <= 8
}

// Only the first directory is about the picture. The next is about its thumbnail.
fn orientation(record: [u8]) -> Int? {
  var header = cursor.new(record)
  order: ByteOrder = match header.bytes(4) {
    ['M', 'M', 0, 42] => :big
    ['I', 'I', 42, 0] => :little
    else => return none
  }

  var directory = cursor.new(try record.slice(header.u32(order), record.size))
  for _ in 0..directory.u16(order) {
    var entry = cursor.new(directory.bytes(12))
    if entry.u16(order) == orientation_tag { return read_number(edit entry, order) }
  }

  none
}

// An orientation should have two bytes, but the standard asks readers to accept one or four too.
fn read_number(edit entry: Cursor, order: ByteOrder) -> Int? {
  (kind, count) = (entry.u16(order), entry.u32(order))
  if count != 1 { return none }
  match kind {
    1 => Int(entry.u8())
    3 => Int(entry.u16(order))
    4 => Int(entry.u32(order))
    else => none
  }
}
