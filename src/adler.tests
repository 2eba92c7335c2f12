fn plain_checksum(bytes: [u8]) -> Int {
  var low = 1, high = 0
  for byte in bytes {
    low = (low + byte) % 65_521
    high = (high + low) % 65_521
  }

  high * 65_536 + low
}

expect Adler.of("Wikipedia").checksum() == 0x11e6_0398

test "pieces add up to the plain checksum" (pieces: List<List<u8>>, copies: u8) {
  var sum = Adler {}, whole = List<u8>()
  for piece in pieces {
    bytes = piece.first_items(40).repeat(1 + copies % 8)
    sum.append(Adler.of(bytes))
    whole.extend(bytes)
  }

  expect sum.checksum() == plain_checksum(whole)
}

test "the largest sums fit" {
  bytes = List.filled(65_536, u8(255))
  expect Adler.of(bytes).checksum() == plain_checksum(bytes)
}
