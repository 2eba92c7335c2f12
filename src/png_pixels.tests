fn colors(
  code: u8,
  depth: u8,
  row: [u8],
  palette: [u8] = [],
  transparency: [u8] = [],
) -> List<Rgb> {
  format = PixelFormat(code, depth, palette, transparency)
  var found = List.filled(8 * row.size / format.size_of(8), u32(0))
  format.read_row(row, edit found)
  found
}

test "gray of every depth reaches white" {
  expect colors(0, 1, [0b1000_0001]) == [white, 0, 0, 0, 0, 0, 0, white]
  expect colors(0, 2, [0b00_01_10_11]) == [0, 0x555555, 0xaaaaaa, white]
  expect colors(0, 4, [0x3f]) == [0x333333, white]
  expect colors(0, 8, [0x12, 0xff]) == [0x121212, white]
  expect colors(0, 16, [0x12, 0x00, 0xff, 0xff]) == [0x121212, white]
}

test "colors have 8 or 16 bits a channel" {
  expect colors(2, 8, [1, 2, 3, 4, 5, 6]) == [0x010203, 0x040506]
  expect colors(2, 16, [1, 1, 2, 2, 3, 3]) == [0x010203]
}

test "transparency shows white paper" {
  expect colors(6, 8, [1, 2, 3, 255, 1, 2, 3, 0, 255, 0, 0, 128]) == [0x010203, white, 0xff7f7f]
  expect colors(6, 16, [255, 255, 0, 0, 0, 0, 128, 128]) == [0xff7f7f]
  expect colors(4, 8, [0, 128]) == [0x7f7f7f]
  expect colors(0, 4, [0x12], transparency: [0, 2]) == [0x111111, white]
  expect colors(2, 8, [1, 2, 3, 1, 2, 4], transparency: [0, 1, 0, 2, 0, 3]) == [white, 0x010204]
}

test "an index has to be in the palette" {
  expect colors(3, 4, [0x10], [1, 2, 3, 4, 5, 6], [0]) == [0x040506, white]
  expect colors(3, 8, [1], [1, 2, 3]) fails :damaged
}

test "a format that PNG doesn't have is refused" {
  expect PixelFormat(1, 8, [], []) fails :damaged
  expect PixelFormat(2, 4, [], []) fails :damaged
  expect PixelFormat(2, 8, [], [0]) fails :damaged
}
