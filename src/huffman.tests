test "codes are those of the standard's example" {
  expect codes([3, 3, 3, 3, 3, 2, 4, 4, 0])
    == [0b010, 0b110, 0b001, 0b101, 0b011, 0b00, 0b0111, 0b1111, 0]
}

fn is_complete(sizes: [CodeSize]) -> Bool {
  sizes.sum(size => if size == 0 { 0 } else { 1 << (15 - Int(size)) }) == 1 << 15
}

test "just the symbols that are used get codes, and none is wasted" (more: List<u16>) {
  counts = [1, 1] + more.first_items(284).map(count => Int(count))
  sizes = sizes_for(counts)
  expect is_complete(sizes) and sizes.map(size => size > 0) == counts.map(count => count > 0)
}

test "common symbols get short codes, and rare ones stay within 15 bits" {
  expect sizes_for([4, 0, 1, 2, 1]) == [1, 0, 3, 2, 3]
  expect is_complete(sizes_for(List.filled_by(40, n => 1 << n)))
}
