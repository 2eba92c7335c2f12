import gzip
import ./samples

fn sample() -> List<u8> { encode(samples.sheet_of(["##......#", "........."]), 300) }

test "a sheet is written with one bit for each dot, and its resolution" {
  file = sample()
  [header, resolution, contents] = chunks(file) else panic("there are three chunks")
  expect header.kind == "IHDR".bytes and header.body == [0, 0, 0, 9, 0, 0, 0, 2, 1, 0, 0, 0, 0]
  expect resolution.kind == "pHYs".bytes
  expect resolution.body == [0, 0, 0x2e, 0x23, 0, 0, 0x2e, 0x23, 1]
  expect gzip.decompress(contents.body, format: :zlib) == [0, 0x3f, 0x7f, 0, 0xff, 0xff]
  expect file.ends_with([0, 0, 0, 0, 'I', 'E', 'N', 'D', 0xae, 0x42, 0x60, 0x82])
}

test "a file that's cut anywhere is refused" {
  file = sample()
  expect chunks("GIF89a") fails :not_png
  for size in 8..file.size { expect chunks(file[..size]) fails :cut_short }
}

test "a changed byte fails its checksum" {
  var file = sample()
  file[20] ^= 1
  expect chunks(file) fails :damaged
}
