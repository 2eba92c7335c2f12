"""Writes and reads PNG files for the scripts, with none of the program's code."""
import struct
import zlib

# A byte with its dots the other way round, and a 1 for black.
BLACK_DOTS = bytes(int(f"{255 - byte:08b}"[::-1], 2) for byte in range(256))


def write_plan(path, width, height, rectangles):
    """Draws (color, left, top, right, bottom) rectangles on white, in order."""
    rows = [bytearray(b"\xff" * 3 * width) for _ in range(height)]
    for color, left, top, right, bottom in rectangles:
        pixels = bytes.fromhex(color) * (right - left)
        for row in rows[top:bottom]:
            row[3 * left:3 * right] = pixels
    write_lines(path, width, height, (b"\0" + row for row in rows))


def write_lines(path, width, height, lines, packer=None):
    """Each line is a filter's number, and then the bytes of a row of RGB pixels."""
    packer = packer or zlib.compressobj()
    chunks = [
        (b"IHDR", struct.pack(">IIBBBBB", width, height, 8, 2, 0, 0, 0)),
        (b"IDAT", b"".join(map(packer.compress, lines)) + packer.flush()),
        (b"IEND", b""),
    ]
    with open(path, "wb") as file:
        file.write(b"\x89PNG\r\n\x1a\n")
        for kind, body in chunks:
            checksum = struct.pack(">I", zlib.crc32(kind + body))
            file.write(struct.pack(">I", len(body)) + kind + body + checksum)


class Sheet:
    """A picture that the program saved."""

    def __init__(self, path):
        with open(path, "rb") as file:
            data = file.read()
        chunks, at = {}, 8
        while at < len(data):
            size, kind = struct.unpack_from(">I4s", data, at)
            chunks[kind] = body = data[at + 8:at + 8 + size]
            assert struct.unpack_from(">I", data, at + 8 + size)[0] == zlib.crc32(kind + body)
            at += 12 + size
        self.width, self.height, depth, color_type = struct.unpack_from(">IIBB", chunks[b"IHDR"])
        assert (depth, color_type) == (1, 0), "it isn't pure black and white"
        self.dots_per_mm = struct.unpack_from(">I", chunks[b"pHYs"])[0] / 1000
        self.lines = zlib.decompress(chunks[b"IDAT"])
        self.line_size = 1 + (self.width + 7) // 8
        assert len(self.lines) == self.line_size * self.height

    def row(self, y):
        """A row as text, with # for black and . for white."""
        line = self.lines[y * self.line_size + 1:(y + 1) * self.line_size]
        bits = "".join(f"{byte:08b}" for byte in line)[:self.width]
        return bits.replace("0", "#").replace("1", ".")

    def black_dots(self, y):
        """A row as a number, whose bit x says whether dot x is black."""
        line = self.lines[y * self.line_size:(y + 1) * self.line_size]
        assert line[0] == 0, "it has a filter"
        return int.from_bytes(line[1:].translate(BLACK_DOTS), "little") & ((1 << self.width) - 1)
