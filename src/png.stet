// Writes a picture of up to 256 colors as a PNG, without compressing it.
import crc
import ./grid { Grid }

pub type Color = [u8; 3]

// Each pixel is an index into the palette.
pub fn encode(take pixels: Grid<u8>, palette: [Color]) -> List<u8> {
  require 1 <= palette.size <= 256

  var header = List<u8>(), colors = List<u8>()
  header.put_be32(u32(pixels.width))
  header.put_be32(u32(pixels.height))
  header.extend([8, 3, 0, 0, 0])  // This says that a pixel is an 8-bit index, with no interlacing.
  for color in palette { colors.extend(color) }
  stream = stored_zlib(scan_lines(pixels))
  var file: List<u8> = [0x89, 'P', 'N', 'G', '\r', '\n', 0x1a, '\n']
  file.reserve(header.size + colors.size + stream.size + 4 * chunk_overhead)
  add_chunk(edit file, "IHDR", header)
  add_chunk(edit file, "PLTE", colors)
  add_chunk(edit file, "IDAT", stream)
  add_chunk(edit file, "IEND", [])
  file
}

fn scan_lines(take pixels: Grid<u8>) -> List<u8> {
  var rows = List<u8>()
  rows.reserve(pixels.cells.size + pixels.height)
  for row in pixels.cells.chunks(pixels.width) {
    rows.push(0)  // The row has no filter.
    rows.extend(row)
  }

  rows
}

const chunk_overhead = 12

fn add_chunk(edit file: List<u8>, kind: [u8], contents: [u8]) {
  file.put_be32(u32(contents.size))
  file.extend(kind)
  file.extend(contents)
  file.put_be32(crc.crc32(crc.crc32(0, kind), contents))
}

fn stored_zlib(take bytes: List<u8>) -> List<u8> {
  var stream: List<u8> = [0x78, 0x01]
  stream.reserve(bytes.size + 5 * bytes.size.ceil_div(0xffff) + 4)
  for start in 0..bytes.size by 0xffff {
    block = bytes[start..].first_items(0xffff)
    stream.push(if start + block.size == bytes.size { 1 } else { 0 })
    stream.put_le16(u16(block.size))
    stream.put_le16(~u16(block.size))
    stream.extend(block)
  }

  stream.put_be32(adler32(bytes))
  stream
}

fn adler32(bytes: [u8]) -> u32 {
  var low: u32 = 1, high: u32 = 0
  for byte in bytes {
    low = (low + byte) % 65_521
    high = (high + low) % 65_521
  }

  (high << 16) | low
}

expect adler32("Wikipedia") == 0x11e6_0398
