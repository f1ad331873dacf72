// Writes an uncompressed PNG, which is the form of picture that every SVG viewer can embed.
import crc

fn add_chunk(edit file: List<u8>, kind: Str, contents: [u8]) {
  file.put_be32(u32(contents.size))
  file.extend(kind)
  file.extend(contents)
  file.put_be32(crc.crc32(crc.crc32(0, kind), contents))
}

fn adler32(bytes: [u8]) -> u32 {
  var low: u32 = 1, high: u32 = 0
  for byte in bytes {
    low = (low + u32(byte)) % 65_521
    high = (high + low) % 65_521
  }

  (high << 16) | low
}

// A zlib stream of stored blocks (RFC 1950 and 1951).
fn zlib_stored(bytes: [u8]) -> List<u8> {
  var stream: List<u8> = [0x78, 0x01]
  for start in 0..bytes.size by 65_535 {
    end = min(start + 65_535, bytes.size)
    stream.push(if end == bytes.size { 1 } else { 0 })
    stream.put_le16(u16(end - start))
    stream.put_le16(~u16(end - start))
    stream.extend(bytes[start..end])
  }

  stream.put_be32(adler32(bytes))
  stream
}

// `bytes` has the red, green and blue of each pixel, row by row from the top.
pub fn encode(width: Int, bytes: [u8]) -> List<u8> {
  var header = List<u8>(), rows = List<u8>()
  header.put_be32(u32(width))
  header.put_be32(u32(bytes.size / (3 * width)))
  header.extend([8, 2, 0, 0, 0])  // 8 bits for each of red, green and blue, and no interlacing.
  for row in bytes.chunks(3 * width) {
    rows.push(0)  // The row isn't filtered.
    rows.extend(row)
  }

  var file: List<u8> = [0x89, 'P', 'N', 'G', '\r', '\n', 0x1a, '\n']
  add_chunk(edit file, "IHDR", header)
  add_chunk(edit file, "IDAT", zlib_stored(rows))
  add_chunk(edit file, "IEND", [])
  file
}

expect adler32("Wikipedia") == 0x11e60398
