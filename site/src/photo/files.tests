// Writes the tests' pictures as files, in the plainest way that each format allows.
import crc
import math { pi }
import ./picture { Picture }

// If it's clear, every pixel is black, and the lighter ones are more transparent.
pub fn png(picture: Picture, is_clear: Bool = false) -> List<u8> {
  var header = List<u8>(), rows = List<u8>()
  header.put_be32(u32(picture.width))
  header.put_be32(u32(picture.height))
  header.extend([8, if is_clear { 4 } else { 0 }, 0, 0, 0])
  for row in picture.greys.chunks(picture.width) {
    rows.push(0)
    if is_clear { rows.extend(row.flat_map(grey => [0, 255 - grey])) } else { rows.extend(row) }
  }

  start: List<u8> = [0x89, 'P', 'N', 'G', 13, 10, 26, 10]
  start + chunk("IHDR", header) + chunk("IDAT", stored(rows)) + chunk("IEND", [])
}

fn chunk(name: Str, body: [u8]) -> List<u8> {
  var bytes = List<u8>()
  bytes.put_be32(u32(body.size))
  bytes.extend(name)
  bytes.extend(body)
  bytes.put_be32(crc.crc32(0, bytes[4..]))
  bytes
}

// A zlib stream that isn't compressed.
fn stored(bytes: [u8]) -> List<u8> {
  var stream: List<u8> = [0x78, 0x01], low = 1, high = 0
  for block in bytes.chunks(65_535) {
    stream.push(0)
    stream.put_le16(u16(block.size))
    stream.put_le16(~u16(block.size))
    stream.extend(block)
  }

  for byte in bytes {
    low = (low + byte) % 65_521
    high = (high + low) % 65_521
  }

  stream.extend([1, 0, 0, 255, 255])
  stream.put_be32(u32(high * 65_536 + low))
  stream
}

const quantum = 16

// `orientation` is Exif's, in which 6 is a quarter turn clockwise. The sides have to be multiples
// of 8. Every Huffman code is a symbol's own place, in 8 bits.
pub fn jpeg(picture: Picture, orientation: u8 = 1) -> List<u8> {
  exif_start: List<u8> = [0, 0, 'M', 'M', 0, 42, 0, 0, 0, 8, 0, 1]
  only_tag: List<u8> = [1, 18, 0, 3, 0, 0, 0, 1, 0, orientation, 0, 0]
  var frame: List<u8> = [8]
  frame.put_be16(u16(picture.height))
  frame.put_be16(u16(picture.width))
  frame.extend([1, 1, 0x11, 0])
  concat([
    [0xff, 0xd8],
    segment(0xe1, concat(["Exif", exif_start, only_tag, [0; 4]])),
    segment(0xdb, concat([[0], [quantum; 64]])),
    segment(0xc0, frame),
    segment(0xc4, huffman_table(0x00, 12)),
    segment(0xc4, huffman_table(0x10, 252)),
    segment(0xda, [1, 1, 0, 0, 63, 0]),
    scan_of(picture),
    [0xff, 0xd9],
  ])
}

fn segment(marker: u8, body: [u8]) -> List<u8> {
  var bytes: List<u8> = [0xff, marker]
  bytes.put_be16(u16(body.size + 2))
  bytes + body
}

fn huffman_table(name: u8, count: u8) -> List<u8> {
  concat([[name], [0; 7], [count], [0; 8], List.filled_by(count, i => u8(i))])
}

fn scan_of(picture: Picture) -> List<u8> {
  var bits = List<Bool>(), level = 0
  for top in 0..picture.height by 8 {
    for left in 0..picture.width by 8 {
      waves = waves_in(List.filled_by(64, i => picture.grey_at(left + i % 8, top + i / 8)))
      put_number(edit bits, 0, waves[0] - level)
      level = waves[0]
      var zeros = 0
      for wave in waves[1..] {
        if wave == 0 and zeros < 15 {
          zeros += 1
        } else {
          put_number(edit bits, zeros, wave)
          zeros = 0
        }
      }

      if waves.size < 64 or zeros > 0 { put_number(edit bits, 0, 0) }
    }
  }

  bits.grow_to(bits.size.ceil_div(8) * 8, true)
  bytes = List.filled_by(bits.size / 8, i => {
    u8([0, 1, 2, 3, 4, 5, 6, 7].sum(bit => if bits[8 * i + bit] { 128 >> bit } else { 0 }))
  })

  bytes.replace([0xff], [0xff, 0])
}

fn put_number(edit bits: List<Bool>, zeros: Int, number: Int) {
  var size = 0
  while (number.abs() >> size) > 0 { size += 1 }
  code = ((zeros * 16 + size) << size) + if number < 0 { number + (1 << size) - 1 } else { number }
  for bit in reverse 0..8 + size { bits.push(((code >> bit) & 1) == 1) }
}

// A block's cosine transform, in zigzag order. A flat block has just the first wave.
fn waves_in(block: [u8]) -> List<Int> {
  order = List.filled_by(if block.all(it => it == block[0]) { 1 } else { 64 }, i => (i % 8, i / 8))
  order.sorted_by(((u, v)) => (u + v, if (u + v) % 2 == 0 { u } else { v })).map(((u, v)) => {
    var sum = 0.0
    for i, grey in block {
      sum += (F64(grey) - 128.0) * basis[u * 8 + i % 8] * basis[v * 8 + i / 8]
    }

    (sum / F64(quantum)).round().to_int_clamped()
  })
}

const basis: List<F64> = List.filled_by(64, i => {
  if i < 8 { (0.125).sqrt() } else { (F64((2 * (i % 8) + 1) * (i / 8)) * pi / 16.0).cos() / 2.0 }
})
