// Just enough of PNG and DEFLATE (RFC 1951) for a test to read what a canvas saves.
import test_tabs { TestColor }

// `bytes` is the rows from the top down, each of which has one spare byte and then its pixels.
pub type Picture { width: Int, bytes: List<u8> }

pub fn Picture.color_at(self, x: Int, y: Int) -> TestColor {
  at = y * (@width * 4 + 1) + 1 + x * 4
  TestColor { r: @bytes[at], g: @bytes[at + 1], b: @bytes[at + 2], a: @bytes[at + 3] }
}

pub fn read_png(file: [u8]) -> Picture {
  if file[24..29] != [8, 6, 0, 0, 0] { panic("this reads only plain 8-bit RGBA") }
  var packed = List<u8>(), at = 8
  while at < file.size {
    size = number_at(file, at)
    if file[at + 4..].starts_with("IDAT") { packed.extend(file[at + 8..at + 8 + size]) }
    at += size + 12
  }

  width = number_at(file, 16)
  Picture { width, bytes: unfilter(inflate(packed[2..]), width * 4 + 1) }
}

fn number_at(file: [u8], at: Int) -> Int { file.be32(at) else panic("the file is cut short") }

// A row's first byte says which neighbors were subtracted from its other bytes.
fn unfilter(take bytes: List<u8>, stride: Int) -> List<u8> {
  for row in 0..bytes.size / stride {
    for column in 1..stride {
      at = row * stride + column
      left = if column > 4 { Int(bytes[at - 4]) } else { 0 }
      above = if row > 0 { Int(bytes[at - stride]) } else { 0 }
      guess = match bytes[row * stride] {
        0 => 0
        1 => left
        2 => above
        3 => (left + above) / 2
        else => {
          corner = if row > 0 and column > 4 { Int(bytes[at - stride - 4]) } else { 0 }
          [left, above, corner].min_by(it => (left + above - corner - it).abs()) else left
        }
      }

      bytes[at] = u8.wrap(guess + bytes[at])
    }
  }

  bytes
}

type Bits { bytes: [u8], at: Int = 0 }

fn Bits.number(edit self, width: Int) -> Int {
  var value = 0
  for place in 0..width {
    value |= ((Int(@bytes[@at / 8]) >> (@at % 8)) & 1) << place
    @at += 1
  }

  value
}

// Each symbol is filed under its code, with a 1 in front to mark the code's length.
fn huffman_code(lengths: [Int]) -> Map<Int, Int> {
  var symbols = Map<Int, Int>(), code = 1
  for length in 1..=15 {
    code *= 2
    for symbol, its_length in lengths {
      if its_length != length { continue }
      symbols[code] = symbol
      code += 1
    }
  }

  symbols
}

fn Bits.symbol(edit self, symbols: Map<Int, Int>) -> Int {
  var code = 1
  loop {
    code = code * 2 + @number(1)
    if symbols.get(code) is some(symbol) { return symbol }
  }
}

// Returns the code lengths of a block's literals, and those of its distances.
fn Bits.code_lengths(edit self) -> (List<Int>, List<Int>) {
  (literals, distances, listed) = (@number(5) + 257, @number(5) + 1, @number(4) + 4)
  var own_lengths = List.filled(19, 0), lengths = List<Int>()
  for symbol in [16, 17, 18, 0, 8, 7, 9, 6, 10, 5, 11, 4, 12, 3, 13, 2, 14, 1, 15][..listed] {
    own_lengths[symbol] = @number(3)
  }

  code = huffman_code(own_lengths)
  while lengths.size < literals + distances {
    match @symbol(code) {
      16 => lengths.grow_by(3 + @number(2), lengths[lengths.size - 1])
      17 => lengths.grow_by(3 + @number(3), 0)
      18 => lengths.grow_by(11 + @number(7), 0)
      length => lengths.push(length)
    }
  }

  (lengths[..literals], lengths[literals..])
}

// Past the first few symbols, each `group` of them is followed by one more bit than the last.
fn Bits.amount(edit self, symbol: Int, group: Int) -> Int {
  if symbol < group { return symbol }
  extra = symbol / group - 1
  ((group + symbol % group) << extra) + @number(extra)
}

fn Bits.unpack(edit self, edit out: List<u8>, lengths: (List<Int>, List<Int>)) {
  (literals, distances) = (huffman_code(lengths.0), huffman_code(lengths.1))
  loop {
    symbol = @symbol(literals)
    if symbol == 256 { return }
    if symbol < 256 {
      out.push(u8(symbol))
    } else {
      count = if symbol == 285 { 258 } else { 3 + @amount(symbol - 257, 4) }
      back = 1 + @amount(@symbol(distances), 2)
      for _ in 0..count { out.push(out[out.size - back]) }
    }
  }
}

// A stored block starts at a whole byte, with its size and then that size's complement.
fn Bits.copy_stored(edit self, edit out: List<u8>) {
  @at = @at.round_up(8)
  size = @number(32) & 0xffff
  for _ in 0..size { out.push(u8(@number(8))) }
}

table fixed_length(symbol: Int) -> Int {
  144..=255 => 9
  256..=279 => 7
  else      => 8
}

fn inflate(packed: [u8]) -> List<u8> {
  var bits = Bits { bytes: packed }, out = List<u8>()
  loop {
    is_last = bits.number(1) == 1
    match bits.number(2) {
      0 => bits.copy_stored(edit out)
      1 => bits.unpack(edit out, (List.filled_by(288, it => fixed_length(it)), List.filled(30, 5)))
      else => {
        lengths = bits.code_lengths()
        bits.unpack(edit out, lengths)
      }
    }

    if is_last { return out }
  }
}
