// Reads back a PNG file of the kind that an opaque canvas writes (RFC 2083, and RFC 1951 for
// DEFLATE).
import test_tabs { TestColor }

pub data Png { width: Int, height: Int, rgb: List<u8> }

pub fn Png.new(file: [u8]) -> Png {
  expect file[1..4] == "PNG".bytes and file[24..29] == [8, 2, 0, 0, 0]
  var packed = List<u8>(), at = 8
  while at < file.size {
    size = number_at(file, at)
    if file[at + 4..at + 8] == "IDAT".bytes { packed.extend(file[at + 8..at + 8 + size]) }
    at += size + 12
  }

  (width, height) = (number_at(file, 16), number_at(file, 20))
  Png { width, height, rgb: unfiltered(inflated(packed[2..]), width * 3) }
}

pub fn Png.colour_at(self, x: Int, y: Int) -> TestColor {
  at = (y * @width + x) * 3
  TestColor { r: @rgb[at], g: @rgb[at + 1], b: @rgb[at + 2], a: 255 }
}

fn number_at(file: [u8], at: Int) -> Int { Int(file.be32(at) else panic("the file is cut short")) }

// Each row starts with a byte that says how its others were guessed from their neighbours.
fn unfiltered(rows: [u8], stride: Int) -> List<u8> {
  var out = List<u8>()
  for y, row in rows.chunks(stride + 1) {
    for x, byte in row[1..] {
      left = if x >= 3 { Int(out[out.size - 3]) } else { 0 }
      up = if y > 0 { Int(out[out.size - stride]) } else { 0 }
      corner = if x >= 3 and y > 0 { Int(out[out.size - stride - 3]) } else { 0 }
      paeth = [left, up, corner].min_by(near => (left + up - corner - near).abs()) else left
      out.push(u8.wrap([0, left, up, (left + up) / 2, paeth][row[0]] + byte))
    }
  }

  out
}

data Bits { bytes: [u8], at: Int = 0 }

fn Bits.read(edit self, count: Int) -> Int {
  var number = 0
  for k in 0..count {
    number |= ((Int(@bytes[@at / 8]) >> (@at % 8)) & 1) << k
    @at += 1
  }

  number
}

// A Huffman code has the symbols of each length, in order.
fn code_of(lengths: [Int]) -> List<List<Int>> {
  var code = List.filled(15, List<Int>())
  for symbol, length in lengths {
    if length > 0 { code[length - 1].push(symbol) }
  }

  code
}

fn Bits.read_symbol(edit self, code: [List<Int>]) -> Int {
  var rank = 0
  for symbols in code {
    rank = rank * 2 + @read(1)
    if rank < symbols.size { return symbols[rank] }
    rank -= symbols.size
  }

  panic("no symbol has this code")
}

// Returns the code for bytes and lengths, and the code for distances.
fn Bits.read_codes(edit self) -> (List<List<Int>>, List<List<Int>>) {
  literals = @read(5) + 257
  total = literals + @read(5) + 1
  var of_lengths = [0; 19], lengths = List<Int>()
  order = [16, 17, 18, 0, 8, 7, 9, 6, 10, 5, 11, 4, 12, 3, 13, 2, 14, 1, 15]
  for symbol in order[..@read(4) + 4] { of_lengths[symbol] = @read(3) }
  code = code_of(of_lengths)
  while lengths.size < total {
    symbol = @read_symbol(code)
    match symbol {
      16 => lengths += List.filled(3 + @read(2), lengths[lengths.size - 1])
      17 => lengths.grow_by(3 + @read(3), 0)
      18 => lengths.grow_by(11 + @read(7), 0)
      else => lengths.push(symbol)
    }
  }

  (code_of(lengths[..literals]), code_of(lengths[literals..]))
}

fn fixed_codes() -> (List<List<Int>>, List<List<Int>>) {
  lengths = List.filled(144, 8) + List.filled(112, 9) + List.filled(24, 7) + List.filled(8, 8)
  (code_of(lengths), code_of(List.filled(30, 5)))
}

// Lengths and distances come in groups, and each group takes one more bit than the last.
fn Bits.read_span(edit self, symbol: Int, group: Int) -> Int {
  extra = symbol / group - 1
  if extra <= 0 { symbol } else { ((group + symbol % group) << extra) + @read(extra) }
}

fn inflated(bytes: [u8]) -> List<u8> {
  var bits = Bits { bytes }, out = List<u8>(), is_last = false
  while not is_last {
    is_last = bits.read(1) == 1
    kind = bits.read(2)
    if kind == 0 {
      bits.at = bits.at.ceil_div(8) * 8
      for _ in 0..(bits.read(32) & 0xffff) { out.push(u8(bits.read(8))) }
      continue
    }

    (literals, distances) = if kind == 1 { fixed_codes() } else { bits.read_codes() }
    loop {
      symbol = bits.read_symbol(literals)
      if symbol == 256 { break }
      if symbol < 256 {
        out.push(u8(symbol))
        continue
      }

      length = if symbol == 285 { 258 } else { 3 + bits.read_span(symbol - 257, 4) }
      back = 1 + bits.read_span(bits.read_symbol(distances), 2)
      for _ in 0..length { out.push(out[out.size - back]) }
    }
  }

  out
}
