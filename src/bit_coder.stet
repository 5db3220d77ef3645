// A binary arithmetic coder. Each bit comes with its chance of being 1, and a bit that was nearly
// certain takes only a sliver of a bit to store.
must not panic

part proofs/bit_coder

// In 65,536ths.
pub type Chance = Int where 1 <= it <= 65_535

// The bits that are still to come, each with its chance.
pub spec type Bits = end | next(Chance, Bool, Bits)

// The numbers that the bits so far could be stored as. Leading bytes are shifted out once they're
// the same in both ends.
type Interval { low: u32 = 0, high: u32 = u32.max_value() } where low <= high

// A 1 takes the numbers up to and including the result, and a 0 takes the rest.
fn Interval.split(self, chance: Chance) -> u32 {
  claim @low <= result <= @high and (result < @high or @low == @high)

  u32(Int(@low) + Int(@high - @low) * chance / 65_536)
}

fn Interval.narrow(edit self, split: u32, bit: Bool) {
  require @low <= split < @high

  if bit { @high = split } else { @low = split + 1 }
}

// Removes and returns the leading byte, if it's settled.
fn Interval.shift(edit self) -> u8? {
  claim (result is none) == is_open(old self)
  claim if result is some(byte) {
    byte == old @low / top_byte and self == shifted(old self)
  } else {
    self == old self
  }

  byte = @low >> 24
  if byte != @high >> 24 { return none }
  self = Interval { low: @low <<% 8, high: (@high <<% 8) | 0xff }
  u8(byte)
}

pub type Encoder { interval: Interval = Interval {}, bytes: List<u8> = [] }
  claim is_open(@interval)

// What the bytes will be, if these bits are put next.
pub spec fn Encoder.output(self, bits: Bits) -> [u8] { @bytes + encoding(@interval, bits) }

// The bytes that stand for these bits.
pub spec fn code_of(bits: Bits) -> [u8] { encoding(Interval {}, bits) }

pub fn Encoder.new() -> Encoder {
  claim every bits: Bits { result.output(bits) == code_of(bits) }

  Encoder {}
}

pub fn Encoder.put(edit self, chance: Chance, bit: Bool) {
  claim every rest: Bits { @output(rest) == (old self).output(:next(chance, bit, rest)) }

  @interval.narrow(@interval.split(chance), bit)
  loop {
    invariant every rest: Bits {
      @bytes + encoding(@interval, rest) == (old self).output(:next(chance, bit, rest))
    }

    decreases u32.max_value() - (@interval.high - @interval.low)

    @bytes.push(@interval.shift() else break)
  }
}

pub fn Encoder.finish(take self) -> List<u8> {
  claim result == (old self).output(:end)

  @bytes.put_be32(@interval.low)
  take @bytes
}

// The bytes ended before the bits did.
pub data Truncated {}

// `window` is the four bytes that line up with the interval.
pub type Decoder { interval: Interval = Interval {}, window: u32, pub readonly rest: [u8] }
  claim is_open(@interval)

// Whether what's left is the code of just these bits.
pub spec fn Decoder.holds(self, bits: Bits) -> Bool {
  claim if result and bits is :end { @rest.is_empty() }

  is_split(encoding(@interval, bits), @window, @rest)
}

pub fn Decoder.new(bytes: [u8]) -> Decoder {
  claim every bits: Bits {
    if bytes == code_of(bits) { succeeds and result.holds(bits) }
  }

  window = bytes.be32(0) else fail Truncated {}
  Decoder { window, rest: bytes[4..] }
}

// It has to be given the same chances as the encoder was.
pub fn Decoder.get(edit self, chance: Chance) -> Bool {
  claim every bits: Bits {
    if (old self).holds(bits) and bits is :next(given, bit, rest) and given == chance {
      succeeds and result == bit and @holds(rest)
    }
  }

  var interval = @interval
  split = interval.split(chance)
  bit = @window <= split
  interval.narrow(split, bit)
  loop {
    invariant every bits: Bits {
      if (old self).holds(bits) and bits is :next(given, put, rest) and given == chance {
        bit == put and is_split(encoding(interval, rest), @window, @rest)
      }
    }

    if interval.shift() is none { break }
    byte = @rest.first() else fail Truncated {}
    @window = (@window <<% 8) | u32(byte)
    @rest = @rest[1..]
  }

  @interval = interval
  bit
}

test "bits read back, however wrong their chances were" (bits: List<(Chance, Bool)>) {
  var encoder = Encoder.new()
  for (chance, bit) in bits { encoder.put(chance, bit) }
  bytes = encoder.finish()

  var decoder = Decoder.new(bytes)
  for (chance, bit) in bits { expect decoder.get(chance) == bit }
  expect decoder.rest.is_empty()
}

test "a bit takes as much room as it was unlikely" {
  (chance, bytes) = each((32_768, 1000), (256, 8000), (65_535, 0))
  var encoder = Encoder.new()
  for _ in 0..8000 { encoder.put(chance, true) }
  expect encoder.finish().size == bytes + 4
}

test "a decoder fails when its bytes run out" {
  expect Decoder.new([1, 2, 3]) fails Truncated {}
  bytes = [u8(0); 4]
  var decoder = Decoder.new(bytes)
  expect decoder.get(1) fails Truncated {}
}
