part of bit_coder

const top_byte = 1 << 24

// Whether the leading byte is still unsettled.
spec fn is_open(interval: Interval) -> Bool { interval.low / top_byte < interval.high / top_byte }

spec fn shifted(interval: Interval) -> Interval {
  require not is_open(interval)

  Interval {
    low: u32(Int(interval.low) % top_byte * 256),
    high: u32(Int(interval.high) % top_byte * 256 + 255),
  }
}

spec fn narrowed(interval: Interval, chance: Chance, bit: Bool) -> Interval {
  require is_open(interval)

  split = interval.split(chance)
  if bit { Interval { ..interval, high: split } } else { Interval { ..interval, low: split + 1 } }
}

// The bytes from the interval onward. Their first four are a number inside it.
spec fn encoding(interval: Interval, bits: Bits) -> [u8] {
  claim result.size >= 4 and interval.low <= first_four(result) <= interval.high
  decreases (count(bits), (1 << 32) - (interval.high - interval.low))

  if not is_open(interval) {
    return [u8(interval.low / top_byte)] + encoding(shifted(interval), bits)
  }

  match bits {
    :end => big_endian_bytes(Int(interval.low), 4)
    :next(chance, bit, rest) => encoding(narrowed(interval, chance, bit), rest)
  }
}

spec fn count(bits: Bits) -> Int {
  claim result >= 0

  if bits is :next(_, _, rest) { 1 + count(rest) } else { 0 }
}

spec fn first_four(bytes: [u8]) -> Int {
  require bytes.size >= 4

  ((Int(bytes[0]) * 256 + bytes[1]) * 256 + bytes[2]) * 256 + bytes[3]
}

spec fn is_split(bytes: [u8], window: u32, rest: [u8]) -> Bool {
  bytes.size >= 4 and window == first_four(bytes) and rest == bytes[4..]
}
