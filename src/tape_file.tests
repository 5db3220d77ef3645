import random
import ./samples { bear }
import ./tape { Pulse }

fn sample(seed: Int) -> Tape {
  var rng = random.new(seed)
  samples.random_tape(edit rng, 3)
}

test "a tape reads back as it was written" (seed: u32) {
  expect decode(bear(), encode(bear(), sample(seed))) == sample(seed)
}

test "the shortest and the longest runs read back" {
  last = frames.max_show - 1
  tracks: List<List<Pulse>> = [
    [Pulse { open: 0, close: last }],
    [
      Pulse { open: 0, close: 1 },
      Pulse { open: 2, close: 3 },
      Pulse { open: last - 1, close: last },
    ],
    [],
  ]
  tape = Tape { length: frames.max_show, tracks }
  expect decode(bear(), encode(bear(), tape)) == tape
}

test "a tape with any bit flipped, or cut short anywhere, is refused" {
  stage = bear()
  bytes = encode(stage, sample(1))
  for at in 0..bytes.size {
    reason: Unplayable = if at < 5 { :not_a_tape } else { :damaged }
    expect refusal(stage, bytes[..at]) == reason
    for bit in 0..8 {
      var changed = copy bytes
      changed[at] ^= u8(1) << bit
      expect refusal(stage, changed) == reason
    }
  }
}

fn refusal(stage: Stage, bytes: [u8]) -> Unplayable? {
  _ = decode(stage, bytes) catch reason { return reason }
  none
}

test "a tape needs the same limbs, but not the same air" {
  bytes = encode(bear(), sample(1))
  expect decode(bear(samples.endless), bytes) == sample(1)
  expect decode(
    bear(more: "limb leg in out out 1s back 1s hose 0s air 1ml"),
    bytes,
  ) fails :other_band
}

test "nonsense with a true checksum can't crash the reader" (seed: u8, changes: List<(u16, u8)>) {
  stage = bear()
  var bytes = encode(stage, sample(seed))
  bytes.truncate(bytes.size - 4)
  for (at, byte) in changes { bytes[9 + Int(at) % (bytes.size - 9)] = byte }
  bytes.put_le32(crc.crc32(0, bytes))
  expect refusal(stage, bytes) is none | some(:damaged)
}

// Any change to the predictor changes the bytes, and would make saved tapes unreadable. If this
// fails, give the format a new version.
test "the format stays the same" {
  bytes = encode(bear(), uneven_tape())
  expect (bytes.size, crc.crc32(0, bytes[..bytes.size - 4])) == (203, 4031258875)
}

fn uneven_tape() -> Tape {
  tracks = List.filled_by(3, valve => List.filled_by(300, at => {
    open = at * (5000 + 700 * valve) / 113 + 10 * (at % 3)
    Pulse { open, close: open + 5 + at % 7 }
  }))

  Tape { length: 20_000, tracks }
}
