// A tape as bytes.
//
//   5 bytes   "BAND", and the format's version, 1
//   4 bytes   the CRC-32 of the limbs' names in order, which says how the valves are wired
//   4 bytes   the tape's length in frames
//   ...       the valves' tracks, as track_code.stet compresses them
//   4 bytes   the CRC-32 of all that comes before
//
// The fixed fields have their lowest byte first.
import crc
import ./frames
import ./stage { Stage }
import ./tape { Tape }
import ./track_code

const signature = "BAND\u{1}"
const header_size = 13
const evening = 5 * 60 * 60 * frames.per_second

pub table Unplayable | message: Str {
  not_a_tape         | "this isn't a show tape"
  damaged            | "the tape is damaged"
  other_band         | "the tape was made for a stage with other limbs"
}

// The bytes that a tape of this length ought to fit in.
pub fn size_budget(length: Size) -> Int {
  // Rule 6. Up to five hours of tape may take 49,152 bytes.
  claim if length <= 1_800_000 { result == 49_152 }

  // A longer tape gets no more bytes for each hour than that, and is less than a byte short of it.
  claim if length > 1_800_000 {
    result * 1_800_000 <= length * 49_152 < (result + 1) * 1_800_000
  }

  48 * 1024 * max(length, evening) / evening
}

pub fn is_over_budget(length: Size, size: Size) -> Bool { size > size_budget(length) }

fn wiring(stage: Stage) -> u32 {
  crc.crc32(0, stage.limbs.map(limb => "{limb.name}\n").join(""))
}

pub fn encode(stage: Stage, tape: Tape) -> List<u8> {
  require tape.tracks.size == stage.limbs.size, tape.length <= frames.max_show
  claim is_file_of(result, stage, tape)
  claim never panics
  claim terminates

  var bytes = copy signature.bytes
  bytes.put_le32(wiring(stage))
  bytes.put_le32(u32(tape.length))
  bytes.append(track_code.encode(tape.tracks))
  bytes.put_le32(crc.crc32(0, bytes))
  bytes
}

pub fn decode(stage: Stage, bytes: [u8]) -> Tape fails Unplayable {
  claim every saved: Tape {
    if is_file_of(bytes, stage, saved) { succeeds and result == saved }
  }

  claim if succeeds { has_true_checksum(bytes) }
  claim never panics
  claim terminates

  if not bytes.starts_with(signature) { fail :not_a_tape }
  end = bytes.size - 4
  if end < header_size or bytes.load_le32(end) != crc.crc32(0, bytes[..end]) { fail :damaged }
  if bytes.load_le32(5) != wiring(stage) { fail :other_band }
  length = Int(bytes.load_le32(9))
  if length > frames.max_show { fail :damaged }

  tracks = track_code.decode(bytes[header_size..end], stage.limbs.size, length) catch _ {
    fail :damaged
  }

  Tape { length, tracks }
}

// Rule 5. A tape reads back exactly as it was written.
pub proof fn reads_back(stage: Stage, tape: Tape) {
  require tape.tracks.size == stage.limbs.size, tape.length <= frames.max_show
  claim decode(stage, encode(stage, tape)) == tape
}

// A file that plays is refused, on any stage, once any one of its bytes has changed.
pub proof fn a_changed_byte_is_refused(
  stage: Stage,
  venue: Stage,
  bytes: [u8],
  damaged: [u8],
  at: Size,
  byte: u8,
) {
  require at < bytes.size, byte != bytes[at], damaged == bytes.with_item_at(at, byte)
  claim if decode(stage, bytes) succeeds { decode(venue, damaged) fails _ }

  end = bytes.size - 4
  if at < end { crc.crc32_shows_change(0, bytes[..end], at, byte) }
}

spec fn has_true_checksum(bytes: [u8]) -> Bool {
  end = bytes.size - 4
  end >= header_size and bytes.le32(end) == crc.crc32_of(0, bytes[..end])
}

spec fn is_file_of(bytes: [u8], stage: Stage, tape: Tape) -> Bool {
  tape.tracks.size == stage.limbs.size
    and tape.length <= frames.max_show
    and has_true_checksum(bytes)
    and bytes.starts_with(signature)
    and bytes.le32(5) == wiring(stage)
    and bytes.le32(9) == u32(tape.length)
    and bytes[header_size..bytes.size - 4] == track_code.code_of(tape.tracks)
}
