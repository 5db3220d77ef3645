// Compresses a tape's tracks.
//
// Each pulse is two numbers: its *period*, which is the time since the last pulse opened, and its
// width. Music repeats itself, so the pulses just before are a good guide to both. But a beat is
// seldom a whole number of frames, and the same note comes out a frame longer or shorter each time.
// So the longer contexts use *rounded* numbers, in which those count as the same.
part proofs/track_code

import ./bit_coder { Decoder, Encoder }
import ./predictor { Answers, Contexts, Kind, Number, Predictor, mix_hash, spelling }
import ./tape { Pulse }

// The bytes aren't the code of any tracks that fit the tape.
pub data Garbled {}

pub fn encode(tracks: [List<Pulse>]) -> List<u8> {
  claim result == code_of(tracks)

  var encoder = Encoder.new(), predictor = Predictor.new()
  for valve, track in tracks {
    invariant encoder.output(predictor.bits(from_track(tracks, valve))) == code_of(tracks)

    var history = History { valve }, last_open = -1
    for at, pulse in track {
      invariant last_open == open_before(track, at)
      invariant encoder.output(
        predictor.bits(from_pulse(history, track, at, from_track(tracks, valve + 1)))
      ) == code_of(tracks)

      history.write(edit predictor, :period, pulse.open - last_open, edit encoder)
      history.write(edit predictor, :pulse_width, pulse.close - pulse.open, edit encoder)
      last_open = pulse.open
    }

    // No period is 0, so that marks the end.
    history.write(edit predictor, :period, 0, edit encoder)
  }

  encoder.finish()
}

pub fn decode(bytes: [u8], valves: Size, length: Size) -> List<List<Pulse>> fails Garbled {
  claim if succeeds {
    every track in result { tape.is_track(track, length) }
  }

  claim every saved: List<List<Pulse>> {
    if bytes == code_of(saved) and are_tracks(saved, valves, length) {
      succeeds and result == saved
    }
  }

  var decoder = Decoder.new(bytes) catch _ { fail Garbled {} }
  var predictor = Predictor.new(), tracks = List<List<Pulse>>()
  for valve in 0..valves {
    invariant every saved: List<List<Pulse>> {
      if bytes == code_of(saved) and are_tracks(saved, valves, length) {
        tracks == saved[..valve] and decoder.holds(predictor.bits(from_track(saved, valve)))
      }
    }

    tracks.push(read_track(valve, length, edit predictor, edit decoder))
  }

  if not decoder.rest.is_empty() { fail Garbled {} }
  tracks
}

fn read_track(
  valve: Size,
  length: Size,
  edit predictor: Predictor,
  edit decoder: Decoder,
) -> List<Pulse> fails Garbled {
  claim if succeeds { tape.is_track(result, length) }
  claim every saved: List<Pulse> {
    every rest: Answers {
      if is_codable(saved, length)
          and (old decoder).holds(
            (old predictor).bits(from_pulse(History { valve }, saved, 0, rest))
          ) {
        succeeds and result == saved and decoder.holds(predictor.bits(rest))
      }
    }
  }

  var history = History { valve }, track = List<Pulse>(), last_open = -1, last_close = -1
  loop {
    invariant last_open == open_before(track, track.size)
      and last_close == (track.last()?.close else -1)
    invariant every saved: List<Pulse> {
      every rest: Answers {
        if is_codable(saved, length)
            and (old decoder).holds(
              (old predictor).bits(from_pulse(History { valve }, saved, 0, rest))
            ) {
          track.is_prefix_of(saved)
            and decoder.holds(predictor.bits(from_pulse(history, saved, track.size, rest)))
        }
      }
    }

    decreases length - last_close

    period = history.read(edit predictor, :period, edit decoder)
    if period == 0 { return track }
    open = last_open + period
    close = open + history.read(edit predictor, :pulse_width, edit decoder)
    if not last_close < open < close < length { fail Garbled {} }
    track.push(Pulse { open, close })
    (last_open, last_close) = (open, close)
  }
}

// How many of the latest numbers go into each context. Periods and widths take turns.
const exact_orders = [1, 2, 4, 12]
const rounded_orders = [2, 6, 12, 32]
const depth = 32
const landmark_count = 12

// The latest numbers of one track, newest first.
data History {
  valve: Size,
  exact: [Number; depth] = [0; depth],
  rounded: [Number; depth] = [0; depth],
  landmarks: [Number; landmark_count] = [0; landmark_count],  // What numbers get rounded to.
}

fn History.write(
  edit self,
  edit predictor: Predictor,
  kind: Kind,
  number: Number,
  edit encoder: Encoder,
) {
  predictor.write(kind, @contexts(kind), number, edit encoder)
  @remember(number)
}

fn History.read(edit self, edit predictor: Predictor, kind: Kind, edit decoder: Decoder) -> Number
    fails Garbled {
  number = predictor.read(kind, @contexts(kind), edit decoder) catch _ { fail Garbled {} }

  @remember(number)
  number
}

fn History.contexts(self, kind: Kind) -> Contexts {
  claim never panics

  var contexts = [u64(0); predictor.context_count]
  base = mix_hash(mix_hash(1, Int(kind)), if kind is :period { -1 } else { @valve })
  contexts[0] = base
  contexts[1] = mix_hash(mix_hash(base, 1), @rounded[if kind is :period { 1 } else { 0 }])
  hash_orders(@exact, exact_orders, mix_hash(base, 2), edit contexts[2..6])
  hash_orders(@rounded, rounded_orders, mix_hash(base, 3), edit contexts[6..])
  contexts
}

fn hash_orders(numbers: [Number], orders: [Int], seed: u64, edit contexts: [u64]) {
  var hash = seed, hashed = 0
  for at, order in orders {
    for number in numbers[hashed..order] { hash = mix_hash(hash, number) }
    contexts[at] = hash
    hashed = order
  }
}

// A number is rounded to a recent one that's within a frame of it, if there is one.
fn History.remember(edit self, number: Number) {
  claim never panics

  near = @landmarks.find_where(landmark => (landmark - number).abs() <= 1)
  rounded = if near is some(at) { @landmarks[at] } else { number }
  push_front(edit @landmarks[..(near else landmark_count - 1) + 1], rounded)
  push_front(edit @exact, number)
  push_front(edit @rounded, rounded)
}

// The last item falls off the end.
fn push_front(edit items: [Number], item: Number) {
  items.copy_items(0, 1, items.size - 1)
  items[0] = item
}

test "a steady beat takes about a bit a pulse, though its frames are uneven" {
  var track = List<Pulse>()
  for beat in 0..8000 {
    open = beat * 6000 / 113
    track.push(Pulse { open, close: open + 9 })
  }

  bytes = encode([track])
  expect bytes.size <= 1000
  expect decode(bytes, 1, 500_000) == [track]
}

test "tracks that overrun the tape, overlap, or leave bytes over are refused" {
  bytes = encode([[Pulse { open: 5, close: 9 }]])
  expect decode(bytes, 1, 10).size == 1
  expect decode(bytes, 1, 9) fails Garbled {}
  expect decode(bytes + [0], 1, 10) fails Garbled {}
  expect decode(bytes[..bytes.size - 1], 1, 10) fails Garbled {}
  touching = encode([[Pulse { open: 5, close: 9 }, Pulse { open: 9, close: 12 }]])
  expect decode(touching, 1, 20) fails Garbled {}
}
