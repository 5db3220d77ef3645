part of track_code

// The bytes that stand for these tracks.
pub spec fn code_of(tracks: [List<Pulse>]) -> [u8] {
  bit_coder.code_of(Predictor.new().bits(from_track(tracks, 0)))
}

pub spec fn are_tracks(tracks: [List<Pulse>], valves: Int, length: Int) -> Bool {
  tracks.size == valves and every track in tracks { is_codable(track, length) }
}

spec fn is_codable(track: [Pulse], length: Int) -> Bool {
  Number.of(length) is not none and tape.is_track(track, length)
}

// The answers for the tracks from this valve's onward.
spec fn from_track(tracks: [List<Pulse>], valve: Int) -> Answers {
  decreases tracks.size - valve

  track = tracks.get(valve) else return :end
  from_pulse(History { valve: Size.of(valve) else 0 }, track, 0, from_track(tracks, valve + 1))
}

// The answers for a track's pulses from `at` onward, followed by `rest`.
spec fn from_pulse(history: History, track: [Pulse], at: Int, rest: Answers) -> Answers {
  decreases track.size - at

  pulse = track.get(at) else return spelling(:period, history.contexts(:period), 0, rest)
  period = Number.of(pulse.open - open_before(track, at)) else return :end
  width = Number.of(pulse.close - pulse.open) else return :end
  opened = remembering(history, period)
  later = from_pulse(remembering(opened, width), track, at + 1, rest)
  spelling(
    :period,
    history.contexts(:period),
    period,
    spelling(:pulse_width, opened.contexts(:pulse_width), width, later),
  )
}

spec fn open_before(track: [Pulse], at: Int) -> Int {
  if track.get(at - 1) is some(pulse) { pulse.open } else { -1 }
}

fn remembering(history: History, number: Number) -> History {
  var changed = history
  changed.remember(number)
  changed
}
