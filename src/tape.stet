// A show tape has one bit for each valve in each frame. Bits seldom change, so each valve's track
// is kept as its runs of ones.
import ./stage { LimbId, Stage }

// The bit is 1 from the frame `open`, and 0 again from the frame `close`.
pub data Pulse { open: Size, close: Size }

pub data Tape { length: Size, tracks: List<List<Pulse>> }
  where every track in tracks { is_in_order(track, length) }

fn is_in_order(track: [Pulse], length: Size) -> Bool {
  claim result == is_track(track, length)

  var earliest = 0
  for pulse in track {
    if not earliest <= pulse.open < pulse.close < length { return false }
    earliest = pulse.close + 1
  }

  true
}

pub spec fn is_track(track: [Pulse], length: Int) -> Bool {
  every at, pulse in track {
    pulse.open < pulse.close < length and (at == 0 or track[at - 1].close < pulse.open)
  }
}

// Returns the tape with no moves for the limbs that a stage disables.
pub fn Tape.without_disabled(self, stage: Stage) -> Tape {
  require @tracks.size == stage.limbs.size
  claim result.length == @length and result.tracks.size == @tracks.size
  claim every limb, track in result.tracks {
    if stage.limbs[limb].is_disabled { track.is_empty() } else { track == @tracks[limb] }
  }

  tracks = List.filled_by(@tracks.size, limb => {
    if stage.limbs[limb].is_disabled { List<Pulse>() } else { copy @tracks[limb] }
  })

  Tape { length: @length, tracks }
}

// A change of one valve's bit.
pub data Cue { frame: Size, limb: LimbId, bit: Bool }

// Returns every change on the tape, in order of time.
pub fn Tape.cues(self) -> List<Cue> {
  claim is_by_time(result)
  claim every cue in result {
    cue.limb < @tracks.size and has_edge(@tracks[cue.limb], cue.frame, cue.bit)
  }

  claim every limb, track in @tracks {
    every pulse in track {
      result.has(Cue { frame: pulse.open, limb, bit: true })
        and result.has(Cue { frame: pulse.close, limb, bit: false })
    }
  }

  var cues = List<Cue>()
  for limb, track in @tracks {
    for pulse in track {
      cues.push(Cue { frame: pulse.open, limb, bit: true })
      cues.push(Cue { frame: pulse.close, limb, bit: false })
    }
  }

  cues.sort_by_int(cue => cue.frame)
  cues
}

pub spec fn is_by_time(cues: [Cue]) -> Bool {
  every later, cue in cues {
    every at in 0..later { cues[at].frame <= cue.frame }
  }
}

// Whether the track's bit changes to `bit` in this frame.
pub spec fn has_edge(track: [Pulse], frame: Int, bit: Bool) -> Bool {
  any pulse in track {
    frame == if bit { pulse.open } else { pulse.close }
  }
}
