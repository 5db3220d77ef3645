// Plays a tape against the rig, a frame at a time, and logs what each limb really does.
//
// Each valve follows its bit as soon as the interlock allows. So a tape that doesn't suit the stage
// has moves that are held back or missed, but it can't cause a collision or build up a backlog.
import ./rig { Rig, is_free, open_valves, work_left }
import ./stage { LimbId, Pose, Stage }
import ./tape { Cue, Pulse, Tape }
import ./trip_log { Trip, is_log_of, keeps_past, phase_in, phase_of }

pub type Player {
  pub readonly rig: Rig,
  pub readonly frame: Size = 0,
  pub readonly trips: List<List<Trip>>,  // Each limb's log.
  pub readonly lowest_tank: Int,
  pub readonly stopped_at: Size? = none,
  pub readonly length: Size,
  pub readonly cues: List<Cue>,
  next_cue: Size = 0,
  pub readonly bits: List<Bool>,
  waiting: List<LimbId> = [],  // The valves that may not match their bits yet.
  arrived: List<LimbId> = [],  // Scratch space.

  // The rig in the latest frame, once its valves had switched and before its pistons moved.
  pub readonly switched: ProofOnly<Rig>,
}
  claim @bits.size == @rig.cylinders.size and @trips.size == @bits.size
  claim @next_cue <= @cues.size and every cue in @cues { cue.limb < @bits.size }
  claim every limb in @waiting { limb < @bits.size }
  claim every limb, cylinder in @rig.cylinders {
    cylinder.valve == @bits[limb] or @waiting.has(limb)
  }
  claim @stopped_at is none or @length <= @frame
  claim tape.is_by_time(@cues)
  claim every at, cue in @cues {
    if at < @next_cue { cue.frame < @frame } else { @length <= @frame or @frame <= cue.frame }
  }

  // Each log is up to date with its cylinder.
  claim every limb, cylinder in @rig.cylinders {
    is_log_of(@trips[limb], phase_of(cylinder), @frame)
  }

pub fn Player.new(stage: Stage, tape: Tape) -> Player {
  require tape.tracks.size == stage.limbs.size
  claim result.rig == Rig.new(stage) and result.length == tape.length and result.cues == tape.cues()
  claim result.frame == 0 and result.stopped_at is none
  claim every bit in result.bits { not bit }

  machinery = Rig.new(stage)
  Player {
    switched: proof_only(machinery),
    rig: machinery,
    trips: List.filled_by(stage.limbs.size, _ => List<Trip>()),
    lowest_tank: rig.capacity(stage),
    length: tape.length,
    cues: tape.cues(),
    bits: List.filled(stage.limbs.size, false),
  }
}

pub fn Player.is_finished(self) -> Bool { @frame >= @length and @rig.is_at_rest() }

// Drops the rest of the tape, so every bit goes to 0. Strokes that have begun are finished, and
// the interlock then lets the limbs go home in a safe order, with each support last.
pub fn Player.stop(edit self) {
  claim @stopped_at is not none and @rig == old @rig

  if @stopped_at is not none { return }
  @stopped_at = @frame
  @length = min(@length, @frame)
}

fn Player.clear_bits(edit self) {
  claim every bit in @bits { not bit }

  for limb in 0..@bits.size {
    if @bits[limb] { @set_bit(limb, false) }
  }
}

// Plays one frame, and returns the air that it drew.
pub fn Player.step(edit self) -> Int {
  claim never panics except [clock_is_full]
  claim @frame == old @frame + 1 and @length == old @length and @stopped_at == old @stopped_at
  claim @rig.stage == old @rig.stage
  claim rig.only_switches(old @rig, @switched) and rig.only_moves(@switched, @rig, result)

  // Each bit is what the tape's cues make it. If those bits are safe, every valve follows at once.
  claim @cues == old @cues
  claim if old @frame < @length { follows_cues(@cues, old @frame, old @bits, @bits) }
  claim if can_follow(old @rig, @bits) {
    every limb, cylinder in @switched.cylinders { cylinder.valve == @bits[limb] }
  }

  // The log says what each limb did in this frame, and what it said of earlier ones still stands.
  claim every limb, cylinder in @switched.cylinders {
    phase_in(@trips[limb], old @frame) == phase_of(cylinder)
      and keeps_past((old @trips)[limb], @trips[limb], old @frame)
  }

  // After the end of the tape or a stop, no valve opens, and each frame is nearer to rest.
  claim if old @frame >= @length {
    every limb, was in old @rig.cylinders { was.valve or not @rig.cylinders[limb].valve }
  }

  claim if old @frame >= @length and not (old @rig).is_at_rest() { is_nearer_rest(old @rig, @rig) }

  due_end = @end_of_due_cues()
  for at in @next_cue..due_end {
    invariant @rig == old @rig and @trips == old @trips
    invariant follows_cues(@cues[..at], @frame, old @bits, @bits)

    @set_bit(@cues[at].limb, @cues[at].bit)
  }

  if @frame >= @length { @clear_bits() }
  if not @waiting.is_empty() { @switch_valves() }

  proof if (old @rig).moving.is_empty() and not (old @rig).is_at_rest() {
    rig.some_limb_may_go_home(old @rig)
  }

  @advance(due_end)
}

fn Player.end_of_due_cues(self) -> Size {
  claim @next_cue <= result <= @cues.size
  claim every at, cue in @cues {
    (@next_cue <= at < result) == (cue.frame == @frame < @length)
  }

  var end = @next_cue
  while @frame < @length and @cues.get(end) is some(cue) and cue.frame == @frame { end += 1 }
  end
}

// A bit takes the value of a cue in this frame, if it has one, and otherwise stays as it was.
pub spec fn follows_cues(cues: [Cue], frame: Size, was: [Bool], bits: [Bool]) -> Bool {
  was.size == bits.size and every limb, bit in bits {
    (any cue in cues { cue.frame == frame and cue.limb == limb and cue.bit == bit })
      or (bit == was[limb] and every cue in cues { cue.frame != frame or cue.limb != limb })
  }
}

// Whether the limbs that the bits would move are still and not disabled, and each clash has one
// that stays clear.
pub spec fn can_follow(machinery: Rig, bits: [Bool]) -> Bool {
  bits.size == machinery.cylinders.size
    and (every limb, cylinder in machinery.cylinders {
      cylinder.valve == bits[limb]
        or (cylinder.steps_left == 0 and not machinery.stage.limbs[limb].is_disabled)
    })
    and every clash in machinery.stage.clashes {
      stays_clear_of(machinery, bits, clash.first) or stays_clear_of(machinery, bits, clash.second)
    }
}

pub spec fn stays_clear_of(machinery: Rig, bits: [Bool], pose: Pose) -> Bool {
  rig.is_clear_of(machinery.cylinders, pose) and bits.get(pose.limb) == not pose.is_out
}

// A valve has closed, or else a stroke has got further, or else the tank has filled.
pub spec fn is_nearer_rest(was: Rig, now: Rig) -> Bool {
  open_valves(now.cylinders) < open_valves(was.cylinders)
    or (open_valves(now.cylinders) == open_valves(was.cylinders)
      and (work_left(now.cylinders) < work_left(was.cylinders)
        or (work_left(now.cylinders) == work_left(was.cylinders) and now.tank > was.tank)))
}

fn Player.advance(edit self, next_cue: Size) -> Int {
  proved require next_cue == @end_of_due_cues()
  claim @switched == old @rig and rig.only_moves(old @rig, @rig, result)
  claim every limb, cylinder in old @rig.cylinders {
    phase_in(@trips[limb], old @frame) == phase_of(cylinder)
      and keeps_past((old @trips)[limb], @trips[limb], old @frame)
  }

  @next_cue = next_cue
  @switched = proof_only(@rig)
  drawn = @rig.advance(edit @arrived)
  @lowest_tank = min(@lowest_tank, @rig.tank)
  @frame = Size.of(@frame + 1) else clock_is_full()
  for at, limb in @arrived {
    invariant @trips.size == @bits.size
    invariant every other, was in old @trips {
      if @arrived[..at].has(other) {
        is_log_of(@trips[other], phase_of(@rig.cylinders[other]), @frame)
          and keeps_past(was, @trips[other], @frame)
      } else {
        @trips[other] == was
      }
    }

    trip_log.note_arrival(edit @trips[limb], @rig.cylinders[limb].valve, @frame)
  }

  drawn
}

pub fn clock_is_full() -> never { panic("the show has lasted 20 million years") }

pub fn Player.set_bit(edit self, limb: LimbId, bit: Bool) {
  claim @bits == (old @bits).with_item_at(limb, bit)

  @bits[limb] = bit
  _ = @waiting.push_unique(limb)
}

// Whichever valve has waited longest goes first.
fn Player.switch_valves(edit self) {
  claim rig.only_switches(old @rig, @rig)
  claim if can_follow(old @rig, @bits) {
    every limb, cylinder in @rig.cylinders { cylinder.valve == @bits[limb] }
  }

  claim every limb, was in old @trips { keeps_past(was, @trips[limb], @frame) }
  claim every limb, was in old @rig.cylinders {
    @rig.cylinders[limb] == was or @rig.cylinders[limb].valve == @bits[limb]
  }

  claim if every bit in @bits { not bit } {
    open_valves(@rig.cylinders) < open_valves(old @rig.cylinders)
      or (@rig == old @rig
        and every limb, was in @rig.cylinders { not (was.valve and is_free(@rig, limb)) })
  }

  var kept = 0
  for at in 0..@waiting.size {
    invariant 0 <= kept <= at
      and @waiting.size == old @waiting.size
      and @waiting[at..] == (old @waiting)[at..]
    invariant rig.only_switches(old @rig, @rig) and @trips.size == @bits.size
    invariant every limb in @waiting { limb < @bits.size }
    invariant if can_follow(old @rig, @bits) { kept == 0 and can_follow(@rig, @bits) }
    invariant every limb, cylinder in @rig.cylinders {
      (cylinder.valve == @bits[limb]
          or @waiting[..kept].has(limb)
          or (old @waiting)[at..].has(limb))
        and is_log_of(@trips[limb], phase_of(cylinder), @frame)
        and keeps_past((old @trips)[limb], @trips[limb], @frame)
        and (cylinder == (old @rig.cylinders)[limb] or cylinder.valve == @bits[limb])
    }

    invariant if every bit in @bits { not bit } {
      open_valves(@rig.cylinders) < open_valves(old @rig.cylinders)
        or (@rig == old @rig and every limb in (old @waiting)[..at] {
          not (@rig.cylinders[limb].valve and is_free(@rig, limb))
        })
    }

    limb = @waiting[at]
    if @rig.cylinders[limb].valve == @bits[limb] { continue }
    if not @rig.switch(limb) {
      @waiting[kept] = limb
      kept += 1
    } else {
      trip_log.note_switch(edit @trips[limb], @bits[limb], @frame)
    }
  }

  @waiting.truncate(kept)
}

// Returns the tape that has a pulse for each trip. It lasts at least until every limb is home.
pub fn tape_of(trips: [List<Trip>], min_length: Size) -> Tape {
  claim if every own in trips {
    every trip in own { trip.home <= min_length }
  } {
    result.length == min_length
  }

  claim result.tracks.size == trips.size
  claim every limb, own in trips {
    result.tracks[limb] == own.map(trip => Pulse { open: trip.open, close: trip.close })
  }

  var length = min_length
  for own in trips {
    if own.last() is some(trip) { length = max(length, trip.home) }
  }

  tracks = trips.map(own => own.map(trip => Pulse { open: trip.open, close: trip.close }))
  Tape { length, tracks }
}
