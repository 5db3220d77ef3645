// Plays a tape against the rig, a frame at a time, and logs what each limb really does.
//
// Each valve follows its bit as soon as the interlock allows. So a tape that doesn't suit the stage
// has moves that are held back or missed, but it can't cause a collision or build up a backlog.
import ./rig { Rig }
import ./stage { LimbId, Stage }
import ./tape { Cue, Pulse, Tape }

// One round trip of a limb: its valve opens, it lands in its out pose, its valve closes, and it's
// home again. In a log, a time is 0 until it has happened.
pub data Trip { open: Size, land: Size = 0, close: Size = 0, home: Size = 0 }

pub type Player {
  pub readonly rig: Rig,
  pub readonly frame: Size = 0,
  pub readonly trips: List<List<Trip>>,   // Each limb's log.
  pub readonly held_at: List<Size> = [],  // The frame of each cue that had to wait.
  pub readonly lowest_tank: Int,
  pub readonly stopped_at: Size? = none,
  length: Size,
  cues: List<Cue>,
  next_cue: Size = 0,
  bits: List<Bool>,
  waiting: List<LimbId> = [],  // The valves that may not match their bits yet.
  arrived: List<LimbId> = [],  // Scratch space.
}

pub fn Player.new(stage: Stage, tape: Tape) -> Player {
  require tape.tracks.size == stage.limbs.size

  Player {
    rig: Rig.new(stage),
    trips: List.filled_by(stage.limbs.size, _ => List<Trip>()),
    lowest_tank: rig.capacity(stage),
    length: tape.length,
    cues: tape.cues(),
    bits: List.filled(stage.limbs.size, false),
  }
}

pub fn Player.is_finished(self) -> Bool {
  @frame >= @length and @waiting.is_empty() and @rig.moving.is_empty()
}

// Drops the rest of the tape, and sets every bit to 0. Strokes that have begun are finished, and
// the interlock then lets the limbs go home in a safe order, with each support last.
pub fn Player.stop(edit self) {
  if @stopped_at is not none { return }
  @stopped_at = @frame
  @length = min(@length, @frame)
  @cues.truncate(@next_cue)
  @bits.fill(false)
  @waiting.clear()
  for limb, cylinder in @rig.cylinders {
    if cylinder.valve { @waiting.push(limb) }
  }
}

// Plays one frame, and returns the air that it drew.
pub fn Player.step(edit self) -> Int {
  first_cue = @next_cue
  while @cues.get(@next_cue) is some(cue) and cue.frame == @frame {
    @set_bit(cue.limb, cue.bit)
    @next_cue += 1
  }

  if not @waiting.is_empty() { @switch_valves() }
  for cue in @cues[first_cue..@next_cue] {
    if @rig.cylinders[cue.limb].valve != cue.bit { @held_at.push(@frame) }
  }

  drawn = @rig.advance(edit @arrived)
  @lowest_tank = min(@lowest_tank, @rig.tank)
  @frame += 1
  while @arrived.pop() is some(limb) {
    edit trip = last_trip(edit @trips[limb])
    if @rig.cylinders[limb].valve { trip.land = @frame } else { trip.home = @frame }
  }

  drawn
}

pub fn Player.set_bit(edit self, limb: LimbId, bit: Bool) {
  @bits[limb] = bit
  _ = @waiting.push_unique(limb)
}

// Whichever valve has waited longest goes first.
fn Player.switch_valves(edit self) {
  var kept = 0
  for at in 0..@waiting.size {
    limb = @waiting[at]
    if @rig.cylinders[limb].valve == @bits[limb] { continue }
    if not @rig.switch(limb) {
      @waiting[kept] = limb
      kept += 1
    } else if @bits[limb] {
      @trips[limb].push(Trip { open: @frame })
    } else {
      last_trip(edit @trips[limb]).close = @frame
    }
  }

  @waiting.truncate(kept)
}

fn last_trip(trips: [Trip]) -> edit Trip { trips[trips.size - 1] }

// Returns the tape that has a pulse for each trip. It lasts at least until every limb is home.
pub fn tape_of(trips: [List<Trip>], min_length: Size) -> Tape {
  var length = min_length
  for own in trips {
    if own.last() is some(trip) { length = max(length, trip.home) }
  }

  tracks = trips.map(own => own.map(trip => Pulse { open: trip.open, close: trip.close }))
  Tape { length, tracks }
}
