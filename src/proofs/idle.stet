part of idle

// ## Room

// Whether the trip has the times that working pressure gives.
pub spec fn is_timed(fidget: Fidget, stage: Stage) -> Bool {
  limb = stage.limbs.get(fidget.limb) else return false
  Trip { open, land, close, home } = fidget.trip
  land == open + limb.hose + limb.out and land <= close and home == close + limb.hose + limb.back
}

// The limb isn't disabled, and for as long as the gesture lasts, the tape leaves it at rest and
// keeps out of its way.
pub spec fn fits(fidget: Fidget, preview: Preview) -> Bool {
  Trip { open, home, .. } = fidget.trip
  own = Pose { limb: fidget.limb, is_out: true }
  is_timed(fidget, preview.stage())
    and not preview.stage().limbs[fidget.limb].is_disabled
    and home <= preview.length
    and preview.is_clear_of(own, open, home)
    and every clash in preview.stage().clashes {
      (if clash.first == own { preview.is_clear_of(clash.second, open, home) })
        and (if clash.second == own { preview.is_clear_of(clash.first, open, home) })
    }
}

pub spec fn are_apart(a: Fidget, b: Fidget, stage: Stage) -> Bool {
  a.limb != b.limb and every clash in stage.clashes {
    not clash.second.is_out or not (clash.involves(a.limb) and clash.involves(b.limb))
  }
}

pub spec fn have_room(fidgets: [Fidget], preview: Preview) -> Bool {
  every later, fidget in fidgets {
    fits(fidget, preview)
      and every at in 0..later { are_apart(fidgets[at], fidget, preview.stage()) }
  }
}

// The gestures that weren't over are still there, and any others begin in this frame.
pub spec fn carry_on(was: [Fidget], fidgets: [Fidget], now: Int) -> Bool {
  (every fidget in was { fidget.trip.home <= now or fidgets.has(fidget) })
    and every fidget in fidgets {
      now < fidget.trip.home and (was.has(fidget) or fidget.trip.open == now)
    }
}

// Each gesture's bit is 1 until it's let go, and no other bit has changed.
pub spec fn sets_bits(fidgets: [Fidget], now: Int, was: [Bool], bits: [Bool]) -> Bool {
  was.size == bits.size
    and (every fidget in fidgets { bits.get(fidget.limb) == (now < fidget.trip.close) })
    and every limb, bit in bits {
      bit == was[limb] or any fidget in fidgets { fidget.limb == limb }
    }
}

proof fn one_more_bit(
  fidgets: [Fidget],
  fidget: Fidget,
  now: Int,
  first: [Bool],
  was: [Bool],
  bits: [Bool],
) {
  require sets_bits(fidgets, now, first, was), fidget.limb < was.size, now < fidget.trip.close
  require bits == was.with_item_at(fidget.limb, true),
    every other in fidgets { other.limb != fidget.limb }
  claim sets_bits(fidgets + [fidget], now, first, bits)
}

// ## Air

// What's left of a stroke at working pressure, this many frames after its valve switched.
pub spec fn steps_to_go(limb: Limb, is_out: Bool, elapsed: Int) -> Int {
  travel = limb.travel(is_out)
  rig.full_speed * max(min(limb.hose + travel - elapsed, travel), 0)
}

pub spec fn air_per_step(limb: Limb, is_out: Bool) -> Int {
  claim 0 <= result
    and result * (limb.travel(is_out) * rig.full_speed) <= limb.air * rig.per_milliliter

  limb.air * rig.per_milliliter / (limb.travel(is_out) * rig.full_speed)
}

spec fn air_to_go(limb: Limb, is_out: Bool, elapsed: Int) -> Int {
  claim 0 <= result <= limb.air * rig.per_milliliter

  steps_to_go(limb, is_out, elapsed) * air_per_step(limb, is_out)
}

// The air that a gesture has yet to draw, at the start of a frame.
pub spec fn owed_by(fidget: Fidget, stage: Stage, frame: Int) -> Int {
  claim result >= 0

  limb = stage.limbs.get(fidget.limb) else return 0
  air_to_go(limb, true, frame - fidget.trip.open)
    + air_to_go(limb, false, frame - fidget.trip.close)
}

pub spec fn owed(fidgets: [Fidget], stage: Stage, frame: Int) -> Int {
  fidgets.sum(fidget => owed_by(fidget, stage, frame))
}

// The tank holds what the gestures owe on top of what the tape needs. It's also big enough to go on
// doing so until they're over, since a full tank takes no more from the compressor.
pub spec fn are_covered(fidgets: [Fidget], preview: Preview, now: Int, tank: Int) -> Bool {
  debt = owed(fidgets, preview.stage(), now)
  preview.needed.get(now) is some(level) and level + debt <= tank and every fidget in fidgets {
    every frame in now..=fidget.trip.home {
      preview.needed.get(frame) is some(later) and later + debt <= rig.capacity(preview.stage())
    }
  }
}

// The tank may be too low for the tape only if idle gestures have left no mark on it.
pub spec fn have_air(fidgets: [Fidget], preview: Preview, now: Int, tank: Int) -> Bool {
  are_covered(fidgets, preview, now, tank)
    or (fidgets.is_empty() and preview.starts.get(now) is some(plain) and tank == plain.tank)
}

proof fn fewer_owe_no_more(fidgets: [Fidget], stage: Stage, now: Int) {
  claim owed(fidgets.filter(fidget => fidget.trip.home > now), stage, now)
    <= owed(fidgets, stage, now)
}
