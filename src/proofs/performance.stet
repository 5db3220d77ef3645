// Why a show keeps in step with its preview. Each limb either does what it did there, or makes an
// idle gesture at working pressure while the tape has no use for it.
part of performance

// Whether the cues are just the switches that the preview made.
spec fn is_cued_by(preview: Preview, cues: [Cue]) -> Bool {
  (every cue in cues {
    cue.limb < preview.trips.size
      and if cue.frame < preview.length { switches_to(preview, cue.frame, cue.limb, cue.bit) }
  })
    and every frame, during in preview.switched {
      every limb, cylinder in during.cylinders {
        if switches_to(preview, frame, limb, cylinder.valve) {
          any cue in cues { cue.frame == frame and cue.limb == limb }
        }
      }
    }
}

spec fn switches_to(preview: Preview, frame: Int, limb: Int, valve: Bool) -> Bool {
  before = preview.starts.get(frame)?.cylinders.get(limb) else return false
  after = preview.switched.get(frame)?.cylinders.get(limb) else return false
  before.valve != valve and after.valve == valve
}

proof fn as_played_is_cued(preview: Preview, played: Tape, cues: [Cue]) {
  require played == preview.as_played(), cues == played.cues()
  claim is_cued_by(preview, cues)

  prove every frame, during in preview.switched {
    every limb, cylinder in during.cylinders {
      if switches_to(preview, frame, limb, cylinder.valve) {
        any cue in cues { cue.frame == frame and cue.limb == limb }
      }
    }
  } by {
    an_edge_is_cued(played, cues, limb, frame, cylinder.valve)
  }
}

proof fn an_edge_is_cued(played: Tape, cues: [Cue], limb: Int, frame: Int, bit: Bool) {
  require cues == played.cues(), 0 <= limb < played.tracks.size
  claim if tape.has_edge(played.tracks[limb], frame, bit) {
    any cue in cues { cue.frame == frame and cue.limb == limb }
  }
}

// A limb at rest may have last drawn air for an idle gesture.
spec fn is_alike(a: Cylinder, b: Cylinder) -> Bool {
  a.valve == b.valve
    and a.hose_left == b.hose_left
    and a.steps_left == b.steps_left
    and (a.air_per_step == b.air_per_step or (not a.valve and a.steps_left == 0))
}

// Whether the limb is where working pressure would have it, on the gesture's way out or back.
spec fn is_on_time(machinery: Rig, fidget: Fidget, is_out: Bool, frame: Int) -> Bool {
  cylinder = machinery.cylinders.get(fidget.limb) else return false
  limb = machinery.stage.limbs[fidget.limb]
  elapsed = frame - if is_out { fidget.trip.open } else { fidget.trip.close }
  cylinder.valve == is_out
    and cylinder.hose_left == max(limb.hose - elapsed, 0)
    and cylinder.steps_left == idle.steps_to_go(limb, is_out, elapsed)
    and cylinder.air_per_step == idle.air_per_step(limb, is_out)
}

// The limbs that aren't in an idle gesture are as they were in the preview.
spec fn others_match(
  cylinders: [Cylinder],
  plain: [Cylinder],
  fidgets: [Fidget],
  now: Int,
) -> Bool {
  cylinders.size == plain.size and every limb, cylinder in cylinders {
    is_alike(cylinder, plain[limb])
      or any fidget in fidgets { fidget.limb == limb and now < fidget.trip.home }
  }
}

// This holds at the start of each frame.
spec fn is_in_step(run: Player, preview: Preview, fidgets: [Fidget]) -> Bool {
  (every limb, cylinder in run.rig.cylinders { run.bits[limb] == cylinder.valve })
    and starts_in_step(run.rig, preview, fidgets, run.frame)
}

spec fn starts_in_step(machinery: Rig, preview: Preview, fidgets: [Fidget], now: Int) -> Bool {
  plain = preview.starts.get(now) else return false
  machinery.stage == preview.stage()
    and machinery.tank <= plain.tank
    and idle.have_room(fidgets, preview)
    and idle.have_air(fidgets, preview, now, machinery.tank)
    and others_match(machinery.cylinders, plain.cylinders, fidgets, now)
    and every fidget in fidgets {
      fidget.trip.open < now <= fidget.trip.home
        and is_on_time(machinery, fidget, now <= fidget.trip.close, now)
    }
}

// This holds once the frame's valves have switched.
spec fn switched_in_step(machinery: Rig, preview: Preview, fidgets: [Fidget], now: Int) -> Bool {
  plain = preview.switched.get(now) else return false
  machinery.stage == preview.stage()
    and machinery.tank <= plain.tank
    and idle.have_room(fidgets, preview)
    and idle.have_air(fidgets, preview, now, machinery.tank)
    and others_match(machinery.cylinders, plain.cylinders, fidgets, now)
    and every fidget in fidgets {
      fidget.trip.open <= now < fidget.trip.home
        and is_on_time(machinery, fidget, now < fidget.trip.close, now)
    }
}

// Each bit is an idle gesture's, or else what its valve was in the preview.
spec fn bits_match(bits: [Bool], preview: Preview, fidgets: [Fidget], now: Int) -> Bool {
  plain = preview.switched.get(now) else return false
  bits.size == plain.cylinders.size
    and (every fidget in fidgets { bits.get(fidget.limb) == (now < fidget.trip.close) })
    and every limb, bit in bits {
      bit == plain.cylinders[limb].valve or any fidget in fidgets { fidget.limb == limb }
    }
}

// The idler has gone from the gestures `was` to `fidgets`, in the frame that `run` is about to
// play.
spec fn has_acted(run: Player, preview: Preview, was: [Fidget], fidgets: [Fidget]) -> Bool {
  run.frame < preview.length
    and is_in_step(run, preview, was)
    and idle.carry_on(was, fidgets, run.frame)
    and idle.have_room(fidgets, preview)
    and idle.have_air(fidgets, preview, run.frame, run.rig.tank)
}

// The tape leaves a limb at rest all through a frame of its idle gesture.
proof fn idle_limbs_are_spare(preview: Preview, fidgets: [Fidget], now: Int) {
  require 0 <= now < preview.length, idle.have_room(fidgets, preview)
  require every fidget in fidgets { fidget.trip.open <= now < fidget.trip.home }
  claim every fidget in fidgets {
    is_resting(preview.starts[now].cylinders, fidget.limb)
      and is_resting(preview.switched[now].cylinders, fidget.limb)
      and is_resting(preview.starts[now + 1].cylinders, fidget.limb)
  }
}

spec fn is_resting(cylinders: [Cylinder], limb: Int) -> Bool {
  cylinders.get(limb) is some(found)
    and not found.valve
    and found.steps_left == 0
    and found.hose_left == 0
}

proof fn the_bits_are_safe(
  run: Player,
  preview: Preview,
  was: [Fidget],
  fidgets: [Fidget],
  idle_bits: [Bool],
  bits: [Bool],
) {
  require has_acted(run, preview, was, fidgets), is_cued_by(preview, run.cues)
  require idle.sets_bits(fidgets, run.frame, run.bits, idle_bits),
    player.follows_cues(run.cues, run.frame, idle_bits, bits)
  claim bits_match(bits, preview, fidgets, run.frame) and player.can_follow(run.rig, bits)
  claim every cue in run.cues {
    if cue.frame == run.frame { bits.get(cue.limb) == cue.bit }
  }

  idle_limbs_are_spare(preview, fidgets, run.frame)
  prove bits_match(bits, preview, fidgets, run.frame)
  prove every limb, cylinder in run.rig.cylinders {
    cylinder.valve == bits[limb]
      or (cylinder.steps_left == 0 and not run.rig.stage.limbs[limb].is_disabled)
  }

  prove every clash in run.rig.stage.clashes {
    player.stays_clear_of(run.rig, bits, clash.first)
      or player.stays_clear_of(run.rig, bits, clash.second)
  } by {
    one_stays_clear(run, preview, was, fidgets, bits, clash)
  }
}

proof fn one_stays_clear(
  run: Player,
  preview: Preview,
  was: [Fidget],
  fidgets: [Fidget],
  bits: [Bool],
  clash: Clash,
) {
  require has_acted(run, preview, was, fidgets),
    bits_match(bits, preview, fidgets, run.frame),
    run.rig.stage.clashes.has(clash)
  claim player.stays_clear_of(run.rig, bits, clash.first)
    or player.stays_clear_of(run.rig, bits, clash.second)

  idle_limbs_are_spare(preview, fidgets, run.frame)
  plain = preview.switched[run.frame].cylinders
  prove (rig.is_clear_of(plain, clash.first)
      and every fidget in fidgets { fidget.limb != clash.first.limb })
    or (rig.is_clear_of(plain, clash.second)
      and every fidget in fidgets { fidget.limb != clash.second.limb })
}

proof fn switching_keeps_step(
  run: Player,
  preview: Preview,
  was: [Fidget],
  fidgets: [Fidget],
  bits: [Bool],
  switched: Rig,
) {
  require has_acted(run, preview, was, fidgets), bits_match(bits, preview, fidgets, run.frame)
  require rig.only_switches(run.rig, switched),
    every limb, cylinder in switched.cylinders { cylinder.valve == bits[limb] }
  claim switched_in_step(switched, preview, fidgets, run.frame)

  idle_limbs_are_spare(preview, fidgets, run.frame)
  prove others_match(switched.cylinders, preview.switched[run.frame].cylinders, fidgets, run.frame)
  prove every fidget in fidgets {
    if not was.has(fidget) { is_resting(run.rig.cylinders, fidget.limb) }
  }
}

proof fn moving_keeps_step(
  switched: Rig,
  moved: Rig,
  preview: Preview,
  fidgets: [Fidget],
  now: Int,
) {
  require switched_in_step(switched, preview, fidgets, now)
  require rig.only_moves(
    switched,
    moved,
    rig.air_left(switched.cylinders) - rig.air_left(moved.cylinders),
  )
  claim starts_in_step(moved, preview, fidgets, now + 1)

  (stage, plain, next) = (switched.stage, preview.switched[now], preview.starts[now + 1])
  idle_limbs_are_spare(preview, fidgets, now)

  // Both have working pressure, unless their tanks are level.
  prove idle.owed(fidgets, stage, now) >= 0
  prove rig.speed_at(switched.tank, stage) == rig.speed_at(plain.tank, stage)
  prove fidgets.is_empty() or rig.speed_at(switched.tank, stage) == rig.full_speed
  prove every fidget in fidgets { is_on_time(moved, fidget, now < fidget.trip.close, now + 1) }
  prove others_match(moved.cylinders, next.cylinders, fidgets, now + 1)

  // The show draws what the preview drew, and what its idle gestures pay off.
  prove every fidget in fidgets {
    drawn_by(switched.cylinders, moved.cylinders, fidget.limb)
      == idle.owed_by(fidget, stage, now) - idle.owed_by(fidget, stage, now + 1)
      >= 0
  }

  draws_add_up(
    switched.cylinders, moved.cylinders, plain.cylinders, next.cylinders, fidgets, stage, now,
  )
}

spec fn drawn_by(was: [Cylinder], now: [Cylinder], limb: Int) -> Int {
  before = was.get(limb) else return 0
  after = now.get(limb) else return 0
  before.steps_left * before.air_per_step - after.steps_left * after.air_per_step
}

proof fn draws_add_up(
  was: [Cylinder],
  moved: [Cylinder],
  plain: [Cylinder],
  next: [Cylinder],
  fidgets: [Fidget],
  stage: Stage,
  now: Int,
) {
  require was.size == moved.size == plain.size == next.size
  require every limb in 0..was.size {
    drawn_by(was, moved, limb) == drawn_by(plain, next, limb)
      or any fidget in fidgets { fidget.limb == limb }
  }

  require every later, fidget in fidgets {
    fidget.limb < was.size
      and drawn_by(plain, next, fidget.limb) == 0
      and drawn_by(was, moved, fidget.limb)
        == idle.owed_by(fidget, stage, now) - idle.owed_by(fidget, stage, now + 1)
        >= 0
      and every at in 0..later { fidgets[at].limb != fidget.limb }
  }

  claim rig.air_left(was) - rig.air_left(moved) - (rig.air_left(plain) - rig.air_left(next))
    == idle.owed(fidgets, stage, now) - idle.owed(fidgets, stage, now + 1)
    >= 0
  decreases fidgets.size

  if fidgets.last() is some(last) {
    limb = last.limb
    draws_add_up(
      was.with_item_at(limb, plain[limb]),
      moved.with_item_at(limb, next[limb]),
      plain,
      next,
      fidgets[..fidgets.size - 1],
      stage,
      now,
    )
  }
}
