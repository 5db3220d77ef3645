// A tape as an audience sees it, with idle gestures in the quiet moments.
part proofs/performance

import ./idle { Fidget, Idler }
import ./player { Player }
import ./preview { Preview }
import ./rig { Cylinder, Rig }
import ./stage { Clash, Stage }
import ./tape { Cue, Tape }
import ./trip_log { Trip }

pub type Performance { pub readonly run: Player, preview: Preview, idler: Idler }
  claim @run.rig.stage == @preview.stage() and @idler.is_for(@run.rig.stage)
  claim if @run.stopped_at is none {
    @run.length == @preview.length and is_cued_by(@preview, @run.cues)
  }
  claim if @run.stopped_at is none and @run.frame <= @preview.length {
    is_in_step(@run, @preview, @idler.fidgets)
  }

  // Rule 3. Until a stop, each limb that the tape has out or moving is exactly where it was in the
  // same frame of the preview, which had no idle gestures.
  claim if @run.stopped_at is none and @preview.starts.get(@run.frame) is some(plain) {
    every limb, cylinder in plain.cylinders {
      if cylinder.valve or cylinder.steps_left > 0 { @run.rig.cylinders.get(limb) == cylinder }
    }
  }

// The same seed gives the same idle gestures.
pub fn Performance.new(stage: Stage, tape: Tape, seed: Int) -> Performance {
  claim result.run.rig.stage == stage
  claim result.preview.held_at.size <= tape.tracks.sum(track => track.size)

  // The interlock would stop a disabled limb too, but its moves aren't to count as held back.
  preview = Preview.new(stage, tape.without_disabled(stage))

  // It plays the moves that the interlock let through in the preview. Otherwise an idle gesture
  // could clear the way for one that was held back.
  played = preview.as_played()
  run = Player.new(stage, played)
  proof as_played_is_cued(preview, played, run.cues)
  Performance { run, preview, idler: Idler.new(stage, seed) }
}

pub fn Performance.is_finished(self) -> Bool { @run.is_finished() }

pub fn Performance.stop(edit self) { @run.stop() }

// Rule 4. Whatever state a show is in, a stop comes to an end, with every limb standing at rest.
pub fn a_stop_gets_every_limb_home(edit show: Performance) {
  claim terminates
  claim never panics except [player.clock_is_full]
  claim every cylinder in show.run.rig.cylinders { not cylinder.valve and cylinder.steps_left == 0 }

  show.stop()
  while not show.is_finished() {
    invariant show.run.stopped_at is not none
    decreases (
      rig.open_valves(show.run.rig.cylinders),
      rig.work_left(show.run.rig.cylinders),
      rig.capacity(show.run.rig.stage) - show.run.rig.tank,
    )

    show.step()
  }
}

// Plays one frame.
pub fn Performance.step(edit self) {
  claim never panics except [player.clock_is_full]

  if @run.frame >= @run.length {
    _ = @run.step()
    return
  }

  spec (first, fidgets) = (@run, @idler.fidgets)
  @idler.act(@preview, edit @run)
  spec bits = @run.bits
  _ = @run.step()
  proof {
    the_bits_are_safe(first, @preview, fidgets, @idler.fidgets, bits, @run.bits)
    switching_keeps_step(first, @preview, fidgets, @idler.fidgets, @run.bits, @run.switched)
    moving_keeps_step(@run.switched, @run.rig, @preview, @idler.fidgets, first.frame)
  }
}

// Plays one frame, unless it's time to stop.
pub fn Performance.step_or_stop(edit self, stop_frame: Int?) {
  if stop_frame == @run.frame and @run.stopped_at is none { @stop() } else { @step() }
}

pub fn Performance.idle_count(self) -> Int { @idler.opens.sum(own => own.size) }

// How many of the tape's moves the interlock held back, before any stop.
pub fn Performance.held_count(self) -> Int {
  claim result <= @preview.held_at.size

  @preview.held_at.count(frame => frame < (@run.stopped_at else @run.frame))
}

// Returns each limb's log, without the idle gestures.
pub fn Performance.scripted_trips(self) -> List<List<Trip>> {
  List.filled_by(@run.trips.size, limb => {
    idle_opens = Set.of(@idler.opens[limb])
    @run.trips[limb].filter(trip => not idle_opens.has(trip.open))
  })
}
