// A tape as an audience sees it, with idle gestures in the quiet moments.
import ./idle { Idler }
import ./player { Player }
import ./preview { Preview }
import ./rig
import ./stage { Stage }
import ./tape { Tape }
import ./trip_log { Trip }

pub type Performance { pub readonly run: Player, preview: Preview, idler: Idler }

// The same seed gives the same idle gestures.
pub fn Performance.new(stage: Stage, tape: Tape, seed: Int) -> Performance {
  preview = Preview.new(stage, tape)

  // It plays the moves that the interlock let through in the preview. Otherwise an idle gesture
  // could clear the way for one that was held back.
  run = Player.new(stage, preview.as_played())
  Performance { run, preview, idler: Idler.new(stage, seed) }
}

pub fn Performance.is_finished(self) -> Bool { @run.is_finished() }

pub fn Performance.stop(edit self) { @run.stop() }

// Rule 4. Whatever state a show is in, a stop comes to an end, with every limb standing at rest.
pub fn a_stop_gets_every_limb_home(edit show: Performance) {
  claim terminates
  claim every cylinder in show.run.rig.cylinders { not cylinder.valve and cylinder.steps_left == 0 }

  show.stop()
  while not show.is_finished() {
    invariant show.run.stopped_at is not none
    decreases (
      rig.open_valves(show.run.rig.cylinders),
      rig.work_left(show.run.rig.cylinders),
      rig.capacity(show.run.rig.stage) - show.run.rig.tank,
    )

    show.step()
  }
}

// Plays one frame.
pub fn Performance.step(edit self) {
  if @run.frame >= @run.length {
    _ = @run.step()
    return
  }

  // A scripted move keeps its timing if its valve switches on cue, and its piston is no slower.
  is_as_fast = @run.rig.speed() == @preview.forecast.speed(@run.frame)
  @idler.act(@preview, edit @run)
  _ = @run.step()
  if not (is_as_fast and @run.held_at.is_empty()) { panic("an idle gesture delayed the tape") }
}

// Plays one frame, unless it's time to stop.
pub fn Performance.step_or_stop(edit self, stop_frame: Int?) {
  if stop_frame == @run.frame and @run.stopped_at is none { @stop() } else { @step() }
}

pub fn Performance.idle_count(self) -> Int { @idler.opens.sum(own => own.size) }

// How many of the tape's moves the interlock held back, before any stop.
pub fn Performance.held_count(self) -> Int {
  @preview.held_at.count(frame => frame < (@run.stopped_at else @run.frame))
}

// Returns each limb's log, without the idle gestures.
pub fn Performance.scripted_trips(self) -> List<List<Trip>> {
  List.filled_by(@run.trips.size, limb => {
    idle_opens = Set.of(@idler.opens[limb])
    @run.trips[limb].filter(trip => not idle_opens.has(trip.open))
  })
}
