// Adds each gesture that was left out to a finished tape, if it can join without taking the tank
// below half. Nothing is estimated, so one that's added faces no rehearsal that could lose it.
import ./draft { Draft }
import ./rehearsal
import ./script { Gesture, Rank, Script }
import ./spare_air { SpareAir }
import ./stage { Stage }
import ./timetable { Timetable }
import ./trial { Trial }

// A gesture that has the air that it needs, but would ease a sag, as by keeping a support out. That
// may cost the gestures in the sag their beats.
data Saver { at: Size, displaced: List<Size>, from: Size }

// Ends with a draft that no more gestures of this rank, or a higher one, can join. The ranks above
// it are settled, and those below it have yet to have their turn.
pub fn use_spare_air(stage: Stage, script: Script, rank: Rank, patience: Int, edit draft: Draft) {
  var worth_rehearsing = 0
  loop {
    var top_up = TopUp.new(stage, script, rank, draft)
    savers = top_up.fill()

    // The savers are rehearsed all at once, with new timings, for as long as the tape grows by a
    // thousandth each time. The rest are tried one at a time, and each may leave air for others.
    booked = top_up.table.gesture_count()
    if booked >= worth_rehearsing and not savers.is_empty() {
      worth_rehearsing = booked + booked / 1000 + 1
      draft = rehearse_savers(stage, script, patience, savers, checked(stage, script, top_up.table))
    } else {
      has_joined = top_up.try_savers(savers)
      draft = checked(stage, script, top_up.table)
      if not has_joined { return }
    }
  }
}

// Lets the savers compete with the gestures that they would displace, and keeps all the others.
fn rehearse_savers(
  stage: Stage,
  script: Script,
  patience: Int,
  savers: [Saver],
  last: Draft,
) -> Draft {
  var roles = rehearsal.roles_keeping(last)
  for saver in savers {
    roles[saver.at] = :candidate
    for other in saver.displaced { roles[other] = :candidate }
  }

  rehearsal.rehearse(stage, script, patience, edit roles, last)
}

// Returns the draft that a timetable makes, once it's been played to be sure of it.
fn checked(stage: Stage, script: Script, table: Timetable) -> Draft {
  var draft = table.draft()
  if not draft.play(stage, script).off_beat.is_empty() { panic("a top-up cost a gesture its beat") }
  draft
}

type TopUp { table: Timetable, stage: read Stage, gestures: [Gesture], rank: Rank, air: SpareAir }

fn TopUp.new(stage: Stage, script: Script, rank: Rank, draft: Draft) -> TopUp {
  from stage, script

  TopUp {
    table: Timetable.new(stage, script.gestures, draft),
    stage,
    gestures: script.gestures,
    rank,
    air: SpareAir.new(stage, draft.tape(script)),
  }
}

// Adds gestures until there's air for no more, and returns the savers that are left. A higher
// rank's gesture gets another chance too, since a lower one may have saved air.
fn TopUp.fill(edit self) -> List<Saver> {
  var turns = List.filled_by(@gestures.size, at => Size(at))
  turns.retain(at => not @rank.outranks(@gestures[at].rank))
  turns.sort_by_int(at => Int(@gestures[at].rank))
  loop {
    var savers = List<Saver>(), has_changed = false
    for at in turns {
      displaced = @try_adding(at) else continue
      match @air.try_changes(@table.changes()) {
        :harmless => {
          @table.keep()
          has_changed = true
        }
        :runs_low => @table.undo()
        :eases_a_sag => {
          savers.push(Saver { at, displaced, from: @table.changed_frames().0 })
          @table.undo()
        }
      }
    }

    if not has_changed { return savers }

    // A gesture that brings a support out can make room for a whole run of those before it.
    turns.reverse()
  }
}

// Adds the savers that the tape can take with no new timings, and returns whether there were any.
// Each is played until the tape is back in step. That alters the sags, so the spare air is stale.
fn TopUp.try_savers(edit self, savers: [Saver]) -> Bool {
  var trial = Trial.new(@stage), stale_until = 0, has_joined = false
  trial.follow(@table)
  for saver in savers.sorted_by(saver => saver.from) {
    while trial.frame < saver.from { _ = trial.step(@table) }
    _ = @try_adding(saver.at) else continue
    (from, to) = @table.changed_frames()
    if from >= trial.frame and @play_on(trial, max(to, stale_until)) is some(end) {
      @table.keep()
      trial.follow(@table)
      stale_until = end
      has_joined = true
    } else {
      @table.undo()
    }
  }

  has_joined
}

// Returns when the tape is back in step, from `earliest` on, unless something goes wrong first.
fn TopUp.play_on(edit self, take trial: Trial, earliest: Size) -> Size? {
  trial.follow(@table)
  while trial.frame < @air.length() {
    if not trial.step(@table) or trial.rig.tank < @air.floor(trial.frame) { return none }
    is_still = trial.frame >= earliest and trial.rig.moving.is_empty()
    if is_still and @air.is_back_in_step(trial.frame, trial.rig.tank) { return trial.frame }
  }

  none
}

// Puts a gesture in the timetable, unless it's there already or has lost its place. Returns those
// that it displaces. It wins over a later one that isn't settled, but not by taking that one's air,
// or a whole overload would be shuffled a step earlier at a time.
fn TopUp.try_adding(edit self, at: Size) -> List<Size>? {
  if @table.has(at) { return none }
  in_the_way = @table.in_the_way_of(at)
  if in_the_way.any(other => other < at or @gestures[other].rank != @rank) { return none }
  if not in_the_way.is_empty() and @air.effect_of(@table.strokes_alone(at)) is :runs_low {
    return none
  }

  for other in in_the_way { @table.remove(other) }
  @table.add(at)
  in_the_way
}
