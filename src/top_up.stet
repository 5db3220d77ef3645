// Adds each gesture that was left out to a finished tape, if it can join without taking the tank
// below half. Nothing is estimated, and no piston changes speed, so no rehearsal can lose it again.
import ./player
import ./schedule { Slot }
import ./script { Gesture, Rank, Script }
import ./spare_air { SpareAir }
import ./stage { Stage }
import ./timetable { Timetable }
import ./trip_log { Trip }

// A gesture that has the air that it needs, but would ease a sag, as by keeping a support out. That
// may cost the gestures in the sag their beats.
pub data Saver { at: Size, displaced: List<Size> }

pub type TopUp { pub readonly table: Timetable, gestures: [Gesture], rank: Rank, air: SpareAir }

// The ranks above `rank` are settled, and those below it have yet to have their turn.
pub fn TopUp.new(
  stage: Stage,
  script: Script,
  rank: Rank,
  slots: [Slot],
  trips: [List<Trip>],
) -> TopUp {
  from stage, script

  TopUp {
    table: Timetable.new(stage, script.gestures, slots, trips),
    gestures: script.gestures,
    rank,
    air: SpareAir.new(stage, player.tape_of(trips, script.length)),
  }
}

// Adds gestures until there's air for no more, and returns the savers that are left. A higher
// rank's gesture gets another chance too, since a lower one may have saved air.
pub fn TopUp.fill(edit self) -> List<Saver> {
  var turns = List.filled_by(@gestures.size, at => Size(at))
  turns.retain(at => not @rank.outranks(@gestures[at].rank))
  turns.sort_by_int(at => Int(@gestures[at].rank))
  loop {
    var savers = List<Saver>(), has_changed = false
    for at in turns {
      displaced = @try_adding(at) else continue
      match @air.try_changes(@table.changes()) {
        :harmless => {
          @table.keep()
          has_changed = true
        }
        :runs_low => @table.undo()
        :eases_a_sag => {
          @table.undo()
          savers.push(Saver { at, displaced })
        }
      }
    }

    if not has_changed { return savers }

    // A gesture that brings a support out can make room for a whole run of those before it.
    turns.reverse()
  }
}

// Puts a gesture in the timetable, unless it's there already or has lost its place. Returns those
// that it displaces, since it wins over a later one that isn't settled.
fn TopUp.try_adding(edit self, at: Size) -> List<Size>? {
  if @table.has(at) { return none }
  in_the_way = @table.in_the_way_of(at)
  if in_the_way.any(other => other < at or @gestures[other].rank != @rank) { return none }
  for other in in_the_way { @table.remove(other) }
  @table.add(at)
  in_the_way
}
