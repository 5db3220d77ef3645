// Plays a timetable on the rig. Unlike a Player it keeps no log, so a copy is cheap, and can try a
// change from the middle of a long show.
import ./rig { Rig }
import ./stage { LimbId, Stage }
import ./timetable { Timetable }

pub type Trial {
  pub readonly rig: Rig,
  pub readonly frame: Size = 0,
  switches: List<Size?> = [],  // When each valve next switches.
  arrived: List<LimbId> = [],  // Scratch space.
}

pub fn Trial.new(stage: Stage) -> Trial { Trial { rig: Rig.new(stage) } }

// This has to be called before the first step, and whenever the timetable has changed.
pub fn Trial.follow(edit self, table: Timetable) {
  @switches = List.filled_by(@rig.cylinders.size, limb => table.next_switch(limb, @frame))
}

// Plays one frame, and returns false if a move is held back or a gesture misses its beat.
pub fn Trial.step(edit self, table: Timetable) -> Bool {
  for limb in 0..@switches.size {
    if @switches[limb] != @frame { continue }
    if not @rig.switch(limb) { return false }
    @switches[limb] = table.next_switch(limb, @frame + 1)
  }

  _ = @rig.advance(edit @arrived)
  @frame += 1
  @arrived.all(limb => not @rig.cylinders[limb].valve or table.may_land(limb, @frame))
}
