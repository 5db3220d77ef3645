// The turns that one rank's gestures get at joining a draft.
//
// First they're all rehearsed together. That drops too much of an overload, since each is judged by
// a rehearsal that still had the others that were dropped with it. So the cheap ones get a second
// turn without the rest, and then each one that the tape has air for is added to it.
import ./draft { Draft }
import ./precedence
import ./rehearsal
import ./script { Rank, Script }
import ./stage { Stage }
import ./top_up

// A gesture is cheap if another limb that ran short takes this many times as much air for a stroke.
const cheap_ratio = 20

type Turns { stage: read Stage, script: read Script, rank: Rank, patience: Int }

// Fits the gestures of one rank around those that are in the draft already, which are settled.
pub fn add_rank(stage: Stage, script: Script, rank: Rank, patience: Int, edit draft: Draft) {
  turns = Turns { stage, script, rank, patience }
  has_rank = script.gestures.map(gesture => gesture.rank == rank)
  short = turns.give_turn(has_rank, edit draft)
  still_short = turns.give_second_turns(has_rank, short, edit draft)
  if not still_short.is_empty() {
    top_up.use_spare_air(stage, script, rank, patience, edit draft)
  }
}

// Rehearses the gestures that are called, and returns all that are then short of air.
fn Turns.give_turn(self, is_called: [Bool], edit draft: Draft) -> List<Size> {
  var roles = rehearsal.roles_keeping(draft)
  for at, edit role in roles {
    if is_called[at] { role = :candidate }
  }

  gestures = @script.gestures
  conflicts = precedence.conflicts(@stage, gestures, at => draft.has(at), at => is_called[at])
  for conflict in conflicts { roles[conflict.at] = :in_the_way }

  draft = rehearsal.rehearse(@stage, @script, @patience, edit roles, draft)

  // A gesture that's still planned can only have been left out because it didn't fit.
  if roles.all(role => role.is_planned) { return [] }
  precedence.short_of_air(@stage, gestures, draft, @rank)
}

// Of the gestures that had a turn and are `short` of air, the cheap ones get another, and so on if
// some of those still run short. Returns all that are short of air in the end.
fn Turns.give_second_turns(
  self,
  had_turn: [Bool],
  take short: List<Size>,
  edit draft: Draft,
) -> List<Size> {
  is_cheap = @cheap_among(short.filter(at => had_turn[at]))
  if not is_cheap.has(true) { return short }
  still_short = @give_turn(is_cheap, edit draft)
  @give_second_turns(is_cheap, still_short, edit draft)
}

// Returns, for each of the script's gestures, whether it's a cheap one among these.
fn Turns.cheap_among(self, short: [Size]) -> List<Bool> {
  var most_air = 0, is_cheap = List.filled(@script.gestures.size, false)
  for at in short { most_air = max(most_air, @air_for(at)) }
  for at in short { is_cheap[at] = cheap_ratio * @air_for(at) <= most_air }
  is_cheap
}

fn Turns.air_for(self, at: Size) -> Int { @stage.limbs[@script.gestures[at].limb].air }
