// Says how each gesture really came out when its tape was played.
import ./frames
import ./performance { Performance }
import ./player { Player }
import ./rig
import ./schedule { Refusal, Slot }
import ./script { Gesture, Rank }
import ./stage { LimbId, Stage }
import ./tape_file
import ./trip_log { Trip }

pub type Outcome =
  | on_beat(Trip)
  | off_beat(Trip)
  | missed  // It was on the tape, but the limb couldn't set off in time.
  | left_out(Refusal)

// `trips` is the log of the gesture's limb.
pub fn outcome(gesture: Gesture, slot: Slot, trips: [Trip]) -> Outcome {
  // Nothing is called on the beat unless the limb really landed then, or a frame sooner.
  claim if result is :on_beat(trip) { trips.has(trip) and 0 <= gesture.beat - trip.land <= 1 }

  // A refusal is always passed on, with its reason.
  claim if slot is :refused(refusal) { result == :left_out(refusal) }

  match slot {
    :refused(refusal) => :left_out(refusal)
    :booked(open) => {
      trip = gesture.find_trip(trips, open) else return :missed
      if gesture.is_on_beat(trip.land) { :on_beat(trip) } else { :off_beat(trip) }
    }
  }
}

// Whether an outcome makes the exit code 1.
fn is_problem(rank: Rank, outcome: Outcome) -> Bool {
  // Whatever its rank, a gesture that's on the tape has to be on the beat.
  claim if outcome is :off_beat(_) | :missed { result }

  // Only an ornament can be left out without that being a problem.
  claim if outcome is :left_out(_) { result == (rank != :ornament) }
  claim if outcome is :on_beat(_) { not result }

  match outcome {
    :on_beat(_) => false
    :off_beat(_) | :missed => true
    :left_out(_) => rank != :ornament
  }
}

data Tally { on_beat: Int = 0, total: Int = 0 }

// Writes a line for each gesture, and counts them as it goes.
pub type Report {
  stage: read Stage,
  labels: List<Text>,  // Each limb's name and out pose, padded to one width.
  counts: Map<Text, Int> = Map(),
  tallies: Map<Rank, Tally> = Map(),
  pub readonly problems: Int = 0,
}

pub fn Report.new(stage: Stage) -> Report {
  labels = stage.limbs.map(limb => "{limb.name} {limb.out_pose}")
  width = labels.map(label => label.char_count()).max() else 0
  Report { stage, labels: labels.map(label => label.pad_end(width)) }
}

pub fn Report.count(edit self, rank: Rank, outcome: Outcome) {
  @counts.increment(kind(outcome))
  if is_problem(rank, outcome) { @problems += 1 }

  edit tally = @tallies.get_or_insert(rank, Tally {})
  tally.total += 1
  if outcome is :on_beat(_) { tally.on_beat += 1 }
}

table kind(outcome: Outcome) -> Str {
  :on_beat(_)                => "on the beat"
  :off_beat(_)               => "off the beat"
  :missed                    => "missed"
  :left_out(:too_quick(_))   => "too quick"
  :left_out(:blocked(_))     => "blocked"
  :left_out(:gave_way(_, _)) => "gave way"
  :left_out(:short_of_air)   => "short of air"
  :left_out(:disabled)       => "disabled"
}

pub fn Report.line(self, gesture: Gesture, outcome: Outcome) -> Text {
  detail = match outcome {
    :on_beat(trip) | :off_beat(trip) => timing(gesture, trip)
    :missed => "it couldn't set off in time"
    :left_out(:too_quick(short_by)) => "its cylinder needs {ms(short_by)} more"
    :left_out(:blocked(by)) => "{@stage.limbs[by].name} is in the way"
    :left_out(:gave_way(to, beat)) => "to {@stage.limbs[to].name} at {frames.clock(beat)}"
    :left_out(:short_of_air) => "the compressor can't keep up"
    :left_out(:disabled) => "its valve stays shut"
  }

  place = "{frames.clock(gesture.beat)}  line {gesture.line.text().pad_end(4)}"
  "{place}  {@labels[gesture.limb]}  {kind(outcome)}: {detail}\n"
}

fn timing(gesture: Gesture, trip: Trip) -> Text {
  lead = gesture.beat - trip.open
  opened = if lead >= 0 { "opened {ms(lead)} ahead" } else { "opened {ms(-lead)} behind" }
  if trip.land == gesture.beat { return opened }
  side = if trip.land < gesture.beat { "early" } else { "late" }
  "{opened}, landed {ms((trip.land - gesture.beat).abs())} {side}"
}

fn ms(frame_count: Int) -> Text { "{frame_count * frames.ms_each} ms" }

pub fn Report.totals(self) -> Text {
  if @counts.is_empty() { return "Gestures: none\n" }
  kinds = @counts.map((kind, count) => "{count} {kind}").join(", ")
  "Gestures: {kinds}\n{@tally_line("Accents", :accent)}{@tally_line("Ornaments", :ornament)}"
}

fn Report.tally_line(self, title: Str, rank: Rank) -> Text {
  tally = @tallies.get(rank) else return ""
  "{title}: {tally.on_beat} of {tally.total} on the beat\n"
}

pub fn tape_size(length: Size, size: Size) -> Text {
  line = "Tape: {frames.clock(length)} long, in {size.with_commas()} bytes"
  if not tape_file.is_over_budget(length, size) { return line + "\n" }
  "{line}, which is over its budget of {tape_file.size_budget(length).with_commas()}\n"
}

pub fn summary(played: Performance) -> Text {
  run = played.run
  idle = played.idle_count()
  scripted = (run.trips.sum(own => own.size) - idle).with_noun("move", "moves")
  percent = 100 * run.lowest_tank / rig.capacity(run.rig.stage)
  lines = [
    "Played: {scripted} from the tape and {idle.with_commas()} idle, all at rest by {frames.clock(run.frame)}\n",
    "Air: the tank was {percent}% full at its lowest\n",
    "Interlock: {played.held_count().with_noun("move", "moves")} held back\n",
  ]
  stop = if run.stopped_at is some(frame) { stop_order(run, frame) } else { "" }
  stop + lines.join("")
}

// Lists the limbs that a stop sent home, in the order that their valves closed.
fn stop_order(run: Player, stopped_at: Size) -> Text {
  var returns = List<(Int, Int, LimbId)>()
  for limb, own in run.trips {
    if own.last() is some(trip) and trip.home > stopped_at {
      returns.push((trip.close, trip.home, limb))
    }
  }

  var text = "Stopped at {frames.clock(stopped_at)}\n"
  for (close, home, limb) in returns.sorted() {
    hardware = run.rig.stage.limbs[limb]
    text.add(
      "  {frames.clock(close)} to {frames.clock(home)}  {hardware.name} {hardware.rest_pose}\n"
    )
  }

  text
}
