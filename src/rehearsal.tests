import ./landings { draft_of, landed }
import ./model
import ./recorder { Recording, record }
import ./samples { RankedStyle, arm, bear }
import ./shortages
import ./trip_log { Trip }

// The arm uses 200 ml for each hit, and has a hit every 600 ms, at beats 100, 160 and so on.
fn drum(air: Str, hits: Int) -> (Recording, List<Trip>) {
  stage = bear(air)
  recording = record(stage, script.parse(stage, "part a 1/beat\narm x\nplay 100bpm a*{hits}"))
  (recording, model.play_unguarded(stage, recording.tape)[arm])
}

test "with air to spare, every valve opens equally early" {
  (recording, trips) = drum(samples.plenty, 3)
  expect recording.slots == [:booked(87), :booked(147), :booked(207)]
  expect trips.map(trip => trip.land) == [100, 160, 220]
}

test "as the pressure sags, valves open earlier and the hits still land on the beat" {
  (recording, trips) = drum("tank 1000ml compressor 200ml/s", 8)
  expect recording.slots.all(slot => slot is :booked(_))
  for hit, trip in trips { expect 100 + 60 * hit - trip.land is 0 | 1 }
  expect trips[0].land - trips[0].open == 3 + 10

  // Each hit leaves the tank 80 ml lower, so the last has about four fifths of working pressure.
  expect trips[7].land - trips[7].open == 3 + 13
}

test "hits that the compressor can't keep up with are refused, and the rest are played" {
  (recording, trips) = drum("tank 1000ml compressor 200ml/s", 100)
  expect recording.slots.all(slot => slot is :booked(_) | :refused(:short_of_air))

  // In a minute there's air for 60 hits, and a few more from the tank.
  expect trips.size == 62
}

test "a hit is dropped only if the compressor can't keep up, and then no more than an even share" {
  compressor = each(25, 50, 100, 150, 200, 250, 300, 333, 334)
  tank = each(1000, 2000)
  played = drum("tank {tank}ml compressor {compressor}ml/s", 100).1.size

  // It does at least as well as playing every nth hit, for the least n that the air allows.
  nth = 200_000.ceil_div(600 * compressor)
  expect played >= 100 / nth

  // The upper half of the tank can be spent at working pressure, and there's no more than all of
  // it.
  if 100 * 200 <= tank / 2 + 59 * compressor { expect played == 100 }
  expect played * 200 <= tank + 61 * compressor
}

test "once the tank has filled again, an overload has no effect on what follows" {
  stage = bear("tank 1000ml compressor 200ml/s")
  text = "part a 1/beat\narm x\nplay 100bpm a*100\npause 5s\nplay 100bpm a*8"
  slots = record(stage, script.parse(stage, text)).slots
  expect slots[100..].map(slot => if slot is :booked(open) { open - 6500 } else { -1 })
    == drum("tank 1000ml compressor 200ml/s", 8).1.map(trip => trip.open)
}

// Generated scripts seldom use up the usual patience.
test "when patience runs out, only the gestures that are still off the beat are given up" {
  stage = bear("tank 1000ml compressor 200ml/s")
  show = script.parse(stage, "part a 1/beat\narm x\nplay 100bpm a*8\npause 5s\nplay 100bpm a*3")
  slots = record(stage, show, patience: 1).slots

  // Each hit leaves the tank 80 ml lower, so the seventh and the eighth land late at first.
  // Without the seventh, there's air for the eighth.
  expect slots.map(slot => if slot is :booked(_) { "x" } else { "." }).join("") == "xxxxxx.xxxx"
  shortages.expect_script_asks_too_much(stage, show, slots)
}

test "a gesture isn't called too quick after one that was dropped for lack of air" {
  stage = bear("tank 1000ml compressor 200ml/s")
  gestures = script.parse(stage, "part a 3/beat\narm xx.\nplay 100bpm a*20").gestures
  slots = record(stage, Script { length: 1400, gestures }).slots
  expect slots.has(:refused(:short_of_air)) and slots.has(:refused(:too_quick(16)))
  for at in 1..slots.size {
    if slots[at] is :refused(:too_quick(_)) { expect slots[at - 1] is :booked(_) }
  }
}

// The rehearsals only end because of this.
test "a retreat from the whole show gives the last draft again" (seed: u32, style: RankedStyle) {
  (stage, script) = samples.random_overload(seed, style)
  recording = record(stage, script)
  last = draft_of(stage, recording)
  var retreat = Retreat.new(script.length, last.trips)
  retreat.widen(List.filled_by(script.length + 1, frame => Size(frame)))

  var roles = roles_keeping(last)
  again = plan(stage, script, Forecast.new(), retreat, edit roles)
  expect again.tape(script) == recording.tape and again.openings == last.openings
  _ = landed(stage, script, recording)
}
