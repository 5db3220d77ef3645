import random
import ./landings { expect_landing }
import ./model
import ./reasons
import ./samples { arm, bear, hat, head }
import ./player

// Books each limb's gesture at its beat and release on the bear.
fn booked(gestures: [(LimbId, Size, Size)]) -> (List<Slot>, List<List<Trip>>) {
  stage = bear()
  forecast = Forecast.new()
  var schedule = Schedule.new(stage, forecast), slots = List<Slot>()
  for (limb, beat, release) in gestures {
    slots.push(schedule.book(Gesture { limb, beat, release, line: 1 }))
  }

  (slots, schedule.trips())
}

test "a valve opens early by its hose's delay and its cylinder's travel time" {
  expect booked([(arm, 100, 120)]).1[arm] == [Trip { open: 87, land: 100, close: 120, home: 143 }]
}

test "a valve opens earlier still if the pressure will be low" {
  stage = bear()
  var forecast = Forecast.new()
  for _ in 0..200 { forecast.add(500) }
  var schedule = Schedule.new(stage, forecast)
  expect schedule.book(Gesture { limb: arm, beat: 22, release: 22, line: 1 })
    == :refused(:short_of_air)
  expect schedule.book(Gesture { limb: arm, beat: 100, release: 100, line: 1 }) == :booked(77)
  expect schedule.trips()[arm][0].home == 143
}

test "a gesture that's one frame too quick is refused, and doesn't hold up the next" {
  expect booked([(arm, 100, 100), (arm, 135, 135), (arm, 136, 136)]).0
    == [:booked(87), :refused(:too_quick(1)), :booked(123)]
}

test "a gesture can't set off until its rival is home" {
  expect booked([(arm, 100, 100), (head, 152, 152), (head, 153, 153)]).0
    == [:booked(87), :refused(:blocked(arm)), :booked(123)]
}

test "a support is moved out of the way in time, and brought back afterward" {
  trips = booked([(hat, 100, 120)]).1
  expect trips[hat] == [Trip { open: 90, land: 100, close: 120, home: 130 }]
  expect trips[head] == [Trip { open: 60, land: 90, close: 130, home: 160 }]
}

test "a support stays out if it has no time to go home" {
  expect booked([(hat, 100, 100), (hat, 179, 179)]).1[head]
    == [Trip { open: 60, land: 90, close: 189, home: 219 }]
  expect booked([(hat, 100, 100), (hat, 180, 180)]).1[head].size == 2
}

test "a support's own gesture is held longer, but never lands sooner" {
  expect booked([(head, 100, 100), (hat, 110, 110)]).1[head]
    == [Trip { open: 70, land: 100, close: 120, home: 150 }]
  expect booked([(head, 100, 100), (hat, 109, 109)]).0[1] == :refused(:blocked(head))
  expect booked([(hat, 100, 100), (head, 110, 110)]).0[1] == :refused(:blocked(hat))
}

test "a support's rivals block the gesture too, and a refusal leaves no trace" {
  (slots, trips) = booked([(arm, 100, 100), (hat, 162, 162)])
  expect slots[1] == :refused(:blocked(arm)) and trips[head].is_empty() and trips[hat].is_empty()
  expect booked([(hat, 100, 100), (arm, 152, 152)]).0[1] == :refused(:blocked(hat))
}

test "a short gesture that shares a long one's supports isn't blamed for them" {
  stage = bear(more: """
    limb plume flat raised out 100ms back 100ms hose 0ms air 100ml
    clash plume raised hat on
    """)
  forecast = Forecast.new()
  var schedule = Schedule.new(stage, forecast)
  _ = schedule.book(Gesture { limb: hat, beat: 100, release: 400, line: 1 })
  expect schedule.book(Gesture { limb: 3, beat: 150, release: 150, line: 2 }) == :booked(140)
  expect schedule.book(Gesture { limb: arm, beat: 350, release: 350, line: 3 })
    == :refused(:blocked(hat))
}

test "with air to spare, every booked gesture lands on its beat with no interlock" (seed: u32) {
  var rng = random.new(seed)
  stage = samples.random_stage(edit rng, samples.endless)
  script = samples.random_script(edit rng, stage.limbs.size)
  forecast = Forecast.new()
  var schedule = Schedule.new(stage, forecast), slots = List<Slot>()
  for gesture in script.gestures { slots.push(schedule.book(gesture)) }

  trips = model.play_unguarded(stage, player.tape_of(schedule.trips(), script.length))
  expect trips == schedule.trips()

  for at, gesture in script.gestures {
    expect slots[at] is not :refused(:short_of_air)
    if slots[at] is :booked(open) {
      expect expect_landing(trips, gesture, open).land == gesture.beat
    }
  }

  reasons.expect_true_reasons(stage, script.gestures, slots)
}

// Generated scripts seldom have a gesture that only just fits, or only just doesn't.
test "three gestures are refused just when they have to be, at every spacing" {
  stage = stage.parse("""
    air {samples.endless}
    limb a in out out 20ms back 10ms hose 0ms air 1ml
    limb b in out out 10ms back 20ms hose 0ms air 1ml
    limb c in out out 10ms back 10ms hose 10ms air 1ml
    limb d in out out 10ms back 10ms hose 0ms air 1ml
    clash a out b in
    clash b out c in
    clash {each("a", "b", "c")} out d out
    """)
  forecast = Forecast.new()
  limbs = [each(0..4), each(0..4), each(0..4)]
  for first_gap in 0..13 {
    for second_gap in 0..13 {
      var schedule = Schedule.new(stage, forecast), gestures = List<Gesture>(), slots = List<Slot>()
      for at, beat in [10, 10 + first_gap, 10 + first_gap + second_gap] {
        gestures.push(Gesture { limb: limbs[at], beat, release: beat + at % 2, line: at })
        slots.push(schedule.book(gestures[at]))
      }

      reasons.expect_true_reasons(stage, gestures, slots)
    }
  }
}
