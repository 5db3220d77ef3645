import random
import ./model
import ./samples { arm, bear, hat, head }

// Books each limb's gesture at its beat and release on the bear.
fn booked(gestures: [(LimbId, Size, Size)]) -> (List<Slot>, List<List<Trip>>) {
  stage = bear()
  forecast = Forecast.new()
  var schedule = Schedule.new(stage, forecast), slots = List<Slot>()
  for (limb, beat, release) in gestures {
    slots.push(schedule.book(Gesture { limb, beat, release, line: 1 }))
  }

  (slots, schedule.trips())
}

test "a valve opens early by its hose's delay and its cylinder's travel time" {
  expect booked([(arm, 100, 120)]).1[arm] == [Trip { open: 87, land: 100, close: 120, home: 143 }]
}

test "a valve opens earlier still if the pressure will be low" {
  stage = bear()
  var forecast = Forecast.new()
  for _ in 0..200 { forecast.add(500) }
  var schedule = Schedule.new(stage, forecast)
  expect schedule.book(Gesture { limb: arm, beat: 22, release: 22, line: 1 })
    == :refused(:short_of_air)
  expect schedule.book(Gesture { limb: arm, beat: 100, release: 100, line: 1 }) == :booked(77)
  expect schedule.trips()[arm][0].home == 143
}

test "a gesture that's one frame too quick is refused, and doesn't hold up the next" {
  expect booked([(arm, 100, 100), (arm, 135, 135), (arm, 136, 136)]).0
    == [:booked(87), :refused(:too_quick(1)), :booked(123)]
}

test "a gesture can't set off until its rival is home" {
  expect booked([(arm, 100, 100), (head, 152, 152), (head, 153, 153)]).0
    == [:booked(87), :refused(:blocked(arm)), :booked(123)]
}

test "a support is moved out of the way in time, and brought back afterward" {
  trips = booked([(hat, 100, 120)]).1
  expect trips[hat] == [Trip { open: 90, land: 100, close: 120, home: 130 }]
  expect trips[head] == [Trip { open: 60, land: 90, close: 130, home: 160 }]
}

test "a support stays out if it has no time to go home" {
  expect booked([(hat, 100, 100), (hat, 179, 179)]).1[head]
    == [Trip { open: 60, land: 90, close: 189, home: 219 }]
  expect booked([(hat, 100, 100), (hat, 180, 180)]).1[head].size == 2
}

test "a support's own gesture is held longer, but never lands sooner" {
  expect booked([(head, 100, 100), (hat, 110, 110)]).1[head]
    == [Trip { open: 70, land: 100, close: 120, home: 150 }]
  expect booked([(head, 100, 100), (hat, 109, 109)]).0[1] == :refused(:blocked(head))
  expect booked([(hat, 100, 100), (head, 110, 110)]).0[1] == :refused(:blocked(hat))
}

test "a support's rivals block the gesture too, and a refusal leaves no trace" {
  (slots, trips) = booked([(arm, 100, 100), (hat, 162, 162)])
  expect slots[1] == :refused(:blocked(arm)) and trips[head].is_empty() and trips[hat].is_empty()
  expect booked([(hat, 100, 100), (arm, 152, 152)]).0[1] == :refused(:blocked(hat))
}

test "with air to spare, every booked gesture lands on its beat with no interlock" (seed: u32) {
  var rng = random.new(seed)
  stage = samples.random_stage(edit rng, samples.endless)
  script = samples.random_script(edit rng, stage.limbs.size)
  forecast = Forecast.new()
  var schedule = Schedule.new(stage, forecast), slots = List<Slot>()
  for gesture in script.gestures { slots.push(schedule.book(gesture)) }

  trips = model.play_unguarded(stage, player.tape_of(schedule.trips(), script.length))
  expect trips == schedule.trips()

  var last_release = List.filled(stage.limbs.size, -1000)
  for at, gesture in script.gestures {
    limb = stage.limbs[gesture.limb]
    short_by = limb.back + limb.out + 2 * limb.hose - (gesture.beat - last_release[gesture.limb])
    expect (slots[at] == :refused(:too_quick(short_by))) == (short_by > 0)
    match slots[at] {
      :booked(open) => {
        expect trips[gesture.limb].any(trip => {
          trip.open == open and trip.land == gesture.beat and trip.close >= gesture.release
        })

        last_release[gesture.limb] = gesture.release
      }
      :refused(:too_quick(_)) => expect short_by > 0
      :refused(:short_of_air) => expect false
      :refused(:blocked(by)) => {
        expect by != gesture.limb and stage.clashes.any(clash => clash.involves(gesture.limb))
        expect trips[by].any(trip => trip.land <= gesture.beat < trip.home + 300)
      }
    }
  }
}
