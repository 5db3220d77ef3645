import ./samples { arm, bear, hat, head, hit }

test "two gestures fit if the first is home in time, whatever was asked before" {
  stage = bear()
  var solo = Solo.new(stage)
  expect solo.both_fit(hit(arm, 100), hit(head, 153))
  expect not solo.both_fit(hit(arm, 100), hit(head, 152))
  expect solo.both_fit(hit(arm, 99), hit(head, 152))
}

test "a gesture calls for its own trip, and then its support's" {
  stage = bear()
  var solo = Solo.new(stage)
  expect solo.trips_for(hit(hat, 100)) == [
    (hat, Trip { open: 90, land: 100, close: 100, home: 110 }),
    (head, Trip { open: 60, land: 90, close: 110, home: 140 }),
  ]
}
