import ./samples { arm, bear, hat, head }

// Makes one stroke, and returns how many frames it took.
fn Rig.stroke(edit self, limb: LimbId) -> Int {
  expect @switch(limb)
  var arrived = List<LimbId>(), count = 0
  while arrived.is_empty() {
    _ = @advance(edit arrived)
    count += 1
  }

  expect arrived == [limb]
  count
}

test "a stroke takes the hose's delay and then the cylinder's travel time" {
  var rig = Rig.new(bear())
  expect rig.stroke(arm) == 3 + 10
  expect rig.stroke(arm) == 3 + 20
}

test "a stroke draws its air, and the compressor puts some back" {
  var rig = Rig.new(bear("tank 10000ml compressor 100ml/s"))
  _ = rig.stroke(arm)
  expect rig.tank == (10_000 - 100 + 10) * per_milliliter
}

test "strokes slow down once the tank is under half full" {
  var rig = Rig.new(bear("tank 600ml compressor 1ml/s"))
  expect [rig.stroke(arm), rig.stroke(arm), rig.stroke(arm)] == [13, 23, 13]

  // The tank falls from 300 ml to 200 ml, so the 20 frames stretch to 60 ln(3/2), which is just
  // over 24.
  expect rig.stroke(arm) == 3 + 25
}

test "a valve can't switch back in the middle of a stroke" {
  var rig = Rig.new(bear())
  expect rig.switch(arm)
  expect not rig.switch(arm)
}

test "a limb that's on its way home is still in the way" {
  var rig = Rig.new(bear()), arrived = List<LimbId>()
  _ = rig.stroke(arm)
  expect rig.switch(arm)
  for _ in 0..23 {
    expect not rig.switch(head)
    _ = rig.advance(edit arrived)
  }

  expect rig.switch(head)
}

test "a support goes out first, and comes home last" {
  var rig = Rig.new(bear())
  expect not rig.switch(hat)
  _ = rig.stroke(head)
  _ = rig.stroke(hat)
  expect not rig.switch(head)
  _ = rig.stroke(hat)
  expect rig.switch(head)
  expect not rig.switch(hat)
}

test "a disabled limb's valve stays shut" {
  var rig = Rig.new(bear(more: "disable arm"))
  expect not rig.switch(arm) and rig.is_at_rest()
  expect rig.switch(head)
}
