const air_line = "air tank 1000ml compressor 100ml/s\n"

fn limb_line(name: Str) -> Text {
  "limb {name} in out out 90ms back 115ms hose 20ms air 40ml\n"
}

fn refusal(text: Str) -> Text {
  _ = parse(text) catch e { return "{e.line else 0}: {e.message}" }
  "accepted"
}

test "a stage has an air supply and limbs" {
  stage = parse(air_line + limb_line("arm"))
  expect stage.air == Air { tank: 1000, compressor: 100 }
  expect stage.limbs
    == [Limb { name: "arm", rest_pose: "in", out_pose: "out", out: 9, back: 12, hose: 2, air: 40 }]
}

test "a mistake in the air supply is refused" {
  expect refusal("") == "0: there's no air line"
  expect refusal(air_line + air_line) == "2: there's already an air line"
  expect refusal("air tank 1000ml").starts_with("1: expected a line like: air")
  expect refusal("air tank 0ml compressor 1ml/s")
    == "1: expected 1ml to 1000000ml, but found \"0ml\""
  expect refusal("air tank 3600ml compressor 1ml/s") == "accepted"
  expect refusal("air tank 3601ml compressor 1ml/s")
    == "1: the compressor has to fill the tank within an hour"
  expect refusal("air tank 80ml compressor 1ml/s\n" + limb_line("arm")) == "accepted"
  expect refusal("air tank 79ml compressor 1ml/s\n" + limb_line("arm"))
    == "0: the tank has to hold two strokes of every limb"
}

test "a mistake in a limb is refused" {
  arm = limb_line("arm")
  expect refusal(air_line + "limp arm").starts_with("2: expected air")
  expect refusal(air_line + "limb arm").starts_with("2: expected a line like: limb")
  expect refusal(air_line + arm + arm) == "3: there's already a limb arm"
  expect refusal(air_line + limb_line("a\u{1b}")) == "2: a name can't have a control character"
  expect refusal(air_line + arm.replace(" in ", " out ")) == "2: the two poses need different names"
  expect refusal(air_line + arm.replace("90ms", "0ms"))
    == "2: expected a time from 1ms to 10s, in whole ms, s or m, but found \"0ms\""
}

// The clashes start at line 5.
fn three_limbs(clashes: [Str]) -> Text {
  air_line
    + ["a", "b", "c"].map(name => limb_line(name)).join("")
    + clashes.map(clash => "clash {clash}\n").join("")
}

test "a clash is an obstacle to each out pose in it" {
  stage = parse(three_limbs(["a out b out", "c in a out"]))
  expect stage.obstacles(0) == [Pose { limb: 1, is_out: true }, Pose { limb: 2, is_out: false }]
  expect stage.obstacles(1) == [Pose { limb: 0, is_out: true }]
  expect stage.obstacles(2).is_empty()
}

test "a comment that ends with a carriage return doesn't swallow the clash below it" {
  expect parse(three_limbs([]) + "# They'd collide.\rclash a out b out\r").clashes.size == 1
}

test "a support's own supports come after it" {
  stage = parse(three_limbs(["a out c in", "b in c out"]))
  expect stage.supports == [[2, 1], [], [1]]
}

test "a mistake in a clash is refused" {
  expect refusal(three_limbs(["a out"])).starts_with("5: expected a line like: clash")
  expect refusal(three_limbs(["a out d out"])) == "5: there's no limb d"
  expect refusal(three_limbs(["a out b up"])) == "5: b has no pose up"
  expect refusal(three_limbs(["a out a in"])) == "5: a limb can't clash with itself"
  expect refusal(three_limbs(["a in b in"])) == "5: these limbs would collide at rest"
}

test "clashes that pin a limb are refused" {
  expect refusal(three_limbs(["a out b in", "b out c in", "c out a in"]))
    == "0: a can never move: it would have to be out before it could go out"
  expect refusal(three_limbs(["a out b in", "a out b out"]))
    == "0: a can never move: a and b would both have to be out, and they clash"
  expect refusal(three_limbs(["a out b in", "a out c in", "b out c out"]))
    == "0: a can never move: b and c would both have to be out, and they clash"
}

test "an idle line gives a limb a habit" {
  expect parse(three_limbs([]) + "idle b every 4s hold 60ms").habits
    == [Habit { limb: 1, interval: 400, hold: 6 }]
  expect refusal(three_limbs([]) + "idle b").starts_with("5: expected a line like: idle")
  expect refusal(three_limbs([]) + "idle d every 4s hold 0s") == "5: there's no limb d"
}

test "a disable line marks its limb, and may be repeated" {
  stage = parse(three_limbs([]) + "disable c\ndisable a\ndisable c")
  expect stage.limbs.map(limb => limb.is_disabled) == [true, false, true]
}

test "a mistake in a disable line is refused" {
  expect refusal(three_limbs([]) + each("disable", "disable a b"))
    == "5: expected a line like: disable bear.cymbal"
  expect refusal(three_limbs([]) + "disable d") == "5: there's no limb d"
  expect refusal(air_line + "disable a\n" + limb_line("a")) == "2: there's no limb a"
}

test "a disabled limb has no habits, whichever line comes first" {
  (blink, glance) = ("idle a every 4s hold 0s\n", "idle b every 9s hold 1s\n")
  expect parse(three_limbs([]) + blink + "disable a\n" + glance + blink).habits
    == [Habit { limb: 1, interval: 900, hold: 100 }]
}
