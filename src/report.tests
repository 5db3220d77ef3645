import ./samples { arm, bear, head }

const hit = Gesture { limb: arm, beat: 100, release: 110, line: 7 }

fn line_for(slot: Slot, trips: [Trip]) -> Text {
  stage = bear()
  Report.new(stage).line(hit, outcome(hit, slot, trips))
}

fn verdict(slot: Slot, trips: [Trip]) -> Text {
  line_for(slot, trips).split_text("  ").list().last() else ""
}

test "a line has the beat, the script's line, the pose and the timing" {
  expect line_for(:booked(87), [Trip { open: 20, land: 33 }, Trip { open: 87, land: 100 }])
    == "0:00:01.00  line 7     arm down    on the beat: opened 130 ms ahead\n"
}

test "a landing is on the beat if it's exact, or one frame early" {
  expect [98, 99, 101].map(land => verdict(:booked(87), [Trip { open: 87, land }])) == [
    "off the beat: opened 130 ms ahead, landed 20 ms early\n",
    "on the beat: opened 130 ms ahead, landed 10 ms early\n",
    "off the beat: opened 130 ms ahead, landed 10 ms late\n",
  ]
  expect verdict(:booked(87), [Trip { open: 105, land: 118 }])
    == "off the beat: opened 50 ms behind, landed 180 ms late\n"
}

test "a missed gesture isn't credited with another's trip" {
  expect verdict(:booked(87), [Trip { open: 20, land: 33 }, Trip { open: 150, land: 163 }])
    == "missed: it couldn't set off in time\n"
}

test "a refusal says why" {
  expect verdict(:refused(:too_quick(4)), []) == "too quick: its cylinder needs 40 ms more\n"
  expect verdict(:refused(:blocked(head)), []) == "blocked: head is in the way\n"
  expect verdict(:refused(:short_of_air), []) == "short of air: the compressor can't keep up\n"
}

test "the totals count each kind of outcome" {
  stage = bear()
  var report = Report.new(stage)
  expect report.totals() == "Gestures: none\n"
  report.count(:plain, :on_beat(Trip { open: 1 }))
  report.count(:plain, :missed)
  report.count(:plain, :missed)
  expect report.totals() == "Gestures: 1 on the beat, 2 missed\n" and report.problems == 2
}

test "accents and then ornaments are counted, if the show has any" {
  stage = bear()
  var report = Report.new(stage)
  report.count(:ornament, :left_out(:short_of_air))
  expect report.totals() == "Gestures: 1 short of air\nOrnaments: 0 of 1 on the beat\n"
  report.count(:accent, :on_beat(Trip { open: 1 }))
  report.count(:accent, :off_beat(Trip { open: 1 }))
  expect report.totals().lines()[1..]
    == ["Accents: 1 of 2 on the beat", "Ornaments: 0 of 1 on the beat"]
}

test "a tape has 48 KB for up to five hours, and then more in proportion" {
  expect tape_size(1_800_000, 49_152) == "Tape: 5:00:00.00 long, in 49,152 bytes\n"
  expect tape_size(1_800_000, 49_153).ends_with("bytes, which is over its budget of 49,152\n")
  expect not tape_size(0, 21).contains("over") and not tape_size(1_800_100, 49_154).contains("over")
  expect tape_size(1_800_100, 70_073)
    == "Tape: 5:00:01.00 long, in 70,073 bytes, which is over its budget of 49,154\n"
}
