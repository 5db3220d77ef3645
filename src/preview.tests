import ./samples { arm, bear, head }
import ./tape { Pulse }

// The arm's trip is from frame 10 to 73, and it's fully down from 23 to 50.
fn one_hit() -> Preview {
  Preview.new(bear(), Tape { length: 100, tracks: [[Pulse { open: 10, close: 50 }], [], []] })
}

test "a limb is clear of its out pose only between its trips" {
  preview = one_hit()
  down = Pose { limb: arm, is_out: true }
  expect preview.keeps_clear_of(down, 0, 10) and not preview.keeps_clear_of(down, 0, 11)
  expect preview.keeps_clear_of(down, 73, 100) and not preview.keeps_clear_of(down, 72, 100)
}

test "a limb is clear of its rest pose only while it's fully out" {
  preview = one_hit()
  up = Pose { limb: arm, is_out: false }
  expect preview.keeps_clear_of(up, 23, 50)
  expect not preview.keeps_clear_of(up, 22, 50) and not preview.keeps_clear_of(up, 23, 51)
  expect not preview.keeps_clear_of(Pose { limb: head, is_out: false }, 23, 50)
}
