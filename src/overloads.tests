// Records generated shows that run short of air, and checks the reason for each gesture that's left
// out.
import crc
import ./landings { landed }
import ./reasons
import ./recorder { Recording, record }
import ./samples { RankedStyle, Style, down_to, random_overload }
import ./script { Rank, Script }
import ./shortages
import ./stage { Stage }

// A show with ranks is also checked without its lower ones.
fn expect_true_refusals(seed: Int, style: Style) {
  (stage, script) = random_overload(seed, style)
  is_plain = style is :plain | :plain_with_any_air
  for rank in Rank.all {
    if is_plain and rank != :plain { continue }
    show = down_to(rank, script)
    Recording { tape, slots } = record(stage, show)
    reasons.expect_true_reasons(stage, show.gestures, slots)
    if is_plain { shortages.expect_script_asks_too_much(stage, show, slots) }
    shortages.expect_no_air_to_spare(stage, show.gestures, slots, tape)
    shortages.expect_none_could_join(stage, show.gestures, slots, tape)
  }
}

test "a gesture is only short of air if the tape that was made has none to spare" (seed: u32) {
  expect_true_refusals(seed, :plain)
}

test "whatever the ranks and the air, each reason is true" (seed: u32, style: RankedStyle) {
  expect_true_refusals(seed, style)
}

// A show that the recorder or a check once got wrong, and that's too rare to be drawn by chance.
data Kept { style: Style, seed: Int, checksum: u32 }

const kept_shows: List<Kept> = [
  // The shortage comes from the stroke that ends a long hold.
  Kept { style: :plain, seed: 1_003_353, checksum: 0x9088558d },

  // The shortage comes from a gesture that then loses its place.
  Kept { style: :plain, seed: 1_028_449, checksum: 0xb1d45117 },
  Kept { style: :plain, seed: 3_011_490, checksum: 0xc8713ce7 },

  // The shortage comes from a limb that's slow to get home.
  Kept { style: :plain, seed: 3_049_988, checksum: 0x38474aa8 },

  // There's air for a gesture, though rehearsals with it would swing back and forth.
  Kept { style: :plain_with_any_air, seed: 135_277, checksum: 0xa7ac19e4 },
  Kept { style: :plain_with_any_air, seed: 176_439, checksum: 0x43bafd5f },
  Kept { style: :plain_with_any_air, seed: 189_408, checksum: 0x4be005d4 },
  Kept { style: :plain_with_any_air, seed: 199_934, checksum: 0xd102d75f },
  Kept { style: :plain, seed: 176_530, checksum: 0xf3ab0ed3 },
  Kept { style: :plain, seed: 186_075, checksum: 0x92c4737e },
  Kept { style: :groove, seed: 105_692, checksum: 0xdec249f7 },
  Kept { style: :groove, seed: 151_968, checksum: 0xf685134e },
  Kept { style: :ranked, seed: 169_763, checksum: 0x395eee59 },

  // There's air for a lower rank, though new timings for the higher ones would swing.
  Kept { style: :groove, seed: 2_000_721, checksum: 0x2c534049 },
  Kept { style: :ranked, seed: 1_000_262, checksum: 0x31ddac07 },

  // There's air for a lower rank, though the higher ones were timed for a sag that's gone.
  Kept { style: :groove, seed: 107, checksum: 0x3ff41203 },
  Kept { style: :groove, seed: 565, checksum: 0xa6f17f63 },
  Kept { style: :groove, seed: 3_004_957, checksum: 0x1d769899 },
  Kept { style: :ranked, seed: 2_002_243, checksum: 0x382ca9d1 },
  Kept { style: :ranked, seed: 3_046_859, checksum: 0x41736c74 },

  // A gesture that saves air can join the tape as it is, though new timings would swing.
  Kept { style: :plain, seed: 7737, checksum: 0x81996a3a },
  Kept { style: :plain, seed: 10_991, checksum: 0x3593c91d },
  Kept { style: :plain, seed: 37_730, checksum: 0xedb798d6 },
  Kept { style: :groove, seed: 5230, checksum: 0x451fadb3 },
  Kept { style: :groove, seed: 10_218, checksum: 0x6ad8db2f },
  Kept { style: :groove, seed: 21_752, checksum: 0x0c294988 },
  Kept { style: :groove, seed: 37_166, checksum: 0x0fc989ac },

  // A gesture can join because it lifts a sag altogether, though the others then need new timings.
  Kept { style: :groove, seed: 3620, checksum: 0xc56fd91e },
  Kept { style: :groove, seed: 6626, checksum: 0xa35a2931 },
  Kept { style: :groove, seed: 40_552, checksum: 0xdaafa5de },
  Kept { style: :groove, seed: 148_720, checksum: 0x85dfc726 },

  // A gesture has to stay out, because the one in its place is keeping a support out.
  Kept { style: :plain, seed: 4895, checksum: 0x7e96906c },
  Kept { style: :plain, seed: 82_761, checksum: 0x19541cb2 },
  Kept { style: :groove, seed: 17_664, checksum: 0x1d2f87aa },
  Kept { style: :groove, seed: 28_590, checksum: 0x2313d83e },
  Kept { style: :groove, seed: 32_446, checksum: 0x27199aa8 },
]

// The interlock holds back one of its accents in the last rehearsal, and it still lands.
const held_back = Kept { style: :groove, seed: 4538, checksum: 0xba29129c }

test "each reason is true of the shows that once went wrong" {
  kept = each(kept_shows)
  expect_true_refusals(kept.seed, kept.style)
}

test "a gesture that the interlock held back in rehearsal is booked for when it really opens" {
  (stage, script) = random_overload(held_back.seed, held_back.style)
  show = down_to(:accent, script)
  expect not landed(stage, show, record(stage, show)).is_empty()
}

// If this fails, a generator in samples.tests has changed, and the seeds no longer test anything.
test "each seed still draws the show that it was kept for" {
  for kept in kept_shows + [held_back] {
    (stage, script) = random_overload(kept.seed, kept.style)
    expect checksum_of(stage, script) == kept.checksum
  }
}

fn checksum_of(stage: Stage, script: Script) -> u32 {
  limbs = stage.limbs.map(limb => (limb.out, limb.back, limb.hose, limb.air))
  clashes = stage.clashes.map(clash => (clash.first.limb, clash.second.limb, clash.second.is_out))
  gestures = script.gestures.map(each => (each.limb, each.beat, each.release, Int(each.rank)))
  air = (stage.air.tank, stage.air.compressor)
  crc.crc32(0, "{air} {limbs} {clashes} {gestures} {script.length}")
}
