// Predicts the bits of a number from what has followed the same contexts before.
//
// Each context has a slot that counts how that bit has turned out. The slots' opinions are added up
// as log odds, with weights that are learned along the way. It's all done in integers, so a tape
// reads the same on every machine.
import ./bit_coder { Chance }

pub const context_count = 10

// A hash of each thing that might help to predict a number.
pub type Contexts = [u64; context_count]

// A number that can be coded, which has at most `max_width` bits.
pub type Number = Int where 0 <= it < 1 << max_width

const max_width = 24
const table_bits = 20

// Log odds are counted in 256ths, from -max_odds to max_odds.
const max_odds = 2815
const chance_of_odds: List<Int> = chances()

const odds_of_chance: List<Int> = List.filled_by(4096, sixteenth => {
  min(chance_of_odds.partition_point(chance => chance < 16 * sixteenth + 8) - max_odds, max_odds)
})

// The logistic curve. It uses no `exp`, whose last digit might differ between releases.
fn chances() -> List<Int> {
  var upper = List<Int>(), odds = 1.0
  for _ in 0..=max_odds {
    upper.push((65_536.0 * odds / (1.0 + odds)).to_int_clamped(1, 65_535))
    odds *= 1.003913889  // This is e to the power of 1/256.
  }

  upper[1..].reversed().map(chance => 65_536 - chance) + upper
}

// `check` is more of the hash, which tells apart the contexts that share a slot.
data Slot { chance: u16 = 32_768, count: u8 = 0, check: u8 = 0 }

// A slot that has seen this many bits begins to forget the oldest.
const max_count = 20

// A slot's weight depends on its context, and on how much it has seen.
const trust_levels = 6
const weights_per_set = context_count * trust_levels
const unit_weight = 1 << 16
const max_weight = 16 * unit_weight
const learning_damper = 32_768

pub type Predictor { slots: List<Slot>, weights: List<Int> }

// Each kind of number has three sets of weights: for its width, its high bits and its lowest two.
pub type Kind = period | pulse_width

pub fn Predictor.new() -> Predictor {
  Predictor {
    slots: List.filled(1 << table_bits, Slot {}),
    weights: List.filled(Kind.all.size * 3 * weights_per_set, unit_weight / 5),
  }
}

pub fn mix_hash(hash: u64, value: Int) -> u64 {
  mixed = (hash ^ u64.wrap(value)) *% 0x9e37_79b9_7f4a_7c15
  mixed ^ (mixed >> 29)
}

// Writes or reads a number, so that the two can't drift apart. `code` gets each bit's chance and
// that bit of `number`, and returns the real bit. A reader passes any number, and ignores its bits.
//
// The number's width comes first, in unary, and then the bits below its highest.
pub fn Predictor.code<E>(
  edit self,
  kind: Kind,
  contexts: Contexts,
  number: Number,
  code: fn(Chance, Bool) -> Bool fails E,
) -> Number fails E {
  known_width = u64(number).bit_width()
  var width = 0
  while width < max_width and @code_bit(3 * Int(kind), contexts, width, known_width > width, code) {
    width += 1
  }

  if width == 0 { return 0 }
  var value = 1
  for place in reverse 0..width - 1 {
    set = 3 * Int(kind) + if place < 2 { 2 } else { 1 }
    bit = @code_bit(set, contexts, 32 * value + width, (number >> place) & 1 == 1, code)
    value = 2 * value + Int(bit)
  }

  value
}

// `question` says which bit of which number this is.
fn Predictor.code_bit<E>(
  edit self,
  set: Int,
  contexts: Contexts,
  question: Int,
  known: Bool,
  code: fn(Chance, Bool) -> Bool fails E,
) -> Bool fails E {
  var slot_at = [0; context_count], weight_at = [0; context_count], odds = [0; context_count]
  var total = 0
  for index, context in contexts {
    hash = mix_hash(context, question)
    slot_at[index] = Int(hash >> (64 - table_bits))
    edit slot = @slots[slot_at[index]]
    if slot.check != u8.wrap(hash) { slot = Slot { check: u8.wrap(hash) } }

    trust = min(u64(slot.count).bit_width(), trust_levels - 1)
    weight_at[index] = set * weights_per_set + index * trust_levels + trust
    odds[index] = odds_of_chance[slot.chance / 16]
    total += @weights[weight_at[index]] * odds[index]
  }

  chance = chance_of_odds[(total / unit_weight).clamp(-max_odds, max_odds) + max_odds]
  bit = code(chance, known)

  target = if bit { 65_535 } else { 0 }
  for index in 0..context_count {
    edit weight = @weights[weight_at[index]]
    weight =
      (weight + (target - chance) * odds[index] / learning_damper).clamp(-max_weight, max_weight)
    @slots[slot_at[index]].learn(target)
  }

  bit
}

fn Slot.learn(edit self, target: Int) {
  @chance = u16(Int(@chance) + 2 * (target - @chance) / (2 * Int(@count) + 3))
  if @count < max_count { @count += 1 }
}
