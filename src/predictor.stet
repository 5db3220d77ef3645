// Predicts the bits of a number from what has followed the same contexts before.
//
// Each context has a slot that counts how that bit has turned out. The slots' opinions are added up
// as log odds, with weights that are learned along the way. It's all done in integers, so a tape
// reads the same on every machine.
part proofs/predictor

import ./bit_coder { Bits, Chance, Decoder, Encoder }

pub const context_count = 10

// A hash of each thing that might help to predict a number.
pub type Contexts = [u64; context_count]

// A number that can be coded, which has at most `max_width` bits.
pub type Number = Int where 0 <= it < 1 << max_width

const max_width = 24
const table_bits = 20

// Log odds are counted in 256ths, from -max_odds to max_odds.
const max_odds = 2815
type Odds = Int where -max_odds <= it <= max_odds
const chance_of_odds: List<Chance> = chances()

const odds_of_chance: List<Odds> = List.filled_by(4096, sixteenth => {
  min(chance_of_odds.partition_point(chance => chance < 16 * sixteenth + 8) - max_odds, max_odds)
})

// The logistic curve. It uses no `exp`, whose last digit might differ between releases.
fn chances() -> List<Chance> {
  var upper = List<Chance>(), odds = 1.0
  for _ in 0..=max_odds {
    upper.push((65_536.0 * odds / (1.0 + odds)).to_int_clamped(1, 65_535))
    odds *= 1.003913889  // This is e to the power of 1/256.
  }

  upper[1..].reversed().map(chance => 65_536 - chance) + upper
}

// `check` is more of the hash, which tells apart the contexts that share a slot.
data Slot { chance: u16 = 32_768, count: u8 = 0, check: u8 = 0 }

// A slot that has seen this many bits begins to forget the oldest.
const max_count = 20

// A slot's weight depends on its context, and on how much it has seen.
const trust_levels = 6
const weights_per_set = context_count * trust_levels
const unit_weight = 1 << 16
const max_weight = 16 * unit_weight
const learning_damper = 32_768

type Weight = Int where -max_weight <= it <= max_weight

pub type Predictor { slots: List<Slot>, weights: List<Weight> }
  where slots.size == 1 << table_bits and weights.size == weight_count

// Each kind of number has three sets of weights: for its width, its high bits and its lowest two.
pub type Kind = period | pulse_width
type WeightSet = Int where 0 <= it < set_count

const set_count: Int = 3 * Kind.all.size
const weight_count = set_count * weights_per_set

pub fn Predictor.new() -> Predictor {
  Predictor {
    slots: List.filled(1 << table_bits, Slot {}),
    weights: List.filled(weight_count, unit_weight / 5),
  }
}

pub fn mix_hash(hash: u64, value: Int) -> u64 {
  mixed = (hash ^ u64.wrap(value)) *% 0x9e37_79b9_7f4a_7c15
  mixed ^ (mixed >> 29)
}

// Asks for one bit of a number. `id` says which.
pub data Question { set: WeightSet, id: Int }

// A number's width comes first, in unary, and then the bits below its highest.
fn is_wider_than(kind: Kind, width: Int) -> Question { Question { set: 3 * Int(kind), id: width } }

// `above` is the bits that are known so far.
fn digit_at(kind: Kind, place: Int, width: u8, above: Number) -> Question {
  Question { set: 3 * Int(kind) + if place < 2 { 2 } else { 1 }, id: 32 * above + width }
}

pub fn Predictor.write(
  edit self,
  kind: Kind,
  contexts: Contexts,
  number: Number,
  edit encoder: Encoder,
) {
  claim every rest: Answers {
    encoder.output(@bits(rest))
      == (old encoder).output((old self).bits(spelling(kind, contexts, number, rest)))
  }

  width = u64(number).bit_width()
  for known in 0..min(width + 1, max_width) {
    invariant every rest: Answers {
      encoder.output(@bits(from_width(kind, contexts, number, known, rest)))
        == (old encoder).output((old self).bits(spelling(kind, contexts, number, rest)))
    }

    @write_bit(is_wider_than(kind, known), contexts, width > known, edit encoder)
  }

  for place in reverse 0..max(width - 1, 0) {
    invariant every rest: Answers {
      encoder.output(@bits(digits(kind, contexts, number, place, rest)))
        == (old encoder).output((old self).bits(spelling(kind, contexts, number, rest)))
    }

    question = digit_at(kind, place, u8(width), number >> (place + 1))
    @write_bit(question, contexts, (number >> place) & 1 == 1, edit encoder)
  }
}

pub fn Predictor.read(edit self, kind: Kind, contexts: Contexts, edit decoder: Decoder) -> Number {
  claim every number: Number {
    every rest: Answers {
      if (old decoder).holds((old self).bits(spelling(kind, contexts, number, rest))) {
        succeeds and result == number and decoder.holds(@bits(rest))
      }
    }
  }

  var width = 0
  while width < max_width {
    invariant every number: Number {
      every rest: Answers {
        if (old decoder).holds((old self).bits(spelling(kind, contexts, number, rest))) {
          width <= width_of(number)
            and decoder.holds(@bits(from_width(kind, contexts, number, width, rest)))
        }
      }
    }

    if not @read_bit(is_wider_than(kind, width), contexts, edit decoder) { break }
    width += 1
  }

  if width == 0 { return 0 }
  var value = 1
  for place in reverse 0..width - 1 {
    invariant 1 <= value < 1 << (width - place)
    invariant every number: Number {
      every rest: Answers {
        if (old decoder).holds((old self).bits(spelling(kind, contexts, number, rest))) {
          width == width_of(number)
            and value == number >> place
            and decoder.holds(@bits(digits(kind, contexts, number, place, rest)))
        }
      }
    }

    value =
      2 * value + Int(@read_bit(digit_at(kind, place, u8(width), value), contexts, edit decoder))
  }

  value
}

fn Predictor.write_bit(
  edit self,
  question: Question,
  contexts: Contexts,
  bit: Bool,
  edit encoder: Encoder,
) {
  claim every rest: Answers {
    encoder.output(@bits(rest))
      == (old encoder).output((old self).bits(:next(question, contexts, bit, rest)))
  }

  guess = @guess(question, contexts)
  encoder.put(guess.chance, bit)
  @learn(guess, bit)
}

fn Predictor.read_bit(
  edit self,
  question: Question,
  contexts: Contexts,
  edit decoder: Decoder,
) -> Bool {
  claim every answers: Answers {
    if (old decoder).holds((old self).bits(answers))
        and answers is :next(asked, given, bit, rest)
        and asked == question
        and given == contexts {
      succeeds and result == bit and decoder.holds(@bits(rest))
    }
  }

  guess = @guess(question, contexts)
  bit = decoder.get(guess.chance)
  @learn(guess, bit)
  bit
}

// A bit's chance of being 1, and the opinions that it came from.
data Guess { chance: Chance, opinions: [Opinion; context_count] }
data Opinion { slot_at: SlotId = 0, weight_at: WeightId = 0, odds: Odds = 0 }
type SlotId = Int where 0 <= it < 1 << table_bits
type WeightId = Int where 0 <= it < weight_count

fn Predictor.guess(edit self, question: Question, contexts: Contexts) -> Guess {
  claim never panics

  var opinions = [Opinion {}; context_count], total = 0
  for index, context in contexts {
    hash = mix_hash(context, question.id)
    slot_at = Int(hash >> (64 - table_bits))
    edit slot = @slots[slot_at]
    if slot.check != u8.wrap(hash) { slot = Slot { check: u8.wrap(hash) } }

    trust = min(u64(slot.count).bit_width(), trust_levels - 1)
    weight_at = question.set * weights_per_set + index * trust_levels + trust
    odds = odds_of_chance[slot.chance / 16]
    opinions[index] = Opinion { slot_at, weight_at, odds }
    total += @weights[weight_at] * odds
  }

  chance = chance_of_odds[(total / unit_weight).clamp(-max_odds, max_odds) + max_odds]
  Guess { chance, opinions }
}

fn Predictor.learn(edit self, guess: Guess, bit: Bool) {
  claim never panics

  target: u16 = if bit { 65_535 } else { 0 }
  for Opinion { slot_at, weight_at, odds } in guess.opinions {
    edit weight = @weights[weight_at]
    weight = (weight + (Int(target) - guess.chance) * odds / learning_damper).clamp(
      -max_weight,
      max_weight,
    )
    @slots[slot_at].learn(target)
  }
}

fn Slot.learn(edit self, target: u16) {
  @chance = u16(Int(@chance) + 2 * (Int(target) - @chance) / (2 * Int(@count) + 3))
  if @count < max_count { @count += 1 }
}
