part of predictor

// The bits that are still to come, each with what it answers.
pub spec type Answers = end | next(Question, Contexts, Bool, Answers)

// The same bits, with the chances that this predictor would give them as it learns.
pub spec fn Predictor.bits(self, answers: Answers) -> Bits {
  decreases count(answers)

  :next(question, contexts, bit, rest) = answers else return :end
  (guess, guessed) = after_guess(self, question, contexts)
  :next(guess.chance, bit, after_learning(guessed, guess, bit).bits(rest))
}

spec fn count(answers: Answers) -> Int {
  claim result >= 0

  if answers is :next(_, _, _, rest) { 1 + count(rest) } else { 0 }
}

fn after_guess(predictor: Predictor, question: Question, contexts: Contexts) -> (Guess, Predictor) {
  var changed = copy predictor
  guess = changed.guess(question, contexts)
  (guess, changed)
}

fn after_learning(predictor: Predictor, guess: Guess, bit: Bool) -> Predictor {
  var changed = copy predictor
  changed.learn(guess, bit)
  changed
}

// A number's answers, followed by `rest`.
pub spec fn spelling(kind: Kind, contexts: Contexts, number: Number, rest: Answers) -> Answers {
  from_width(kind, contexts, number, 0, rest)
}

spec fn width_of(number: Number) -> Int {
  claim 0 <= result <= max_width

  u64(number).bit_width()
}

// The part of the spelling that's left once the number is known to be at least this wide.
spec fn from_width(
  kind: Kind,
  contexts: Contexts,
  number: Number,
  known: Int,
  rest: Answers,
) -> Answers {
  require known >= 0
  decreases max_width - known

  width = width_of(number)
  if known > width or known >= max_width {
    return digits(kind, contexts, number, max(width - 1, 0), rest)
  }

  :next(
    is_wider_than(kind, known),
    contexts,
    width > known,
    from_width(kind, contexts, number, known + 1, rest),
  )
}

// The number's lowest `left` bits, highest first.
spec fn digits(
  kind: Kind,
  contexts: Contexts,
  number: Number,
  left: Int,
  rest: Answers,
) -> Answers {
  require 0 <= left <= max_width

  if left == 0 { return rest }
  question = digit_at(kind, left - 1, u8(width_of(number)), number >> left)
  :next(
    question,
    contexts,
    (number >> (left - 1)) & 1 == 1,
    digits(kind, contexts, number, left - 1, rest),
  )
}
