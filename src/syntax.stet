// What stage files and scripts have in common: lines of words, comments, and amounts with units.
import ./frames

// What's wrong with a file, and on which line, if it's the fault of one.
pub data Mistake { line: Int?, message: Text }

pub data Line { number: Int, words: List<Str> }

// Returns the lines that have any words. A comment runs from a # to the end of its line, which
// is an LF, a CR or both.
pub fn lines(text: Str) -> List<Line> {
  var found = List<Line>()
  all_lines = text.trim_prefix("\u{feff}").lines().flat_map(line => line.split('\r').list())
  for index, line in all_lines {
    words = line.cut('#').0.words().list()
    if not words.is_empty() { found.push(Line { number: index + 1, words }) }
  }

  found
}

pub fn Line.mistake(self, message: Str) -> Mistake { Mistake { line: @number, message } }

// Reads a whole number that's followed by its unit, such as 120bpm.
pub fn Line.amount(self, word: Str, unit: Str, low: Int, high: Int) -> Int {
  claim if succeeds { low <= result <= high }

  if number_before(word, unit) is some(number) and low <= number <= high { return number }
  fail @mistake("expected {low}{unit} to {high}{unit}, but found \"{word}\"")
}

// Reads a length of time, such as 80ms, 4s or 15m.
pub fn Line.duration(self, word: Str, low: Duration, high: Duration) -> Duration {
  for (unit, length) in [("ms", 1ms), ("s", 1s), ("m", 1m)] {
    if number_before(word, unit) is some(count) and low <= length * count <= high {
      return length * count
    }
  }

  fail @mistake("expected a time from {low} to {high}, in whole ms, s or m, but found \"{word}\"")
}

// Reads a length of time, and rounds it up to whole frames.
pub fn Line.whole_frames(self, word: Str, low: Duration, high: Duration) -> Int {
  @duration(word, low, high).ms().ceil_div(frames.ms_each)
}

fn number_before(word: Str, unit: Str) -> Int? {
  digits = try word.strip_suffix(unit)
  Int.of(try digits.to_u64())
}

test "comments and blank lines are skipped, but still counted" {
  expect lines("\u{feff}# hello\n\n a\tb # c\r\n") == [Line { number: 3, words: ["a", "b"] }]
}

test "each line is read by itself, however the lines end" (choices: List<(u8, u8)>) {
  var text = "", expected = List<Line>()
  for at, (content, ending) in choices {
    text += ["a b", "a b # c", "# c", " "][content % 4] + ["\n", "\r\n", "\r"][ending % 3]
    if content % 4 < 2 { expected.push(Line { number: at + 1, words: ["a", "b"] }) }
  }

  expect lines(text) == expected
}

test "a time is rounded up to whole frames" {
  line = Line { number: 1, words: [] }
  expect ["0ms", "1ms", "10ms", "95ms", "4s", "2m"].map(word => line.whole_frames(word, 0s, 2m))
    == [0, 1, 1, 10, 400, 12_000]
  wrong = each("3m", "4", "ms", "-1s", "1.5s", "9223372036854775807m", "99999999999999999999s")
  expect line.whole_frames(wrong, 0s, 2m) fails Mistake { line: some(1), .. }
}
