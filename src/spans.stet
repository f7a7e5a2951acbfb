// Finds the least and the most of any run of numbers in a list, without reading through the run.

// This is a sparse table. Level k has the least and the most of each run of 2^k numbers.
pub type Spans { levels: List<List<(F64, F64)>> }

pub fn Spans.new(numbers: [F64]) -> Spans {
  var levels: List<List<(F64, F64)>> = [numbers.map(number => (number, number))], half = 1
  while 2 * half <= numbers.size {
    runs = levels[levels.size - 1]
    doubled = List.filled_by(runs.size - half, at => joined(runs[at], runs[at + half]))
    levels.push(doubled)
    half *= 2
  }

  Spans { levels }
}

// The least and the most of `numbers[from..to]`, which two runs of one level cover between them.
pub fn Spans.range(self, from: Size, to: Size) -> (F64, F64) {
  require from < to

  level = (to - from).bit_width() - 1
  joined(@levels[level][from], @levels[level][to - (1 << level)])
}

pub fn joined(one: (F64, F64), other: (F64, F64)) -> (F64, F64) {
  (min(one.0, other.0), max(one.1, other.1))
}

test "every run has the least and the most that reading through it gives" (drawn: List<i8>) {
  numbers = drawn.map(number => F64(number))
  spans = Spans(numbers)
  for from in 0..drawn.size {
    for to in from + 1..=drawn.size {
      (least, most) = spans.range(from, to)
      expect drawn[from..to].min().map(number => F64(number)) == least
      expect drawn[from..to].max().map(number => F64(number)) == most
    }
  }
}
