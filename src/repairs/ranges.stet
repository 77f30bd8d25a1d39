// The lowest and the highest of the values that a replacement has to be close to.

pub data Range { low: Int, high: Int }

pub fn range_of(values: [Int]) -> Range? {
  claim if result is some(range) { values.has(range.low) and values.has(range.high) }

  Range { low: try values.min(), high: try values.max() }
}

pub fn spread_with(others: Range?, value: Int) -> Int {
  range = others else return 0
  max(range.high, value) - min(range.low, value)
}
