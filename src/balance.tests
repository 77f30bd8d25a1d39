import ./samples
import ./stock

type SmallCount = Int where 1 <= it <= 4
type Offset = Int where 0 <= it <= 50

// Returns the capacities in each group of the arranged pack, in order.
fn arranged(
  capacities: [Int],
  series: SmallCount,
  parallel: SmallCount,
  spread: Int,
) -> List<List<Int>>? {
  cells = capacities.map(capacity => samples.cell(capacity))
  candidates = List.filled_by(cells.size, index => readings.reading_of(index, cells))
  design = Design { ..samples.design(series, parallel), group_spread: stock.Mah(spread) }
  pack = try arrange(candidates, design)
  expect Set.of(pack.groups.flatten()).size == series * parallel
  pack.groups.map(group => group.map(index => capacities[index]).sorted()).sorted()
}

test "pairs the strong cells with the weak" {
  expect arranged([1, 2, 3, 4, 5, 6], 3, 2, 0) == [[1, 6], [2, 5], [3, 4]]
}

test "keeps swapping once it's within the spread" {
  expect arranged([1, 2, 3, 4, 5, 9], 2, 3, 100) == [[1, 2, 9], [3, 4, 5]]
}

test "gives up on cells that can't be balanced" {
  expect arranged([10, 10, 10, 21], 2, 2, 10) is none
}

test "takes a spare only when it has to" {
  expect arranged([10, 10, 10, 21, 12], 2, 2, 11) == [[10, 10], [10, 21]]
  expect arranged([10, 10, 10, 21, 12], 2, 2, 10) == [[10, 10], [10, 12]]
}

test "a pack has its shape and is within its spread" (
  offsets: [Offset; 20],
  series: SmallCount,
  parallel: SmallCount,
  spread: Offset,
) {
  groups = arranged(offsets, series, parallel, spread) else return
  expect groups.size == series and groups.all(group => group.size == parallel)
  expect groups.all(a => groups.all(b => a.sum() - b.sum() <= spread))
}

// The least spread of two groups of four, found by trying every way to split the cells.
fn least_spread(capacities: [Int; 8]) -> Int {
  var least = capacities.sum()
  for chosen in 0..256 {
    var size = 0, total = 0
    for at, capacity in capacities {
      if (chosen >> at) % 2 == 1 {
        size += 1
        total += capacity
      }
    }

    if size == 4 { least = min(least, (capacities.sum() - 2 * total).abs()) }
  }

  least
}

test "finds the very best split of a thousand small packs" {
  var rng = random.new(7), misses = 0
  for _ in 0..1000 {
    var capacities = [0; 8]
    for edit capacity in capacities { capacity = rng.between(2500, 2550) }
    if arranged(capacities, 2, 4, least_spread(capacities)) is none { misses += 1 }
  }

  expect misses == 0
}
