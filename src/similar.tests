import ./samples

type Small = Int where 0 <= it <= 7

fn readings_at(points: [(Small, Small)]) -> List<Reading> {
  List.filled_by(points.size, index => Reading {
    index,
    capacity: points[index].0,
    resistance: points[index].1,
  })
}

test "cells have to be close in both capacity and resistance" {
  cells = readings_at([(0, 0), (2, 7), (5, 5), (3, 6), (4, 5), (3, 0)])
  found = largest_set(cells, Tolerance { capacity: 2, resistance: 2 })
  expect found.map(cell => cell.index) == [1, 3, 4]
}

test "matches a search of every window" (
  points: List<(Small, Small)>,
  capacity: Small,
  resistance: Small,
) {
  var most = 0
  for x in 0..8 {
    for y in 0..8 {
      most =
        max(most, points.count(((a, b)) => x <= a <= x + capacity and y <= b <= y + resistance))
    }
  }

  tolerance = Tolerance { capacity, resistance }
  found = largest_set(readings_at(points), tolerance)
  expect found.size == most
  expect found.all(a => found.all(b => tolerance.allows(a, b)))
}

test "groups of one cell are held to the group spread" {
  expect Tolerance.of(samples.design(4, 1)) == Tolerance { capacity: 10_000, resistance: 4000 }
  expect Tolerance.of(samples.design(4, 2)) == Tolerance { capacity: 50_000, resistance: 4000 }
}
