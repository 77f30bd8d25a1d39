import ./planner
import ./samples { cell, design }

test "the design that's listed first is the first to get more packs" {
  var orders = List.filled(2, Order { design: design(2, 1), packs: [] })
  add_packs_by_age(edit orders, List.filled(3, cell(2500)), first: 0, last: 1)
  expect orders.map(order => order.packs.size) == [1, 0]
}

test "each sequence finds two packs where the other three find one" {
  (sequence, offsets, age_ranks) = each(
    (Sequence.oldest, [5, 0, 30, 40, 25, 25, 50, 0], [0, 0, 0, 0, 0, 1, 1, 1]),
    (Sequence.unusual, [45, 50, 45, 20, 5, 60, 15, 45], [0, 0, 0, 1, 1, 0, 1, 1]),
    (Sequence.weakest, [50, 25, 65, 5, 60, 50, 55, 45], [0, 0, 1, 0, 1, 0, 1, 0]),
    (Sequence.strongest, [65, 20, 5, 45, 20, 10, 40, 35], [0, 0, 0, 1, 1, 0, 0, 1]),
  )
  cells = List.filled_by(8, at => cell(2500 + offsets[at], 20, age_ranks[at]))
  wanted = design(2, 2, quantity: 2)
  expect planner.make_plan(cells, [Order { design: wanted }]).orders[0].packs.size == 2

  // If this part fails because the search got better, the case needs harder stock.
  available = List.filled_by(8, index => readings.reading_of(index, cells))
  expect Sequence.all.filter(
    other => matching.make_packs(wanted, 2, queue_of(other, available, wanted, cells)).size == 2
  ) == [sequence]
}
