import ./planner
import ./samples { cell, design }

test "room is made for part of an order that's too large to try each quantity" {
  // Each lot makes two strings and one square, but only if the square gets the older cells.
  lots = List
    .filled_by(5, at => 2100 + 200 * at)
    .flat_map(low => List.filled(4, cell(low + 100)) + List.filled(6, cell(low, age_rank: 1)))
  cells = lots + List.filled(retry_budget, cell(0))
  wanted = [design(3, 1, quantity: 10), design(2, 2, quantity: each(5, 10, 1000))]
  plan = planner.make_plan(cells, plans.orders_for(wanted))
  expect plan.orders.map(order => order.packs.size) == [10, 5]
}
