import ./samples { cell }

// Starts with a pack of the first four cells, and returns those that it ends with.
fn rotated(cells: [Cell]) -> List<CellIndex> {
  var orders: List<Order> = [
    Order { design: samples.design(2, 2), packs: [Pack { groups: [[0, 1], [2, 3]] }] },
  ]
  _ = use_older_cells(edit orders, cells)
  expect plans.approve(cells, orders) is not none
  plans.used_cells(orders).sorted()
}

fn packed() -> List<Cell> {
  [cell(2500, 20, 1), cell(2540, 24, 1), cell(2520, 22, 2), cell(2520, 22, 1)]
}

test "an older cell replaces the newest that it can" {
  expect rotated(packed() + [cell(2510, 22)]) == [0, 1, 3, 4]
  expect rotated(packed() + [cell(2509, 22)]) == [1, 2, 3, 4]
}

test "a cell that's unlike one other can only replace that one" {
  expect rotated(packed() + [cell(2530, 19)]) == [0, 2, 3, 4]
  expect rotated(packed() + [cell(2520, 19)]) == [0, 1, 2, 3]
}

test "a cell that's no older, or is quarantined, stays out" {
  expect rotated(packed() + [cell(2520, 22, 2)]) == [0, 1, 2, 3]
  expect rotated(packed() + [Cell { ..cell(2520, 22), is_quarantined: true }]) == [0, 1, 2, 3]
}

test "a pack is leveled again after a cell is replaced" {
  cells = [cell(2500), cell(2504, 20, 1), cell(2500), cell(2504), cell(2496)]
  var orders: List<Order> = [
    Order { design: samples.design(2, 2), packs: [Pack { groups: [[0, 1], [2, 3]] }] },
  ]
  expect use_older_cells(edit orders, cells)
  expect orders[0].packs[0].groups.map(group => group.sorted()).sorted() == [[0, 2], [3, 4]]
}
