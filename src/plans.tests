import ./samples { cell }

// The first four cells make a pack that's right on all three spreads of the sample design.
fn sample_cells() -> List<Cell> {
  [
    cell(2500, 20),
    cell(2550, 24),
    cell(2520),
    cell(2520),
    cell(2520),
    cell(2520),
    cell(2520),
    cell(2520),
  ]
}

fn is_approved(
  packs: [List<List<CellIndex>>],
  cells: [Cell] = sample_cells(),
  quantity: Size = 2,
) -> Bool {
  order = Order {
    design: samples.design(2, 2, quantity),
    packs: packs.map(groups => Pack { groups }),
  }

  approve(cells, [order]) is not none
}

fn is_approved_with(index: CellIndex, replacement: Cell) -> Bool {
  var cells = sample_cells()
  cells[index] = replacement
  is_approved([[[0, 1], [2, 3]]], cells)
}

test "packs right on their limits are approved, and so is an order left short" {
  expect is_approved([[[0, 1], [2, 3]], [[4, 5], [6, 7]]])
  expect is_approved([])
}

test "a cell used twice is refused, in one group, one pack, one order or two" {
  expect not is_approved([[[2, 2], [3, 4]]])
  expect not is_approved([[[2, 3], [3, 4]]])
  expect not is_approved([[[0, 1], [2, 3]], [[4, 5], [6, 3]]])
  order = Order { design: samples.design(1, 1), packs: [Pack { groups: [[0]] }] }
  expect approve(sample_cells(), [order, order]) is none
}

test "a wrong shape, a missing cell or an extra pack is refused" {
  expect not is_approved([[[2, 3]]])
  expect not is_approved([[[2, 3, 4], [5, 6, 7]]])
  expect not is_approved([[[2, 3], [4, 8]]])
  expect not is_approved([[[0, 1], [2, 3]], [[4, 5], [6, 7]]], quantity: 1)
}

test "a quarantined cell is refused" {
  expect not is_approved_with(2, Cell { ..cell(2520), is_quarantined: true })
}

test "a thousandth over any spread is refused" {
  expect not is_approved_with(0, Cell { ..cell(2500), capacity: 2499.999 })
  expect not is_approved_with(1, Cell { ..cell(2550), resistance: 24.001 })
  expect not is_approved_with(2, Cell { ..cell(2520), capacity: 2519.999 })
}

fn is_approved_beside(recorded: [(Number, State)], cells: [Cell] = sample_cells()) -> Bool {
  order = Order {
    design: samples.design(2, 2, quantity: 3),
    recorded: recorded.map(((number, state)) => Recorded { number, state }),
    packs: [Pack { groups: [[4, 5], [6, 7]] }],
  }

  approve(cells, [order]) is not none
}

test "recorded packs count toward the quantity, and share no cell or number" {
  gone = State.shipped([["a", "b"], ["c", "d"]])
  intact = State.intact(Pack { groups: [[0, 1], [2, 3]] })
  expect is_approved_beside([(1, gone), (5, intact)])
  expect not is_approved_beside([(1, gone), (2, gone), (5, intact)])
  expect not is_approved_beside([(5, gone), (each(4, 5), intact)])
  expect not is_approved_beside([(1, :intact(Pack { groups: [[0, 1], [2, 4]] }))])
  expect not is_approved_beside([(1, :held(Pack { groups: [[0, 2], [1, 4]] }))])
}

test "a dismantled pack doesn't count toward the quantity, but keeps its number" {
  gone = State.shipped([["a", "b"], ["c", "d"]])
  expect is_approved_beside([(1, gone), (2, :dismantled), (3, gone)])
  expect not is_approved_beside([(1, gone), (1, :dismantled)])
}

test "a recorded pack is on hold just when it breaks a rule" {
  level = Pack { groups: [[0, 1], [2, 3]] }
  uneven = Pack { groups: [[0, 2], [1, 3]] }
  expect is_approved_beside([(1, :held(uneven))])
  expect not is_approved_beside([(1, :intact(uneven))])
  expect not is_approved_beside([(1, :held(level))])
}

test "a repair keeps a new pack's rules, and moves only cells that have failed" {
  cells = sample_cells() + [Cell { ..cell(2520), is_quarantined: true }, cell(2519)]
  was = Pack { groups: [[0, 1], [2, 8]] }
  now = Pack { groups: [[0, 1], [2, 3]] }
  expect is_approved_beside([(1, :repaired(was, now))], cells)
  wrong = each(
    was,
    Pack { groups: [[0, 1], [2, 9]] },
    Pack { groups: [[0, 1], [2, 4]] },
    Pack { groups: [[0, 1], [3, 2]] },
  )
  expect not is_approved_beside([(1, :repaired(was, wrong))], cells)
  expect not is_approved_beside([(1, :repaired(Pack { groups: [[0, 1], [2, 9]] }, now))], cells)
}
