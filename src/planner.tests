import ./plans { CellIndex }
import ./samples { cell, design }

// Returns the positions of the cells that each design gets.
fn chosen(cells: [Cell], wanted: [Design]) -> List<List<CellIndex>> {
  make_plan(cells, wanted).orders.map(order => plans.used_cells([order]).sorted())
}

test "older cells go first, though newer ones match better" {
  cells = [cell(2500, age_rank: 1), cell(2500, age_rank: 1), cell(2510), cell(2518)]
  expect chosen(cells, [design(2, 1)]) == [[2, 3]]
}

test "newer cells make up the number" {
  cells = [cell(2500, age_rank: 2), cell(2500, age_rank: 1), cell(2500)]
  expect chosen(cells, [design(2, 1)]) == [[1, 2]]
}

test "pairing the closest cells would strand the two at the ends" {
  cells = [cell(2510), cell(2511), cell(2500), cell(2521)]
  expect chosen(cells, [design(2, 1, quantity: 2)]) == [[0, 1, 2, 3]]
}

test "a quarantined cell isn't used to fill an order" {
  expect chosen([cell(2500), Cell { ..cell(2500), is_quarantined: true }], [design(2, 1)]) == [[]]
}

test "the design that's listed first gets scarce cells" {
  expect chosen(List.filled(3, cell(2500)), [design(2, 1), design(3, 1), design(1, 1)])
    == [[0, 1], [], [2]]
}

test "no cells, or no designs" {
  expect chosen([], [design(1, 1)]) == [[]]
  expect chosen([cell(2500)], []) == []
}
