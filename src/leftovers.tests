import ./plans { Pack }
import ./samples { cell, design }

fn reasons(cells: [Cell], order: Order) -> List<Reason> {
  plan = plans.approve(cells, [order]) else panic("the test's packs keep the rules")
  leftovers_of(plan).flat_map(leftover => leftover.reasons)
}

test "a filled order leaves cells that it refuses or doesn't need" {
  cells = [
    cell(2500),
    Cell { ..cell(1), is_quarantined: true },
    cell(1),
    cell(2500, 99),
    cell(2500),
  ]
  expect reasons(cells, Order { design: design(1, 1), packs: [Pack { groups: [[0]] }] })
    == [:refused(:quarantined), :refused(:low_capacity), :refused(:high_resistance), :not_needed]
}

test "a short order tells a lone cell from those that don't balance" {
  cells = [cell(2500), cell(2500), cell(2500), cell(2540), cell(2560)]
  expect reasons(cells, Order { design: design(2, 2), packs: [] })
    == [:unbalanced, :unbalanced, :unbalanced, :unbalanced, :too_few_similar]
}

test "packed and quarantined cells don't count as similar" {
  cells = [cell(2500), cell(2500), cell(2500), Cell { ..cell(2500), is_quarantined: true }]
  expect reasons(cells, Order { design: design(2, 1, 2), packs: [Pack { groups: [[0], [1]] }] })
    == [:too_few_similar, :refused(:quarantined)]
}
