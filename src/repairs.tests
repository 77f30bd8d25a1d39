import ./plans { Recorded }
import ./samples { cell, design }

fn failed() -> Cell { Cell { ..cell(1, 99), is_quarantined: true } }

fn on_hold(groups: List<List<CellIndex>>, number: plans.Number = 1) -> Recorded {
  Recorded { number, state: :held(Pack { groups }) }
}

// The pack starts with the first cells. Returns those that it ends with, or none if it's on hold.
fn after_repair(wanted: Design, cells: [Cell]) -> List<CellIndex>? {
  members = List.filled_by(wanted.cell_count(), at => CellIndex(at))
  groups = members.chunks(wanted.parallel).map(group => copy group)
  var orders: List<Order> = [Order { design: wanted, recorded: [on_hold(groups)] }]
  repair_packs(edit orders, cells)
  expect plans.approve(cells, orders) is not none
  if orders[0].shortfall() == 0 { plans.used_cells(orders) } else { none }
}

test "takes the oldest that fits, then the smallest group spread, then the first by slot" {
  pack: List<Cell> = [cell(2500), failed()]
  expect after_repair(design(2, 1), pack + [cell(2500, 20, 2), cell(2510, 20, 1), cell(2511)])
    == [0, 3]
  expect after_repair(design(2, 1), pack + [cell(2503), cell(2498)]) == [0, 3]
  tied = [Cell { ..cell(2502), slot: "A10" }, Cell { ..cell(2498), slot: "A2" }]
  expect after_repair(design(2, 1), pack + tied) == [0, 3]
}

test "cells whose totals lie between the other groups' are tied" {
  expect after_repair(design(3, 1), [cell(2500), failed(), cell(2508), cell(2508), cell(2504)])
    == [0, 3, 2]
}

test "a replacement may be right on each spread, but not over it" {
  pack: List<Cell> = [failed(), cell(2500), cell(2520), cell(2525)]
  expect after_repair(design(2, 2), pack + [cell(each(2535, 2550), each(16, 24))]) == [4, 1, 2, 3]
  unfit = [cell(2534), cell(2551), cell(2545, 15), cell(2545, 25)]
  expect after_repair(design(2, 2), pack + unfit) is none
}

test "a pack of one cell takes any that's within the limits" {
  expect after_repair(design(1, 1), [failed(), failed(), cell(1999), cell(3000)]) == [3]
}

test "a pack stays on hold if a cell that hasn't failed is outside the limits" {
  expect after_repair(design(2, 1), [cell(1999), failed(), cell(2000)]) is none
  expect after_repair(design(2, 1), [cell(1999), cell(2000), cell(2000)]) is none
}

test "a scarce spare goes to the first design, and its lowest number" {
  var orders: List<Order> = [
    Order { design: design(1, 1, 2), recorded: [on_hold([[0]], 2), on_hold([[1]], 10)] },
    Order { design: design(1, 1), recorded: [on_hold([[2]])] },
  ]
  repair_packs(edit orders, [failed(), failed(), failed(), cell(2500)])
  expect plans.used_cells(orders) == [3, 1, 2]
}
