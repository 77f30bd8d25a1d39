import ./samples { cell, design }
import ./stock { Cell }

// Returns the positions of each pack's cells, with the queue in the order given.
fn packed(wanted: Design, cells: [Cell]) -> List<List<CellIndex>> {
  queue = List.filled_by(cells.size, index => readings.reading_of(index, cells))
  make_packs(wanted, wanted.quantity, queue).map(pack => pack.groups.flatten().sorted())
}

test "similar cells go together, however they're mixed" {
  cells = [cell(2500), cell(2700), cell(2500, 28), cell(2705), cell(2504, 27), cell(2503)]
  expect packed(design(2, 1, quantity: 9), cells) == [[1, 3], [2, 4], [0, 5]]
}

test "stops when the order is filled" {
  cells = List.filled(9, cell(2500))
  expect packed(design(2, 2), cells) == [[0, 1, 2, 3]]
  expect packed(design(2, 2, quantity: 0), cells) == []
}

test "waits for a cell that lets the groups balance" {
  cells = [cell(2500), cell(2500), cell(2500), cell(2540)]
  expect packed(design(2, 2), cells) == []
  expect packed(design(2, 2), cells + [cell(2505)]) == [[0, 1, 2, 4]]
}

test "a pack isn't missed when its last cell's try was skipped" {
  cells = [cell(2540)] + List.filled(64, cell(2500))
  expect packed(design(32, 2), cells) == [List.filled_by(64, at => at + 1)]
}

test "cells that are too few for a pack don't spoil a pack of the rest" {
  // The first of these is found within half the cell spread, and the second within the group
  // spread.
  rest = each(List.filled_by(40, at => cell(2530 + at / 2)), List.filled(40, cell(2510)))
  wanted = Design { ..design(20, 2), group_spread: 2 }
  expect packed(wanted, List.filled(39, cell(2500)) + rest).size == 1
}
