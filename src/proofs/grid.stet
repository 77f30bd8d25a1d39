// Why a bench misses no match: a window that holds a cell lies within the nine squares around it.
part of benches

spec fn key_of(cell: Reading, tolerance: Tolerance) -> (Int, Int) {
  (cell.capacity / (tolerance.capacity + 1), cell.resistance / (tolerance.resistance + 1))
}

spec fn is_beside(a: (Int, Int), b: (Int, Int)) -> Bool {
  -1 <= a.0 - b.0 <= 1 and -1 <= a.1 - b.1 <= 1
}

spec fn is_like(a: Reading, b: Reading, tolerance: Tolerance) -> Bool {
  -tolerance.capacity <= a.capacity - b.capacity <= tolerance.capacity
    and -tolerance.resistance <= a.resistance - b.resistance <= tolerance.resistance
}

spec fn cells_at(squares: Map<(Int, Int), Square>, key: (Int, Int)) -> [Reading] {
  square = squares.get(key) else return []
  square.cells.map(each => each.cell)
}

spec fn lying_in(cells: [Reading], keys: [(Int, Int)], tolerance: Tolerance) -> [Reading] {
  cells.filter(cell => keys.has(key_of(cell, tolerance)))
}

spec fn lying_around(cells: [Reading], home: (Int, Int), tolerance: Tolerance) -> [Reading] {
  cells.filter(cell => is_beside(key_of(cell, tolerance), home))
}

spec fn is_bound(bound: Int, cells: [Reading], home: (Int, Int), tolerance: Tolerance) -> Bool {
  every window: Window {
    similar.count_in(lying_around(cells, home, tolerance), window, tolerance) <= bound
  }
}

spec fn without_near(
  cells: [Reading],
  indexes: Set<CellIndex>,
  home: (Int, Int),
  tolerance: Tolerance,
) -> [Reading] {
  cells.filter(cell => not (indexes.has(cell.index) and is_beside(key_of(cell, tolerance), home)))
}

proof fn removal_keeps_squares(
  cells: [Reading],
  indexes: Set<CellIndex>,
  home: (Int, Int),
  key: (Int, Int),
  tolerance: Tolerance,
) {
  claim lying_in(without_near(cells, indexes, home, tolerance), [key], tolerance)
    == if is_beside(key, home) {
      lying_in(cells, [key], tolerance).filter(cell => not indexes.has(cell.index))
    } else {
      lying_in(cells, [key], tolerance)
    }
}

proof fn removal_keeps_bound(
  bound: Int,
  cells: [Reading],
  indexes: Set<CellIndex>,
  home: (Int, Int),
  key: (Int, Int),
  tolerance: Tolerance,
) {
  claim if is_bound(bound, cells, key, tolerance) {
    is_bound(bound, without_near(cells, indexes, home, tolerance), key, tolerance)
  }
}

proof fn one_more_square(
  cells: [Reading],
  keys: [(Int, Int)],
  key: (Int, Int),
  tolerance: Tolerance,
) {
  require not keys.has(key)
  claim is_permutation(
    lying_in(cells, keys, tolerance) + lying_in(cells, [key], tolerance),
    lying_in(cells, keys + [key], tolerance),
  )
}

proof fn windows_lie_around(cells: [Reading], cell: Reading, tolerance: Tolerance) {
  claim every window: Window {
    if similar.is_in(cell, window, tolerance) {
      similar.count_in(cells, window, tolerance) == similar.count_in(
        lying_around(cells, key_of(cell, tolerance), tolerance),
        window,
        tolerance,
      )
    }
  }

  prove every other in cells {
    if is_like(other, cell, tolerance) {
      is_beside(key_of(other, tolerance), key_of(cell, tolerance))
    }
  }
}

proof fn windows_are_close(
  cells: [Reading],
  nearby: [Reading],
  close: [Reading],
  cell: Reading,
  tolerance: Tolerance,
) {
  require is_permutation(nearby, lying_around(cells, key_of(cell, tolerance), tolerance))
  require close == nearby.filter(other => is_like(cell, other, tolerance))
  claim every other in close { cells.has(other) }
  claim if cells.has(cell) { close.has(cell) }
  claim every window: Window {
    similar.count_in(close, window, tolerance) <= similar.count_in(cells, window, tolerance)
  }

  claim every window: Window {
    if similar.is_in(cell, window, tolerance) {
      similar.count_in(close, window, tolerance) == similar.count_in(cells, window, tolerance)
    }
  }

  windows_lie_around(cells, cell, tolerance)
}

// A window that left the cell out could slide to take it in, and would lose no other.
proof fn largest_has_the_cell(
  matches: [Reading],
  close: [Reading],
  cell: Reading,
  tolerance: Tolerance,
) {
  require every other in close { is_like(cell, other, tolerance) }
  require any window: Window {
    matches == close.filter(other => similar.is_in(other, window, tolerance))
  }

  require every window: Window { similar.count_in(close, window, tolerance) <= matches.size }
  claim if close.has(cell) { matches.has(cell) }

  prove every window: Window {
    if close.has(cell) and similar.count_in(close, window, tolerance) >= matches.size {
      similar.is_in(cell, window, tolerance)
    }
  } by {
    slid = Window {
      capacity: min(max(window.capacity, cell.capacity - tolerance.capacity), cell.capacity),
      resistance: min(
        max(window.resistance, cell.resistance - tolerance.resistance),
        cell.resistance,
      ),
    }

    prove similar.is_in(cell, window, tolerance)
      or similar.count_in(close, window, tolerance) < similar.count_in(close, slid, tolerance)
  }
}

proof fn removal_keeps_order(waiting: [Waiting], indexes: Set<CellIndex>) {
  claim waiting.filter(each => not indexes.has(each.cell.index)).map(each => each.cell)
    == waiting.map(each => each.cell).filter(cell => not indexes.has(cell.index))
}

proof fn matches_are_among_enough(
  matches: [Reading],
  close: [Reading],
  cells: [Reading],
  count: Int,
  tolerance: Tolerance,
) {
  require any window: Window {
    matches == close.filter(other => similar.is_in(other, window, tolerance))
  }

  require every window: Window {
    similar.count_in(close, window, tolerance) <= similar.count_in(cells, window, tolerance)
  }

  claim matches.size < count or every cell in matches { is_among(count, cells, cell, tolerance) }
}
