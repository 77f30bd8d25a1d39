// Why a bench of the accepted leftovers' readings answers the question about the cells themselves.
part of leftovers

proof fn readings_tell_the_same(
  cell: Reading,
  accepted: [Reading],
  design: Design,
  left: [CellIndex],
  cells: [Cell],
) {
  require accepted.has(cell),
    every reading in accepted { readings.matches_its_cell(reading, cells) }
  require accepted.map(reading => reading.index)
    == left.filter(index => index < cells.size and design.accepts(cells[index]))
  claim benches.is_among(design.cell_count(), accepted, cell, Tolerance.of(design))
    == has_enough_like(cells[cell.index], design, left, cells)

  tolerance = Tolerance.of(design)
  indexes = accepted.map(reading => reading.index)
  prove every window: Window {
    similar.is_in(cell, window, tolerance) == fits(cells[cell.index], window, design)
      and similar.count_in(accepted, window, tolerance)
        == left.count(index => index < cells.size and fits(cells[index], window, design))
  } by {
    prove every reading in accepted {
      similar.is_in(reading, window, tolerance) == fits(cells[reading.index], window, design)
    }

    prove similar.count_in(accepted, window, tolerance)
      == indexes.count(index => index < cells.size and fits(cells[index], window, design))
  }
}
