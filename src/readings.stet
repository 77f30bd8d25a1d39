// The few numbers that the search needs of a cell, in a form that's cheap to copy and sort.
import ./plans { CellIndex }
import ./stock { Cell }

// The capacity and the resistance are in thousandths of their units.
pub data Reading { index: CellIndex, capacity: Int, resistance: Int }

pub fn reading_of(index: CellIndex, cells: [Cell]) -> Reading {
  Reading {
    index,
    capacity: cells[index].capacity.units,
    resistance: cells[index].resistance.units,
  }
}
