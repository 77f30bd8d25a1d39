// The few numbers that the search needs of a cell, in a form that's cheap to copy and sort.
import ./designs { Design }
import ./plans { CellIndex }
import ./stock { Cell }

// The capacity and the resistance are in thousandths of their units.
pub data Reading { index: CellIndex, capacity: Int, resistance: Int }

pub spec fn matches_its_cell(reading: Reading, cells: [Cell]) -> Bool {
  reading.index < cells.size
    and reading.capacity == cells[reading.index].capacity.units
    and reading.resistance == cells[reading.index].resistance.units
}

pub fn reading_of(index: CellIndex, cells: [Cell]) -> Reading {
  Reading {
    index,
    capacity: cells[index].capacity.units,
    resistance: cells[index].resistance.units,
  }
}

pub fn accepted_by(design: Design, indexes: [CellIndex], cells: [Cell]) -> List<Reading> {
  claim every reading in result { matches_its_cell(reading, cells) }
  claim every index in indexes {
    index < cells.size
      and (not design.accepts(cells[index]) or any reading in result { reading.index == index })
  }

  claim result.map(reading => reading.index)
    == indexes.filter(index => index < cells.size and design.accepts(cells[index]))

  indexes.filter(index => design.accepts(cells[index])).map(index => reading_of(index, cells))
}
